# Stamp set want list

This command tells a stamp collector what to look for at a show. You give it an inventory of the
stamps that you own and a catalog of the sets that you collect, and it prints what's missing, set by
set. Given dealers' offers too, it tells you [what to buy](#what-to-buy). It never changes your files.

A set is made of **slots**, each of which is a place for one copy of one stamp. A slot is mandatory
unless you mark it as optional. Stamps of the same design come in varieties, which differ in two ways:
- The **perforation** is the row of holes along the edge. It's given as a gauge, which is the number
  of holes in two centimeters, such as `14`. A stamp with no holes is `imperf`.
- The **watermark** is a pattern in the paper, such as `Small Crown`.

A slot may demand a perforation, a watermark, both or neither. Each of your copies is counted only
once, and they're placed so as to fill as many mandatory slots as possible.

## Getting a want list
The folder example/ has a small collection. Its [inventory](example/inventory.csv) says what you own:

```csv
stamp,perforation,watermark,quantity,notes
GB 1,imperf,Small Crown,1,four margins
GB 17,16,Small Crown,1,
GB 43,14,Large Crown,2,
GB 48,14,?,1,still on its envelope
```

Its [catalog](example/catalog.csv) has a row for each slot:

```csv
set,stamp,description,perforation,watermark,optional
One of each design,GB 1,1d black,,,
One of each design,GB 17,1d red-brown,,,
One of each design,GB 43,1d rose-red,,,
One of each design,GB 48,½d rose-red,,,
Perforated reds,GB 17,1d red-brown,16,Small Crown,
Perforated reds,GB 43,1d rose-red,14,Large Crown,
Perforated reds,GB 48,½d rose-red,14,Half Penny,
Perforated reds,GB 43,1d rose-red,14,Large Crown inverted,yes
First issue,GB 2,2d blue,imperf,Small Crown,
```

From the top of the project, build the program and run it on those two files:

    stet build
    tmp/main example/inventory.csv example/catalog.csv

```text
One of each design: missing 1 of 4 mandatory
  Stamp  Description   Perforation  Watermark
  GB 17  1d red-brown  any          any
      What you own of this is counted in: Perforated reds

Perforated reds: missing 1 of 3 mandatory, 1 of 1 optional
  Stamp  Description  Perforation  Watermark
  GB 48  ½d rose-red  14           Half Penny
      Check before buying: a copy that you haven't fully identified could be this.
  GB 43  1d rose-red  14           Large Crown inverted  (optional)

First issue: missing 1 of 1 mandatory
  Stamp  Description  Perforation  Watermark
  GB 2   2d blue      imperf       Small Crown

In all: missing 3 of 8 mandatory, 1 of 1 optional
```

Two slots want your only GB 17, so one of them is on the list, with a hint that says where the copy
went. Your GB 48 can't count as a `Half Penny` until you've identified its watermark. Complete sets
are left out.

The exit code is 0 for a list, 1 for a mistake in a file, 2 for a wrong command line or a file that
can't be read, and 3 if the list couldn't be written. If a pipe's reader goes away, as `head` does,
it's 141.

## Writing your files
The inventory has these columns:

| Column | What goes in it |
|-|-|
| `stamp` | Give its name in your catalog, with the country, such as `GB 43`. Case matters, since `12a` and `12A` are different stamps. |
| `perforation`, `watermark` | Say what your copy has. If you haven't identified it, leave it blank or write `?`, `n/a`, `not checked` or `unchecked`. A guess such as `Star?` is unidentified too. |
| `quantity` | Give a whole number, 0 or more. Rows for the same stamp add up. |

The catalog has these:

| Column | What goes in it |
|-|-|
| `set` | Give the set's name. |
| `stamp` | Name it just as the inventory does. |
| `description` | Write whatever helps you to recognize it, or leave it blank. |
| `perforation`, `watermark` | Say what the slot demands. A blank or `any` accepts anything, even an unidentified copy. |
| `optional` | Write `yes`, or for a mandatory slot write `no` or leave it blank. |

Each file is CSV in UTF-8, separated by commas, semicolons, tabs or bars. Its first row has all of its
headings, in any order. A column is ignored if its heading begins with "note". Any other heading is
refused, and so is a column with no heading, unless it's empty. Write each cell out in full, without
[ditto marks](#ditto-marks-and-stray-quotes).

These spellings are understood in every file, in any letter case:
- **A gauge** may be written as `12½`, `12 1/2`, `12-1/2` or `12.5`, which are all the same. It may
  follow `perf`, `perf.`, `p` or `p.`, with or without a space.
- **No perforation** is `imperf` or `imperf.`.
- **Two sides** may each be written in any of those ways, as in `imperf x P8½`. `14 x 14` is `14`, but
  `14 x 15` isn't `15 x 14`.
- **No watermark** is `none`. It may also be `no watermark`, `no wmk`, `unwmk` or `unwmkd`, with or
  without a final full stop.

Other words are compared as words, whatever their case, so spell them the same in every file.
`Lg Crown` isn't `Large Crown`, and `rouletted 7½` isn't `rouletted 7.5`.

## When slots compete for a copy
As many mandatory slots as possible are filled, and then as many optional ones as possible. Where
that leaves a choice, the slot that demands more wins (both features, then one, then neither), so
that you're left looking for the stamp that's easier to find. After that, the earlier row of the
catalog wins.

## Giving one set first pick
`--favorite` names a set that gets first pick of your copies:

    tmp/main example/inventory.csv example/catalog.csv --favorite "One of each design"

```text
Perforated reds: missing 2 of 3 mandatory, 1 of 1 optional
  Stamp  Description   Perforation  Watermark
  GB 17  1d red-brown  16           Small Crown
      What you own of this is counted in: One of each design
  GB 48  ½d rose-red   14           Half Penny
      Check before buying: a copy that you haven't fully identified could be this.
  GB 43  1d rose-red   14           Large Crown inverted  (optional)

First issue: missing 1 of 1 mandatory
  Stamp  Description  Perforation  Watermark
  GB 2   2d blue      imperf       Small Crown

In all: missing 3 of 8 mandatory, 1 of 1 optional
```

"One of each design" now has your GB 17, and is complete. Where there's a choice, the favorite's slot
wins over another set's, even one that demands more or comes earlier. Among its own slots, and among
all the others, the order above decides. Just as many mandatory slots are filled as without the
option, so the favorite's optional slot never takes a copy that another set's mandatory slot needs.

Letter case and extra spaces in the name don't matter. If no catalog row has that set, you get
`no set named "…"` and exit code 2, once every file has been accepted.

With `--offers`, the favorite has first pick both on today's want list and after the purchase. There
too, another set's mandatory slot keeps a copy against the favorite's optional one. The favorite
doesn't change what you're told to buy.

## What to buy
A third file can list what dealers have for sale, as the example's [offers](example/offers.csv) do:

```csv
dealer,stamp,perforation,watermark,quantity,price
Adams,GB 2,imperf,Small Crown,1,7.50
Adams,GB 17,16,Small Crown,1,9
Baker,GB 48,14,,1,3
Baker,GB 17,,,4,2
Baker,GB 48,14,Half Penny,1,12.50
```

Name it with `--offers`, and say how much you can spend with `--budget`:

    tmp/main example/inventory.csv example/catalog.csv --offers example/offers.csv --budget 20

```text
Buy from Adams: 7.50
  Line  Stamp  Perforation  Watermark    Copies  Each
  2     GB 2   imperf       Small Crown  1       7.50

Buy from Baker: 2.00
  Line  Stamp  Perforation  Watermark  Copies  Each
  5     GB 17  ?            ?          1       2.00

One of each design: gains 1, then missing 0 of 4 mandatory
  Stamp  Description   Perforation  Watermark
  GB 17  1d red-brown  any          any
      What you own of this is counted in: Perforated reds

First issue: gains 1, then missing 0 of 1 mandatory
  Stamp  Description  Perforation  Watermark
  GB 2   2d blue      imperf       Small Crown

Worth a look: line 4, GB 48 from Baker at 3.00

Spend 9.50 of 20.00
In all: gains 2, then missing 1 of 8 mandatory, 1 of 1 optional
```

This replaces the want list. It has what to buy from each dealer, and then the slots that would come
off today's want list, with the hints that they have there. "Missing" is after the purchase. An offer
is "Worth a look" if, as a row of your inventory, it would qualify for one of the three "Check" hints
on today's want list, whatever its price.

The offers are read last, by the inventory's rules, and have these columns:

| Column | What goes in it |
|-|-|
| `dealer` | Give the dealer's name, which can't be blank. Case doesn't matter. |
| `stamp`, `perforation`, `watermark` | Write them just as in the inventory. |
| `quantity` | Say how many the dealer has. You may buy any number of them. |
| `price` | Give the price of each copy. It's one to nine digits, and perhaps a full stop or a comma and one or two more, as in `12`, `12.5` or `12,50`. `£5` and `1,250` are refused. |

A price of `12,50` needs quotes in a comma-separated file, or its `50` is taken for the next cell.

`--budget` is written like a price, and needs `--offers`. Without it, there's no limit.

The copies that you buy join yours, and all are placed afresh. So you may be sent to buy a cheap
variety that frees your own copy for another slot. Of the purchases within your budget, you get:
1. the one that leaves the most mandatory slots filled,
2. then the most slots in all,
3. then the cheapest,
4. then the fewest copies,
5. then the one that takes more from the earliest row where they differ.

## Hints about slips
A misspelled name or variety doesn't match, but the missing stamp points to it, after any other
hints:

    Check the name: line 2 of your inventory has "gb 1".
    Check the spelling: line 5 of your inventory has "Lg Crown".

- **The name** is quoted if the row's stamp is in no catalog row, but is the missing one if letter
  case, spaces, hyphens and full stops are ignored.
- **The spelling** is quoted if the row is for this stamp, and has an unfamiliar variety where the
  slot makes a demand. That's one which is compared as words, and which no catalog row demands in
  that column. The row's other column has to meet the slot's demand, or be unidentified or unfamiliar
  too. If both columns qualify, the perforation is quoted.

Each hint quotes only the earliest such row that has a quantity above 0.

## Rare traps
### Spellings
- `not known` counts as a variety, so write `?` if you don't know.
- A slip in the catalog, such as `any perf`, may get no hint.
- `11,10` is one gauge, 11.1, so write `11 x 10` for two sides.
- Turkish `ı` and `İ` aren't matched with `I` and `i`, even where case doesn't matter.
- A side with anything after its fraction, such as `12 1/20` or `12½0`, isn't a gauge, and is compared
  as words. So is one with a sign or an exponent.
- An x that's part of a word, or just before a closing bracket, is only a letter, as in
  `rouletted (Bordeaux)` and `11 (Type X)`.

### Ditto marks and stray quotes
A stamp, set or dealer that's only marks, such as `"`, `〃`, `-"-` or `?`, is refused, even with a
quantity of 0. Descriptions and notes may be marks. Words such as `ditto` are still names, so a copy
of the stamp `ditto` doesn't count for the row above.

Two stray quotes can turn the rows between them into one cell. So a cell of several lines, even a
heading, is refused if it has the file's separator anywhere in it, or if, spaces aside, it both begins
and ends with a line break. Other cells of several lines are fine. The rule has two limits:
- A real note with both a line break and a comma is refused in a comma-separated file. Put it on one
  line, or save the file with another separator.
- A line with no separator in it can still be joined to its neighbor without a warning. The lines
  `"US 3` and `US 4",,,1` are one row, for the stamp `US 3 US 4`.

## Speed
A catalog of 300,000 slots takes about a second and 400 MB. For any one stamp, time grows with its
slots times the sum of its slots and inventory rows: 20,000 slots and 10,000 rows took 6 seconds.
A favorite adds next to nothing, unless thousands of its slots are for one stamp and have to swap
copies with another set's. With 10,000 of those, a run took 0.25 seconds in place of 0.06.

With 100,000 offers and as many slots, a few of each per stamp, it takes about a second and 300 MB,
whatever the budget or quantities. For any one stamp, offers cost time as inventory rows do, but two
or three times over.

## What's proved, checked and tested
### Proved
The proofs hold for all files and budgets. They're mostly about the steps in the middle: placing your
copies, working out the list and choosing a purchase. What lies around those is
[only tested](#only-tested).

These are proved of **the placement:**
- No copy fills two slots.
- A copy only fills a slot for its own stamp and variety, and a perforation or watermark that's
  unidentified never meets a demand for a specific one.
- No other placement fills more mandatory slots, or more slots in all.
- No slot is left empty while a copy that fits it is spare, or is in a slot that a spare copy would
  fill.
- Slots win in this order: mandatory, then the favorite's, then more demands, then the earlier row.
  A slot that you have a copy for is only left empty if filling it would cost one that comes before
  it in that order.
- No other placement fills more of the favorite's slots, unless it fills fewer mandatory slots.
- `--favorite` favors just the slots whose set matches the name. If there are none, the exit code
  isn't 0.

These are proved of **the want list:**
- Each empty slot is on it once, under its set and in the catalog's order, and nothing else is. A
  set appears once if it lacks something, and otherwise not at all.
- The totals are right, for each set and in all.
- "What you own of this is counted in" finds just the sets that hold a copy which fits the slot.
- "Check before buying" finds a copy just when you own one that doesn't fit, but could once it's
  identified.
- "Check the name" finds the earliest row that has copies, is in no catalog row and nearly has the
  missing stamp's name, if there is one.
- "Check the spelling" finds the earliest row that qualifies, if there is one. It's always for this
  stamp, and has copies.
- Looking for hints doesn't change the placement.

These are proved of **the purchase:**
- It never exceeds the budget or a dealer's stock.
- The gains are just the slots that are empty today, and filled once the copies have joined your
  inventory. Each is listed once, under its set and in the catalog's order.
- The totals of what's then missing are right, for each set and in all.

These are proved of **reading and writing:**
- No list is printed until every file has been read in and accepted. The list is then made from what
  was found in them.
- A file is refused if an error turns up in its CSV below the headings. If it's accepted, it gives
  as many entries as the rows that were found there.
- In a file that's accepted, no stamp, set or dealer is blank or only marks.
- Given a right command line, it exits with 0 only if the whole list was written. So if a file can't
  be read or is refused, the exit code isn't 0.

### Checked on each run
Two things are checked whenever a purchase is chosen. If a check failed, the program would crash and
print no list.
- No other purchase within the budget and the stock fills more mandatory slots. It's proved that none
  can beat a number that the program works out, and checked that this one reaches it.
- The purchase gains as many slots as it has copies, and empties none.

### Only tested
None of these is proved, even where a statement above relies on it:
- **Understanding what you wrote** is only tested. That covers the command line and its budget,
  finding every row and its line number, what each cell means, which spellings and names are the
  same, which characters are marks, and what counts as unidentified.
- **Accepting and refusing files** is only tested, beyond what's said above. That covers that good
  files are accepted and give exit code 0, which mistakes are refused, and which other exit code you
  get.
- **For the hints,** it's only tested which names are nearly the same, and which rows qualify for
  "Check the spelling".
- **For the favorite,** it's only tested that no set is favored without the option, and that a favorite
  doesn't change what's bought.
- **For the purchase,** rules 2 to 5 of the choice are only tested. So are the dealers' tables and
  subtotals, and which offers are worth a look.
- **Putting the answer into words** is only tested. That covers every printed line, the order of the
  sets, and cutting a hint down to three of them.
- **Finishing without a crash** is only tested.

The tests use generated files, as well as damaged and very large ones:
- Want lists and purchases, with and without a favorite, are compared with those of a model that
  tries every placement and every purchase. Every line has to agree, apart from spacing and the order
  of the names in a hint.
- In many layouts, each row has to be read once, and correctly.
- A wrong row, a name that's only marks, or anything in a column with no heading, has to be refused
  with its line.
- Stray quotes in two rows, which CSV would read as one, have to be refused. With a whole row between
  them, that's also tested from the headings, and in rows with the wrong number of cells.
- Short runs of digits, fractions and marks have to count as a gauge just when they're written as
  one. An x in a word has to be read as any other letter would be.

To run the proofs and the tests, use `stet prove --thorough` and `stet test --thorough --scripts`.
[NOTES.md](NOTES.md) has the rules that must always hold, and the finer ones that aren't given here.
