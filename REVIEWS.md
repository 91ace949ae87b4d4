# Reviews

## 2027-01-06, of commit 532d29e
Three bugs, all in reading the files, and all on unusual input. I found none in placing copies or in
choosing a purchase.

### What I tried
- 5,000 random collections, catalogs and offers, with and without a favorite and a budget, against a
  model of my own that tries every purchase. The missing slots, the copies to buy, the sum and the
  gains all agreed.
- About 45 pairs of spellings, stray quotes, ditto marks, control characters, other alphabets, line
  ends and encodings, and the largest quantities and prices.
- A file that's empty, cut short, doubled, swapped with the other, linked or piped, the program piped
  into itself, and a full or closed output.
- 300,000 slots with 100,000 rows and as many offers took 2 to 6 s. 20,000 sets that all want one
  stamp took up to 10 s.

### Bugs, worst first
The catalog's headings are `set,stamp,description,perforation,watermark,optional` throughout.

**1. Two stray quotes hide the rows between them, if one of their rows also lacks a cell.** Earlier
closing notes suspected this, and now it's been seen. The catalog has US 3, US 4 and US 5, as
mandatory slots for any variety, and the inventory is:

    stamp,perforation,watermark,quantity,notes
    US 3,,,1,"wide margins
    US 4,,,1,mint
    US 5,,1,"

- Right: exit code 1 and a mistake on line 2, as when line 4 has all its cells. NOTES.md's rule 6
  says that I never get a list from half-read files.
- Seen: exit code 0 and no warning. US 4 and US 5 are listed as missing, though line 3 is faultless.

In the catalog it hides missing stamps. With an inventory of just headings, these rows give
`missing 1 of 1 mandatory`, and US 4 and US 5 appear only inside the description of US 3:

    A,US 3,"1c blue,,
    A,US 4,2c red,,,
    A,US 5,",,,

**2. A perforation in words is taken for a doubt if it ends in an x and punctuation.** The inventory
has `FR 46,rouletted (Bordeaux),none,1`, and the catalog `A,FR 46,20c blue,rouletted (Bordeaux),,`.

- Right: `In all: missing 0 of 1 mandatory`, as with `rouletted (Paris)`. README.md says that other
  words are compared as words.
- Seen: exit code 1, and `line 2: the perforation "rouletted (Bordeaux)" should be a variety, "none"
  or "any"`. `11 (Type IX)` is refused too, though `11 (Type IV)` isn't. In the inventory alone, the
  copy counts as unidentified, so an `imperf` slot says that it "could be this".

**3. A mistyped fraction is read as another gauge.** Earlier closing notes suspected this too. The
inventory has `S,12 1/20,,1`, and the catalog `A,S,,12.5,,`.

- Right: S is missing, with "Check the spelling". `12 1/20` isn't one of README.md's spellings of 12½.
- Seen: the slot is filled. Likewise, `12 1/25` fills a slot for `12.55`.

### For the owner to decide
README.md or NOTES.md names each of these gaps. I tried them, and they could hurt.

1. **Should a ditto mark be refused as a stamp, a set or a dealer?** A spreadsheet saves one as
   `""""`, which is taken for a name, without a warning.
   - Under `US 3` in the inventory, the copy is ignored, and you're sent to buy it.
   - Under `US 4` in the catalog, that slot is then filled by the US 3, and leaves the want list.
   - Under `US 9` in the offers, you're told to spend 50.00 on it, for the US 4 slot.
2. **Should the favorite's optional slot beat another set's mandatory one?** With one copy, it
   doesn't. The ticket's words say that it should, and SPEC.md's that it shouldn't.
3. **Should more ways to say "I don't know" be understood?** A watermark of `not known` in both files
   fills the slot as if it were a variety. So does a perforation of `n/a.` or `14 x n/a`.
4. **Should more slips get a hint?** You're sent to buy a stamp that you may own, with no hint, if
   you wrote `GB 1–a` with a dash for `GB 1-a`. So you are if you wrote `Crown` for `Small Crown`,
   and a slot for some other stamp demands `Crown`.
5. **Should a real note of two lines ever be refused?** In the inventory's last column, a properly
   quoted `Bought 2019`, with `used, thin, creased, toned, no gum` on its second line, is refused as
   joined rows. The message does say how to get past it.

## 2027-01-06, of commit 962a20e
A second look at the same code, where the review above didn't look. One new bug, on very unusual
input. The three bugs and five questions above are still open.

### What I tried
- 20,000 random cases, comparing the printed text and its spacing with a model of my own: the "Check"
  hints, line numbers, dealers' tables, subtotals and "Worth a look". Of "What you own of this", I
  only compared whether it's there. The files had every separator, shuffled columns, blank rows and
  notes of two lines. All agreed. I then damaged one file of each case, and nothing crashed.
- About 40 odd command lines, 90 more pairs of spellings, and stray quotes in the headings.
- An input or output pipe that stalls for two minutes, a non-blocking output, signals during a run,
  and an inventory that's replaced or rewritten during one. None gave a wrong list.
- A million blank rows, 16,384 columns, a description of 32,500 characters, 100,000 dealers at the
  highest price, and 10,000 slots and offers for varieties of one stamp. Each took under 3 s.

### Bugs
**1. A stray quote in the headings, and a ditto mark in the last row, hide every row of the file.**
Unlike bug 1 above, no row lacks a cell. The catalog has US 3, US 4 and US 5, as mandatory slots for
any variety, and the inventory is:

    stamp,quantity,perforation,watermark,"notes
    US 3,1,14,Star,mint
    US 4,1,14,Star,mint
    US 5,1,",,

- Right: exit code 1 and a mistake on line 1, as when the ditto mark is in the notes column. NOTES.md's
  rule 6 says that I never get a list from half-read files, and README.md that stray quotes in two
  rows have to be refused.
- Seen: exit code 0, no warning, and `missing 3 of 3 mandatory`, though lines 2 and 3 are faultless.

Offers like that give `Nothing to buy.`, and this catalog gives `The catalog has no slots.`:

    set,stamp,description,perforation,watermark,optional,"notes
    A,US 3,1c blue,,,,
    A,US 4,2c red,,,,
    A,US 5,",,,,

I only saw it with the ditto mark in the last row, and blank cells after it. README.md's "One gap is
known" doesn't cover it.

### For the owner to decide
Each of these could be wanted as it is, but could hurt.

1. **Should a slip in the catalog get a hint?** A slot that demands the perforation `any perf`,
   `14 or 15` or `14 comb` is missing, with no hint, though you own the stamp in `14`. A dealer's `14`
   isn't bought or "Worth a look". Nor does a slot for `gb 1` get a hint, though you have a spare
   `GB 1`, if another catalog row spells it `GB 1`.
2. **Should a bare number in the notes, just after the price, be refused?** With the headings
   `dealer,stamp,perforation,watermark,quantity,price,notes`, the hand-typed row `Adams,S,,,1,12,50`
   has the price 12 and the note `50`. It's bought with `--budget 12`. That's valid CSV, but README.md
   shows `12,50` as a price, and doesn't say to quote it. With a final comma, the row is refused.
3. **Should a comma before two digits always be a decimal comma in a gauge?** A compound perforation
   written `11,10` fills a slot for `11.1`, and leaves one for `11 x 10` missing, with no hint.
4. **Should Turkish capitals count as letter case?** They don't. `Kızılay` and `KIZILAY` are two sets,
   so `--favorite` favors only one of them, without a warning. `--favorite izmir` doesn't find
   `İzmir`, and the watermark `Ay Yıldız` isn't `AY YILDIZ`, though that does get a hint.
