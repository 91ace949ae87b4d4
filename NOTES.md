# Notes

## Rules that must always hold
1. One physical copy never fills two slots, even if one of them is optional.
2. A copy only fills a slot for its own stamp and variety, and a stamp whose variety I haven't
   identified never counts as a specific one.
3. My copies fill as many mandatory slots as they possibly can, and an optional slot never costs me
   one. I'm never sent to buy my rare variety because it was spent on a slot that a spare copy would
   fill.
4. Every slot that's left empty is on the want list, once, under its set, and nothing else is. A hint
   never fills a slot or changes a total.
5. I never get a list from half-read files. A mistake is reported with its line, only a notes column
   may hold something that isn't read, and a row that has all its cells is never swallowed by a cell
   of another row without my being told.
6. A ditto mark never counts as a stamp, a set or a dealer.
7. Respelling a variety in any of the ways that README.md lists never changes which slots are filled,
   and a perforation only counts as a gauge if it's written as one.
8. What I'm told to buy never exceeds my budget or a dealer's stock, and no other purchase within
   them fills more mandatory slots.
9. Every copy that I'm told to buy, even a free one, fills one more slot. If I add those copies to my
   inventory, my want list loses exactly the slots shown, and gains none.
10. A copy that could just as well go to my favorite set as to another goes to my favorite, both
    before and after a purchase. No money is steered to it.

## Other rules
These are the ones that neither SPEC.md nor README.md gives.

### The command line and mistakes
- Giving `--offers`, `--budget` or `--favorite` twice is a wrong command line.
- Only the first mistake that's found is reported. The command line is checked first, and then the
  inventory, the catalog and the offers are read, in that order.
- A file that isn't UTF-8 counts as one that can't be read, and the message gives its first such line.
- `no set named` quotes the name as I typed it, spaces and all.

### Rows and cells
- Rows of blank cells are skipped. Any other row needs as many cells as there are headings.
- A row of several lines goes by the first of them, in a mistake, a hint or the shopping list.
- A lone CR inside a cell is a line break too. The rule for cells of several lines holds even in a
  row that's otherwise blank.
- A cell is tidied before it's compared or printed. Spaces at its ends are dropped, a run of spaces
  or line breaks inside it is one space, and invisible characters, such as a zero-width space or a
  direction mark, are left out. An accented letter is the same whether it was typed as one character
  or two.
- So spaces around a price don't count, but a budget can't have any.
- Control characters in a file are printed as �.

### Varieties
- Perforation and watermark are judged apart, so a half-identified copy counts for the half that's
  known.
- A variety is a doubt if it has a question mark, `unknown` or `unidentified` in it, if it's only
  marks, such as a dash or a ditto mark, or if the whole cell is `n/a`, `not checked` or `unchecked`.
  So is a perforation with marks or `any` for one side. A doubt is refused in the catalog. In the
  inventory it's unidentified, as `any` is.
- `imperforate` and `none` mean `imperf`, also for one side, and `unwatermarked` means no watermark.
  A gauge may have a decimal comma, and `12-½` is `12½`. `14.` and `12 .5` are gauges too.
- A side that's a gauge or `imperf` is read as one even if the other side is in words. So
  `P14 x rouletted 7` is `14 x rouletted 7`. It can still be unfamiliar, as words are.
- An x that touches a letter is part of a word, unless it also touches a gauge, `imperf` or `any`.
  So `14x-`, `imperfx-` and `14xrouletted` have two sides, and `Bordeaux 14` has one. A `×` always
  parts two sides.

### The want list
- Set names that differ only in case are one set, whose rows needn't be together. Sets are printed
  in the order that they first appear, and spelled as they first appear, in hints too.
- Two identical catalog rows are two slots, and need two copies.
- An inventory stamp that's in no set is ignored without a message, unless "Check the name" quotes it.
- "Check the name" ignores Unicode's two other hyphens too, but not a dash.
- A missing stamp's hint names at most three of the sets that hold my copies, and counts the rest.

### The shopping list
- A row of the offers that I buy nothing from still settles its dealer's spelling and place.
- If all that I buy is free, the list says `Spend 0.00`.
- An offer with a quantity of 0 is never "Worth a look". One that I'm told to buy can be.
