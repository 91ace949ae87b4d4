# Notes

## Open questions about the spec
None.

## Rules that must always hold
1. One physical copy never fills two slots, even if one of them is optional.
2. A copy only fills a slot for its own stamp and variety, and a stamp whose variety I haven't
   identified never counts as a specific one.
3. My copies fill as many mandatory slots as they possibly can. An optional slot never costs me one.
4. I'm never sent to buy my rare variety because it was spent on a slot that a spare copy would fill.
5. Every slot that's left empty is on the want list, once, under its set, and nothing else is.
6. A mistake in my files is reported with its line. I never get a list from half-read files.
7. Only a notes column may hold something that isn't read.
8. Respelling a variety in any of the ways that README.md lists never changes which slots are filled.
9. A hint never fills a slot or changes a total.
10. What I'm told to buy never exceeds my budget or a dealer's stock, and no other purchase within
    them fills more mandatory slots.
11. Every copy that I'm told to buy fills one more slot.
12. If I add those copies to my inventory, my want list loses exactly the slots shown, and gains none.
13. A copy that could just as well go to my favorite set as to another goes to my favorite, both
    before and after a purchase. No money is steered to it.
14. A ditto mark never counts as a stamp, a set or a dealer.
15. A row that has all its cells is never swallowed by a cell of another row without my being told.
16. A perforation only counts as a gauge if it's written as one.

## Other rules
- Perforation and watermark are judged apart, so a half-identified copy counts for the half that's
  known.
- Spaces at the ends of a cell don't count, and a run of spaces or line breaks inside one is a space.
- An accented letter is the same whether it was typed as one character or two.
- Invisible characters, such as a zero-width space or a direction mark, don't count and aren't printed.
- Rows of blank cells are skipped. Any other row needs as many cells as there are headings.
- A lone CR inside a cell is a line break too. The rule for cells of several lines holds even in a
  row that's otherwise blank.
- Only the first mistake that's found is reported. The command line is checked first, and then the
  inventory, the catalog and the offers are read, in that order. The favorite is looked for last.
- A file that isn't UTF-8 counts as one that can't be read, and the message gives its first such line.
- Set names that differ only in case are one set, whose rows needn't be together. Sets are printed
  in the order that they first appear, and spelled as they first appear, in hints too.
- Two identical catalog rows are two slots, and need two copies.
- A variety is unidentified in the inventory, and refused in the catalog, if it has a question mark,
  `unknown` or `unidentified` in it, or is only marks, such as a dash or a ditto mark. So is a
  perforation with marks or `any` for one side. `any` in the inventory is unidentified.
- `n/a`, `not checked` and `unchecked` are refused in the catalog. They only count as a whole cell.
- `imperforate` and `none` mean `imperf`, also for one side, and `unwatermarked` means no watermark.
  A gauge may have a decimal comma, and `12-½` is `12½`. `14.` and `12 .5` are gauges too.
- A side that's a gauge or `imperf` is read as one even if the other side is in words. So
  `P14 x rouletted 7` is `14 x rouletted 7`. It can still be unfamiliar, as words are.
- An x that touches a letter is part of a word, unless it also touches a gauge, `imperf` or `any`.
  So `14x-`, `imperfx-` and `14xrouletted` have two sides, and `Bordeaux 14` has one. A `×` always
  parts two sides.
- An inventory stamp that's in no set is ignored without a message, unless "Check the name" quotes it.
- "Check the name" ignores Unicode's two other hyphens too, but not a dash.
- A hint quotes a cell with its spaces tidied as above, and gives the line where its row begins.
- A mistake in a row of several lines is reported at the first of them.
- A missing stamp's hint names at most three of the sets that hold her copies, and counts the rest.
- Control characters in a file are printed as �.
- Every rule for the inventory's rows and cells holds for the offers too. So spaces around a price
  don't count, but a budget can't have any.
- A row of the offers that I buy nothing from still settles its dealer's spelling and place.
- A copy that costs nothing is only bought if it fills a slot. If all that I buy is free, the list
  says `Spend 0.00`.
- An offer with a quantity of 0 is never "Worth a look". One that I'm told to buy can be.
- Giving `--offers`, `--budget` or `--favorite` twice is a wrong command line.
- `no set named` quotes the name as I typed it, spaces and all.
