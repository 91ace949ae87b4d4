# Notes

## Open questions about the spec
- **May an optional slot share a copy with another slot?** The spec forbids only two mandatory
  slots, but also says that each copy counts once. Here a copy fills one slot of any kind.
- **Is a half-identified stamp unidentified?** Here perforation and watermark are judged apart. A
  copy with a measured perforation and an unchecked watermark fills a slot that demands only that
  perforation, and never one that demands a watermark.

## Rules that must always hold
1. One physical copy never fills two slots.
2. A copy only fills a slot for its own stamp and variety, and a stamp whose variety I haven't
   identified never counts as a specific one.
3. My copies fill as many mandatory slots as they possibly can. An optional slot never costs me one.
4. I'm never sent to buy my rare variety because it was spent on a slot that a spare copy would fill.
5. Every slot that's left empty is on the list, once, under its set, and nothing else is.
6. A mistake in my files is reported with its line. I never get a list from half-read files.
