# Notes

## Open questions about the spec
- **"More separate pieces than before": before what?** It's taken to mean the previous generation. A line that goes from 1 piece to 12, and then to 5, is reported as broken once.
- **Which pixels are black on a photocopy?** Only faxes are said to be pure black and white, so copiers keep grays. A pixel is black if it's at least half covered.
- **Do pixels that touch only at a corner belong to one piece?** They're taken to, which gives fewer reports of broken marks.

## Rules that must always hold
1. A mark is reported as broken only when its surviving black pixels form more separate pieces than before.
2. Every fax pixel is pure black or pure white.
3. Adding a machine to the end never changes the earlier generations.
4. The list agrees with the pictures: a mark that disappeared is gone from the picture, and marks that merged touch in it.
5. No machine puts ink on a blank page.
6. A mistake in the description is refused with its line number, and nothing is saved.
