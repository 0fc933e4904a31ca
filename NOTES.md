# Notes

## Open questions about the spec
- **"More separate pieces than before": before what?** It's taken to mean the previous generation. A line that goes from 1 piece to 12, and then to 5, is reported as broken once.
- **Which pixels are black on a photocopy?** Only faxes are said to be pure black and white, so copiers keep grays. A pixel is black if it's at least half covered.
- **Do pixels that touch only at a corner belong to one piece?** They're taken to, which gives fewer reports of broken marks.
- **Should a box with one gap in its outline be reported?** It's still one piece, so by the spec's rule it isn't broken, and nothing is said. The same goes for a line that only gets shorter.

## Rules that must always hold
1. A mark is reported as broken only when its surviving black pixels form more separate pieces than before.
2. Every fax pixel is pure black or pure white.
3. Adding a machine to the end never changes the earlier generations.
4. The list agrees with the pictures: a mark that disappeared is gone from the picture, and black ink joins marks that merged.
5. No machine puts ink on a blank page.
6. A mistake in the description is refused with its line number, and nothing is saved.

## Other rules
- Names have to differ. A line's ends, a dot's center and the whole of a box or a gray area have to be on the page. A dot is at least 0.1 mm across, and a gray at least 5%.
- Where marks overlap, the darker one shows and owns the pixel, or the first of equals. A mark that's wholly covered is listed as not visible, and isn't followed.
- On a copy, a pixel keeps its mark while it has ink, and new ink goes to the nearest mark that it's joined to. Ink under 3.5% doesn't count.
- Other marks' black ink within 1 mm of a mark can hold its pieces together, as at a crossing.
- Any piece counts, however small. So a heavy line that sheds one speck has broken, and so has a gray that turns into dots.
- A stub is ink within 0.35 mm of a darker or thicker mark that this one was drawn touching. Stubs alone keep a mark alive only if they hold half of its original ink.
- A mark that has disappeared never comes back. One that blurs into a gray area has only faded, until that gray goes too.
- Marks that were drawn touching never merge, except that a gray area that clogs merges with what's on it.
- A fax can't print part of a pixel, so its spread is rounded to 0.05 mm.
- The output folder is made if it's missing. Files of the same names are replaced, and others are left alone, including later generations from an earlier, longer run.
- overview.svg links to the generations' SVG files, so it has to stay beside them.
