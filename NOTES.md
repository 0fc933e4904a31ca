# Notes

## Open questions about the spec
1. Should a box's inside have a rim along the sheet's edge, as a gray does? The ticket gives none, so today every pixel that has stayed on the sheet counts. But a lens blurs the last 0.1 mm with the white beyond it, and that can keep a tiny box under 98% when it has otherwise filled.

## Rules that must always hold
1. A mark is reported as broken only when its own surviving black forms more separate pieces than in the previous generation. A neighbor's swollen edge is never a piece of it, even if the two once touched.
2. Every fax pixel is pure black or pure white.
3. Adding a machine to the end never changes the earlier generations.
4. The list agrees with the pictures: a mark that disappeared is gone from the picture, and marks merge only when black joins one to the other, in the generation that first shows it. Marks that the picture shows whole and apart are reported neither as broken nor as merged.
5. No machine puts ink on a blank page.
6. A mistake in the description is refused with its line number, and nothing is saved.
7. A mark of which the picture shows nothing but other marks' edges is reported as disappeared, in the first generation that shows that, and never as broken.
8. A mark that can still be seen apart from those edges is never reported as disappeared. README.md gives the limit of both rules.
9. A mark that has disappeared never comes back, and nothing more is reported of it.
10. Each saved picture is its own generation's, and the report and the summary give just the findings.
11. A row that fuses with a side of its table is reported, whether the frame is one box or four lines.
12. Marks that meet only where they were drawn touching are never reported as merged, unless a gray clogs over what's on it.
13. A gray is never reported as broken because black that's stuck to another mark has grown.
14. The advice is true: when mended.txt is run with any of the seeds tried, every mark that was changed or called mended survives.
15. A mend does no harm: no mark survives fewer tries than before, and no damage is hidden by drawing it.
16. Asking for mends never changes the pictures, findings or summary of the page as drawn.
17. `--even` is all that evens weights: without it, the mends are printed and saved just as they were found.
18. mended.txt has just the changes that the Mends list gives, and keeps the description's comments and spacing.
19. Whether a gray has clogged or faded to almost nothing agrees with the part of it that can be seen. README.md gives the limit.
20. A line or a box that a mend changes keeps four fifths of itself in every try, when it's copied alone.

## Other rules
- Names have to differ. A line's ends, a dot's center and the whole of a box or a gray area have to be on the page. A dot is at least 0.1 mm across, and a gray at least 5%.
- Where marks overlap, the darker one shows and owns the pixel, or the thicker if they're equally dark, or else the first. A mark that's left with no pixels is listed as not visible, and isn't followed.
- Where two grays of the same tone overlap, the ink there counts toward the share of both.
- A gray of any tone can fade to almost nothing, even a black bar. It's listed each time that it falls under 2%.
- On a copy, a pixel keeps its mark while it has ink, and new ink goes to the nearest mark that it's joined to. Ink under 3.5% doesn't count, and no machine copies it, whatever its threshold and softness.
- Black that lies on one mark's ink and touches another mark's black is that neighbor's swollen edge, unless it shows the mark itself. It does so if it lies on the mark's last black, or its drawn shape, farther from the neighbor than the machine can move ink. It also does so if, within 0.35 mm of some place, it covers more of the mark's last black than the mark's other pieces do, and either covers half of that black or sticks out from the neighbor. Where the mark had no black, it has to cover half of the drawn shape.
- So a mark with no black left but a neighbor's edge hasn't merged.
- When a mark has disappeared, its black that's stuck to another mark passes to that mark. Its loose specks are no mark's pieces, until they stick to one.
- A gray area and a mark that was drawn touching it never take black from each other in that way.
- Marks also merge across black that lies on a gray which one of them was drawn on, or on a mark that has no pieces, within 1 mm of one of them.
- Two marks that were drawn touching a third, whose tone is 50% or more, don't merge by black that's on it or within 0.35 mm of it. Farther out, up to 1 mm, black that's nearer to the third is still its edge. The exception is a space between black marks that has filled completely, such as a mesh's cell.
- Marks that lie wholly on a gray of 50% or more merge only with that gray, while it has pieces.
- Marks that merge, part and join again are reported as merged each time.
- Other marks' black ink within 1 mm of a mark can hold its pieces together, as at a crossing.
- Any piece counts, however small. So a heavy line that sheds one speck has broken, even if the speck was once a gray's dot, and so has a gray that turns into dots.
- A stub is black that's stuck to a darker or thicker mark that this one was drawn touching, within 0.35 mm of it. Stubs alone are pieces only if they hold half of the mark's original ink. A light gray has no pieces while its only black lines the marks beside it. Once it has pieces, each of its loose dots is one, however close to those marks, and black that's stuck to one of them is a piece if it reaches more than 0.35 mm out.
- A gray's dots that are too close to another mark to be pieces still count as loose, so it hasn't broken when they only begin to count as pieces. Black that lies on a mark with no pieces isn't that mark's black, so a gray's piece that touches it is still loose.
- Ink that's close enough to be an edge can still keep a mark alive: if it fills a gap, or is a black mark's and sticks out from the edge or thickens it. The mark has to have half of its original ink, and a third that the neighbor wouldn't have put there by itself. A black mark that has merged with one that it was drawn apart from needs only some of its own black.
- Within 0.35 mm of a darker or thicker mark, a gray's loose black dots, and its gray that's joined to that mark, count only if they cover 1/200 of the gray.
- A gray that's too pale for the machines to have printed, however the grain fell, has disappeared, whatever lies in its place.
- Where two marks could each pass for the other's edge, the paler or thinner one has disappeared.
- A mark that blurs into a gray area has only faded, until that gray goes too.
- Marks that were drawn touching merge in just two ways: a gray area that clogs merges with what's on it, and a mark that reaches inside a box merges with a side that it misses.
- A mark reaches inside a box if it was drawn 0.025 mm or more into its opening. It can be of any kind, even another box, and each of two boxes can reach inside the other.
- The rules on merges treat each side of such a box as a line, so the side at a gap's end is a third mark. The box's black belongs to the side that was drawn nearest to it.
- A hairline row that leaves only bumps on its table's side may be listed as faded or disappeared, where a frame of four lines would give a merge.
- A light gray merges with a side of its box only by black that's one of its pieces.
- A fax can't print part of a pixel, so its spread is rounded to 0.05 mm.
- The output folder is made if it's missing.
- overview.svg links to the generations' SVG files, so it has to stay beside them.
- The seeds of the tries go on from 0 after the largest seed.
- A mark may move if it merged with an earlier one in any try of the page as drawn. A merge that only a new weight would cause doesn't let it move.
- A new tone's average ink is measured on copies of the gray alone, over the part that clogging is judged by: what has stayed on the sheet, less a rim of up to 0.35 mm.
- A line's length and a box's outline are measured along the middle of the stroke, and a place has left the sheet once its middle has. It has black if there's any straight across from it, as far out as the machines can move an edge. A box's side doesn't count black past the box's center.
- A mend also leaves each mark in a table missing the same sides of it, and never takes a gray that touches two or more marks across 50%, since its black would join them.
- A mend never covers a gray so far that its rim has to be narrowed, or narrowed further, if that gray clogs or would seem to be helped by it.
- An open box stays open if a pixel of its inside is still less than half covered by its sides, and it isn't clogged in the original.
- A moved coordinate is written with up to 12 decimal places.
- A gray whose black fades may be mended by a tone under 50%, where it has no black to lose, since it still has to be shading.
- `--even` gives marks that were drawn alike the farthest of their new weights, the heavier on a tie, and keeps their moves. A mark that wasn't weak gets a row if it changes.
- Alike means the same numbers, however they're written. A box of 3 by 4 isn't like one of 4 by 3, and marks of different kinds are never alike.
- Rules 14, 15 and 20 outrank evening. So a mark that's hidden, would still fail a try or would keep too little isn't evened, and the rest of its set still is. "Before" in rule 15 includes the mends as they were found, so evening never undoes one.
- Where only some marks of a crowd can be evened, the later in the file have the first turn.
