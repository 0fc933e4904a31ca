# Notes

## Rules that must always hold
README.md gives the limits of rules 1 to 5.

1. A mark is reported as broken only when its own surviving black forms more separate pieces than in the previous generation. A neighbor's swollen edge is never a piece of it, even if the two once touched, and a gray never breaks because black that's stuck to another mark has grown.
2. Marks merge only when black joins one to the other, in the generation that first shows it. Marks that the picture shows whole and apart are reported neither as broken nor as merged.
3. Marks that meet only where they were drawn touching never merge, unless a gray clogs over what's on it. But a row that fuses with a side of its table is reported, whether the frame is one box or four lines.
4. A mark is reported as disappeared, and not as broken, in the first generation whose picture shows nothing of it but other marks' edges, and never while it can be seen apart from them. It never comes back, and nothing more is reported of it.
5. Whether a gray has clogged or faded to almost nothing agrees with the part of it that can be seen.
6. Every fax pixel is pure black or pure white.
7. No machine puts ink on a blank page.
8. Adding a machine to the end never changes the earlier generations, and asking for mends never changes the pictures, findings or summary of the page as drawn.
9. A mistake in the description is refused with its line number, and nothing is saved.
10. Each saved picture is its own generation's, and the report and the summary give just the findings.
11. The advice is true: when mended.txt is run with any of the seeds tried, every mark that was changed or called mended survives. A changed line or box also keeps four fifths of itself in every try, when it's copied alone. This outranks evening.
12. A mend does no harm: no mark survives fewer tries than before, and no damage is hidden by drawing it. This outranks evening too, which never undoes a mend that was found.
13. mended.txt has just the changes that the Mends list gives, and keeps the description's comments and spacing.

## Other rules
One mark is *bolder* than another if it's darker, or as dark and thicker.

### The description and the output
- Names have to differ. A line's ends, a dot's center and the whole of a box or a gray area have to be on the page. A dot is at least 0.1 mm across, and a gray at least 5%.
- A fax can't print part of a pixel, so its spread is rounded to 0.05 mm.
- Ink under 3.5% doesn't count, and no machine copies it, whatever its threshold and softness.
- The output folder is made if it's missing. overview.svg links to the generations' SVG files, so it has to stay beside them.

### Whose ink it is
- Where marks overlap, the bolder one shows and owns the pixel, or else the first. A mark that's left with no pixels is listed as not visible, and isn't followed. But where two grays of the same tone overlap, the ink there counts toward the share of both.
- On a copy, a pixel keeps its mark while it has ink, and new ink goes to the nearest mark that it's joined to.
- Black that lies on one mark's ink and touches another mark's black is that neighbor's swollen edge, unless it shows the mark itself. It does so if it lies on the mark's last black, or its drawn shape, farther from the neighbor than the machine can move ink. It also does so if, within 0.35 mm of some place, it covers more of the mark's last black than the mark's other pieces do, and either covers half of that black or sticks out from the neighbor. Where the mark had no black, it has to cover half of the drawn shape. A gray area and a mark that was drawn touching it never take black from each other in this way.
- When a mark has disappeared, its black that's stuck to another mark passes to that mark. Its loose specks are no mark's pieces, until they stick to one.

### Pieces
- Any piece counts, however small. So a heavy line that sheds one speck has broken, even if the speck was once a gray's dot, and so has a gray that turns into dots.
- Other marks' black ink within 1 mm of a mark can hold its pieces together, as at a crossing.
- A stub is black that's stuck to a bolder mark that this one was drawn touching, within 0.35 mm of it. Stubs alone are pieces only if they hold half of the mark's original ink.
- A light gray has no pieces while its only black lines the marks beside it. Once it has pieces, each of its loose dots is one, however close to those marks. Until then those dots still count as loose, so it hasn't broken when they only begin to count as pieces.
- Black that lies on a mark with no pieces isn't that mark's black, so a gray's piece that touches it is still loose.

### Merges
- A mark with no black left but a neighbor's edge hasn't merged.
- Marks that merge, part and join again are reported as merged each time.
- Marks also merge across black that lies on a gray which one of them was drawn on, or on a mark that has no pieces, within 1 mm of one of them.
- Two marks that were drawn touching a third, whose tone is 50% or more, don't merge by black that's on it or within 0.35 mm of it. Farther out, up to 1 mm, black that's nearer to the third is still its edge. The exception is a space between black marks that has filled completely, such as a mesh's cell. So marks that lie wholly on a gray of 50% or more merge only with that gray, while it has pieces.
- A mark reaches inside a box if it was drawn 0.025 mm or more into its opening. It can be of any kind, even another box, and each of two boxes can reach inside the other.
- These rules treat each side of such a box as a line, so the side at a gap's end is a third mark. The box's black belongs to the side that was drawn nearest to it, and a light gray merges with a side only by black that's one of its pieces.

### Fading and disappearing
- A gray of any tone can fade to almost nothing, even a black bar. It's listed each time that it falls under 2%.
- A gray that's too pale for the machines to have printed, however the grain fell, has disappeared, whatever lies in its place.
- Ink that's close enough to be an edge can still keep a mark alive: if it fills a gap, or is a black mark's and sticks out from the edge or thickens it. The mark has to have half of its original ink, and a third that the neighbor wouldn't have put there by itself. A black mark that has merged with one that it was drawn apart from needs only some of its own black.
- Within 0.35 mm of a bolder mark, a gray's loose black dots, and its gray that's joined to that mark, count only if they cover 1/200 of the gray.
- Where two marks could each pass for the other's edge, the less bold one has disappeared.
- A mark that blurs into a gray area has only faded, until that gray goes too.

### Mends
- The seeds of the tries go on from 0 after the largest seed.
- A mark may move if it merged with an earlier one in any try of the page as drawn. A merge that only a new weight would cause doesn't let it move. A moved coordinate is written with up to 12 decimal places.
- A new tone's average ink is measured over the part that clogging is judged by. A gray whose black fades may be mended by a tone under 50%, where it has no black to lose, since it still has to be shading.
- A line's length and a box's outline are measured along the middle of the stroke, and a place has left the sheet once its middle has. It has black if there's any straight across from it, as far out as the machines can move an edge. A box's side doesn't count black past the box's center.
- A mend leaves each mark in a table missing the same sides of it, and never takes a gray that touches two or more marks across 50%, since its black would join them.
- A mend never covers a gray so far that its rim has to be narrowed, or narrowed further, if that gray clogs or would seem to be helped by it.
- An open box stays open if a pixel of its inside is still less than half covered by its sides, and it isn't clogged in the original.
- Marks are alike if they have the same numbers, however those are written. A box of 3 by 4 isn't like one of 4 by 3.
