# Copy of a Copy

Passes a page that you describe through simulated faxes and photocopiers. It saves a picture of every generation, and lists the marks that broke, merged, clogged, faded or disappeared.

    stet release -o out/copy-of-a-copy
    out/copy-of-a-copy examples/form.txt tmp/form

Then open tmp/form/overview.svg in a browser, to see all the generations side by side with the damage marked. Beside it are generation-00.svg (the original), generation-01.svg and so on, unmarked and at true size. examples/zine.txt is a rougher ride.

A run replaces files of the same names, and removes nothing. So pictures from an earlier run may remain in the folder: its later generations, or its PPM files.

- `--ppm` also saves each generation as a PPM picture, with 256 shades where the SVG has 16.
- `--seed 7` tries another pattern of grain, which shows whether a mark survived by luck. The same file and seed always give the same result.

The exit code is 1 for a mistake in the description, 2 for a wrong option or a file that can't be read, and 3 for output that can't be written.

## Describing a page

Lengths are millimeters, from the top left. `#` begins a comment, and a name with spaces or an apostrophe goes in double quotes.

    page 60 40                                      # or a3, a4, a5, a6, letter
    line "sign here" from 5 30 to 55 30 width 0.12  # the width is 0.25 if left out
    box  tick  at 5 5  size 1.2 1.2 width 0.35      # its top left corner, and its outer size
    dot  stop  at 12 6 size 0.2                     # its center and diameter
    gray shade at 20 5 size 35 15 tone 20           # percent; 100 makes a black bar

    copier office
    fax standard skew 1
    copier dark times 2

That prints:

    Generation 0: the original
    Generation 1: copier office
      no new damage
    Generation 2: fax standard
      sign here broke into 2 pieces (it had 1)
      stop disappeared
      shade disappeared
    Generation 3: copier dark
      no new damage
    Generation 4: copier dark
      no new damage

    Summary
      sign here  broke in 2
      tick       survived
      stop       disappeared in 2
      shade      disappeared in 2

The page comes first, and may be up to 450 mm on a side. It's simulated at 20 pixels a millimeter, so the thinnest line is 0.05 mm. An A4 form takes about half a second a generation. The largest page, covered in gray, takes 10 to 15 seconds and 3 GB.

## Machines

| Machine | skew | blur | dpi | threshold | softness | grain | spread |
|-|-:|-:|-:|-:|-:|-:|-:|
| `fax standard` | 0.6 | 0.06 | 204x98 | 50 | 0 | 20 | 0 |
| `fax fine` | -0.4 | 0.05 | 204x196 | 48 | 0 | 20 | 0 |
| `fax photo` | 0.3 | 0.04 | 204x196 | 50 | 85 | 10 | 0 |
| `copier office` | 0.2 | 0.04 | 600 | 45 | 75 | 15 | 0.005 |
| `copier worn` | -0.7 | 0.08 | 300 | 46 | 45 | 55 | 0.015 |
| `copier dark` | 0.4 | 0.07 | 600 | 34 | 50 | 35 | 0.04 |
| `copier light` | -0.3 | 0.05 | 600 | 56 | 55 | 35 | -0.01 |

The fax resolutions are real ones. The other numbers were chosen by eye, so adjust them to match a machine that you know, by putting any of these after its name:

| Setting | Range | What it is |
|-|-|-|
| `skew` | -45 to 45 | degrees clockwise; ink that leaves the sheet is lost |
| `blur` | 0 to 1 | the lens's standard deviation, in millimeters |
| `dpi` | 25 to 2400 | samples an inch, or across x down; above 508 they're all alike |
| `threshold` | 1 to 99 | the percentage of gray that prints as half black; lower is darker |
| `softness` | 0 to 100 | 0 prints only black and white, and 100 keeps every gray, which a fax turns into dots |
| `grain` | 0 to 100 | how far the threshold wanders across the page |
| `spread` | -0.5 to 0.5 | millimeters that toner creeps past each edge, or falls short |
| `times` | 1 to 1000 | how many times the page goes through |

## Findings

Each compares a generation with the one before. A pixel is black if it's at least half covered, and pixels that touch at a corner are joined. NOTES.md has the finer points.

- **broke:** its own surviving black forms more separate pieces, and at least two. A neighbor's swollen edge isn't a piece. A box with one gap, or a line that only shortens, isn't broken. A gray also has to have more loose pieces, which touch no other mark's black. So a gray that splits into parts which all stay stuck to other marks isn't listed.
- **merged:** black now joins it to another mark, so the gap between them has clogged. Being joined along a third mark that both were drawn touching isn't a merge, though such marks may be listed early, once their gap is under 0.15 mm. A mark that touches a box and reaches inside it, like a row in a table, merges with the box when black joins it to a side that it wasn't drawn touching. That's one merge however many sides join, and it has the same limit. A corner that fills in isn't a merge. A hairline that leaves only bumps on the side may be listed as faded or disappeared instead.
- **clogged:** the inside of a box, or a gray area, is now at least 98% solid. A gray is judged by the part that has stayed on the sheet.
- **faded:** it can still be seen, but none of it is black any more.
- **disappeared:** nothing is left in its place but other marks' edges, whether swollen black or gray blur.

Where a picture can't settle whose a speck is, it goes whole to one mark: the one that it's stuck to, or if it's loose, the one whose ink lay under the largest part of it. A gray area and a mark on it each keep their own pixels instead, which has three effects. A gray's loose dot that overlaps a line's outermost pixels is a speck of that line. The dots that are stuck to a line are a piece of the gray only while they reach more than 0.35 mm out, so its count can change by one for each mark on it, though that alone is never listed as a break. And a line of about 0.1 mm on a gray that's close to a fax's threshold can drift onto the gray's pixels, and be listed as faded or disappeared while some of it shows.

Where a picture can't settle whether a trace beside an edge is the mark, it's the edge if it's stuck to it and only gets paler on the way out. The limit is 0.35 mm beyond where that edge was drawn or the machines have swollen it to, of which about 0.2 mm may be gray, or more after a machine that's blurrier or coarser than the stock ones. So a mark with just a bump, a smudge or a few specks left that close to another is listed as disappeared, as a strip up to 0.3 mm wide between two rules may be while it still tints the gap, or a tick while it sticks out by up to about half a millimeter. And a thin mark may be listed as merged, clogged or still there when a neighbor's edge covers half of its place or has scattered loose dots on it. So may a tiny dot or tick when one tooth of a ragged edge stands in its place. A light gray whose only black is that close to another mark may be listed as faded, even on a fax.

## What's proved and what's tested

Proved, for every run that doesn't crash, with where each proof stops:
- **Breaks, fades, clogs and disappearances.** Each is found just when a mark's measurements change that way: a break only if its count of pieces rose to two or more, and for a gray its count of loose pieces rose too. A break gives the counts of pieces before and after. The measurements are only tested: which pixels are a mark's, how many pieces they form, which of those are loose, and whether it's visible or clogged.
- **Merges.** A merge is found only if a path of black pixels on that generation's sheet joins a pixel of one mark to a pixel of the other, and the two weren't found in contact in the generation before. Every new contact that's found is a merge. That the path crosses the gap between them and doesn't just run along a third mark or through a table's corner, that no contact is missed, and the place that's given, are only tested.
- **A mark that has disappeared** is never counted as visible again, and is in no other finding in that generation or a later one. That it stays out of the pictures is only tested.
- **A blank sheet** stays blank, through any machine with any settings. That ink too faint to see isn't copied is only tested.
- **Every pixel of a fax's generation** is pure black or pure white, and a PPM ends with just the sheet's pixels. Its header is only tested. The SVG's shades agree with the findings on what's black and what's visible, but that its outlines show the same pixels is only tested.
- **Adding a machine to the end** can't change an earlier generation, since each, with its findings, is made from just the page, the seed and the machines up to its own. Reading the description, and comparing the saved files of a short run and a longer one, are only tested.
- **What's saved.** A run that exits with 0, other than for help, saves every generation once, in order, as the picture of its own sheet under its own number. That the files land in the right folder, and still hold those pictures when the run ends, is only tested.
- **What's printed.** A generation's section has a line for each of its findings, and says "no new damage" only if it has none. The summary comes last, and is made from all the generations. A mark's row is made from just the verdicts that were found for it, each with its first generation. The wording of those lines and rows, and the table's layout, are only tested.
- **Nothing is saved** unless the description was read without a mistake. Spotting a mistake, and giving its line number, are only tested.

Only tested: skew, blur, sampling, thresholds and toner spread; the overview; and that the measurements agree with the pictures. For that, generated tests count a picture's pieces with a counter of their own, for lone lines, sturdy rows, a hairline beside a rule, lines that cross, a line on a gray that turns to dots, pairs of rules with a gray between them or a third mark across them, marks that stop short of a table's side, and a gray's loose pieces. Others set a frail mark's fate beside copies of the page without it, on stock and adjusted machines. Within the limits above, they accept either answer. Others check that marks of different thickness fare the same in either order, that a copy which changes nothing breaks nothing, that no gray breaks when its black only grows, that a box's corners fill in without a merge, and that a gray clogs however it's been turned.

Indexes and arithmetic are checked at run time.
