# Copy of a Copy

Forms and zines get faxed and photocopied until they fall apart. This program lets their designers see that coming. You describe a page as named lines, boxes, dots and gray areas, and list the machines that it will pass through. The program saves a picture of each copy, which it calls a generation, and tells you which marks broke, merged, clogged, faded or disappeared. It can also suggest small changes that would help them last.

## Running it

The file examples/slip.txt describes a slip of paper with four marks on it. The slip is copied, faxed, and then copied twice more. Lengths are in millimeters.

    page 60 40
    line "sign here" from 5 30 to 55 30 width 0.12
    box  tick  at 5 5  size 1.2 1.2 width 0.35
    dot  stop  at 12 6 size 0.2
    gray shade at 20 5 size 35 15 tone 20

    copier office
    fax standard skew 1
    copier dark times 2

From the top of this project, build the program, and give it that file and a folder for the pictures:

    stet build
    tmp/main examples/slip.txt tmp/slip

The second command prints what each machine did, and then what became of each mark:

    Generation 0: the original
    Generation 1: copier office
      no new damage
    Generation 2: fax standard
      sign here broke into 2 pieces (it had 1)
      stop disappeared
      shade disappeared
    Generation 3: copier dark
      no new damage
    Generation 4: copier dark
      no new damage

    Summary
      sign here  broke in 2
      tick       survived
      stop       disappeared in 2
      shade      disappeared in 2

Open tmp/slip/overview.svg in a browser to see all the generations side by side, with the damage marked. Beside it are generation-00.svg, which is the original, generation-01.svg and so on. Those are unmarked, and at true size.

To ask how the damage could be avoided, add `--mend 5`. The program then tries five patterns of grain, saves a mended description as tmp/slip/mended.txt, and also prints this:

    Mends
      sign here  survived 0 of 5, width 0.12 to 0.3
      stop       survived 1 of 5, size 0.2 to 0.3
      shade      survived 0 of 5, no mend found

There are two larger pages to try, examples/form.txt and examples/zine.txt.

## What's proved and what's only tested

The compiler proves these rules for every run that doesn't crash:
- A mark is listed as broken only when its count of separate black pieces has risen. Every other finding also follows from what was measured of the marks, and none is left out.
- Two marks are listed as merged only when a path of black pixels joins them.
- A mark that has disappeared is never counted as visible again.
- Every pixel of a fax is pure black or pure white, and a blank sheet stays blank.
- Adding a machine to the end never changes the earlier generations, and asking for mends never changes the page's own results.
- A run that succeeds saves every generation, and nothing is saved if a mistake was found in the description.

Mends are checked on every call, by running all the tries again. It's proved that this check lets a change through only if its mark then survives every try, and no mark survives fewer.

Those proofs rely on four jobs that are only tested: reading your description, measuring the marks in a picture, wording what's printed, and drawing the SVG files. **So it isn't proved that the list agrees with the pictures,** and [Limits](#limits) has cases where it doesn't. The simulation of the machines is only tested too, and so is the search for the least mend. [The last section](#the-proofs-and-tests-in-detail) says exactly what's covered.

## Options

- `--ppm` also saves each generation as a PPM picture, with 256 shades where the SVG has 16.
- `--seed 7` tries another pattern of grain, which shows whether a mark survived by luck. The same file and seed always give the same result.
- `--mend 10` also tries ten seeds, and saves a page with its weak marks mended. See [Mends](#mends).
- `--even`, which needs `--mend`, gives marks that you drew alike the same mended weight. See [Even weights](#even-weights).

The exit code is 1 for a mistake in the description, 2 for a wrong option or a file that can't be read, and 3 for output that can't be written.

A run replaces files of the same names, and removes nothing. So an earlier run's later generations, PPM files or mended.txt may remain in the folder.

## Describing a page

The page comes first, and may be up to 450 mm on a side. Each mark and each machine then has a line of its own. Places are measured from the top left.

| Line | What its numbers are |
|-|-|
| `page 60 40` | The size across and down. You can also write `a3`, `a4`, `a5`, `a6` or `letter`. |
| `line NAME from 5 30 to 55 30 width 0.12` | Its two ends and its width. The width of a line or a box is 0.25 if it's left out. |
| `box NAME at 5 5 size 1.2 1.2 width 0.35` | Its top left corner, its outer size and the width of its sides. |
| `dot NAME at 12 6 size 0.2` | Its center and its diameter. |
| `gray NAME at 20 5 size 35 15 tone 20` | Its top left corner, its size and its percentage of ink. A tone of 100 makes a black bar. |

A name with spaces or an apostrophe goes in double quotes. `#` begins a comment only at the start of a word, so `no#1` is a name, and `size 1#note` is a mistake.

The page is simulated at 20 pixels a millimeter, so the thinnest line is 0.05 mm.

## Machines

Each machine skews, blurs, samples and thresholds the page, and spreads its toner, in its own way.

| Machine | skew | blur | dpi | threshold | softness | grain | spread |
|-|-:|-:|-:|-:|-:|-:|-:|
| `fax standard` | 0.6 | 0.06 | 204x98 | 50 | 0 | 20 | 0 |
| `fax fine` | -0.4 | 0.05 | 204x196 | 48 | 0 | 20 | 0 |
| `fax photo` | 0.3 | 0.04 | 204x196 | 50 | 85 | 10 | 0 |
| `copier office` | 0.2 | 0.04 | 600 | 45 | 75 | 15 | 0.005 |
| `copier worn` | -0.7 | 0.08 | 300 | 46 | 45 | 55 | 0.015 |
| `copier dark` | 0.4 | 0.07 | 600 | 34 | 50 | 35 | 0.04 |
| `copier light` | -0.3 | 0.05 | 600 | 56 | 55 | 35 | -0.01 |

The fax resolutions are real ones. The other numbers were chosen by eye, so adjust them to match a machine that you know, by putting any of these after its name:

| Setting | Range | What it is |
|-|-|-|
| `skew` | -45 to 45 | degrees clockwise; ink that leaves the sheet is lost |
| `blur` | 0 to 1 | the lens's standard deviation, in millimeters |
| `dpi` | 25 to 2400 | samples an inch, or across x down; above 508 they're all alike |
| `threshold` | 1 to 99 | the percentage of gray that prints as half black; lower is darker |
| `softness` | 0 to 100 | 0 prints only black and white, and 100 keeps every gray, which a fax turns into dots |
| `grain` | 0 to 100 | how far the threshold wanders across the page |
| `spread` | -0.5 to 0.5 | millimeters that toner creeps past each edge, or falls short |
| `times` | 1 to 1000 | how many times the page goes through |

## Findings

Each finding compares a generation with the one before. A pixel is black if it's at least half covered, and pixels that touch at a corner are joined. NOTES.md has the finer points.

- A mark **broke** if its own surviving black forms more separate pieces, and at least two. A neighbor's swollen edge isn't a piece. A box with one gap, or a line that only shortens, isn't broken. A gray also has to have more loose pieces, which touch no other mark's black. So a gray that splits into parts which all stay stuck to other marks isn't listed.
- Two marks **merged** if black now joins them across their gap. Being joined along a third mark that both were drawn touching isn't a merge. A mark that touches a box and reaches inside it, like a row in a table, merges with the box when black joins it to a side that it wasn't drawn touching. That's one merge however many sides join, and a corner that fills in isn't one.
- A gray, or the inside of a box, **clogged** if it's now at least 98% solid. A box is judged by the part of its inside that has stayed on the sheet, and isn't listed if that's less than half of it.
- A mark **faded** if it can still be seen, but none of it is black any more.
- A gray **faded to almost nothing** if it averages under 2% ink, and had at least 2% in the generation before. The summary calls that `faded` too. It's left out if that generation lists the gray as broken, faded or disappeared. The gray is still followed, and may break or disappear later.
- A mark **disappeared** if nothing is left in its place but other marks' edges, whether swollen black or gray blur.

A gray's share of ink is judged by the part that shows in the original and has stayed on the sheet. What lies under a darker mark doesn't count, and nor does a rim of 0.35 mm along such a mark or the gray's own edge. Along the edge of a narrow gray, the rim is a quarter of its width. Where too little shows, the rim is narrowed until it leaves 1 mm², or a tenth of what shows if that's less.

## Mends

`--mend N`, for N from 1 to 100, makes N tries, with seeds counting up from the run's own. A mark is weak if it's visible in the original, and any try's summary wouldn't say that it survived. The run prints and saves what it always does, and then lists the weak marks. For examples/form.txt with 10 tries, some of the rows are:

    Mends
      pale band      survived 0 of 10, no mend found
      tiny tick box  survived 2 of 10, width 0.35 to 0.25
      signature      survived 0 of 10, width 0.14 to 0.35
      upper rule     survived 0 of 10, mended by other changes
      lower rule     survived 0 of 10, moved down 0.3

The counts are for the page as you drew it. The folder gains mended.txt, which is your description with only those numbers changed. Unmended marks don't change the exit code.

**A mend is only known to hold for the seeds that were tried.** It's the least change that got through them, so it has no margin, and another seed or a real machine may still damage the mark. More tries give a sturdier mend.

Two things may change:
- **Weight.** A width or a dot's size may become a multiple of 0.05 mm within 0.5 mm of yours. A gray's tone may become a multiple of 5 within 20 of yours, if the gray by itself then averages 5% to 95% ink in every try's last generation.
- **Place.** Of two marks that merged, the later in the file may move down, right, up or left, by a multiple of 0.05 mm up to 1 mm.

Without `--even`, only a weak mark changes, and only if it then survives every try, and no other mark survives fewer. In the original, the same marks have to touch or be joined, the same ones be visible, and an open box stay open. Nor may a gray's damage be hidden by covering it.

A line or a box that's changed also has to keep four fifths of itself, since one speck is enough to survive. It's copied by itself, and every try's last generation has to have black along at least four fifths of its length or outline. What skew takes off the sheet isn't counted. This doesn't make a mark weak, so a line that only shortens is left as you drew it.

A mark that stands alone gets the nearest weight that works, the heavier on a tie. A lone pair whose only damage is their merge gets the shortest move that works, with ties in the order above.

### Marks that crowd each other

They're mended one at a time, from the end of the file, and each keeps the first change that works while the others stay as they are:
- A mark that can't move tries each weight, nearest first. It waits until the marks that it merged with have had their turn.
- One that can move, and only merged, tries each move, shortest first, and then each weight.
- One that can move, and has other damage too, tries each weight. Then it tries each move, with the nearest weight that would work if it stood alone.

An unmended mark has another turn when one that crowds it has changed. The rule has limits, so "no mend found" doesn't mean that there's none:
- A mark that has changed never changes again, and leaves no room to spare. So in a stack of close rules, the last may move while the rest stay unmended.
- A mend that only works if two marks change together isn't found, and nor is one that needs a move with any other weight.
- Each change is the least at its turn, but the page's total may not be.

### Even weights

Marks that you drew alike may be mended to different weights, which looks like a misprint. With `--even`, the mends are found as usual. Then each set of alike marks gets the new weight that's farthest from yours, the heavier on a tie. A set with no new weight stays as it is, and so do all moves. These are alike:
- lines of the same width, whatever their length or direction
- dots of the same size
- boxes of the same width, and the same outer size both across and down

Marks of different kinds are never alike, and grays aren't evened. A mark that wasn't weak gets a row if it changes:

    Mends
      rule    survived 4 of 6, width 0.25 to 0.3
      margin  survived 6 of 6, width 0.25 to 0.3

**A set can still end up uneven.** An evened weight is tried like any other change. The mark has to survive every try with it, a line or a box has to keep four fifths of itself, no other mark may survive fewer than with the mends alone, and the original has to keep its contacts and openings as above. A mark that can't take the weight, such as a line that would merge with its neighbor or one that's hidden, stays as the mends left it, and the rest of its set is still evened. Nothing else is printed about that, so compare the rows.

If the weights don't all work together, the marks in the way take turns, from the end of the file. So in a row of bars that are too close for all to widen, every other one may.

## Limits

### In the original
- Lines that are drawn 0.05 mm apart may be joined from the start, and are then listed as having survived.
- A 0.05 mm line on a gray of 50% or more may be left out.
- Grays that meet off the 0.05 mm grid get a pale seam.

### In merges and clogs
- Two marks that both touch a third may be listed as merged early, once their gap is under 0.15 mm. So may a table and a mark inside it.
- A hairline that leaves only bumps on its table's side may be listed as faded or disappeared, where a frame of four lines would give a merge.
- Dividers in a box that has filled solid are listed as having survived.
- A frame around a black panel may be listed as clogged while it's still clear of the panel.
- A box has no rim along the sheet's edge, which a machine may print paler. So a small box that's cut there may be listed as clogged later than it would be mid-page, or not at all.
- A gray that shows less than about 0.5 mm wide is never listed as faded to almost nothing, since a fax can shift an edge by half of that. It may also turn black without being listed as clogged.

### Whose a speck is
Where a picture can't settle whose a speck is, it goes whole to one mark. That's the one that it's stuck to, or if it's loose, the one whose ink lay under the largest part of it. A gray area and a mark on it each keep their own pixels instead, which has three effects:
- A gray's loose dot that overlaps a line's outermost pixels is a speck of that line.
- The dots that are stuck to a line are a piece of the gray only while they reach more than 0.35 mm out. So its count can change by one for each mark on it, though that alone is never listed as a break.
- A line of about 0.1 mm on a gray that's close to a fax's threshold can drift onto the gray's pixels, and be listed as faded or disappeared while some of it shows.

### Traces beside an edge
Where a picture can't settle whether a trace beside an edge is the mark, it's the edge if it's stuck to it and only gets paler on the way out. This reaches 0.35 mm beyond where that edge was drawn or the machines have swollen it to. About 0.2 mm of that may be gray, or more after a machine that's blurrier or coarser than the stock ones.
- A mark with just a bump, a smudge or a few specks left that close to another is listed as disappeared. So may be a strip up to 0.3 mm wide between two rules while it still tints the gap, or a tick while it sticks out by up to about half a millimeter.
- A thin mark may be listed as merged, clogged or still there when a neighbor's edge covers half of its place or has scattered loose dots on it. So may a tiny dot or tick when one tooth of a ragged edge stands in its place.
- A light gray whose only black is that close to another mark may be listed as faded, even on a fax.

### In mends
A mend doesn't know what a design means. It may move a dot out of its box, or give two swatches one tone.

### Time and size
An A4 form takes about half a second a generation, but graph paper is slow, and a grid of 1 mm can take about 20 seconds. The largest page, covered in gray, takes 10 to 15 seconds and 3 GB. A dotted A4 tint can give an SVG of over 200 MB, which a browser may struggle to open.

With `--mend`, marks that don't crowd each other are tried together, so many take about as long as the hardest alone. With a few stock machines, that needs about 2 mm between weak marks, or 3.5 mm between two that may move, and more if the machines swell or blur them a lot. Closer ones take turns, and a dense pattern of them can take very long. On four cores, examples/form.txt takes about 80 seconds with 10 tries, and examples/zine.txt about 140 with 5. `--even` adds one more round of tries, or several where marks can't all take their weight: 9,000 such bars added 18 seconds with 3 tries.

## The proofs and tests in detail

The proofs cover every run that doesn't crash. They all rely on four jobs that are only tested:
- **Reading** the options and the description, which includes spotting a mistake and giving its line number.
- **Measuring** a mark: which pixels are its own, how many pieces they form, which of those are loose, whether it's visible or clogged, a gray's share of ink and whether it's wide enough to judge, and which marks it's in contact with.
- **Wording** what's printed, which includes naming the right verdict, and saying "survived" only of a mark with no findings.
- **Drawing** a generation as SVG, both its outlines and its shades.

These rules are proved:
- **Breaks, fades, clogs and disappearances.** Each is found just when a mark's measurements change that way. A break needs its count of pieces to rise, to two or more, and a gray's count of loose pieces to rise too. It gives the counts of pieces before and after. A gray that's wide enough fades to almost nothing just when its share of ink falls from 2% or more to less, and it hasn't also broken, faded or disappeared.
- **Merges.** Two marks merge just when they're found in contact, and weren't in the generation before. A path of black pixels then joins one to the other. That the path crosses their gap, and doesn't just run along a third mark or through a table's corner, is only tested. So is the place that's given.
- **A mark that has disappeared** is never counted as visible again, and has no other finding, then or later. That it stays out of the pictures is only tested.
- **A blank sheet** stays blank, through any machine with any settings. That ink too faint to see isn't copied is only tested.
- **Every pixel of a fax's generation** is pure black or pure white.
- **Adding a machine to the end** can't change an earlier generation or its findings. They're made from just the page, the seed and the machines up to that one.
- **What's saved.** A run that exits with 0, other than for help, saves every generation in order, each under its own number. A PPM has exactly that generation's pixels. Its header is only tested, and so is that the files land in the right folder and are still there at the end.
- **Nothing is saved** if a mistake was found in the description.
- **What's printed.** A generation has a line for each of its findings, and says "no new damage" only if it has none. The summary comes after them. Each mark's row is made from all of its own verdicts, with the first generation of each.
- **Asking for mends** can't change the page's own generations, findings or summary. Mends are sought after those are out, and save nothing but mended.txt.

Mends are checked on every call, by running all the tries again on the mended text, and dropping changes that fail. It's proved that this check keeps the rules below. **To survive a try is just to be visible in the original and have no findings,** so a line that shortens to one speck survives. That a changed line or box keeps four fifths of itself is checked on every call too, but that check is only tested. All that's proved of it is that it looks at the picture which a plain run of those marks would make.
- Each row gives the true count for the page as drawn.
- A row calls its mark changed or mended just when that mark survives every try of mended.txt.
- Every mark that was changed survives every try, and no mark survives fewer than it did as drawn.
- Without `--even`, nothing is evened, and only a mark that failed a try is changed.
- Evening leaves no mark surviving fewer tries than it did before the evening.

The rest of what's said of mends is only tested:
- that no damage is hidden by drawing it, or by covering a gray until too little shows
- that every weak mark has a row, and that a mend is found and is the least
- the limits on changes, and on a gray's ink
- that `--even` starts from the same mends, which marks are alike, and what weight they get
- that mended.txt has just the changes that the rows give, and keeps the rest of your text and your machines

Skew, blur, sampling, thresholds, toner spread and the overview are only tested. So is that the measurements agree with the pictures. These generated tests check that, and accept either answer within the limits above:
- Some count a picture's pieces with a counter of their own. They try lone lines, sturdy rows, a hairline beside a rule, lines that cross, a line on a gray that turns to dots, pairs of rules with a gray between them or a third mark across them, marks that stop short of a table's side, and a gray's loose pieces.
- Some set a frail mark's fate beside copies of the page without it, on stock and adjusted machines.
- Some read the ink on a gray that's partly covered, and inside a box at the sheet's edge, and check each clog or fade against that.
- Others check that marks of different thickness fare the same in either order, that a copy which changes nothing breaks nothing, that no gray breaks when its black only grows, that a box's corners fill in without a merge, and that a gray clogs however it's been turned.

Generated tests also set the mends beside plain runs: of each weight for a lone line, dot or box, of each move for a pair of dots, and of the mended page for a crowd. They copy each changed line or box on a page of its own, and measure what's left. Another sets `--even` beside a plain model of it, checks that a mark is left uneven only if it can't take the weight, and rebuilds mended.txt from the printed list. slow/mend.sh, which is run by hand, mends the sign-up card and the largest page.

Indexes and arithmetic are checked at run time.
