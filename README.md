# Copy of a Copy

Passes a page that you describe through simulated faxes and photocopiers. It saves a picture of every generation, and lists the marks that broke, merged, clogged, faded or disappeared.

    stet release -o out/copy-of-a-copy
    out/copy-of-a-copy examples/form.txt tmp/form

Then open tmp/form/overview.svg in a browser, to see all the generations side by side with the damage marked. Beside it are generation-00.svg (the original), generation-01.svg and so on, unmarked and at true size. examples/zine.txt is a rougher ride.

- `--ppm` also saves each generation as a PPM picture, with 256 shades where the SVG has 16.
- `--seed 7` tries another pattern of grain, which shows whether a mark survived by luck. The same file and seed always give the same result.

The exit code is 1 for a mistake in the description, 2 for a wrong option or a file that can't be read, and 3 for output that can't be written.

## Describing a page

Lengths are millimeters, from the top left. `#` begins a comment, and a name with spaces or an apostrophe goes in double quotes.

    page 60 40                                      # or a3, a4, a5, a6, letter
    line "sign here" from 5 30 to 55 30 width 0.12  # the width is 0.25 if left out
    box  tick  at 5 5  size 1.2 1.2 width 0.35      # its top left corner, and its outer size
    dot  stop  at 12 6 size 0.2                     # its center and diameter
    gray shade at 20 5 size 35 15 tone 20           # percent; 100 makes a black bar

    copier office
    fax standard skew 1
    copier dark times 2

That prints:

    Generation 0: the original
    Generation 1: copier office
      no new damage
    Generation 2: fax standard
      sign here broke into 2 pieces (it had 1)
      stop disappeared
      shade disappeared
    Generation 3: copier dark
      no new damage
    Generation 4: copier dark
      no new damage

    Summary
      sign here  broke in 2
      tick       survived
      stop       disappeared in 2
      shade      disappeared in 2

The page comes first, and may be up to 450 mm on a side. It's simulated at 20 pixels a millimeter, so the thinnest line is 0.05 mm. An A4 form takes about half a second a generation. The largest page, covered in gray, takes 10 to 15 seconds and 3 GB.

## Machines

| Machine | skew | blur | dpi | threshold | softness | grain | spread |
|-|-:|-:|-:|-:|-:|-:|-:|
| `fax standard` | 0.6 | 0.06 | 204x98 | 50 | 0 | 20 | 0 |
| `fax fine` | -0.4 | 0.05 | 204x196 | 48 | 0 | 20 | 0 |
| `fax photo` | 0.3 | 0.04 | 204x196 | 50 | 85 | 10 | 0 |
| `copier office` | 0.2 | 0.04 | 600 | 45 | 75 | 15 | 0.005 |
| `copier worn` | -0.7 | 0.08 | 300 | 46 | 45 | 55 | 0.015 |
| `copier dark` | 0.4 | 0.07 | 600 | 34 | 50 | 35 | 0.04 |
| `copier light` | -0.3 | 0.05 | 600 | 56 | 55 | 35 | -0.01 |

The fax resolutions are real ones. The other numbers were chosen by eye, so adjust them to match a machine that you know, by putting any of these after its name:

| Setting | Range | What it is |
|-|-|-|
| `skew` | -45 to 45 | degrees clockwise; ink that leaves the sheet is lost |
| `blur` | 0 to 1 | the lens's standard deviation, in millimeters |
| `dpi` | 25 to 2400 | samples an inch, or across x down; above 508 they're all alike |
| `threshold` | 1 to 99 | the percentage of gray that prints as half black; lower is darker |
| `softness` | 0 to 100 | 0 prints only black and white, and 100 keeps every gray, which a fax turns into dots |
| `grain` | 0 to 100 | how far the threshold wanders across the page |
| `spread` | -0.5 to 0.5 | millimeters that toner creeps past each edge, or falls short |
| `times` | 1 to 1000 | how many times the page goes through |

## Findings

Each compares a generation with the one before. A pixel is black if it's at least half covered, and pixels that touch at a corner are joined. NOTES.md has the finer points.

- **broke:** its own surviving black forms more separate pieces, and at least two. A neighbor's swollen edge isn't a piece. A box with one gap, or a line that only shortens, isn't broken.
- **merged:** black now joins it to another mark, so the gap between them has clogged.
- **clogged:** the inside of a box, or a gray area, is now at least 98% solid.
- **faded:** it can still be seen, but none of it is black any more.
- **disappeared:** nothing is left in its place but other marks' edges, whether swollen black or gray blur.

Where a picture can't settle whose a speck is, it goes whole to one mark: the one that it's stuck to, or if it's loose, the one whose ink lay under the largest part of it.

Where a picture can't settle whether a trace beside an edge is the mark, it's the edge if it's stuck to it and only gets paler on the way out. The limit is 0.35 mm beyond where the machines have swollen that edge to, of which about 0.2 mm may be gray, or more after a machine that's blurrier or coarser than the stock ones. So a mark with just a bump, a smudge or a few specks left that close to another is listed as disappeared, as a strip up to 0.3 mm wide between two rules may be while it still tints the gap. And a thin mark whose whole place a neighbor's black has covered may be listed as merged, clogged or still there.

## What's proved and what's tested

Proved, for every run that doesn't crash:
- A break is found only if the mark's count of pieces rose, and the finding holds both counts. Every rise to two or more is found while the mark is visible, and so is every mark that stops being visible. Telling which pixels are a mark's, whether it's still visible, and counting its pieces, are only tested.
- Every pixel of a fax's generation is pure black or pure white, and a PPM of such pixels holds only 0 and 255. That the SVG shows the same pixels is only tested.
- Each generation that's handed over to be saved and printed, with its findings, is made from just the page, the seed and the machines up to its own. So adding a machine to the end can't change it. Reading the description, and comparing the saved files of a short run and a longer one, are only tested.

Only tested: skew, blur, sampling, thresholds and toner spread; that a blank page stays blank; merging and clogging; that the findings agree with the pictures, so that marks which are whole and apart are neither broken nor merged, and a mark disappears just when only others' edges are left; the report's words and the overview; and that a mistake is refused with its line number before anything is saved. Indexes and arithmetic are checked at run time.
