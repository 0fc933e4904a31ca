# Reviews

## 2027-01-07, of ab2a22f

Tried with the built program:
- Odd names, quotes, comments and line ends; a file that's cut short, piped in or is the run's own mended.txt; output that's a link, a folder or a full disk. Nothing was wrong.
- 1,500 random pages with `--mend`, with and without `--even`. The counts, the rows and mended.txt all agreed with plain runs of each seed.
- 12,000 random pages with their pictures' pieces counted separately, 12,000 pairs of marks set beside each mark alone, and 7,000 lone marks mended, measuring what was left of the lines and boxes. I followed up some of the differences, and not all.
- Runs of up to 1,000 generations, and an A4 form of 47 marks with `--mend 5 --even`, which took 63 seconds. There was no panic or hang.

### Bugs

Both are of a gray that lies mostly under a darker mark, as a drop shadow does.

**1. A shadow that turns solid black is listed as survived.**

    page 70 30
    gray shadow at 6 6 size 60 20 tone 70
    gray banner at 5 5 size 60 20 tone 100
    fax standard

- Right: "shadow clogged to solid black" and "shadow merged with banner", in generation 1. The original shows a gray strip 1 mm wide along two sides of the banner, and the fax shows one black slab. NOTES.md says that a gray which clogs merges with what's on it, and its rule 4 that the list agrees with the pictures. Without the banner, the same gray is listed as clogged.
- Seen: "no new damage", and both "survived". `--mend 5` says "nothing to mend". It's the same for a banner of 100 by 30 with a shadow of 1.5 mm.

**2. A shadow that's still mid gray is listed as "clogged to solid black".**

    page 70 30
    gray shadow at 6 6 size 60 20 tone 50
    gray banner at 5 5 size 60 20 tone 100
    copier office

- Right: "no new damage", and both survived, as the gray does without the banner. On the copy, the strip below the banner averages 56% ink, and its darkest pixel has 61%, where README.md asks for 98%.
- Seen: "shadow clogged to solid black" and "shadow merged with banner, near (65.0, 6.0)". `--mend 5` then moves the banner up 0.1 to cure that. At tone 55, which prints darker, both "survived". A shadow of tone 30 under a panel of tone 70, through `copier dark times 2`, is also listed as clogged, at 63% ink.

### For the owner to decide

These follow the rules as they're written, but could hurt a user.

**A. Should a mend count when it leaves only a speck?** One piece of any size has "survived", so a mend can make a mark worse. Each of these is on `page 24 8`:

| Mark | Machines | Tries | Advice | What's left of the mended mark |
|-|-|-|-|-|
| `line a from 2 3 to 22 3 width 0.2` | `fax standard` | 1 | width 0.2 to 0.15 | 0.5 mm of 20, where the line as drawn kept 13.7 |
| `line a from 2 5 to 5 5 width 0.15` | `fax fine`, `fax standard` | 3 | width 0.15 to 0.25 | 0.1 mm of 3, with seed 3 |
| `box a at 3 2 size 2 2 width 0.12` | `copier office`, `fax standard`, `copier light` | 1 | width 0.12 to 0.1 | one black pixel |

It's rarer with more tries, but with 5 a mended line still kept just a third of its length. A gray's new tone has to leave real shading, and lines and boxes have no such test.

**B. Has a tint survived when only a few pale specks are left?** On `page 40 14`, `gray band at 3 3 size 34 8 tone 20` through `copier worn` "survived", though about 98% of it is bare paper and it averages 0.3% ink. So it isn't weak either, with that seed.

**C. `--even` can leave the ticket's own tick boxes uneven, and says nothing.** This is the open question in NOTES.md, and it needs no crowding. On `page 60 9`, draw eight boxes of `size 3 3 width 0.15` at x = 3, 10, … 52 and y = 3, with `copier office` and `fax standard`. `--mend 5 --even --seed 31` gives seven 0.25 and one 0.2, since that one fails a try at 0.25. All eight survive at 0.3. It happened with 2 of the 8 seeds that I tried on those machines.

**D. Has a divider survived when its box has filled in around it?** On `page 20 6`, `box comb at 2 2 size 16 1.4 width 0.3` with lines from y = 2 to 3.4 at x = 6, 10 and 14 becomes one black bar after `copier dark times 8`. The box is listed as clogged, but the three lines "survived", though none can be seen.

## 2027-01-07, of 964fa98

The code is the same as in the review above, so the numbers and letters carry on from it. Tried with the built program:
- 523 SVGs, filled in by a script and set beside their PPMs. Every pixel had the right shade.
- The overview in Chromium, for both examples, tinted A5 and A4 pages, and a steep skew. The outlines lay on their marks. A finding of over about 90 characters is cut off there, though it's printed whole.
- 6,000 random pages of ordinary designs, such as lettering, charts, staves, rulers and shaded tables, with the findings set beside the pictures. I looked at 14 of the pages that differed, and they gave no new bug. Most had a speck or a stub that counts as surviving, as in A and B. On 4,765 more pages, all in black, the merges of marks that the original shows apart all agreed with the pictures.
- By hand: edges that fall inside a pixel, marks at the sheet's edge, and what mends do to a design.
- Dense pages, such as graph paper, a halftone of 24,000 dots and 5,400 cells. There was no panic or hang, but see J.

### Bugs

**3. Lines that are drawn 0.05 mm apart fuse into a bar, and are listed as survived.**

    page 40 10
    line a from 5 5 to 35 5
    line b from 5 5.3 to 35 5.3
    fax standard

- Right: "a merged with b", or some other word that their gap is lost. They were drawn apart, the original shows a gray stripe between them, and the fax shows one solid bar. The same pair is listed as merged when it's drawn 0.025 lower, at 5.025 and 5.325. So is a pair with a wider gap, at 5 and 5.35.
- Seen: "no new damage", and both "survived". `--mend 3` says "nothing to mend". Ten such lines of hatching become one black slab, and all ten "survived".

**4. A box that fills solid at the sheet's edge is listed as survived.**

    page a4
    box tick at 26 3 size 2 2 width 0.5
    copier dark times 8

- Right: "tick clogged shut" in generation 7, as it is for the same box at x = 100. Its hole is a pinprick in generation 6. In 7 and 8 it's a solid blob, whose top has been skewed off the sheet.
- Seen: "no new damage" in every generation, and "survived". At x = 100, `--mend 2` gives "width 0.5 to 0.35", but here it says "nothing to mend".

**5. A black hairline on a mid gray is left out of the original.**

    page 40 10
    gray g at 2 2 size 36 6 tone 55
    line a from 5 5 to 35 5 width 0.05
    copier office

- Right: the original shows the line, and the list follows it, as they do at y = 5.025. README.md allows a width of 0.05, and NOTES.md says that where marks overlap, the darker one shows.
- Seen: the original is an even gray with no line, and a is "not visible in the original". It's the same at tones 60 and 70. At tone 50 there's no line in the original either, but a "survived".

**6. Grays that meet edge to edge get a pale line between them.**

    page 24 12
    gray a at 2 2 size 6.67 8 tone 60
    gray b at 8.67 2 size 6.66 8 tone 60
    copier light times 3

- Right: one even band in the original, since no gap was drawn. That's what it shows when they meet at 8.65.
- Seen: the original has a line of 36% ink at the join. By generation 3 it's a streak about 0.25 mm wide, with 12% ink at its palest, where the band that meets at 8.65 has 40%. So the pictures show a flaw that isn't in the design. The summary is the same for both.

### For the owner to decide

**E. Has a frame "clogged shut" when it's still clear of the black panel inside it?** On `page 110 110`, draw `box frame at 5 5 size 100 100 width 0.5` and `gray panel at 6 6 size 98 98 tone 100`. After `copier dark` they're separate pieces, with about 0.35 mm of paper between them. But the inside is now 98% ink, so the frame "clogged shut", and `--mend 3` thins it to 0.35.

**F. Has a thin gray rule survived when it has turned black?** On `page 24 8`, `gray rule at 2 3 size 20 0.5 tone 80` comes out of `fax standard` as an unbroken black line, thinner in places. It "survived", and `--mend 5` has "nothing to mend". A rule of 0.8 mm at tone 70 is listed as clogged.

**G. Should a plain double rule get a mend?** On `page 24 8`, draw `line a from 2 3 to 22 3` and `line b from 2 3.4 to 22 3.4`, with `fax standard`. `--mend 5` says "no mend found" for both. Yet widths of 0.35 and 0.3, with b moved down 0.2, survive all five tries, and the program finds that very page when b is drawn at 3.5. README.md names this limit, but here it's met by two lines of the default width and one stock machine.

**H. May a mend change what a design says?** Both of these are on `page 24 8`:
- `box tick at 10 3 size 1 1 width 0.2` has `dot mark at 10.5 3.5 size 0.4` in it. With `copier dark`, `--mend 3` gives "moved down 0.85", which puts the dot outside its box.
- Three swatches of `size 5 4`, at x = 2, 8 and 14 and y = 2, have tones 20, 30 and 40. With `copier worn`, `--mend 5` gives "tone 40 to 30", so two of them are now the same.

**I. Should the SVG of a dotted tint be this large?** On `page a4`, `gray tint at 10 10 size 190 277 tone 30` with one 40 mm dot, through `fax photo`, `copier office` and `copier worn`, gives a generation-02.svg of 226 MB. Headless Chromium took 57 seconds to draw the overview, and hadn't drawn that file by itself after 200. README.md doesn't mention the files' size.

**J. Should graph paper be this slow?** An A4 grid of 0.3 mm lines, in a frame of 190 by 270, went through `copier office`, `fax standard` and `copier dark times 8`. That took 29 seconds with 5 mm squares, 59 with 2 mm and 189 with 1 mm, where README.md gives half a second a generation for an A4 form.
