# Reviews

## 2027-01-07, of ab2a22f

Tried with the built program:
- Odd names, quotes, comments and line ends; a file that's cut short, piped in or is the run's own mended.txt; output that's a link, a folder or a full disk. Nothing was wrong.
- 1,500 random pages with `--mend`, with and without `--even`. The counts, the rows and mended.txt all agreed with plain runs of each seed.
- 12,000 random pages with their pictures' pieces counted separately, 12,000 pairs of marks set beside each mark alone, and 7,000 lone marks mended, measuring what was left of the lines and boxes. I followed up some of the differences, and not all.
- Runs of up to 1,000 generations, and an A4 form of 47 marks with `--mend 5 --even`, which took 63 seconds. There was no panic or hang.

### Bugs

Both are of a gray that lies mostly under a darker mark, as a drop shadow does.

**1. A shadow that turns solid black is listed as survived.**

    page 70 30
    gray shadow at 6 6 size 60 20 tone 70
    gray banner at 5 5 size 60 20 tone 100
    fax standard

- Right: "shadow clogged to solid black" and "shadow merged with banner", in generation 1. The original shows a gray strip 1 mm wide along two sides of the banner, and the fax shows one black slab. NOTES.md says that a gray which clogs merges with what's on it, and its rule 4 that the list agrees with the pictures. Without the banner, the same gray is listed as clogged.
- Seen: "no new damage", and both "survived". `--mend 5` says "nothing to mend". It's the same for a banner of 100 by 30 with a shadow of 1.5 mm.

**2. A shadow that's still mid gray is listed as "clogged to solid black".**

    page 70 30
    gray shadow at 6 6 size 60 20 tone 50
    gray banner at 5 5 size 60 20 tone 100
    copier office

- Right: "no new damage", and both survived, as the gray does without the banner. On the copy, the strip below the banner averages 56% ink, and its darkest pixel has 61%, where README.md asks for 98%.
- Seen: "shadow clogged to solid black" and "shadow merged with banner, near (65.0, 6.0)". `--mend 5` then moves the banner up 0.1 to cure that. At tone 55, which prints darker, both "survived". A shadow of tone 30 under a panel of tone 70, through `copier dark times 2`, is also listed as clogged, at 63% ink.

### For the owner to decide

These follow the rules as they're written, but could hurt a user.

**A. Should a mend count when it leaves only a speck?** One piece of any size has "survived", so a mend can make a mark worse. Each of these is on `page 24 8`:

| Mark | Machines | Tries | Advice | What's left of the mended mark |
|-|-|-|-|-|
| `line a from 2 3 to 22 3 width 0.2` | `fax standard` | 1 | width 0.2 to 0.15 | 0.5 mm of 20, where the line as drawn kept 13.7 |
| `line a from 2 5 to 5 5 width 0.15` | `fax fine`, `fax standard` | 3 | width 0.15 to 0.25 | 0.1 mm of 3, with seed 3 |
| `box a at 3 2 size 2 2 width 0.12` | `copier office`, `fax standard`, `copier light` | 1 | width 0.12 to 0.1 | one black pixel |

It's rarer with more tries, but with 5 a mended line still kept just a third of its length. A gray's new tone has to leave real shading, and lines and boxes have no such test.

**B. Has a tint survived when only a few pale specks are left?** On `page 40 14`, `gray band at 3 3 size 34 8 tone 20` through `copier worn` "survived", though about 98% of it is bare paper and it averages 0.3% ink. So it isn't weak either, with that seed.

**C. `--even` can leave the ticket's own tick boxes uneven, and says nothing.** This is the open question in NOTES.md, and it needs no crowding. On `page 60 9`, draw eight boxes of `size 3 3 width 0.15` at x = 3, 10, … 52 and y = 3, with `copier office` and `fax standard`. `--mend 5 --even --seed 31` gives seven 0.25 and one 0.2, since that one fails a try at 0.25. All eight survive at 0.3. It happened with 2 of the 8 seeds that I tried on those machines.

**D. Has a divider survived when its box has filled in around it?** On `page 20 6`, `box comb at 2 2 size 16 1.4 width 0.3` with lines from y = 2 to 3.4 at x = 6, 10 and 14 becomes one black bar after `copier dark times 8`. The box is listed as clogged, but the three lines "survived", though none can be seen.
