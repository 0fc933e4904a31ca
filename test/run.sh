#!/bin/sh
# Runs the built program, $PROGRAM, in an empty folder: on the examples, and on the largest pages.
set -eu

examples=$(dirname "$0")/../examples

expect_line() {
  grep -qxF -- "$2" "$1" || { echo "expected '$2' in:"; cat "$1"; exit 1; }
}

"$PROGRAM" --help | grep -q usage

# README.md shows this page, and all that's printed for it.
"$PROGRAM" "$examples/slip.txt" slip --mend 5 > slip.out
cat "$examples/slip.txt" slip.out | grep . | while IFS= read -r line; do
  expect_line "$examples/../README.md" "    $line"
done

"$PROGRAM" "$examples/form.txt" form --ppm > form.out
expect_line form.out '  hairline row broke into 20 pieces (it had 1)'
expect_line form.out '  hairline row    broke in 2, disappeared in 4'
expect_line form.out '  upper rule      merged in 4'
expect_line form.out '  table           survived'
[ "$(head -n 2 form/generation-00.ppm | tail -n 1)" = "2100 1480" ]

# Counts the bytes of a picture, past its header, that are neither 0 nor 255.
count_grays() { tail -n +4 "$1" | LC_ALL=C tr -d '\000\377' | wc -c; }
[ "$(count_grays form/generation-02.ppm)" -eq 0 ]
[ "$(count_grays form/generation-03.ppm)" -gt 0 ]
[ "$(count_grays form/generation-04.ppm)" -eq 0 ]

"$PROGRAM" "$examples/zine.txt" zine > zine.out
expect_line zine.out '  sun       survived'
[ -s zine/generation-10.svg ]

cat > largest.txt <<'END'
page 450 450
box frame at 10 10 size 430 430 width 2
line hair from 10 10 to 440 440 width 0.05
gray shade at 20 300 size 120 120 tone 70
box table at 250 20 size 180 120 width 1
line row from 250 21.6 to 430 21.6 width 1
fax standard
END
"$PROGRAM" largest.txt largest > largest.out
expect_line largest.out '  frame  survived'
expect_line largest.out '  hair   disappeared in 1'
expect_line largest.out '  shade  clogged in 1'
expect_line largest.out '  row    merged in 1'

# A halftone has many marks. This takes a few seconds, or minutes if every pair of them is compared.
awk 'BEGIN {
  print "page a4"
  for (n = 0; n < 200000; n++) print "dot d" n " at " 5 + n % 400 / 2, 5 + int(n / 400) / 2, "size 0.2"
}' > halftone.txt
timeout 60 "$PROGRAM" halftone.txt halftone > halftone.out
expect_line halftone.out '  d199999  survived'

# Weak marks that stand apart share their tries. This takes seconds, or an hour if they don't.
awk 'BEGIN {
  print "page a6"
  for (n = 0; n < 1500; n++) print "dot d" n " at " 5 + n % 32 * 3, 5 + int(n / 32) * 3, "size 0.1"
  print "fax standard"
}' > specks.txt
timeout 120 "$PROGRAM" specks.txt specks --mend 3 > specks.out
[ "$(grep -c 'of 3, size 0.1 to ' specks.out)" -eq 1500 ]
"$PROGRAM" specks/mended.txt again --mend 3 > again.out
expect_line again.out '  nothing to mend'

# Evening gives them all one size.
timeout 120 "$PROGRAM" specks.txt even --mend 3 --even > even.out
[ "$(grep -c '^dot .* size 0.4$' even/mended.txt)" -eq 1500 ]

# These bars are like the hairline, and too close for all to take its width. They share their turns.
awk 'BEGIN {
  print "page 100 22"
  print "line hair from 5 2 to 95 2 width 0.1"
  for (n = 0; n < 675; n++) {
    x = 5 + n % 225 * 0.4
    y = 6 + int(n / 225) * 5
    print "line b" n " from " x, y, "to", x, y + 3, "width 0.1"
  }
  print "fax standard skew 0 dpi 508x50 grain 0"
}' > bars.txt
timeout 120 "$PROGRAM" bars.txt bars --mend 3 --even > bars.out
[ "$(grep -c 'survived 3 of 3, width 0.1 to ' bars.out)" -eq 339 ]
"$PROGRAM" bars/mended.txt again --mend 3 > again.out
expect_line again.out '  nothing to mend'

# A tint that covers the page has a face of many parts between these rules, and fades in all of them.
awk 'BEGIN {
  print "page a4"
  print "gray tint at 0 0 size 210 297 tone 20"
  for (n = 1; n < 42; n++) print "line c" n " from " n * 5, 0, "to", n * 5, 297, "width 0.6"
  print "copier worn"
}' > ruled.txt
timeout 60 "$PROGRAM" ruled.txt ruled > ruled.out
expect_line ruled.out '  tint faded to almost nothing'

# Mended lines share the copies on which they're measured alone, or this would take minutes.
awk 'BEGIN {
  print "page a6"
  for (n = 0; n < 1000; n++) {
    x = 5 + n % 20 * 4.8
    y = 5 + int(n / 20) * 2.7
    print "line l" n " from " x, y, "to", x + 2, y, "width 0.1"
  }
  print "fax standard"
}' > dashes.txt
timeout 120 "$PROGRAM" dashes.txt dashes --mend 3 > dashes.out
[ "$(grep -c 'of 3, width 0.1 to ' dashes.out)" -eq 1000 ]
