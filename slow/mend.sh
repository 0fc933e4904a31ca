#!/bin/sh
# Mends the sign-up card and the largest page with the built program, which takes a few minutes:
#     stet build && slow/mend.sh tmp/main
set -eu

program=$1
examples=$(dirname "$0")/../examples
work=$(mktemp -d)
trap 'rm -rf "$work"' EXIT

expect_unmended() {
  unmended=$(sed -n 's/^  \(.*[^ ]\)  *survived .*, no mend found$/\1/p' "$1" | tr '\n' ,)
  [ "$unmended" = "$2" ] || { echo "expected only '$2' to be unmended in:"; cat "$1"; exit 1; }
}

"$program" "$examples/form.txt" "$work/form" --mend 10 > "$work/form.out"
expect_unmended "$work/form.out" 'pale band,office use,stamp area,'

# Plain runs of the mended card find damage to nothing but those three.
for seed in 1 2 3 4 5 6 7 8 9 10; do
  survivors=$("$program" "$work/form/mended.txt" "$work/again" --seed $seed | grep -c ' survived$')
  [ "$survivors" -eq 17 ] || { echo "$survivors marks survived with seed $seed"; exit 1; }
done

cat > "$work/largest.txt" <<'END'
page 450 450
box frame at 10 10 size 430 430 width 2
line hair from 10 10 to 440 440 width 0.05
gray shade at 20 300 size 120 120 tone 70
box table at 250 20 size 180 120 width 1
line row from 250 21.6 to 430 21.6 width 1
fax standard
END
"$program" "$work/largest.txt" "$work/largest" --mend 2 > "$work/largest.out"
expect_unmended "$work/largest.out" 'shade,'
