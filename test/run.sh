#!/bin/sh
# Runs the built program, $PROGRAM, in an empty folder.
set -eu

printf 'page 10 5\ndot stop at 2 2 size 1\n' > page.txt
"$PROGRAM" page.txt out --ppm
[ "$(head -n 2 out/generation-00.ppm | tail -n 1)" = "200 100" ]
"$PROGRAM" --help | grep -q usage
