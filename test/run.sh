#!/bin/sh
# Runs the built program, $PROGRAM, in an empty folder.
set -eu

"$PROGRAM" 3 4 5 --seed 1 --out saved.svg
"$PROGRAM" 3 4 5 --seed 1 > printed.svg
cmp saved.svg printed.svg
test "$(grep -c '<polygon' saved.svg)" = 47
