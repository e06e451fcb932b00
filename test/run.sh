#!/bin/sh
# Runs the built program, $PROGRAM, in an empty folder.
set -eu

"$PROGRAM" 3 4 5 --out saved.svg
"$PROGRAM" 3 4 5 > printed.svg
cmp saved.svg printed.svg
test "$(grep -c '<polygon' saved.svg)" = 47
