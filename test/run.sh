#!/bin/sh
# Runs the built program, $PROGRAM, on real threads and at real sizes, in an empty folder.
set -eu

"$PROGRAM" 3 4 5 --seed 1 --out saved.svg
"$PROGRAM" 3 4 5 --seed 1 > printed.svg
cmp saved.svg printed.svg
test "$(grep -c '<polygon' saved.svg)" = 47

# A floor a few dozen tiles along each side takes seconds at most.
timeout 5 "$PROGRAM" 60 --seed 1 --out dozens.svg

# The same room, marks and seed give the same floor on every processor, and in later versions. The
# three sums in this file guard that rule, so one that changes means that the program is wrong.
test "$(grep '<polygon' dozens.svg | cksum)" = "1822431067 620905"

# These rooms are large enough to be split. STET_CORES splits them even if there are fewer cores.
for sides in "120" "20 170 90" "10 10 500" "170"; do
  "$PROGRAM" $sides --seed 7 --threads 1 --out one.svg
  for threads in 2 3 4; do
    STET_CORES=$threads "$PROGRAM" $sides --seed 7 --threads $threads --out several.svg
    cmp one.svg several.svg
  done
  cat one.svg >> large.svg
done

# The rule holds for rooms that are split among threads.
test "$(cksum < large.svg)" = "3563284957 9838913"

# It holds for a room with fixtures and kept tiles too.
"$PROGRAM" 40 --seed 2 --plan | sed 's/M/X/g; 20,$s/[LXD]/./g' > marks.txt
for seed in 1 2 3; do
  "$PROGRAM" 40 --seed $seed --keep marks.txt
done > marked.svg
test "$(cksum < marked.svg)" = "2370480371 835469"
