#!/bin/sh
# Checks that no run changes the marks, with the links, streams and pipes of a real system.
set -eu

printf 'XX.\n...\n' > original.txt
cp original.txt room.txt
mkdir sub
ln -s room.txt link.txt
ln room.txt hard.txt
ln -s loop loop
"$PROGRAM" 1 --seed 1 --plan --keep room.txt > floor.txt

# Runs the program with those options and redirections, and expects that exit code and the old marks.
check() {
  code=0
  eval "\"\$PROGRAM\" 1 --seed 1 --plan $2" 2> error.txt || code=$?
  test $code = "$1" || { echo "$2: exited with $code"; cat error.txt; exit 1; }
  cmp original.txt room.txt
}

names="room.txt ./room.txt sub/../room.txt \"\$PWD/room.txt\" link.txt hard.txt"
for keep in $names "/dev/stdin < room.txt"; do
  for out in $names "/dev/stdout >> room.txt" "/dev/fd/3 3>> room.txt"; do
    check 2 "--keep $keep --out $out"
    grep -q -e "--out would replace the marks" error.txt
  done

  for printed in ">> room.txt" "1<> link.txt"; do
    check 2 "--keep $keep $printed"
    grep -q "would change the marks" error.txt
  done
done

# Any other wrong --out is reported only after the marks have been read.
: > empty.txt
for out in loop room.txt/ missing/../room.txt; do
  check 1 "--keep room.txt --out $out"
  check 1 "--keep empty.txt --out $out"
  grep -q "needs 2 strips" error.txt
done

# Nothing is printed with --out, so it doesn't matter where that would go.
check 0 "--keep room.txt --out saved.txt >> room.txt"
cmp floor.txt saved.txt

cat room.txt | "$PROGRAM" 1 --seed 1 --plan --keep /dev/stdin --out /dev/stdout | cmp floor.txt -

# One pipe can bring the marks, and then take the floor away.
mkfifo pipe
timeout 60 sh -c 'cat room.txt > pipe; cat pipe > piped.txt' &
check 0 "--keep pipe --out pipe"
wait $!
cmp floor.txt piped.txt
