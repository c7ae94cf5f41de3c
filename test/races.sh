#!/bin/sh
# Runs real builds of one map at once, since the simulated machine has no /dev/fd or real locks.
set -eu

for site in a b c; do
  printf 'prefix,site\n10.0.0.0/8,%s\n' "$site" > "$site.csv"
  "$PROGRAM" build -o "$site.map" "$site.csv" 2> err
done

# Builds b and c at once, with these outputs, and sets `codes` to their exit codes.
race() {
  "$PROGRAM" build --keep last.map -o "$1" b.csv 2> err 3< . &
  second=0
  "$PROGRAM" build --keep last.map -o "$2" c.csv 2> err 3< . || second=$?
  first=0
  wait $! || first=$?
  codes=$first$second
}

has() { cmp -s "$1" "$2.map"; }

expect_some_order() {
  case $codes in
    00) { has edge.map b && has last.map c; } || { has edge.map c && has last.map b; } ;;
    02) has edge.map b && [ ! -e last.map ] ;;
    20) has edge.map c && [ ! -e last.map ] ;;
    *) false ;;
  esac || { echo "$1: the files don't match the exit codes $codes"; exit 1; }
  rm -f edge.map last.map
}

ln -s edge.map current
for _ in $(seq 50); do
  cp a.map edge.map
  race edge.map current
  expect_some_order 'over an edition'
  race edge.map current
  expect_some_order 'with no map'
  race edge.map /dev/fd/3/edge.map
  expect_some_order 'with no map, and one in place'
  race /dev/stdout /dev/stdout >> edge.map
  expect_some_order 'into one empty file'
done

# While the map is locked as a build locks it, only another build waits, until the holder is killed.
mkfifo ready
python3 -c '
import fcntl, time
held = open("a.map")
fcntl.flock(held, fcntl.LOCK_EX)
print(flush=True)
time.sleep(60)' > ready &
holder=$!
read -r _ < ready
"$PROGRAM" build -o a.map b.csv 2> err &
"$PROGRAM" validate a.map > out
sleep 1
"$PROGRAM" lookup a.map 10.0.0.1 | grep -qx '10.0.0.1,a,'
kill -9 "$holder"
wait $!
has a.map b
