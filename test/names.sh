#!/bin/sh
# However a map is named, a build either replaces it whole, or exits with 2 and changes no file. This
# tries each name with each way of opening it, and with and without room for the new edition.
set -eu

printf 'prefix,site\n10.0.0.0/8,fra\n' > small.csv
{ echo prefix,site; seq 0 255 | sed 's|.*|10.&.0.0/16,s&|'; } > large.csv
"$PROGRAM" build -o valid small.csv 2> err
"$PROGRAM" build -o new large.csv 2> err
echo 'PFXMAP, and then damage' > damaged
echo 'PFXMAP, from before' > earlier
ln -s /dev/fd descriptors
ln -s /dev/stdout stream
ln -s /dev/fd/4/edge.map link
mkdir maps

# Each of these gives the build the map as descriptor 3, and its folder as 4.
appending() { "$@" >> maps/edge.map 3>> maps/edge.map 4< maps; }
overwriting() { "$@" 1<> maps/edge.map 3<> maps/edge.map 4< maps; }
with_errors_too() { appending joining_streams "$@"; }
joining_streams() { "$@" 2>&1; }

is_sound() {
  [ "$(echo $(ls -A maps))" = 'edge.map last.map' ] || return 1
  kept=earlier
  if [ "$code" = 0 ]; then
    if [ -n "$keep" ] && [ "$edition" = valid ]; then kept=valid; fi
    cmp -s maps/edge.map new || return 1
  else
    [ "$code" = 2 ] && cmp -s maps/edge.map "$edition" || return 1
    [ "$opening" = with_errors_too ] || grep -qF "prefixmap: $name" err || return 1
  fi
  cmp -s maps/last.map "$kept"
}

failures=0
for name in maps/edge.map /dev/stdout //dev/stdout /dev/stdin /dev/fd/1 /dev/fd/3 /dev/fd/4/edge.map \
  /proc/self/fd/3 /proc/self/fd/4/edge.map descriptors/3 descriptors/4/edge.map stream link; do
  for opening in appending overwriting with_errors_too; do
    for edition in valid damaged; do
      for keep in '' --keep=maps/last.map; do
        for blocks in 1 1000; do
          cp "$edition" maps/edge.map
          cp earlier maps/last.map
          code=0
          (ulimit -f "$blocks"; "$opening" "$PROGRAM" build $keep -o "$name" large.csv) \
            < maps/edge.map 2> err || code=$?
          is_sound && continue
          echo "$opening a $edition map, -o $name $keep, ulimit -f $blocks: exit code $code"
          failures=$((failures + 1))
        done
      done
    done
  done
done

[ "$failures" = 0 ] || { echo "$failures cases failed"; exit 1; }
