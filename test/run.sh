#!/bin/sh
# Tests the output and exit codes of the built program, $PROGRAM. It runs in an empty folder.
set -eu

# Runs a command, saves what it prints in the files out and err, and checks its exit code.
expect_exit() {
  expected_code=$1
  shift
  code=0
  "$@" > out 2> err || code=$?
  if [ "$code" != "$expected_code" ]; then
    echo "$*: expected exit code $expected_code, but got $code: $(cat err)"
    exit 1
  fi
}

expect_text() {
  grep -qF -- "$2" "$1" || { echo "expected '$2' in $1, but got: $(cat "$1")"; exit 1; }
}

# Begins a group of checks in a folder of its own, which has just two lists and two editions.
top=$PWD
begin() {
  mkdir "$top/$1"
  cd "$top/$1"
  printf 'prefix,site,region\n10.0.0.0/8,fra,eu\n' > geo.csv
  printf 'prefix,site\n10.1.0.0/16,ams\n' > overrides.csv
  expect_exit 0 "$PROGRAM" build -o old.map geo.csv
  expect_exit 0 "$PROGRAM" build -o new.map overrides.csv geo.csv
}

begin commands
expect_exit 0 "$PROGRAM" --help
expect_text out usage

expect_exit 0 "$PROGRAM" validate old.map
expect_text out 'valid: 2 records, 8 nodes, 4-bit pointers'
expect_exit 1 "$PROGRAM" validate geo.csv
expect_exit 2 "$PROGRAM" validate missing
expect_text err 'no such file or folder'

echo 10.9.8.7 | expect_exit 0 "$PROGRAM" lookup old.map
expect_text out '10.9.8.7,fra,eu'

expect_exit 0 "$PROGRAM" diff old.map old.map
expect_exit 1 "$PROGRAM" diff old.map new.map
expect_text out '10.1.0.0/16,65536,fra,eu,ams,eu'
expect_text err '1 block changed: 65536 IPv4 and 0 IPv6 addresses'

printf 'prefix,requests\n10.0.0.0/15,4\n' > day.csv
printf 'site,capacity\nfra,2\nams,1\n' > capacity.csv
expect_exit 0 "$PROGRAM" impact old.map new.map day.csv
expect_text err '2 of 4 requests move'
expect_exit 1 "$PROGRAM" impact --capacity capacity.csv old.map new.map day.csv
expect_text out 'ams,0,2,0,2,over'

# An answer that can't be written is no answer, whichever command it's from.
begin lost_output
printf 'prefix,requests\n10.0.0.0/15,4\n' > day.csv
with_closed_output() { "$@" >&-; }
with_full_disk() { "$@" > /dev/full; }
expect_lost_output() {
  expect_exit 2 with_closed_output "$PROGRAM" "$@"
  expect_text err 'prefixmap: standard output: '
  [ -c /dev/full ] || return 0
  expect_exit 2 with_full_disk "$PROGRAM" "$@"
  expect_text err 'prefixmap: standard output: the disk is full'
}

expect_lost_output lookup old.map 10.9.8.7
expect_lost_output diff old.map old.map
expect_lost_output diff old.map new.map
expect_lost_output validate old.map
expect_lost_output impact old.map new.map day.csv
expect_lost_output impact --moves old.map new.map day.csv

# A link is another name for the list, so it can't be the output either.
begin link_to_list
ln -s geo.csv link
expect_exit 2 "$PROGRAM" build -o link geo.csv
expect_text geo.csv 'prefix,site,region'

# A device, an empty file behind /dev/stdout and a link to a new path have nothing to lose.
begin nothing_to_lose
expect_exit 0 "$PROGRAM" build -o /dev/null geo.csv
expect_exit 0 "$PROGRAM" build -o /dev/stdout geo.csv
cmp out old.map
ln -s next.map current
expect_exit 0 "$PROGRAM" build -o current geo.csv
cmp next.map old.map

# A map that's sent down a pipe has nothing added to it.
"$PROGRAM" build -o /dev/stdout geo.csv | cmp - old.map

# A map behind a descriptor could only be written in place, so it's left alone.
begin map_behind_descriptor
cp new.map edge.map
onto_map() { "$@" >> edge.map 3< .; }
for output in /dev/stdout /dev/fd/3/edge.map; do
  expect_exit 2 onto_map "$PROGRAM" build -o "$output" geo.csv
  expect_text err "$output can only be written in place"
  cmp edge.map new.map
done

# A file that isn't a map is left alone, by whatever name it's reached.
begin not_a_map
cp overrides.csv other.csv
ln -s other.csv link
onto_other() { "$@" >> other.csv; }
for output in other.csv link /dev/stdout; do
  expect_exit 2 onto_other "$PROGRAM" build -o "$output" geo.csv
  expect_text err "$output isn't a prefix map. Remove it first"
  cmp other.csv overrides.csv
done

# So is one that appears while the lists are being read. Opening the pipe waits for the build.
begin late_file
mkfifo slow.csv
{ echo notes > late; cat geo.csv; } > slow.csv &
expect_exit 2 "$PROGRAM" build -o late slow.csv
wait
echo notes | cmp - late

# An edition is only kept in an ordinary file of its own, and not in one behind a standard stream.
begin refused_keep
cp old.map edge.map
ln edge.map twin.map
mkfifo pipe
cp overrides.csv other.csv
ln -s other.csv link_to_other
ln -s geo.csv link_to_list
for file in /dev/null /dev/stdout /dev/stderr pipe twin.map link_to_other link_to_list; do
  for top_list in overrides.csv geo.csv; do  # The second leaves nothing to keep.
    expect_exit 2 "$PROGRAM" build --keep "$file" -o edge.map "$top_list" geo.csv
    expect_text err "prefixmap: $file"
    cmp edge.map old.map
    [ ! -s out ]
  done
done

expect_exit 2 "$PROGRAM" build --keep missing/last.map -o edge.map overrides.csv geo.csv
expect_text err 'prefixmap: missing/last.map'
cmp edge.map old.map
[ ! -s out ]

# A folder is refused as such, even if the output or a list is a link out of it.
begin keep_in_folder
cp old.map edge.map
mkdir live
ln -s ../edge.map ../absent.map ../geo.csv live
for output in edge.map live/edge.map live/absent.map; do
  expect_exit 2 "$PROGRAM" build --keep live -o "$output" live/geo.csv
  echo "prefixmap: live isn't an ordinary file, so it can't be the kept edition" | cmp - err
  cmp edge.map old.map
done

# A link after --keep is followed, even to a new path.
begin keep_by_link
cp old.map edge.map
mkdir archive
ln -s archive/last.map previous
expect_exit 0 "$PROGRAM" build --keep previous -o edge.map overrides.csv geo.csv
expect_text err 'kept: previous'
cmp edge.map new.map
cmp archive/last.map old.map

# A device or a pipe has no edition to keep.
begin nothing_to_keep
cp old.map last.map
ln -s last.map previous
expect_exit 0 "$PROGRAM" build --keep missing/last.map -o /dev/null geo.csv
expect_text err 'nothing kept'
"$PROGRAM" build --keep previous -o /dev/stdout overrides.csv geo.csv | cmp - new.map
cmp last.map old.map
