# Reviews

## 2027-01-07, at 923c024

I found no wrong assignment, count or block. There are two small bugs in `build`, and some gaps for
the owner to decide.

**Tried:** 1,500 random pairs of editions against a separate Python model of `lookup`, `diff`, `impact`
and `--keep`, with prefixes at the ends of both families and around ::ffff:0:0/96. About 45 odd CSV
files. Links, folders, pipes and standard streams as files, and the program piped into itself. 500
kills during `--keep` with a rerun after each, 800 pairs of builds at once, and saves that ran out of
room. Lists of 1.2 million prefixes, 1.2 million sites, 3,000 lists and a million rows of traffic.

### Bugs

Both use `printf 'prefix,site\n10.0.0.0/8,fra\n' > a.csv`.

1. **A build can damage the last edition, and report success.**

       prefixmap build -o edge.map a.csv
       prefixmap build --keep last.map -o /dev/stdout a.csv >> edge.map

   It should exit with 2 and leave edge.map alone, or leave a valid map there. NOTES.md says that the
   file we ship follows FORMAT.md (rule 4), and that a file behind /dev/stdout is judged like any other.
   It printed `built:` and `nothing kept`, and exited with 0. edge.map then held two maps end to end,
   `validate` refused it, and there was no last.map. It's also damaged without `--keep`, and by a
   smaller map with `1<> edge.map`. Earlier closing notes mention this, but no document did.

2. **With nothing to keep, a folder as FILE can still stop the build.**

       mkdir live; ln -s ../v1.map live/edge.map
       prefixmap build --keep live -o live/edge.map a.csv

   MAP is missing, so it should build, print `nothing kept` and exit with 0. The ticket says so, and
   NOTES.md says that FILE is only judged if there's an edition to keep. It exited with 2, printed
   `live/edge.map: access is denied`, and advised editing package.stet. The same build works without
   `--keep`. A list that's a link out of that folder is refused in the same way. Nothing is lost.

### For the owner to decide

Each of these was seen. All but the last two are named in README.md or NOTES.md.

- **Two builds at once can lose an edition.** With A at MAP, builds of B and C were started within 3 ms.
  In 35 of 400 tries, both printed `kept: FILE` and exited with 0, but FILE had A and MAP had C. So B
  was replaced and never kept, against the ticket's first "must hold". Should builds take turns?
- **Repeated traffic rows for a wide prefix take minutes.** 1,440 rows for `::/0`, one for each minute
  of a day, with 1,000,000 to 1,001,439 requests, took 226 s against two editions of a million /24s and
  200,000 /48s. As many rows for `0.0.0.0/0` took 42 s. README.md warns of the case, but its example
  makes it look rarer and cheaper than that.
- **A map that's damaged in its first six bytes can't be rebuilt in place.** With a map that was zeroed,
  or cut to 3 bytes, `build --keep` exits with 2. That follows rule 7, but the ticket says that the
  build goes ahead if MAP is damaged. It belongs with the open question in NOTES.md.
- **Only the last `--capacity` is read.** If the first file puts a site over and the second doesn't,
  `impact` exits with 0 and gives no warning. Should a repeat be refused?
- **FILE doesn't take MAP's permissions.** A map with mode 600 was kept in a new file with mode 644.
- **A list that's cut at the end of a line builds,** even if only its header is left. That gives a
  valid map that assigns nobody.
- **Dense IPv6 lists need a lot of memory.** A million neighboring /64s took 2.2 GB, and a million
  neighboring addresses 5.1 GB, each for a map of 5 MB. README.md only warns of scattered addresses.
- **Many lists with defaults are slow.** 1.2 million prefixes took 2 s alone, and 59 s above 300 lists
  that each had just 0.0.0.0/0 and ::/0.

### What's called proved

In a scratch copy, `stet prove` still passed with all five of these slips. README.md already owned up to
the last two, though not plainly. I didn't run the tests on them.

- `run` hands `build` no FILE, so that `--keep` is ignored.
- The `over:` line gives the site's `before` in place of its `after`.
- The output is saved with `durable: false`, so that a power cut could leave it incomplete.
- A list's site and region columns are swapped.
- Each traffic row's requests are halved as it's read.

## 2027-01-07, at 37d3907

A second review of the same code, looking where the first didn't. I found no wrong assignment, count or
block. There's one small bug, on a rare kind of path, and some more gaps for the owner to decide.

**Tried:** 20,000 generated maps, most of them malformed but with a right checksum, against a reader
written from FORMAT.md. Every Unicode character in a name. 45,000 generated lists, traffic files and
capacity files, most with stray characters, against a separate parser, and the line that 2,000 refusals
name. 1,000 builds against the bytes of the first release. 750 runs of `--keep` with an error or a signal
injected at each file system call in turn, and a rerun after each. 3,000 lookups during rebuilds. Odd
command lines and file names, closed streams, held locks and `lookup` as a coprocess. Lines of 30 MB,
ten million lookups, and traffic for every IPv4 prefix down to /16. I didn't try a second user's files.

### Bugs

1. **A build that fails can destroy the last edition, if MAP is named through /dev/fd.** In bash, with
   `ulimit -f` standing in for a full disk:

       printf 'prefix,site\n10.0.0.0/8,fra\n' > a.csv
       { echo prefix,site; seq 0 255 | sed 's|.*|10.&.0.0/16,s&|'; } > big.csv
       prefixmap build -o edge.map a.csv
       (ulimit -f 1; prefixmap build -o /dev/fd/3/edge.map big.csv 3< .)

   It should exit with 2 and leave edge.map as it was, by rule 6 in NOTES.md. README.md makes an
   exception for "a device such as /dev/stdout", but this is an ordinary file in an ordinary folder.
   It exited with 2, and left edge.map with just 1,024 bytes of the new map, which `validate` refused.
   `-o /dev/fd/3 3<> edge.map` damages it too. With `--keep`, MAP is still damaged, but FILE has the old
   edition. With `-o edge.map`, nothing is lost.

### For the owner to decide

Each of these was seen.

- **Small traffic rows can hide a problem.** A row's first request always comes from its first address,
  as the ticket asked. So with 1,000 rows of `10.0.0.0/8,1`, and an edition that leaves 10.128.0.0/9
  with no site, `impact` printed `0 of 1000 requests move` and exited with 0. By the same rule, one row
  of 1,000 strands 500. Should README.md say to add up a prefix's rows first?
- **A build that exits with 2 may have replaced a file.** With an I/O error injected into the sync after
  MAP's rename, the new edition was in place and the old one was kept. With one after FILE's rename, MAP
  was as before, but FILE had lost the earlier edition and wasn't put back. Each time, the message was
  just the name and `the system reported an error`. Should it say what was replaced?
- **A map in a later format is replaced, and not kept.** With version 2 and a right checksum at MAP,
  `build --keep` printed `nothing kept` and exited with 0. `validate` refuses such a map, but it needn't
  be damaged. That matters only once there's a version 2.
- **Forgetting FILE can silently drop the top list.** With LAST unset, `build -o edge.map --keep $LAST
  overrides.csv geo.csv` takes overrides.csv as FILE. If MAP is missing, or is already the map of geo.csv
  alone, it exits with 0 without the overrides. Should a FILE that isn't a map always be refused?
- **A byte that isn't UTF-8 gets no line number.** A capacity file with `São Paulo` in Latin-1 on line 3
  got only `it isn't UTF-8 text`. The ticket for `impact` asks for "the line if one is to blame".
- **The hint for a mistyped mapped prefix is risky to follow.** `::ffff:10.0.0.0/96` is rightly refused,
  but with `Is it 0.0.0.0/0?`, which is every IPv4 visitor. `::ffff:10.0.0.0/8` gets `Is it ::/8?`,
  which is none of them.
- **A name that's a formula is printed as it is.** `=1+1` reached the CSV of `diff` and `impact`. That
  matters if lists come from outside, and those tables are opened in a spreadsheet.
