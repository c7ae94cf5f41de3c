# Reviews

## 2027-01-07, at 923c024

I found no wrong assignment, count or block. There are two small bugs in `build`, and some gaps for
the owner to decide.

**Tried:** 1,500 random pairs of editions against a separate Python model of `lookup`, `diff`, `impact`
and `--keep`, with prefixes at the ends of both families and around ::ffff:0:0/96. About 45 odd CSV
files. Links, folders, pipes and standard streams as files, and the program piped into itself. 500
kills during `--keep` with a rerun after each, 800 pairs of builds at once, and saves that ran out of
room. Lists of 1.2 million prefixes, 1.2 million sites, 3,000 lists and a million rows of traffic.

### Bugs

Both use `printf 'prefix,site\n10.0.0.0/8,fra\n' > a.csv`.

1. **A build can damage the last edition, and report success.**

       prefixmap build -o edge.map a.csv
       prefixmap build --keep last.map -o /dev/stdout a.csv >> edge.map

   It should exit with 2 and leave edge.map alone, or leave a valid map there. NOTES.md says that the
   file we ship follows FORMAT.md (rule 4), and that a file behind /dev/stdout is judged like any other.
   It printed `built:` and `nothing kept`, and exited with 0. edge.map then held two maps end to end,
   `validate` refused it, and there was no last.map. It's also damaged without `--keep`, and by a
   smaller map with `1<> edge.map`. Earlier closing notes mention this, but no document did.

2. **With nothing to keep, a folder as FILE can still stop the build.**

       mkdir live; ln -s ../v1.map live/edge.map
       prefixmap build --keep live -o live/edge.map a.csv

   MAP is missing, so it should build, print `nothing kept` and exit with 0. The ticket says so, and
   NOTES.md says that FILE is only judged if there's an edition to keep. It exited with 2, printed
   `live/edge.map: access is denied`, and advised editing package.stet. The same build works without
   `--keep`. A list that's a link out of that folder is refused in the same way. Nothing is lost.

### For the owner to decide

Each of these was seen. All but the last two are named in README.md or NOTES.md.

- **Two builds at once can lose an edition.** With A at MAP, builds of B and C were started within 3 ms.
  In 35 of 400 tries, both printed `kept: FILE` and exited with 0, but FILE had A and MAP had C. So B
  was replaced and never kept, against the ticket's first "must hold". Should builds take turns?
- **Repeated traffic rows for a wide prefix take minutes.** 1,440 rows for `::/0`, one for each minute
  of a day, with 1,000,000 to 1,001,439 requests, took 226 s against two editions of a million /24s and
  200,000 /48s. As many rows for `0.0.0.0/0` took 42 s. README.md warns of the case, but its example
  makes it look rarer and cheaper than that.
- **A map that's damaged in its first six bytes can't be rebuilt in place.** With a map that was zeroed,
  or cut to 3 bytes, `build --keep` exits with 2. That follows rule 7, but the ticket says that the
  build goes ahead if MAP is damaged. It belongs with the open question in NOTES.md.
- **Only the last `--capacity` is read.** If the first file puts a site over and the second doesn't,
  `impact` exits with 0 and gives no warning. Should a repeat be refused?
- **FILE doesn't take MAP's permissions.** A map with mode 600 was kept in a new file with mode 644.
- **A list that's cut at the end of a line builds,** even if only its header is left. That gives a
  valid map that assigns nobody.
- **Dense IPv6 lists need a lot of memory.** A million neighboring /64s took 2.2 GB, and a million
  neighboring addresses 5.1 GB, each for a map of 5 MB. README.md only warns of scattered addresses.
- **Many lists with defaults are slow.** 1.2 million prefixes took 2 s alone, and 59 s above 300 lists
  that each had just 0.0.0.0/0 and ::/0.

### What's called proved

In a scratch copy, `stet prove` still passed with all five of these slips. README.md already owned up to
the last two, though not plainly. I didn't run the tests on them.

- `run` hands `build` no FILE, so that `--keep` is ignored.
- The `over:` line gives the site's `before` in place of its `after`.
- The output is saved with `durable: false`, so that a power cut could leave it incomplete.
- A list's site and region columns are swapped.
- Each traffic row's requests are halved as it's read.
