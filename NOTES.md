# Notes

## Open questions about the spec

None.

## Rules that must always hold

1. Each field of an address comes from the highest-priority list that gives it one, and within that
   list from the longest matching prefix. An address that no list covers gets nothing. The order of a
   list's lines never matters.
2. Merging never changes anybody's answer: neighbors merge only when their records are identical.
3. A comparison lists every changed address exactly once, with its true old and new records, and
   lists no other address. Its counts and totals count each of them once.
4. The file that we ship follows FORMAT.md and gives the answers of the lists that were named, with
   each record stored once and the narrowest pointers that fit.
5. A damaged file is refused. It never crashes the command or gives an answer.
6. A build that fails or is interrupted never damages the last edition, or one of the lists.
7. A build never replaces an ordinary file that has something in it, unless that file begins as a map
   does.
8. A list that's cut off anywhere but at the end of a line is refused.
9. Lists that are accepted build the same bytes as they did in earlier releases, and a map that was
   valid stays valid.
10. `impact` counts every request exactly once in each edition, at the site that `lookup` gives its
    address, whatever the shapes of the trees or the order of the rows.
11. For each site, before + gained − lost = after, and its moves in and out add up to its gained and
    lost.
12. `impact` never exits with 0 when there's a problem.
13. After a build that prints `kept: FILE`, FILE is a valid map, with exactly the bytes that MAP had
    before.
14. A build that succeeds gives MAP the same bytes with `--keep` as without it.
15. `impact`'s answer is the same however a prefix's requests are divided among its rows.
16. No build turns a valid map into a damaged one, however the output is named.
17. A build with `--keep` never replaces a valid, different edition without keeping it, even if builds
    overlap. Builds of one MAP end as if they had run one after another.

## Other rules that a user would notice

- A list is UTF-8 and begins with its header. Columns may come in any order and any case, and an
  unknown one is refused, since it may be a misspelling. There are no comments. Empty lines are
  skipped, but one with only spaces or commas is refused.
- A list with no line break at its end, even an empty one, is told that it may have been cut off,
  whatever else is wrong with it. But if its earlier lines aren't UTF-8, it's told that.
- Space around a cell is dropped, though outside its quotes that can only be spaces and tabs. Names
  are otherwise compared exactly, so `FRA` isn't `fra`, and one with a control character is refused.
  FORMAT.md lists those, and they include the marks that change the direction of text.
- A blank field falls through to the rows under it: a shorter prefix of the same list, and then the
  lower lists. So a list can't take an assignment away.
- Names have no limit on their length. `build` and `diff` go over a name once for each block that
  has it, so a very long name on many prefixes is slow.
- A name that can't be seen, such as a zero-width space, is still a name, and hides the rows under it.
- ::ffff:a.b.c.d is the IPv4 address a.b.c.d. So no IPv6 prefix covers it, not even ::/0, and a
  comparison counts it once, as IPv4.
- A bare address in a list is a /32 or a /128. A prefix with bits set after its length is refused.
- A row for ::ffff:0:0/96 is refused, however it's spelled and even if its names are blank. All of
  IPv4 is written 0.0.0.0/0. A longer prefix in that block, such as ::ffff:10.0.0.0/104, is IPv4.
- A list may repeat a prefix, unless it gives one field two different names.
- A build stops at the first bad line, and refuses an output that's one of its lists.
- If the output is a link, the file that it leads to is judged and replaced. It may be /dev/null, but
  not a named pipe.
- An output such as /dev/stdout or /dev/fd/3/edge.map is written in place. So it may lead to a pipe, an
  empty file or a new one, but it's refused if it leads to a map.
- If a build's standard error leads to a map, it exits with 2 at once, and says nothing.
- The output may be an empty file that the build can't read.
- The output is judged just before it's saved, so a bad list is reported first.
- If `--keep`'s FILE exists, it has to be an ordinary file that can be read and replaced, so not
  /dev/null, /dev/stdout or a pipe. One that isn't an ordinary file is reported before a bad list.
- A link at FILE is followed, and a hard link to MAP counts as MAP. FILE may be MAP itself only while
  that's missing. FILE doesn't take MAP's permissions.
- FILE is saved before MAP. If MAP then can't be replaced, a FILE that existed gets its bytes back. A
  build that's killed between the two leaves the old edition in both, and can be run again.
- A build's turn is an flock on MAP itself, taken once the lists are compiled. So it waits, with no time
  limit, for any program that holds one, even `flock edge.map prefixmap build …`. MAP's disk has to
  have such locks.
- A build doesn't wait for a FILE that's locked, as when it's another build's MAP. It exits with 2 and
  changes nothing. So may one of several builds that are all creating MAP.
- The IPv4 and IPv6 trees are separate, so a default for everyone takes both 0.0.0.0/0 and ::/0.
- An address with no assignment isn't an error, and is printed with blank fields.
- `lookup` reports an address that it can't read, answers the rest, and exits with 2.
- `lookup`, `diff` and `impact` validate the whole of each map before they print anything.
- `diff` lists the largest blocks that it can, in order of address, with IPv4 first. Gaining or
  losing an assignment is a change, and so is a change of region alone.
- Two editions may differ as files over ::ffff:0:0/96, though they give the same answers. The IPv6
  tree keeps what the rows say there, which can cost a record, up to 96 nodes and a wider pointer.
- An IPv6 block around ::ffff:0:0/96 is counted without those 2^32 addresses, and they never split
  one. So a change to ::fffe:0:0/96 is listed as ::fffe:0:0/95.
- Traffic and capacity files are read by a list's rules for text, headers, cells, prefixes and names,
  and need both of their columns. A number may have leading zeros, but can't be blank.
- A traffic row's addresses are those that `diff` would count, so its requests skip ::ffff:0:0/96.
- A row with 0 requests is checked like any other, but doesn't put its site in the answer.
- Traffic that has no site in either edition is accepted. `impact` prints the blank row alone.
- A capacity file may have no rows. A site that's repeated in it is refused even if the numbers agree.
- `--capacity`, `--keep` or `-o` is refused if it's given twice, even with one value. `--moves` isn't.
- `impact` stops at the first bad file, in the order OLD, NEW, TRAFFIC and capacities.
- `impact` prints its summary in the same words for any numbers, as in `1 of 1 requests move`. The
  problems follow it in order of site, and each line begins with the problem's word.
