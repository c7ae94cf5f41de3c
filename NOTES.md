# Notes

## Rules that must always hold

### Lists and maps

1. Each field of an address comes from the highest-priority list that gives it one, and within that
   list from the longest matching prefix. An address that no list covers gets nothing. The order of a
   list's lines never matters.
2. A list that's cut off anywhere but at the end of a line is refused.
3. Merging never changes anybody's answer: neighbors merge only when their records are identical.
4. The file that we ship follows FORMAT.md and gives the answers of the lists that were named, with
   each record stored once and the narrowest pointers that fit. `--keep` doesn't change its bytes.
5. A valid map stays valid in every release, and a damaged one is refused. Damage never crashes the
   command or gives an answer.

### Saving

MAP is a build's output, and FILE is the file after `--keep`.

6. No build damages the last edition or one of the lists, however MAP is named, and even if it fails
   or is interrupted.
7. A build never replaces an ordinary file that has something in it, unless that file begins as a map
   does.
8. A build with `--keep` never replaces a valid, different edition without keeping it, and once it
   prints `kept: FILE`, FILE is a valid map with exactly the bytes that MAP had. That holds even if
   builds overlap, since all builds of one MAP end as if they had run one after another.

### Comparing editions

9. `diff` lists every changed address exactly once, with its true old and new records, and lists no
   other address. Its counts and totals count each of them once.
10. `impact` counts every request exactly once in each edition, at the site that `lookup` gives its
    address. Its answer doesn't depend on the shapes of the trees, the order of the rows, or how a
    prefix's requests are divided among its rows.
11. For each site, before + gained − lost = after, and its moves in and out add up to its gained and
    lost.
12. `impact` never exits with 0 when there's a problem.

## Other rules that a user would notice

### The command line

- `--capacity`, `--keep` or `-o` is refused if it's given twice, even with one value. `--moves` isn't.
- `lookup`, `diff` and `impact` validate the whole of each map before they print anything.

### Lists

- A list is UTF-8 and begins with its header. Columns may come in any order and any case, and an
  unknown one is refused, since it may be a misspelling. There are no comments. Empty lines are
  skipped, but one with only spaces or commas is refused.
- A list with no line break at its end, even an empty one, is told that it may have been cut off,
  whatever else is wrong with it. But if its earlier lines aren't UTF-8, it's told that.
- Space around a cell is dropped, though outside its quotes that can only be spaces and tabs.
- A blank field falls through to the rows under it: a shorter prefix of the same list, and then the
  lower lists. So a list can't take an assignment away.
- A list may repeat a prefix, unless it gives one field two different names.
- A build stops at the first bad line.

### Names

- Names are compared exactly, so `FRA` isn't `fra`, and one with a control character is refused.
  FORMAT.md lists those, and they include the marks that change the direction of text.
- A name that can't be seen, such as a zero-width space, is still a name, and hides the rows under it.
- Names have no limit on their length. `build` and `diff` go over a name once for each block that
  has it, so a very long name on many prefixes is slow.

### Addresses and prefixes

- A bare address in a list is a /32 or a /128. A prefix with bits set after its length is refused.
- The IPv4 and IPv6 trees are separate, so a default for everyone takes both 0.0.0.0/0 and ::/0.
- ::ffff:a.b.c.d is the IPv4 address a.b.c.d, so no IPv6 prefix covers it, not even ::/0.
- A row for ::ffff:0:0/96 is refused, however it's spelled and even if its names are blank. All of
  IPv4 is written 0.0.0.0/0.
- Two editions may differ as files over ::ffff:0:0/96, though they give the same answers. The IPv6
  tree keeps what the rows say there, which can cost a record, up to 96 nodes and a wider pointer.

### The output

- If MAP is a link, the file that it leads to is judged and replaced. MAP can't be a named pipe, but
  it may be an empty file that the build can't read.
- A name such as /dev/stdout or /dev/fd/3/edge.map is written in place, and may lead to a new file.
- What MAP holds is judged once the lists are compiled, so a bad list is reported first.
- If a build's standard error leads to a map, it exits with 2 at once, and says nothing.
- A build's turn is an flock on MAP itself, taken once the lists are compiled. MAP's disk has to have
  such locks. Of several builds that are all creating MAP, one may exit with 2 and change nothing.

### The kept edition

- If FILE exists, the build has to be able to read it and replace it whole, so it can't be /dev/stdout.
  One that isn't an ordinary file, such as /dev/null or a pipe, is reported before a bad list.
- A link at FILE is followed, and a hard link to MAP counts as MAP. FILE may be MAP itself only while
  that's missing. FILE doesn't take MAP's permissions.
- FILE is saved before MAP. If MAP then can't be replaced, a FILE that existed gets its bytes back. A
  build that's killed between the two leaves the old edition in both, and can be run again.
- A build doesn't wait for a FILE that's locked, as when it's another build's MAP. It exits with 2 and
  changes nothing.

### `lookup` and `diff`

- An address with no assignment isn't an error, and is printed with blank fields.
- `lookup` reports an address that it can't read, answers the rest, and exits with 2.
- `diff` lists the largest blocks that it can, in order of address, with IPv4 first. Gaining or
  losing an assignment is a change, and so is a change of region alone.
- An IPv6 block around ::ffff:0:0/96 is counted without those 2^32 addresses, and they never split
  one. So a change to ::fffe:0:0/96 is listed as ::fffe:0:0/95.

### `impact`

- Traffic and capacity files need both of their columns. A number may have leading zeros, but can't be
  blank.
- A traffic row's addresses are those that `diff` would count, so its requests skip ::ffff:0:0/96.
- A row with 0 requests is checked like any other, but doesn't put its site in the answer.
- Traffic that has no site in either edition is accepted. `impact` prints the blank row alone.
- A capacity file may have no rows. A site that's repeated in it is refused even if the numbers agree.
- `impact` stops at the first bad file, in the order OLD, NEW, TRAFFIC and capacities.
- `impact` prints its summary in the same words for any numbers, as in `1 of 1 requests move`. The
  problems follow it in order of site, and each line begins with the problem's word.
