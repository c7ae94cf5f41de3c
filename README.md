# prefixmap

prefixmap is for a team whose servers choose a site for each visitor by network address. It compiles
prioritized lists of IPv4 and IPv6 prefixes into one small file, a *map*, that says which site and
region serve each address. Before you ship a new edition of the map, it shows exactly which addresses
would move, and how many requests each site would gain and lose.

Build it with `stet release -o out/prefixmap`, and put out/ on your PATH.

## One release, step by step

You can run these commands as shown in an empty folder. First, make the edition that's in use today,
edge.map, from a list of prefixes.

    $ printf 'prefix,site,region\n10.0.0.0/8,fra,eu\n10.1.0.0/16,ams,\n2001:db8::/32,iad,us\n' > geo.csv
    $ prefixmap build -o edge.map geo.csv
    built: 4 records, 48 nodes, 6-bit pointers, 125 bytes

**1. Build a candidate.** This one sends some visitors to a new site, lhr. Give the lists from highest
priority to lowest. For each field, the highest list wins, and within that list the longest matching
prefix. So 10.1.2.3 gets its site from overrides.csv, and its region from geo.csv.

    $ printf 'prefix,site\n10.0.0.0/15,lhr\n' > overrides.csv
    $ prefixmap build -o candidate.map overrides.csv geo.csv
    built: 4 records, 47 nodes, 6-bit pointers, 123 bytes
    $ prefixmap lookup candidate.map 10.1.2.3 2001:db8::1 192.0.2.1
    address,site,region
    10.1.2.3,lhr,eu
    2001:db8::1,iad,us
    192.0.2.1,,

**2. Compare it** with today's edition. `diff` lists the blocks of addresses that change, and exits
with 1 if there are any.

    $ prefixmap diff edge.map candidate.map
    prefix,addresses,old_site,old_region,new_site,new_region
    10.0.0.0/16,65536,fra,eu,lhr,eu
    10.1.0.0/16,65536,ams,eu,lhr,eu
    2 blocks changed: 131072 IPv4 and 0 IPv6 addresses

**3. Check its impact** on a day's traffic. `impact` exits with 1 if a request would lose its site, or a
site would get more than its capacity. Here every site can cope, so the last column is blank.

    $ printf 'prefix,requests\n10.0.0.0/14,8\n2001:db8::/48,3\n' > day.csv
    $ printf 'site,capacity\nfra,10\nlhr,5\niad,3\n' > capacity.csv
    $ prefixmap impact --capacity capacity.csv edge.map candidate.map day.csv
    site,before,gained,lost,after,problem
    ams,2,0,2,0,
    fra,6,0,2,4,
    iad,3,0,0,3,
    lhr,0,4,0,4,
    4 of 11 requests move
    $ prefixmap impact --moves edge.map candidate.map day.csv
    old_site,new_site,requests
    ams,lhr,2
    fra,lhr,2
    4 of 11 requests move

**4. Install it** by building the same lists at edge.map, which gives the candidate's bytes again.
`--keep` saves the edition that's replaced, so that you can compare with it or roll back to it.

    $ prefixmap build --keep last.map -o edge.map overrides.csv geo.csv
    built: 4 records, 47 nodes, 6-bit pointers, 123 bytes
    kept: last.map
    $ prefixmap validate edge.map
    valid: 4 records, 47 nodes, 6-bit pointers, 123 bytes

[FORMAT.md](FORMAT.md) describes the file, for servers that read it themselves.

## What's proved, and what's only tested

**The rules below are proved,** for every address and any lists. The proofs begin once a CSV file has
been read: that each line's prefix, names and numbers are read correctly, and that no line is skipped,
is only tested. They also rely on what Stet's libraries claim of addresses, big numbers, bits and CRCs.

Lists and lookups:

- Each field is the one from the highest-priority list that gives it, and from the longest matching
  prefix there. Nobody gets a site that no row gave them, or loses theirs by a merge.
- Every name that's read from a list stays with its own prefix, and none is made up.
- The order of a list's lines never matters, and two that contradict each other are refused. A line
  that agrees with the others is never refused as a conflict.
- A list or a traffic file is only accepted if it ends with a line break.
- The prefix ::ffff:0:0/96 is refused, so only one that's written as IPv4 can cover all of IPv4.
- An address or a longer prefix in that block is read as the IPv4 one that it stands for. So `diff`
  and `impact` count it as IPv4, and never again as IPv6.
- Each answer that `lookup` writes is the map's record for the address beside it.

Comparing editions:

- `diff` prints each changed address in exactly one block, with its true old and new records, and an
  unchanged address in none. The number beside a block is how many addresses it has, and the two
  totals are how many changed. If it finishes, it exits with 1 just when some address changed.
- Each number in `impact`'s tables and summary is what you'd get by looking up every request, one at a
  time, in both editions. Each request comes from inside its prefix.
- Those numbers depend only on each prefix's total, and not on the order of the traffic's rows, or on
  how a prefix's requests are divided among them.
- Each site with requests has exactly one row, in order, and no other site has one. With `--moves`,
  so does each pair of sites that a request moves between, though their order is only tested.
- For each site, before + gained − lost = after, and its moves in and out add up to its gained and
  lost. It has a problem just when the rules above say so.
- If `impact` finishes, it exits with 1 just when a request loses its site, or `--capacity` was given
  and a site gets more than that file allows it. A site that the file leaves out is allowed none.
- Traffic is only accepted if it has a request.
- `lookup`, `diff` and `impact` use the files that were named, in order. A command that fails exits
  with 2.

Map files:

- A file is only accepted if its header, pointers, records and checksum are laid out as FORMAT.md
  says. A server that follows its pointers as that page says gets the same answers as `lookup`.
- `validate` only exits with 0 for such a file, and only with 1 for one that the other commands refuse.
- No record is stored twice, and two neighboring leaves with the same record are always merged.
- A saved file's pointers are the narrowest, from one bit up, that can name every record and node.
- No bytes can make reading a map, looking up in it or finding its changes crash or run forever, given
  the memory for it and the stack for 128 levels. How long they take isn't proved.

Saving, if nothing else changes the files during the build (FILE is the file after `--keep`):

- Only `build` changes a file, and only at the path after `-o` or `--keep`.
- With or without `--keep`, what it writes to the output is the map of the lists that were named, with
  their order as their priority.
- It never writes over one of the lists, or over an ordinary file that has something in it and doesn't
  begin with `PFXMAP`.
- With `--keep`, it only saves if FILE is missing, or is an ordinary file that's empty or begins with
  `PFXMAP`, and is neither the output nor a list. That holds even with nothing to keep.
- FILE is only written if the output holds a valid map that differs from the new one, and never if
  FILE is the output.
- If it prints `kept: FILE`, it has saved a valid map at FILE, with exactly the bytes that the output
  had, and it did so before replacing the output. That `--keep` always takes effect is only tested.

**Every build checks** that its bytes are accepted, and read back as exactly the map that was compiled.
That's how they're known to follow FORMAT.md: the check is proved, but apart from the width, the
writer isn't. If it slipped, the build would stop with nothing saved.

**These things are only tested,** besides those that are named above:

- A prefix is written correctly as text.
- Good files and outputs are accepted, and `lookup` answers every address in turn.
- `impact` finishes without a crash, uses the right word for each problem, and gives each its line on
  standard error, with the right numbers.
- A refusal says what's wrong, and names the right line.
- Changed blocks are in order and as large as they can be.
- Records and nodes are numbered as FORMAT.md says, and none is unused.
- Damage to a file shows up in its checksum or its shape.
- A save is atomic, so one that fails or is killed leaves a whole edition. Stet's library does that.
- A build leaves a map alone if it's behind a descriptor, including standard error.
- `--keep` prints its line, refuses a device or a standard stream as FILE, and gives FILE its bytes
  back if the output can't be saved.
- Builds that overlap end as if they had run one after another.

The commands are compared with two slow models on generated lists: one of 16 neighboring spots, and
one of both families at any depth, which also covers `impact`. They're also run on 1.2 million
prefixes and a million rows of traffic. A second reader, written in Python from FORMAT.md alone,
checks built files at each pointer width up to 18 bits, so `stet test --scripts` needs python3.

## Finer rules

These are the ones that you're likeliest to meet, and [NOTES.md](NOTES.md) has the rest.

### Lists

A list is CSV with a `prefix` column, and `site`, `region` or both. A blank cell leaves that field to
other rows.

A list must end with a line break, LF or CRLF, so that one that was cut off is refused. A cut exactly
at the end of a line can't be seen: that list builds, without its later rows.

### Input, output and exit codes

With no addresses, `lookup` reads one from each line of standard input, and the last needs no line
break. The summaries of `build`, `diff` and `impact` go to standard error. The exit code is 1 if
`validate` finds the file invalid, `diff` finds a change or `impact` finds a problem. It's 2 for a bad
argument, file or address, a map that can't be used, or output that's refused or can't be written. A
pipe that's closed early, as by `| head`, ends the printing quietly with 141.

### What a build replaces and keeps

In `build --keep FILE -o MAP LISTS...`, MAP is the output, and FILE gets the edition that's replaced.

`build` only replaces a file that's empty or begins with `PFXMAP`, as a map does even if it's damaged
further on. To put a map in place of any other file, remove that first. It refuses a map that's named
through a descriptor, such as /dev/stdout or /dev/fd/3/edge.map, since it couldn't replace that whole.
/dev/null works, and so does /dev/stdout into a pipe or an empty file.

Nothing is kept, and FILE is left alone, if MAP is missing, empty, not an ordinary file, a damaged map
or the same as the new edition. The build then prints `nothing kept`, so it's safe to run twice.

If FILE exists, it has to be an ordinary file that can be replaced, and be empty or begin with `PFXMAP`.
It can't be MAP or a list under any name. Otherwise the build exits with 2 and changes nothing, even
with nothing to keep. A FILE that doesn't exist, such as one in a missing folder, only stops the build
in that way if there's an edition to keep and it can't be saved there.

Builds of the same MAP, with or without `--keep`, end as if they had run one after another. Each waits
its turn to save, or in rare cases exits with 2 having changed neither file. One that's killed holds
nobody up, and the other commands never wait.

### How requests are counted

In `impact [--capacity FILE] [--moves] OLD NEW TRAFFIC`, the traffic and the capacities are read by a
list's rules, and their numbers are digits alone, from 0 to 10^18. Traffic with no requests is refused.
So is a capacity file with a blank or repeated site.

All the rows for a prefix are added up, however it's spelled, and their total may be above 10^18. It's
then spread evenly. With N requests and S addresses, request i, counting from 0, comes from i × S ÷ N
places after the first address, rounded down. Prefixes that only overlap are spread separately.

**A prefix with few requests can still miss a change to part of it.** If 10.0.0.0/8 has just one, that
comes from 10.0.0.0, so an edition that leaves 10.128.0.0/9 with no site passes. `diff` shows every
change.

A request moves if its site differs between the editions, which includes gaining or losing one. A
change of region alone isn't a move.

Each site with requests in either edition has a row, in order of its name's bytes, and requests with
no site share a first row with a blank name. `--moves` lists the largest move first, and breaks ties
by old site and then new site. Either way, each problem gets a line on standard error:

- `stranded`: some request had a site and now has none. That's the blank row's only problem.
- `over`: the site's `after` is more than its capacity, even if it was over before.
- `unknown`: the site's `after` isn't 0, and the capacity file that was given doesn't have it.

## Speed and limits

1.2 million scattered prefixes build in about 3 seconds and 400 MB, and two such editions compare in
about a second. A million rows of traffic against them take 3 to 5 seconds and 0.5 to 1 GB, however
many requests they have. A repeated prefix costs only the time to read its rows.

- Dense IPv6 lists need much memory: a million neighboring /64s take 2.2 GB to build. So do single
  IPv6 addresses, of which 200,000 scattered ones take 1 GB. Hundreds of lists with default routes are
  slow.
- A build waits, with no time limit, for any flock on its output. So
  `flock edge.map prefixmap build -o edge.map …` never ends.
- After a disk error late in a save, a build may exit with 2 though it replaced MAP or FILE.
- A map of a later format version is replaced, and not kept.
- The hint for a mistyped prefix can be far too wide: `::ffff:10.0.0.0/96` gets "Is it 0.0.0.0/0?".
  Text that isn't UTF-8 is refused with no line number.
- A name such as `=1+1` is printed as it is, so a spreadsheet may take it for a formula.
