# prefixmap

Compiles prioritized lists of IPv4 and IPv6 prefixes into one small file that says which site and
region serve each address, and lists exactly which addresses a new edition moves.

Build it with `stet release -o out/prefixmap`, and put out/ on your PATH.

## Using it

A list is CSV with a `prefix` column, and `site`, `region` or both. A blank cell leaves that field to
other rows. Give the lists from highest priority to lowest. For each field, the highest list wins,
and within that list the longest matching prefix.

    $ printf 'prefix,site,region\n10.0.0.0/8,fra,eu\n10.1.0.0/16,ams,\n2001:db8::/32,iad,us\n' > geo.csv
    $ printf 'prefix,site\n10.0.0.0/15,lhr\n' > overrides.csv
    $ prefixmap build -o old.map geo.csv
    built: 4 records, 48 nodes, 6-bit pointers, 125 bytes
    $ prefixmap build -o new.map overrides.csv geo.csv
    built: 4 records, 47 nodes, 6-bit pointers, 123 bytes
    $ prefixmap validate new.map
    valid: 4 records, 47 nodes, 6-bit pointers, 123 bytes
    $ prefixmap lookup new.map 10.1.2.3 2001:db8::1 192.0.2.1
    address,site,region
    10.1.2.3,lhr,eu
    2001:db8::1,iad,us
    192.0.2.1,,
    $ prefixmap diff old.map new.map
    prefix,addresses,old_site,old_region,new_site,new_region
    10.0.0.0/16,65536,fra,eu,lhr,eu
    10.1.0.0/16,65536,ams,eu,lhr,eu
    2 blocks changed: 131072 IPv4 and 0 IPv6 addresses

With no addresses, `lookup` reads one from each line of standard input. The summaries of `build` and
`diff` go to standard error. The exit code is 1 if `validate` finds the file invalid or `diff` finds
a change, and 2 for a bad argument, list or address, or a map that can't be used.

1.2 million scattered prefixes build in about 3 seconds and 400 MB, and two such editions compare in
about a second. [FORMAT.md](FORMAT.md) describes the file, for servers that read it themselves, and
[NOTES.md](NOTES.md) has the finer rules.

## How sure it is

**Proved,** for every address and any rows:

- Each field is the one from the highest-priority list that gives it, and from the longest matching
  prefix there. Nobody gets a site that no row gave them, or loses theirs by a merge.
- No record is stored twice, and two neighboring leaves with the same record are always merged.
- A comparison puts each changed address in exactly one block, with its true old and new records,
  and an unchanged address in none. The IPv6 spellings of IPv4 addresses are compared as IPv4.
- The pointer width that's chosen is the narrowest, from one bit up, that can name every record
  and node.
- No bytes can make reading a map crash or hang, given the memory for it and the stack for 128
  levels. In a map that's accepted, every lookup reaches a record.
- The only way that the command changes a file is by an atomic save of a checked map.

**Checked on every build:** the bytes are valid, and read back as exactly the map that was compiled.

**Only tested:** reading lists and addresses, printing, the counts of addresses, that changed blocks
are in order and as large as they can be, that the bytes follow FORMAT.md, that damaged files are
refused, and that a failed or killed build leaves the last edition and the lists alone. The commands
are compared with a slow model on generated lists, and run on 1.2 million prefixes.
