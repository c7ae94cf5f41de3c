// These tests run the real main on a simulated machine.
import server/scenarios { CommandResult, read_file_bytes, run_command, write_file }
import ./tool { build_keeping, bytes_of, cut_off, printed, refusal, with_old_map, with_tool }

test "a map is built, and is valid" with scenarios {
  with_old_map(() => {
    figures = "4 records, 47 nodes, 6-bit pointers, 123 bytes\n"
    expect run_command("build -o new.map overrides.csv geo.csv")
      == CommandResult { stderr: "built: {figures}" }
    expect run_command("validate new.map") == CommandResult { stdout: "valid: {figures}" }
  })
}

test "validate tells an invalid file from one that it can't read" with scenarios {
  with_old_map(() => {
    write_file("cut.map", bytes_of("old.map")[..40])
    expect run_command("validate cut.map")
      == refusal(1, "cut.map: its checksum is wrong, so it's damaged or incomplete")
    expect run_command("validate geo.csv") == refusal(1, "geo.csv: it isn't a prefix map")
    expect run_command("validate x.map") == refusal(2, "x.map: no such file or folder")
  })
}

test "a reserved range's row can't take all of IPv4" with scenarios {
  with_old_map(() => {
    advice = "would assign every IPv4 address. Remove the row, or write 0.0.0.0/0 if that's meant"
    write_file("reserved.csv", "prefix,site\n::1/128,sink\n::ffff:0:0/96,sink\nfe80::/10,sink\n")
    expect run_command("build -o edge.map reserved.csv geo.csv")
      == refusal(2, "reserved.csv: line 3: ::ffff:0:0/96 {advice}")

    write_file("reserved.csv", "region,prefix\neu,10.0.0.0/8\n,0:0:0:0:0:FFFF:0.0.0.0/96\n")
    expect run_command("build -o edge.map reserved.csv")
      == refusal(2, "reserved.csv: line 3: 0:0:0:0:0:FFFF:0.0.0.0/96 {advice}")
    expect read_file_bytes("edge.map") is none
  })
}

test "a default for everyone is still written as 0.0.0.0/0 and ::/0" with scenarios {
  with_old_map(() => {
    write_file("default.csv", "prefix,site\n0.0.0.0/0,fra\n::/0,fra\n")
    write_file("edge.map", "")
    expect run_command("build -o edge.map default.csv").exit_code == 0
    expect run_command("lookup edge.map 8.8.8.8 ::1")
      == printed(0, "address,site,region\n8.8.8.8,fra,\n::1,fra,")
  })
}

test "a download that stopped inside a line doesn't build" with scenarios {
  with_old_map(() => {
    write_file(
      "feed.csv",
      each(
        "prefix,site\n10.0.0.0/16,ams\n10.1.0.0/16,fr",
        "prefix,site,region\n10.0.0.0/16,ams,eu\n10.1.0",
      ),
    )

    expect run_command("build -o edge.map feed.csv") == cut_off("feed.csv", 3)
    expect read_file_bytes("edge.map") is none
  })
}

test "wherever a list is cut, it only builds if that's at the end of a line" with scenarios {
  // Cuts fall inside the byte-order mark, the header, CR LF, quotes and characters of each size.
  whole = "\u{feff}prefix,site\r\n10.0.0.0/16,\"São, 東\" \n\r\n::/0,🌍\r\n".bytes
  with_old_map(() => {
    for size in 0..=whole.size {
      kept = whole[..size]
      write_file("feed.csv", kept)
      before = read_file_bytes("old.map")
      outcome = run_command("build -o old.map overrides.csv feed.csv")
      if kept.last() == '\n' {
        expect outcome.exit_code == 0
      } else {
        expect outcome == cut_off("feed.csv", 1 + kept.count(byte => byte == '\n'))
        expect read_file_bytes("old.map") == before
      }
    }
  })
}

test "a list that isn't UTF-8 is told so, even if its line breaks end in a zero" with scenarios {
  latin_1 = concat(["prefix,site\n::/0,S", [0xe3], "o Paulo\n"])
  utf_16 = concat([[0xff, 0xfe], "prefix,site\r\n".bytes.flat_map(byte => [byte, 0])])
  with_old_map(() => {
    write_file("feed.csv", each(latin_1, utf_16))
    expect run_command("build -o old.map feed.csv") == refusal(2, "feed.csv: it isn't UTF-8 text")
  })
}

test "addresses are looked up, and the first list has the highest priority" with scenarios {
  with_old_map(() => {
    expect run_command("build -o new.map overrides.csv geo.csv").exit_code == 0
    expect run_command("lookup new.map 10.1.0.1 10.2.0.0 2001:DB8::1 ::ffff:10.0.0.1 11.0.0.0")
      == printed(0, """
        address,site,region
        10.1.0.1,lhr,eu
        10.2.0.0,fra,eu
        2001:DB8::1,iad,us
        ::ffff:10.0.0.1,lhr,eu
        11.0.0.0,,
        """)
  })
}

test "addresses come from standard input, and a bad one doesn't stop the rest" with scenarios {
  with_old_map(() => {
    expect run_command("lookup old.map", input: " 10.1.0.1\r\n\n10.0.0.0/8\n10.0.0.1")
      == CommandResult {
        exit_code: 2,
        stdout: "address,site,region\n10.1.0.1,ams,eu\n10.0.0.1,fra,eu\n",
        stderr: "prefixmap: \"10.0.0.0/8\" isn't an IP address\n",
      }
  })
}

test "diff lists and counts what a new edition moves" with scenarios {
  with_old_map(() => {
    write_file("v6.csv", "prefix,region\n2001:db8:8000::/33,ca\n")
    expect run_command("build -o new.map overrides.csv v6.csv geo.csv").exit_code == 0
    expect run_command("diff old.map new.map") == CommandResult {
      ..printed(1, """
        prefix,addresses,old_site,old_region,new_site,new_region
        10.0.0.0/16,65536,fra,eu,lhr,eu
        10.1.0.0/16,65536,ams,eu,lhr,eu
        2001:db8:8000::/33,39614081257132168796771975168,iad,us,iad,ca
        """),
      stderr: "3 blocks changed: 131072 IPv4 and 39614081257132168796771975168 IPv6 addresses\n",
    }

    expect run_command("diff old.map old.map") == CommandResult {
      stdout: "prefix,addresses,old_site,old_region,new_site,new_region\n",
      stderr: "0 blocks changed: 0 IPv4 and 0 IPv6 addresses\n",
    }
  })
}

// Runs a test's commands in a folder with old.map, new.map, and a day's and a night's traffic.
fn with_editions(scene: fn()) {
  common = """
    prefix,site,region
    10.0.0.0/8,fra,eu
    10.1.0.0/16,ams,
    172.16.0.0/12,iad,us
    2001:db8::/32,iad,us
    ::fffe:0:0/96,ams,eu
    """

  with_tool(() => {
    write_file("geo.csv", "{common}\n192.0.2.0/24,iad,us\n")
    write_file("geo2.csv", "{common}\n192.0.2.0/24,,us\n")
    write_lines(
      "overrides.csv",
      """
        prefix,site,region
        10.0.0.0/15,lhr,
        10.2.0.128/25,ams,
        172.16.0.0/12,,ca
        2001:db8:8000::/33,fra,
        """,
    )
    write_lines(
      "day.csv",
      """
        prefix,requests
        10.0.5.0/24,100
        10.1.2.3,40
        ::ffff:10.1.2.3,2
        10.2.0.0/24,5
        172.16.0.0/16,70
        2001:db8::/32,9
        198.51.100.0/24,6
        192.0.2.0/24,0
        """,
    )
    write_file(
      "night.csv",
      "requests,prefix\r\n8,10.0.0.0/14\r\n2,192.0.2.0/24\r\n1,10.2.0.0/24\r\n3,2001:db8:ffff::/48\r\n",
    )
    expect run_command("build -o old.map geo.csv").exit_code == 0
    expect run_command("build -o new.map overrides.csv geo2.csv").exit_code == 0
    scene()
  })
}

fn write_lines(name: Str, lines: Str) { write_file(name, "{lines}\n") }

test "impact says what each site gains and loses, and a new region isn't a move" with scenarios {
  with_editions(() => {
    expect run_command("impact old.map new.map day.csv") == CommandResult {
      ..printed(0, """
        site,before,gained,lost,after,problem
        ,6,0,0,6,
        ams,42,2,42,2,
        fra,105,4,102,7,
        iad,79,0,4,75,
        lhr,0,142,0,142,
        """),
      stderr: "148 of 232 requests move\n",
    }
  })
}

test "requests that lose their site are stranded, even if as many others gain one" with scenarios {
  with_old_map(() => {
    write_file("other.csv", "prefix,site\n11.0.0.0/8,fra\n")
    write_file("day.csv", "prefix,requests\n10.0.0.0/7,2\n")
    expect run_command("build -o new.map other.csv").exit_code == 0
    expect run_command("impact old.map new.map day.csv") == CommandResult {
      ..printed(1, "site,before,gained,lost,after,problem\n,1,1,1,1,stranded\nfra,1,1,1,1,"),
      stderr: "2 of 2 requests move\nstranded: 1 would be left with no site\n",
    }
  })
}

test "--moves lists the largest first, then by site, and still reports problems" with scenarios {
  with_editions(() => {
    expect run_command("impact --moves old.map new.map night.csv") == CommandResult {
      ..printed(1, """
        old_site,new_site,requests
        iad,fra,3
        ams,lhr,2
        fra,lhr,2
        iad,,2
        """),
      stderr: "9 of 14 requests move\nstranded: 2 would be left with no site\n",
    }

    write_file("ties.csv", "prefix,requests\n2001:db8:ffff::1,2\n192.0.2.1,2\n10.0.0.1,10\n")
    expect run_command("impact --moves old.map new.map ties.csv").stdout
      == "old_site,new_site,requests\nfra,lhr,10\niad,,2\niad,fra,2\n"
    expect run_command("impact --moves old.map old.map night.csv")
      == CommandResult { stdout: "old_site,new_site,requests\n", stderr: "0 of 14 requests move\n" }
  })
}

test "a site may be over its capacity or unknown, and equal is fine" with scenarios {
  with_editions(() => {
    write_file("capacity.csv", "Capacity,Site\n2,ams\n6,fra\n100,iad\n500,LHR\n")
    stderr = """
      148 of 232 requests move
      over: fra would get 7, but its capacity is 6
      unknown: lhr would get 142, but isn't in the capacity file
      """
      + "\n"

    expect run_command("impact --capacity capacity.csv old.map new.map day.csv") == CommandResult {
      ..printed(1, """
        site,before,gained,lost,after,problem
        ,6,0,0,6,
        ams,42,2,42,2,
        fra,105,4,102,7,over
        iad,79,0,4,75,
        lhr,0,142,0,142,unknown
        """),
      stderr,
    }

    moves = run_command("impact --moves --capacity capacity.csv old.map new.map day.csv")
    expect moves.exit_code == 1 and moves.stderr == stderr
  })
}

test "a site that was already over still is, and one that's emptied needs no capacity"
    with scenarios {
  with_editions(() => {
    write_file("day.csv", "prefix,requests\n10.0.0.1,3\n172.16.0.1,1\n")
    write_file("capacity.csv", "site,capacity\niad,0\nlhr,3\n")
    expect run_command("impact --capacity capacity.csv old.map new.map day.csv") == CommandResult {
      ..printed(
        1,
        "site,before,gained,lost,after,problem\nfra,3,0,3,0,\niad,1,0,0,1,over\nlhr,0,3,0,3,",
      ),
      stderr: "3 of 4 requests move\nover: iad would get 1, but its capacity is 0\n",
    }
  })
}

test "a bad capacity file gives no answer" with scenarios {
  with_editions(() => {
    write_file("twice.csv", "site,capacity\nfra,10\nams,10\n fra ,10\n")
    expect run_command("impact --capacity twice.csv old.map new.map day.csv")
      == refusal(2, `twice.csv: line 4: the site "fra" is already on an earlier line`)
    expect run_command("impact --capacity x.csv old.map new.map day.csv")
      == refusal(2, "x.csv: no such file or folder")
  })
}

test "an option that names a file can't be given twice" with scenarios {
  with_editions(() => {
    write_file("eu.csv", "site,capacity\nfra,1\n")
    write_file("us.csv", "site,capacity\nams,1000\nfra,1000\niad,1000\n")
    (names, edition) = (io.list_names("."), bytes_of("old.map"))
    for (option, arguments) in [
      ("--capacity", "impact --capacity eu.csv --capacity us.csv old.map old.map day.csv"),
      ("--capacity", "impact --capacity=us.csv old.map old.map day.csv --capacity us.csv"),
      ("--keep", "build --keep one.map --keep two.map -o old.map geo2.csv"),
      ("--keep", "build --keep one.map -o old.map geo2.csv --keep=one.map"),
      ("--out", "build -o one.map --out two.map geo.csv"),
      ("--out", "build -o old.map -oold.map geo2.csv"),
    ] {
      outcome = run_command(arguments)
      expect outcome.exit_code == 2 and outcome.stdout == ""
      expect outcome.stderr.contains("{option} was given twice")
      expect io.list_names(".") == names and bytes_of("old.map") == edition
    }

    expect run_command("impact --moves --moves old.map new.map day.csv")
      == run_command("impact --moves old.map new.map day.csv")
  })
}

test "impact's totals are exact beyond 64 bits" with scenarios {
  with_editions(() => {
    rows = "10.0.0.0/15,1000000000000000000\n".repeat(19)
    write_file("year.csv", "prefix,requests\n{rows}::fffe:0:0/95,4\n")
    expect run_command("impact old.map new.map year.csv") == CommandResult {
      ..printed(0, """
        site,before,gained,lost,after,problem
        ams,9500000000000000004,0,9500000000000000000,4,
        fra,9500000000000000000,0,9500000000000000000,0,
        lhr,0,19000000000000000000,0,19000000000000000000,
        """),
      stderr: "19000000000000000000 of 19000000000000000004 requests move\n",
    }
  })
}

test "a prefix's rows are added up before they're spread, even beyond 64 bits" with scenarios {
  with_tool(() => {
    write_file("geo.csv", "prefix,site\n10.0.0.0/8,fra\n2001:db8::/32,iad\n")
    write_file(
      "geo2.csv",
      "prefix,site\n10.0.0.0/9,fra\n2001:db8::/33,iad\n2001:db8:8000::/33,ams\n",
    )
    write_lines(
      "log.csv",
      """
        prefix,requests
        10.0.0.0/8,1
        2001:db8::/32,1
        10.0.0.0/8,1
        10.0.0.0/7,1
        ::ffff:10.0.0.0/104,1
        2001:DB8:0::/32,1
        10.0.0.0/8,1
        """,
    )
    write_file("year.csv", "prefix,requests\n" + "10.0.0.0/8,999999999999999999\n".repeat(20))
    expect build_keeping("last.map", "-o a.map geo.csv") == "nothing kept"
    expect build_keeping("a.map", "-o b.map geo2.csv") == "nothing kept"
    expect run_command("impact a.map b.map log.csv") == CommandResult {
      ..printed(1, """
        site,before,gained,lost,after,problem
        ,0,2,0,2,stranded
        ams,0,1,0,1,
        fra,5,0,2,3,
        iad,2,0,1,1,
        """),
      stderr: "3 of 7 requests move\nstranded: 2 would be left with no site\n",
    }

    half = "9999999999999999990"
    expect run_command("impact --moves a.map b.map year.csv") == CommandResult {
      ..printed(1, "old_site,new_site,requests\nfra,,{half}"),
      stderr: "{half} of 19999999999999999980 requests move\n"
        + "stranded: {half} would be left with no site\n",
    }
  })
}

test "sites are in order of their names' bytes, and are quoted as CSV" with scenarios {
  with_old_map(() => {
    write_file("odd.csv", "prefix,site\n::1,é\n::2,a\n::3,\"a, b\"\n::4,Z\n::5,a b\n::6,!\n")
    write_file("day.csv", "prefix,requests\n::/125,8\n")
    expect run_command("build -o new.map odd.csv").exit_code == 0
    expect run_command("impact old.map new.map day.csv") == CommandResult {
      ..printed(0, """
        site,before,gained,lost,after,problem
        ,8,0,6,2,
        !,0,1,0,1,
        Z,0,1,0,1,
        a,0,1,0,1,
        a b,0,1,0,1,
        "a, b",0,1,0,1,
        é,0,1,0,1,
        """),
      stderr: "6 of 8 requests move\n",
    }
  })
}

test "bad traffic gives no answer" with scenarios {
  with_editions(() => {
    write_file("cut.csv", "prefix,requests\n10.0.5.0/24,100\n10.1.2.0/24,4")
    expect run_command("impact old.map new.map cut.csv") == cut_off("cut.csv", 3)
    write_file("idle.csv", "prefix,requests\n10.0.5.0/24,0\n")
    expect run_command("impact old.map new.map idle.csv")
      == refusal(2, "idle.csv: it has no requests, so any edition would pass")
    expect run_command("impact old.map new.map x.csv")
      == refusal(2, "x.csv: no such file or folder")
  })
}

test "a damaged map gives no answers" with scenarios {
  with_old_map(() => {
    var bytes = bytes_of("old.map")
    bytes[bytes.size - 6] = 'k'  // This turns the region "us" into "uk".
    write_file("bad.map", bytes)
    refused = refusal(2, "bad.map: its checksum is wrong, so it's damaged or incomplete")
    expect run_command("lookup bad.map 10.0.0.1") == refused
    expect run_command("diff bad.map old.map") == refused
    expect run_command("diff old.map bad.map") == refused
    write_file("day.csv", "prefix,requests\n10.0.0.1,1\n")
    expect run_command("impact bad.map old.map day.csv") == refused
    expect run_command("impact old.map bad.map day.csv") == refused
  })
}
