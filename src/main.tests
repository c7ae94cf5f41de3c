// Tests the commands on a simulated machine. More such tests are in saving.tests, overlaps.tests,
// impact.tests and against_models.tests.
import server/scenarios { CommandResult, read_file_bytes, run_command, write_file }
import ./tool {
  bytes_of, cut_off, printed, refusal, with_editions, with_old_map, with_tool, write_lines,
}

// build

test "a map is built, and is valid" with scenarios {
  with_old_map(() => {
    figures = "4 records, 47 nodes, 6-bit pointers, 123 bytes\n"
    expect run_command("build -o new.map overrides.csv geo.csv")
      == CommandResult { stderr: "built: {figures}" }
    expect run_command("validate new.map") == CommandResult { stdout: "valid: {figures}" }
  })
}

test "a reserved range's row can't take all of IPv4" with scenarios {
  with_old_map(() => {
    advice = "would assign every IPv4 address. Remove the row, or write 0.0.0.0/0 if that's meant"
    write_file("reserved.csv", "prefix,site\n::1/128,sink\n::ffff:0:0/96,sink\nfe80::/10,sink\n")
    expect run_command("build -o edge.map reserved.csv geo.csv")
      == refusal(2, "reserved.csv: line 3: ::ffff:0:0/96 {advice}")

    write_file("reserved.csv", "region,prefix\neu,10.0.0.0/8\n,0:0:0:0:0:FFFF:0.0.0.0/96\n")
    expect run_command("build -o edge.map reserved.csv")
      == refusal(2, "reserved.csv: line 3: 0:0:0:0:0:FFFF:0.0.0.0/96 {advice}")
    expect read_file_bytes("edge.map") is none
  })
}

test "a default for everyone is written as 0.0.0.0/0 and ::/0" with scenarios {
  with_old_map(() => {
    write_file("default.csv", "prefix,site\n0.0.0.0/0,fra\n::/0,fra\n")
    write_file("edge.map", "")
    expect run_command("build -o edge.map default.csv").exit_code == 0
    expect run_command("lookup edge.map 8.8.8.8 ::1")
      == printed(0, "address,site,region\n8.8.8.8,fra,\n::1,fra,")
  })
}

test "a download that stopped inside a line doesn't build" with scenarios {
  with_old_map(() => {
    write_file(
      "feed.csv",
      each(
        "prefix,site\n10.0.0.0/16,ams\n10.1.0.0/16,fr",
        "prefix,site,region\n10.0.0.0/16,ams,eu\n10.1.0",
      ),
    )

    expect run_command("build -o edge.map feed.csv") == cut_off("feed.csv", 3)
    expect read_file_bytes("edge.map") is none
  })
}

test "wherever a list is cut, it only builds if that's at the end of a line" with scenarios {
  // Cuts fall inside the byte-order mark, the header, CR LF, quotes and characters of each size.
  whole = "\u{feff}prefix,site\r\n10.0.0.0/16,\"São, 東\" \n\r\n::/0,🌍\r\n".bytes
  with_old_map(() => {
    for size in 0..=whole.size {
      kept = whole[..size]
      write_file("feed.csv", kept)
      before = read_file_bytes("old.map")
      outcome = run_command("build -o old.map overrides.csv feed.csv")
      if kept.last() == '\n' {
        expect outcome.exit_code == 0
      } else {
        expect outcome == cut_off("feed.csv", 1 + kept.count(byte => byte == '\n'))
        expect read_file_bytes("old.map") == before
      }
    }
  })
}

test "a list that isn't UTF-8 is told so, even if its line breaks end in a zero" with scenarios {
  latin_1 = concat(["prefix,site\n::/0,S", [0xe3], "o Paulo\n"])
  utf_16 = concat([[0xff, 0xfe], "prefix,site\r\n".bytes.flat_map(byte => [byte, 0])])
  with_old_map(() => {
    write_file("feed.csv", each(latin_1, utf_16))
    expect run_command("build -o old.map feed.csv") == refusal(2, "feed.csv: it isn't UTF-8 text")
  })
}

// validate, lookup and diff

test "validate tells an invalid file from one that it can't read" with scenarios {
  with_old_map(() => {
    write_file("cut.map", bytes_of("old.map")[..40])
    expect run_command("validate cut.map")
      == refusal(1, "cut.map: its checksum is wrong, so it's damaged or incomplete")
    expect run_command("validate geo.csv") == refusal(1, "geo.csv: it isn't a prefix map")
    expect run_command("validate x.map") == refusal(2, "x.map: no such file or folder")
  })
}

test "addresses are looked up, and the first list has the highest priority" with scenarios {
  with_old_map(() => {
    expect run_command("build -o new.map overrides.csv geo.csv").exit_code == 0
    expect run_command("lookup new.map 10.1.0.1 10.2.0.0 2001:DB8::1 ::ffff:10.0.0.1 11.0.0.0")
      == printed(0, """
        address,site,region
        10.1.0.1,lhr,eu
        10.2.0.0,fra,eu
        2001:DB8::1,iad,us
        ::ffff:10.0.0.1,lhr,eu
        11.0.0.0,,
        """)
  })
}

test "addresses come from standard input, and a bad one doesn't stop the rest" with scenarios {
  with_old_map(() => {
    expect run_command("lookup old.map", input: " 10.1.0.1\r\n\n10.0.0.0/8\n10.0.0.1")
      == CommandResult {
        exit_code: 2,
        stdout: "address,site,region\n10.1.0.1,ams,eu\n10.0.0.1,fra,eu\n",
        stderr: "prefixmap: \"10.0.0.0/8\" isn't an IP address\n",
      }
  })
}

test "diff lists and counts what a new edition moves" with scenarios {
  with_old_map(() => {
    write_file("v6.csv", "prefix,region\n2001:db8:8000::/33,ca\n")
    expect run_command("build -o new.map overrides.csv v6.csv geo.csv").exit_code == 0
    expect run_command("diff old.map new.map") == CommandResult {
      ..printed(1, """
        prefix,addresses,old_site,old_region,new_site,new_region
        10.0.0.0/16,65536,fra,eu,lhr,eu
        10.1.0.0/16,65536,ams,eu,lhr,eu
        2001:db8:8000::/33,39614081257132168796771975168,iad,us,iad,ca
        """),
      stderr: "3 blocks changed: 131072 IPv4 and 39614081257132168796771975168 IPv6 addresses\n",
    }

    expect run_command("diff old.map old.map") == CommandResult {
      stdout: "prefix,addresses,old_site,old_region,new_site,new_region\n",
      stderr: "0 blocks changed: 0 IPv4 and 0 IPv6 addresses\n",
    }
  })
}

// Rules that several commands share

test "a damaged map gives no answers" with scenarios {
  with_old_map(() => {
    var bytes = bytes_of("old.map")
    bytes[bytes.size - 6] = 'k'  // This turns the region "us" into "uk".
    write_file("bad.map", bytes)
    refused = refusal(2, "bad.map: its checksum is wrong, so it's damaged or incomplete")
    expect run_command("lookup bad.map 10.0.0.1") == refused
    expect run_command("diff bad.map old.map") == refused
    expect run_command("diff old.map bad.map") == refused
    write_file("day.csv", "prefix,requests\n10.0.0.1,1\n")
    expect run_command("impact bad.map old.map day.csv") == refused
    expect run_command("impact old.map bad.map day.csv") == refused
  })
}

test "an option that names a file can't be given twice" with scenarios {
  with_editions(() => {
    write_file("eu.csv", "site,capacity\nfra,1\n")
    write_file("us.csv", "site,capacity\nams,1000\nfra,1000\niad,1000\n")
    (names, edition) = (io.list_names("."), bytes_of("old.map"))
    for (option, arguments) in [
      ("--capacity", "impact --capacity eu.csv --capacity us.csv old.map old.map day.csv"),
      ("--capacity", "impact --capacity=us.csv old.map old.map day.csv --capacity us.csv"),
      ("--keep", "build --keep one.map --keep two.map -o old.map geo2.csv"),
      ("--keep", "build --keep one.map -o old.map geo2.csv --keep=one.map"),
      ("--out", "build -o one.map --out two.map geo.csv"),
      ("--out", "build -o old.map -oold.map geo2.csv"),
    ] {
      outcome = run_command(arguments)
      expect outcome.exit_code == 2 and outcome.stdout == ""
      expect outcome.stderr.contains("{option} was given twice")
      expect io.list_names(".") == names and bytes_of("old.map") == edition
    }

    expect run_command("impact --moves --moves old.map new.map day.csv")
      == run_command("impact --moves old.map new.map day.csv")
  })
}

test "every command works on editions with split rows, quoted names and a default" with scenarios {
  with_tool(() => {
    write_lines(
      "geo.csv",
      """
        Region, Prefix ,site
        eu,10.0.0.0/8,

        ,10.0.0.0/8,fra
        "us, east",192.0.2.7,iad
        ,::/0,ams
        """,
    )
    figures = "4 records, 39 nodes, 6-bit pointers, 115 bytes"
    expect run_command("build -o old.map geo.csv") == CommandResult { stderr: "built: {figures}\n" }

    write_file("clash.csv", "prefix,site\n10.0.0.0/8,fra\n::/0,ams\n::ffff:10.0.0.0/104,lhr\n")
    clash = `10.0.0.0/8 has the site "lhr" here, but "fra" earlier in this list`
    expect run_command("build -o old.map clash.csv") == refusal(2, "clash.csv: line 4: {clash}")
    expect run_command("validate old.map") == printed(0, "valid: {figures}")
    expect run_command("validate geo.csv") == refusal(1, "geo.csv: it isn't a prefix map")

    addresses = "10.255.255.255 10.0.0.0/8 ::ffff:192.0.2.7 ::ffff:192.0.2.8 2001:DB8::1"
    expect run_command("lookup old.map {addresses}") == CommandResult {
      ..printed(2, """
        address,site,region
        10.255.255.255,fra,eu
        ::ffff:192.0.2.7,iad,"us, east"
        ::ffff:192.0.2.8,,
        2001:DB8::1,ams,
        """),
      stderr: "prefixmap: \"10.0.0.0/8\" isn't an IP address\n",
    }

    write_file(
      "geo2.csv",
      "prefix,site,region\n10.0.0.0/9,fra,eu\n192.0.2.7,iad,us\n::/0,ams,\n::fffe:0:0/96,lhr,\n",
    )
    expect run_command("build --out new.map geo2.csv")
      == CommandResult { stderr: "built: 5 records, 136 nodes, 8-bit pointers, 328 bytes\n" }
    expect run_command("diff old.map new.map") == CommandResult {
      ..printed(1, """
        prefix,addresses,old_site,old_region,new_site,new_region
        10.128.0.0/9,8388608,fra,eu,,
        192.0.2.7/32,1,iad,"us, east",iad,us
        ::fffe:0:0/95,4294967296,ams,,lhr,
        """),
      stderr: "3 blocks changed: 8388609 IPv4 and 4294967296 IPv6 addresses\n",
    }

    write_file("quiet.csv", "prefix,requests\n10.0.0.0/8,1\n198.51.100.0/24,003\n192.0.2.7,0\n")
    write_file("sites.csv", "site,capacity\nfra,1\n")
    expect run_command("impact --capacity sites.csv old.map new.map quiet.csv") == CommandResult {
      ..printed(0, "site,before,gained,lost,after,problem\n,3,0,0,3,\nfra,1,0,0,1,"),
      stderr: "0 of 4 requests move\n",
    }
  })
}
