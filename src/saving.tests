// Tests which files a build replaces and keeps. Builds that run at once are in overlaps.tests.
import server/scenarios {
  CommandResult, check_all_or_nothing, read_file, read_file_bytes, run_command, write_file,
}
import ./tool { build_keeping, bytes_of, geo, overrides, printed, refusal, with_old_map, with_tool }

type MagicBytes = Int where 0 <= it <= 6

fn advice(role: Str) -> Text { "Remove it first if it's really meant to be the {role}" }

fn refused_output(name: Str, reason: Str) -> CommandResult {
  refusal(2, "{name} {reason}. {advice("output")}")
}

// The output

test "a bad or missing list leaves the last edition alone" with scenarios {
  with_old_map(() => {
    before = read_file_bytes("old.map")
    write_file("bad.csv", "prefix,site\n::/0,fra\n::1/64,ams\n")
    expect run_command("build -o old.map overrides.csv bad.csv")
      == refusal(2, "bad.csv: line 3: ::1/64 has bits set after its prefix. Is it ::/64?")
    expect run_command("build -o old.map overrides.csv x.csv")
      == refusal(2, "x.csv: no such file or folder")
    expect run_command("build -o old.map").exit_code == 2
    expect read_file_bytes("old.map") == before
  })
}

test "a build never overwrites one of its lists" with scenarios {
  with_old_map(() => {
    expect run_command("build -o ./geo.csv overrides.csv geo.csv")
      == refusal(2, "./geo.csv is one of the lists, so it can't be the output")
    expect read_file("geo.csv") == geo
  })
}

test "forgetting the map's name doesn't destroy a list" with scenarios {
  with_tool(() => {
    write_file("geo.csv", "prefix,site,region\n10.0.0.0/8,fra,eu\n8.8.8.0/24,iad,us\n")
    kept = "prefix,site\r\n::ffff:10.0.0.0/111,lhr\r\n"
    write_file("overrides.csv", kept)
    expect run_command("build -o overrides.csv geo.csv")
      == refused_output("overrides.csv", "isn't a prefix map")
    expect read_file("overrides.csv") == kept

    write_file("edge.map", each("", "PFXMAP, and then damage"))
    expect run_command("build -o edge.map overrides.csv geo.csv").exit_code == 0
    expect run_command("lookup edge.map", input: "10.1.255.255\n10.2.0.0\n::ffff:8.8.8.8")
      == printed(0, """
        address,site,region
        10.1.255.255,lhr,eu
        10.2.0.0,fra,eu
        ::ffff:8.8.8.8,iad,us
        """)
  })
}

test "a file is replaced just if it's empty or begins as a map does" (
  shared: MagicBytes,
  rest: List<u8>,
) with scenarios {
  contents = concat(["PFXMAP"[..shared], rest])
  with_old_map(() => {
    write_file("target", contents)
    file_details.make_symlink("target", "link")
    out = each("target", "link")
    outcome = run_command("build -o {out} geo.csv")
    if contents.is_empty() or contents.starts_with("PFXMAP") {
      expect outcome.exit_code == 0 and read_file_bytes("target") == read_file_bytes("old.map")
    } else {
      expect outcome == refused_output(out, "isn't a prefix map")
      expect read_file_bytes("target") == contents
    }
  })
}

test "a file that can't be read isn't replaced, even if it's a map" with scenarios {
  with_old_map(() => {
    before = read_file_bytes("old.map")
    file_details.chmod("old.map", 0o200)
    expect run_command("build -o old.map overrides.csv")
      == refused_output("old.map", "can't be read (access is denied)")
    expect read_file_bytes("old.map") == before
  })
}

// The kept edition

test "a release script keeps the previous edition, even if it's run twice" with scenarios {
  with_tool(() => {
    write_file("geo.csv", "prefix,site,region\n10.0.0.0/8,fra,eu\n2001:db8::/32,iad,us\n")
    write_file("monday.csv", "prefix,site\n10.1.0.0/16,ams\n")
    write_file("tuesday.csv", "prefix,site\n10.0.0.0/15,lhr\n")
    write_file("broken.map", "PFXMAP, and then damage")
    expect build_keeping("last.map", "-o edge.map geo.csv") == "nothing kept"
    expect build_keeping("last.map", "-o edge.map monday.csv geo.csv") == "kept: last.map"
    expect build_keeping("last.map", "-o edge.map tuesday.csv geo.csv") == "kept: last.map"
    expect build_keeping("last.map", "-o edge.map tuesday.csv geo.csv") == "nothing kept"
    expect build_keeping("last.map", "-o broken.map geo.csv") == "nothing kept"
    expect run_command("build --keep missing/last.map -o edge.map geo.csv")
      == refusal(2, "missing/last.map: no such file or folder")
    expect run_command("build --keep ./edge.map -o edge.map geo.csv")
      == refusal(2, "./edge.map is the output, so it can't be the kept edition")
    expect run_command("diff last.map edge.map") == CommandResult {
      ..printed(1, """
        prefix,addresses,old_site,old_region,new_site,new_region
        10.0.0.0/16,65536,fra,eu,lhr,eu
        10.1.0.0/16,65536,ams,eu,lhr,eu
        """),
      stderr: "2 blocks changed: 131072 IPv4 and 0 IPv6 addresses\n",
    }
  })
}

test "an edition is kept in place of nothing, an empty file or a damaged map" with scenarios {
  with_old_map(() => {
    edition = bytes_of("old.map")
    held: Str? = each(none, "", "PFXMAP, and then damage")
    if held is some(text) { write_file("last.map", text) }
    file_details.make_symlink("last.map", "previous")
    file_details.make_symlink("old.map", "current")
    (file, out) = each(("./last.map", "old.map"), ("previous", "current"))
    expect build_keeping(file, "-o {out} overrides.csv") == "kept: {file}"
    expect bytes_of("last.map") == edition
    expect run_command("build -o plain.map overrides.csv").exit_code == 0
    expect bytes_of("old.map") == bytes_of("plain.map")
  })
}

test "with nothing to keep, a missing or acceptable file is left alone" with scenarios {
  with_old_map(() => {
    edition = bytes_of("old.map")
    before: [u8]? = each(none, edition[..0], edition[..edition.size - 1], edition[..])
    if before is some(bytes) { write_file("edge.map", bytes) }
    write_file("empty.map", "")
    write_file("damaged.map", "PFXMAP")
    file = each("last.map", "missing/last.map", "empty.map", "damaged.map", "old.map")
    held = read_file_bytes(file)
    expect build_keeping(file, "-o edge.map geo.csv") == "nothing kept"
    expect bytes_of("edge.map") == edition
    expect read_file_bytes(file) == held and read_file("geo.csv") == geo
  })
}

test "the output can only be named after --keep while it's missing" with scenarios {
  with_old_map(() => {
    expect build_keeping("edge.map", "-o edge.map geo.csv") == "nothing kept"
    expect run_command("build --keep edge.map -o edge.map geo.csv")
      == refusal(2, "edge.map is the output, so it can't be the kept edition")
    expect bytes_of("edge.map") == bytes_of("old.map")
  })
}

test "whatever the output holds, --keep refuses it, a list or anything else but a map"
    with scenarios {
  never_kept = ", so it can't be the kept edition"
  with_old_map(() => {
    expect run_command("build -o same.map overrides.csv").exit_code == 0
    different = bytes_of("old.map")
    edition: List<u8> = each(different, bytes_of("same.map"), different[..40], [])
    write_file("old.map", edition)
    io.make_folders("live")
    file_details.make_symlink("old.map", "soft")
    file_details.make_hard_link("old.map", "hard")
    write_file("locked.map", "PFXMAP")
    file_details.chmod("locked.map", 0o400)
    for (file, reason) in [
      ("soft", " is the output{never_kept}"),
      ("hard", " is the output{never_kept}"),
      ("./overrides.csv", " is one of the lists{never_kept}"),
      (".", " isn't an ordinary file{never_kept}"),
      ("live", " isn't an ordinary file{never_kept}"),
      ("geo.csv", " isn't a prefix map. {advice("kept edition")}"),
      ("locked.map", ": access is denied"),
    ] {
      expect run_command("build --keep {file} -o old.map overrides.csv")
        == refusal(2, "{file}{reason}")
      expect bytes_of("old.map") == edition and read_file("locked.map") == "PFXMAP"
      expect read_file("geo.csv") == geo and read_file("overrides.csv") == overrides
    }
  })
}

test "forgetting the name after --keep doesn't drop the top list" with scenarios {
  with_old_map(() => {
    expect run_command("build -o edge.map --keep overrides.csv geo.csv")
      == refusal(2, "overrides.csv isn't a prefix map. {advice("kept edition")}")
    expect read_file_bytes("edge.map") is none and read_file("overrides.csv") == overrides
  })
}

test "a build that's refused keeps nothing" with scenarios {
  with_old_map(() => {
    expect run_command("build --keep last.map -o old.map x.csv")
      == refusal(2, "x.csv: no such file or folder")
    expect run_command("build --keep last.map -o geo.csv overrides.csv")
      == refused_output("geo.csv", "isn't a prefix map")
    file_details.chmod("old.map", 0o200)
    expect run_command("build --keep last.map -o old.map overrides.csv")
      == refused_output("old.map", "can't be read (access is denied)")
    expect read_file_bytes("last.map") is none
  })
}

test "a read-only output is refused before anything is kept" with scenarios {
  with_old_map(() => {
    expect build_keeping("last.map", "-o old.map overrides.csv") == "kept: last.map"
    (previous, current) = (bytes_of("last.map"), bytes_of("old.map"))
    file_details.chmod("old.map", 0o400)
    expect run_command("build --keep last.map -o old.map overrides.csv geo.csv")
      == refusal(2, "old.map: access is denied")
    expect bytes_of("last.map") == previous and bytes_of("old.map") == current
  })
}

// Saves that fail

test "if the disk fills once an edition is kept, the one before it is put back" with scenarios {
  with_old_map(() => {
    expect build_keeping("last.map", "-o old.map overrides.csv") == "kept: last.map"
    (previous, current) = (bytes_of("last.map"), bytes_of("old.map"))
    write_file("large.csv", "prefix,site\n::/0,{"x".repeat(10_000)}\n")

    // There's room to save either small edition, but not the new one.
    scenarios.main_host().edit_disk(disk => disk.free_bytes = 1000)
    expect run_command("build --keep last.map -o old.map large.csv")
      == refusal(2, "old.map: the disk is full")
    expect bytes_of("last.map") == previous and bytes_of("old.map") == current
  })
}

test "whatever fails, the map is the old edition or the new one" with scenarios {
  with_old_map(() => {
    check_all_or_nothing("build -o old.map overrides.csv geo.csv", reads: [
      "validate old.map",
      "lookup old.map 10.1.0.1",
    ])
  })
}

test "whatever fails, the replaced edition is kept, and a second run finishes the job"
    with scenarios {
  release = "build --keep last.map -o old.map overrides.csv geo.csv"
  with_old_map(() => {
    expect run_command("build -o last.map overrides.csv").exit_code == 0
    expect run_command("build -o new.map overrides.csv geo.csv").exit_code == 0
    (previous, current, next) = (bytes_of("last.map"), bytes_of("old.map"), bytes_of("new.map"))

    outcome = simulate(() => run_command(release))
    left = (bytes_of("last.map"), bytes_of("old.map"))
    expect [(previous, current), (current, current), (current, next)].has(left)
    if outcome.exit_code == 0 { expect left == (current, next) }

    expect run_command(release).exit_code == 0
    expect bytes_of("last.map") == current and bytes_of("old.map") == next
  })
}
