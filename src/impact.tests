// Tests the impact command on cases that were worked by hand.
import server/scenarios { CommandResult, run_command, write_file }
import ./tool {
  build_keeping, cut_off, printed, refusal, with_editions, with_old_map, with_tool, write_lines,
}

test "impact says what each site gains and loses, and a new region isn't a move" with scenarios {
  with_editions(() => {
    expect run_command("impact old.map new.map day.csv") == CommandResult {
      ..printed(0, """
        site,before,gained,lost,after,problem
        ,6,0,0,6,
        ams,42,2,42,2,
        fra,105,4,102,7,
        iad,79,0,4,75,
        lhr,0,142,0,142,
        """),
      stderr: "148 of 232 requests move\n",
    }
  })
}

test "--moves lists the largest first, then by site, and still reports problems" with scenarios {
  with_editions(() => {
    expect run_command("impact --moves old.map new.map night.csv") == CommandResult {
      ..printed(1, """
        old_site,new_site,requests
        iad,fra,3
        ams,lhr,2
        fra,lhr,2
        iad,,2
        """),
      stderr: "9 of 14 requests move\nstranded: 2 would be left with no site\n",
    }

    write_file("ties.csv", "prefix,requests\n2001:db8:ffff::1,2\n192.0.2.1,2\n10.0.0.1,10\n")
    expect run_command("impact --moves old.map new.map ties.csv").stdout
      == "old_site,new_site,requests\nfra,lhr,10\niad,,2\niad,fra,2\n"
    expect run_command("impact --moves old.map old.map night.csv")
      == CommandResult { stdout: "old_site,new_site,requests\n", stderr: "0 of 14 requests move\n" }
  })
}

test "sites are in order of their names' bytes, and are quoted as CSV" with scenarios {
  with_old_map(() => {
    write_file("odd.csv", "prefix,site\n::1,é\n::2,a\n::3,\"a, b\"\n::4,Z\n::5,a b\n::6,!\n")
    write_file("day.csv", "prefix,requests\n::/125,8\n")
    expect run_command("build -o new.map odd.csv").exit_code == 0
    expect run_command("impact old.map new.map day.csv") == CommandResult {
      ..printed(0, """
        site,before,gained,lost,after,problem
        ,8,0,6,2,
        !,0,1,0,1,
        Z,0,1,0,1,
        a,0,1,0,1,
        a b,0,1,0,1,
        "a, b",0,1,0,1,
        é,0,1,0,1,
        """),
      stderr: "6 of 8 requests move\n",
    }
  })
}

test "impact's totals are exact beyond 64 bits" with scenarios {
  with_editions(() => {
    rows = "10.0.0.0/15,1000000000000000000\n".repeat(19)
    write_file("year.csv", "prefix,requests\n{rows}::fffe:0:0/95,4\n")
    expect run_command("impact old.map new.map year.csv") == CommandResult {
      ..printed(0, """
        site,before,gained,lost,after,problem
        ams,9500000000000000004,0,9500000000000000000,4,
        fra,9500000000000000000,0,9500000000000000000,0,
        lhr,0,19000000000000000000,0,19000000000000000000,
        """),
      stderr: "19000000000000000000 of 19000000000000000004 requests move\n",
    }
  })
}

test "a prefix's rows are added up before they're spread, even beyond 64 bits" with scenarios {
  with_tool(() => {
    write_file("geo.csv", "prefix,site\n10.0.0.0/8,fra\n2001:db8::/32,iad\n")
    write_file(
      "geo2.csv",
      "prefix,site\n10.0.0.0/9,fra\n2001:db8::/33,iad\n2001:db8:8000::/33,ams\n",
    )
    write_lines(
      "log.csv",
      """
        prefix,requests
        10.0.0.0/8,1
        2001:db8::/32,1
        10.0.0.0/8,1
        10.0.0.0/7,1
        ::ffff:10.0.0.0/104,1
        2001:DB8:0::/32,1
        10.0.0.0/8,1
        """,
    )
    write_file("year.csv", "prefix,requests\n" + "10.0.0.0/8,999999999999999999\n".repeat(20))
    expect build_keeping("last.map", "-o a.map geo.csv") == "nothing kept"
    expect build_keeping("a.map", "-o b.map geo2.csv") == "nothing kept"
    expect run_command("impact a.map b.map log.csv") == CommandResult {
      ..printed(1, """
        site,before,gained,lost,after,problem
        ,0,2,0,2,stranded
        ams,0,1,0,1,
        fra,5,0,2,3,
        iad,2,0,1,1,
        """),
      stderr: "3 of 7 requests move\nstranded: 2 would be left with no site\n",
    }

    half = "9999999999999999990"
    expect run_command("impact --moves a.map b.map year.csv") == CommandResult {
      ..printed(1, "old_site,new_site,requests\nfra,,{half}"),
      stderr: "{half} of 19999999999999999980 requests move\n"
        + "stranded: {half} would be left with no site\n",
    }
  })
}

test "requests that lose their site are stranded, even if as many others gain one" with scenarios {
  with_old_map(() => {
    write_file("other.csv", "prefix,site\n11.0.0.0/8,fra\n")
    write_file("day.csv", "prefix,requests\n10.0.0.0/7,2\n")
    expect run_command("build -o new.map other.csv").exit_code == 0
    expect run_command("impact old.map new.map day.csv") == CommandResult {
      ..printed(1, "site,before,gained,lost,after,problem\n,1,1,1,1,stranded\nfra,1,1,1,1,"),
      stderr: "2 of 2 requests move\nstranded: 1 would be left with no site\n",
    }
  })
}

test "a site may be over its capacity or unknown, and equal is fine" with scenarios {
  with_editions(() => {
    write_file("capacity.csv", "Capacity,Site\n2,ams\n6,fra\n100,iad\n500,LHR\n")
    stderr = """
      148 of 232 requests move
      over: fra would get 7, but its capacity is 6
      unknown: lhr would get 142, but isn't in the capacity file
      """
      + "\n"

    expect run_command("impact --capacity capacity.csv old.map new.map day.csv") == CommandResult {
      ..printed(1, """
        site,before,gained,lost,after,problem
        ,6,0,0,6,
        ams,42,2,42,2,
        fra,105,4,102,7,over
        iad,79,0,4,75,
        lhr,0,142,0,142,unknown
        """),
      stderr,
    }

    moves = run_command("impact --moves --capacity capacity.csv old.map new.map day.csv")
    expect moves.exit_code == 1 and moves.stderr == stderr
  })
}

test "a site that was already over still is, and one that's emptied needs no capacity"
    with scenarios {
  with_editions(() => {
    write_file("day.csv", "prefix,requests\n10.0.0.1,3\n172.16.0.1,1\n")
    write_file("capacity.csv", "site,capacity\niad,0\nlhr,3\n")
    expect run_command("impact --capacity capacity.csv old.map new.map day.csv") == CommandResult {
      ..printed(
        1,
        "site,before,gained,lost,after,problem\nfra,3,0,3,0,\niad,1,0,0,1,over\nlhr,0,3,0,3,",
      ),
      stderr: "3 of 4 requests move\nover: iad would get 1, but its capacity is 0\n",
    }
  })
}

test "bad traffic gives no answer" with scenarios {
  with_editions(() => {
    write_file("cut.csv", "prefix,requests\n10.0.5.0/24,100\n10.1.2.0/24,4")
    expect run_command("impact old.map new.map cut.csv") == cut_off("cut.csv", 3)
    write_file("idle.csv", "prefix,requests\n10.0.5.0/24,0\n")
    expect run_command("impact old.map new.map idle.csv")
      == refusal(2, "idle.csv: it has no requests, so any edition would pass")
    expect run_command("impact old.map new.map x.csv")
      == refusal(2, "x.csv: no such file or folder")
  })
}

test "a bad capacity file gives no answer" with scenarios {
  with_editions(() => {
    write_file("twice.csv", "site,capacity\nfra,10\nams,10\n fra ,10\n")
    expect run_command("impact --capacity twice.csv old.map new.map day.csv")
      == refusal(2, `twice.csv: line 4: the site "fra" is already on an earlier line`)
    expect run_command("impact --capacity x.csv old.map new.map day.csv")
      == refusal(2, "x.csv: no such file or folder")
  })
}
