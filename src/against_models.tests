// Compares what the commands print with the two slow models, on generated lists and traffic.
import big
import server/scenarios { CommandResult, run_command, write_file }
import ./model { Entry, World }
import ./tool { with_tool }
import ./wide_model { Line, Lines, Moved, Visit, Visits }

// How much a site's capacity is above what it gets, if it has one.
type Slack = Int where -1 <= it <= 1

fn build_edition(name: Str, entries: [Entry], world: World) {
  for list in 0..3 {
    var text = "prefix,site,region\n"
    for entry in entries.filter(entry => entry.list == list) {
      text.add("{entry.prefix(world)},{entry.site.text},{entry.region.text}\n")
    }

    write_file("{list}.csv", text)
  }

  expect run_command("build -o {name} 0.csv 1.csv 2.csv").exit_code == 0
}

fn build_wide_edition(name: Str, lines: [Line]) {
  allowed = wide_model.respelled(lines)
  for list in 0..3 {
    write_file("{list}.csv", wide_model.list_text(allowed, list))
  }

  expect run_command("build -o {name} 0.csv 1.csv 2.csv").exit_code == 0
}

fn expect_lookups(map: Str, answers: [(Text, Text)]) {
  var queries = "", table = "address,site,region\n"
  for (address, answer) in answers {
    queries.add("{address}\n")
    table.add("{address},{answer}\n")
  }

  expect run_command("lookup {map}", input: queries) == CommandResult { stdout: table }
}

fn expect_diff(old_map: Str, new_map: Str, moved: [Moved]) {
  var table = "prefix,addresses,old_site,old_region,new_site,new_region\n"
  for block in moved { table.add("{block.prefix},{block.count},{block.move}\n") }
  counts = "{wide_model.total(moved, true)} IPv4 and {wide_model.total(moved, false)} IPv6"
  expect run_command("diff {old_map} {new_map}") == CommandResult {
    exit_code: if moved.is_empty() { 0 } else { 1 },
    stdout: table,
    stderr: "{moved.size.with_noun("block", "blocks")} changed: {counts} addresses\n",
  }
}

test "from lists to output, the commands agree with the model" (
  first: List<Entry>,
  second: List<Entry>,
  world: World,
) with scenarios {
  (earlier, later) = (model.without_repeats(first), model.without_repeats(second))
  answers = List.filled_by(model.world_size, spot => {
    (world.address(spot), model.assignment(later, spot))
  })

  moved = model.changes(earlier, later, world).map(((prefix, spots, move)) => {
    count = big.Integer.from_i128(spots * world.spot_size).magnitude
    Moved { prefix, is_ipv4: world is :ipv4_top | :ipv4_bottom, count, move }
  })

  with_tool(() => {
    build_edition("a.map", earlier, world)
    build_edition("b.map", later, world)
    expect_lookups("b.map", answers)
    expect_diff("a.map", "b.map", moved)
  })
}

test "in both families and at any depth, lookups agree with the wide model" (drawn: Lines)
    with scenarios {
  lines = wide_model.without_repeats(drawn)
  with_tool(() => {
    build_wide_edition("a.map", lines)
    expect_lookups("a.map", wide_model.answers(lines))
  })
}

// The editions share some lines, as real ones do.
test "in both families and at any depth, diff agrees with the wide model" (
  kept: Lines,
  dropped: Lines,
  added: Lines,
) with scenarios {
  earlier = wide_model.without_repeats(dropped + kept)
  later = wide_model.without_repeats(added + kept)
  with_tool(() => {
    build_wide_edition("a.map", earlier)
    build_wide_edition("b.map", later)
    expect_diff("a.map", "b.map", wide_model.changes(earlier, later))
  })
}

test "in both families and at any depth, impact agrees with the wide model" (
  kept: Lines,
  dropped: Lines,
  added: Lines,
  visits: Visits,
  slack: [Slack?; 2],
  has_capacities: Bool,
) with scenarios {
  if visits.all(visit => visit.count() == 0) { return }
  earlier = wide_model.without_repeats(dropped + kept)
  later = wide_model.without_repeats(added + kept)
  found = wide_model.flows(earlier, later, visits)

  var capacities = Map<Text, i128>(), capacity_text = "site,capacity\n"
  for index, name in ["a", "b"] {
    spare = slack[index] else continue
    capacity = (wide_model.after(found, name) + spare).clamp(0, 1_000_000_000_000_000_000)
    capacities[name] = capacity
    capacity_text.add("{name},{capacity}\n")
  }

  (sites, problems) = wide_model.sites(found, if has_capacities { capacities } else { none })
  with_tool(() => {
    build_wide_edition("a.map", earlier)
    build_wide_edition("b.map", later)
    write_file("day.csv", wide_model.traffic_text(visits))
    write_file("capacity.csv", capacity_text)
    options = if has_capacities { "--capacity capacity.csv " } else { "" }
    by_site = run_command("impact {options}a.map b.map day.csv")
    expect by_site.stdout == "site,before,gained,lost,after,problem\n{sites}"
    expect by_site.exit_code == if problems.is_empty() { 0 } else { 1 }
    expect by_site.stderr.lines().map(line => "{line.cut(':').0}")
      == [wide_model.summary(found)] + problems
    expect run_command("impact --moves {options}a.map b.map day.csv") == CommandResult {
      ..by_site,
      stdout: "old_site,new_site,requests\n{wide_model.moves(found)}",
    }
  })
}

test "impact's answer is the same however a prefix's requests are divided among its rows" (
  earlier: Lines,
  later: Lines,
  visits: Visits,
  shares: [wide_model.Requests; 2],
) with scenarios {
  if visits.all(visit => visit.count() == 0) { return }
  var divided: List<Visit> = copy visits
  for share in shares {
    for index in 0..visits.size {
      visit = divided[index]
      taken = min(visit.count(), Visit { ..visit, requests: share }.count())
      divided[index].requests = :many(visit.count() - taken)
      divided.push(Visit { ..visit, requests: :many(taken) })
    }
  }

  with_tool(() => {
    build_wide_edition("a.map", wide_model.without_repeats(earlier))
    build_wide_edition("b.map", wide_model.without_repeats(later))
    write_file("whole.csv", wide_model.traffic_text(visits))
    write_file("divided.csv", wide_model.traffic_text(divided))
    expect run_command("impact a.map b.map divided.csv")
      == run_command("impact a.map b.map whole.csv")
  })
}
