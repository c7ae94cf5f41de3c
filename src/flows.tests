import ./compiler { Row, compile }
import ./lists
import ./samples { row }
import ./traffic
import ./wide_model { Line, Lines, Visit, Visits }

fn counted(earlier: [Row], later: [Row], lines: Str) -> List<Text> {
  (first, second) = (compile(earlier), compile(later))
  flows = count(first, second, traffic.parse("prefix,requests\n{lines}\n"))
  listed(flows)
}

fn listed(flows: [Flow]) -> List<Text> {
  flows.map(flow => "{flow.route.was},{flow.route.now},{flow.requests}").sorted()
}

test "a row that straddles sites is shared between them" {
  coarse = [row(0, "10.0.0.0/8", "fra", "")]
  fine = [row(0, "10.2.0.51", "ams", ""), row(0, "10.2.0.128/25", "fra", "eu")]
  expect counted(coarse, fine, "10.2.0.0/24,5") == ["fra,,2", "fra,ams,1", "fra,fra,2"]
  expect counted(fine, coarse, "10.2.0.0/24,5") == [",fra,2", "ams,fra,1", "fra,fra,2"]
}

test "rows for one block are spread together, and one that only overlaps on its own" {
  halves = [row(0, "10.0.0.0/25", "fra", ""), row(0, "10.0.0.128/25", "ams", "")]
  expect counted(halves, halves, "10.0.0.0/24,1\n10.0.0.0/24,3\n10.0.0.0/23,3\n10.0.0.0/24,1")
    == [",,1", "ams,ams,3", "fra,fra,4"]
}

test "a site that no request comes from has no route" {
  sites = [row(0, "10.2.0.52", "ams", ""), row(0, "11.0.0.0/8", "fra", "")]
  expect counted(sites, sites, "10.2.0.0/24,5\n11.0.0.0/8,0") == [",,5"]
}

test "what a tree holds for the IPv6 spellings of IPv4 gets no request" {
  roundabout = [row(0, "::fffe:0:0/95", "ams", ""), row(0, "::fffe:0:0/96", "fra", "")]
  ipv4 = [row(0, "0.0.0.0/0", "lhr", "")]
  expect counted(roundabout, ipv4, "::fffe:0:0/95,4\n::ffff:0:0/97,3") == [",lhr,3", "fra,,4"]
}

fn map_of(lines: [Line]) -> PrefixMap {
  allowed = wide_model.respelled(lines)
  var rows = List<Row>()
  for list in 0..3 {
    rows.append(lists.parse(wide_model.list_text(allowed, list), list))
  }

  compile(rows)
}

test "in both families and at any depth, the flows are the wide model's" (
  kept: Lines,
  dropped: Lines,
  added: Lines,
  drawn: Visits,
) {
  // Some rows are repeated, one so often that its total may pass 64 bits. Some share a block but
  // not their number of requests.
  visits = drawn
    + drawn.first_items(2)
    + drawn.first_items(1).flat_map(visit => List.filled(19, visit))
    + drawn.last_items(2).map(visit => Visit { ..visit, requests: :few(3) })
  if visits.all(visit => visit.count() == 0) { return }
  earlier = wide_model.without_repeats(dropped + kept)
  later = wide_model.without_repeats(added + kept)
  modeled = wide_model.flows(earlier, later, visits)
  var by_route = Map<Route, i128>()
  for flow in modeled {
    by_route.get_or_insert(Route { was: flow.was, now: flow.now }, 0) += flow.requests
  }

  expected = listed(by_route.map((route, requests) => Flow { route, requests }))
  (first, second) = (map_of(earlier), map_of(later))
  demands = traffic.parse(wide_model.traffic_text(visits))
  expect listed(count(first, second, demands)) == expected
  expect listed(count(first, second, demands.reversed())) == expected
}
