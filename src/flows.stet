// Counts the requests that go from each site in one edition to each site in the next.
import ./blocks { Block }
import ./changes { Place }
import ./maps { PrefixMap }
import ./traffic { Repeated, Row }

// A request's site in each edition, which is blank if it has none.
pub data Route { was: Str, now: Str }

// Returns the number of requests on each route that has any, including those that stay at one site.
pub fn count(earlier: PrefixMap, later: PrefixMap, rows: [Row]) -> Map<Route, i128> {
  var flows = Map<Route, i128>()
  for block, group in traffic.by_block(rows) {
    whole = Part { block, first: 0, end: group.sum(same => i128(same.times) * same.row.requests) }
    add_part(edit flows, group, whole, place_of(earlier, block), place_of(later, block))
  }

  flows
}

fn place_of(map: PrefixMap, block: Block) -> Place {
  var place = changes.top(map, block.start.family)
  for position in 0..block.length { place = place.step(block.start.bit(position)) }
  place
}

// A block inside a group's. In order of address, the group's requests `first..end` come from it.
type Part { block: Block, first: i128, end: i128 }

// Walks both trees together, but only where there are requests. So it never enters ::ffff:0:0/96.
fn add_part(
  edit flows: Map<Route, i128>,
  group: [Repeated],
  part: Part,
  earlier: Place,
  later: Place,
) {
  from earlier, later

  if part.first == part.end { return }
  if earlier.pointer is :record(was) and later.pointer is :record(now) {
    route = Route {
      was: earlier.map.records[was].site else "",
      now: later.map.records[now].site else "",
    }

    flows.get_or_insert(route, 0) += part.end - part.first
    return
  }

  upper = part.block.half(true)
  middle = group.sum(same => i128(same.times) * same.row.requests_before(upper.start))
  zero = Part { block: part.block.half(false), first: part.first, end: middle }
  one = Part { block: upper, first: middle, end: part.end }
  add_part(edit flows, group, zero, earlier.step(false), later.step(false))
  add_part(edit flows, group, one, earlier.step(true), later.step(true))
}
