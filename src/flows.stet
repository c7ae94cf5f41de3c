// Counts the requests that go from each site in one edition to each site in the next.
import ./blocks { Block }
import ./changes { Place }
import ./maps { PrefixMap }
import ./traffic { Row }

// A request's site in each edition, which is blank if it has none.
pub data Route { was: Str, now: Str }

// Returns the number of requests on each route that has any, including those that stay at one site.
pub fn count(earlier: PrefixMap, later: PrefixMap, rows: [Row]) -> Map<Route, i128> {
  var flows = Map<Route, i128>()
  for row in rows {
    whole = Part { block: row.block, first: 0, end: row.requests }
    add_part(edit flows, row, whole, place_of(earlier, row.block), place_of(later, row.block))
  }

  flows
}

fn place_of(map: PrefixMap, block: Block) -> Place {
  var place = changes.top(map, block.start.family)
  for position in 0..block.length { place = place.step(block.start.bit(position)) }
  place
}

// A block inside a row's, which the row's requests `first..end` come from.
type Part { block: Block, first: Int, end: Int }

// Walks both trees together, but only where there are requests. So it never enters ::ffff:0:0/96.
fn add_part(edit flows: Map<Route, i128>, row: Row, part: Part, earlier: Place, later: Place) {
  from earlier, later

  if part.first == part.end { return }
  if earlier.pointer is :record(was) and later.pointer is :record(now) {
    route = Route {
      was: earlier.map.records[was].site else "",
      now: later.map.records[now].site else "",
    }

    flows.get_or_insert(route, 0) += part.end - part.first
    return
  }

  (zero, one) = (part.block.half(false), part.block.half(true))
  middle = row.requests_before(one.start)
  add_part(
    edit flows,
    row,
    Part { block: zero, first: part.first, end: middle },
    earlier.step(false),
    later.step(false),
  )
  add_part(
    edit flows,
    row,
    Part { block: one, first: middle, end: part.end },
    earlier.step(true),
    later.step(true),
  )
}
