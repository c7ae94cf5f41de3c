// Counts the requests that go from each site in one edition to each site in the next.
import ./blocks { Block }
import ./maps { PrefixMap }
import ./questions { Question, Topic }
import ./spreading { Demand }
import ./walks { Place, place_of }

// A request's site in each edition, which is blank if it has none.
pub data Route { was: Str, now: Str }

pub data Flow { route: Route, requests: i128 }

pub spec fn total(flows: [Flow], topic: Topic) -> Int {
  flows.sum(flow => if topic.counts(flow.route.was, flow.route.now) { flow.requests } else { 0 })
}

spec fn map_total(flows: Map<Route, i128>, topic: Topic) -> Int {
  flows.entry_list()
    .sum(flow => if topic.counts(flow.key.was, flow.key.now) { flow.value } else { 0 })
}

// Returns a flow for each route that has requests, including those that stay at one site.
pub fn count(earlier: PrefixMap, later: PrefixMap, demands: [Demand]) -> List<Flow> {
  proved require earlier.is_complete(), later.is_complete()
  proved require every demand in demands { demand.block.is_standard() }

  // Each total is what looking up every request, one at a time, in both editions would give.
  claim every topic: Topic {
    total(result, topic) == questions.requests(earlier, later, demands, topic)
  }

  claim every flow in result { flow.requests > 0 }
  claim every i in 0..result.size {
    every j in 0..i { result[i].route != result[j].route }
  }

  var flows = Map<Route, i128>()
  for done, demand in demands {
    invariant every _, requests in flows { requests > 0 }
    invariant every topic: Topic {
      map_total(flows, topic) == Question { earlier, later, topic }.answer(demands[..done])
    }

    proof questions.whole_demand(demand)
    whole = Part { block: demand.block, first: 0, end: demand.requests }
    add_part(
      edit flows,
      demand,
      whole,
      place_of(earlier, demand.block),
      place_of(later, demand.block),
    )
  }

  flows.map((route, requests) => Flow { route, requests })
}

// A block inside a demand's. In order of address, the demand's requests `first..end` come from it.
type Part { block: Block, first: i128, end: i128 }

// Walks both trees together, but only where there are requests. So it never enters ::ffff:0:0/96.
fn add_part(
  edit flows: Map<Route, i128>,
  demand: Demand,
  part: Part,
  earlier: Place,
  later: Place,
) {
  from earlier, later
  decreases 128 - part.block.length
  proved require earlier.map.is_complete(), later.map.is_complete()
  proved require earlier.decides(part.block),
    later.decides(part.block),
    part.block.has_no_host_bits()
  proved require demand.block.is_standard(), demand.block.covers(part.block)
  proved require part.first == demand.count_below(part.block.start.number())
  proved require part.end == demand.count_below(part.block.start.number() + part.block.span())
  claim every topic: Topic {
    added =
      Question { earlier: earlier.map, later: later.map, topic }.part_answer(demand, part.block)
    map_total(flows, topic) == map_total(old flows, topic) + added
  }

  claim if every _, requests in old flows { requests > 0 } {
    every _, requests in flows { requests > 0 }
  }

  proof questions.part_is_bounded(demand, part.block)
  if part.first == part.end { return }
  if earlier.pointer is :record(was) and later.pointer is :record(now) {
    route = Route {
      was: earlier.map.records[was].site else "",
      now: later.map.records[now].site else "",
    }

    prove every topic: Topic {
      Question { earlier: earlier.map, later: later.map, topic }.part_answer(demand, part.block)
        == if topic.counts(route.was, route.now) { part.end - part.first } else { 0 }
    } by {
      questions.part_is_uniform(
        Question { earlier: earlier.map, later: later.map, topic },
        demand,
        part.block,
        topic.counts(route.was, route.now),
      )
    }

    flows.get_or_insert(route, 0) += part.end - part.first
    return
  }

  upper = part.block.half(true)
  proof blocks.halves_are_ranges(part.block)
  proof questions.part_splits(demand, part.block)  // The halves' answers add up to the part's.
  proof blocks.starts_round(upper)
  middle = demand.requests_before(upper.start)
  zero = Part { block: part.block.half(false), first: part.first, end: middle }
  one = Part { block: upper, first: middle, end: part.end }
  add_part(edit flows, demand, zero, earlier.step(false), later.step(false))
  add_part(edit flows, demand, one, earlier.step(true), later.step(true))
}
