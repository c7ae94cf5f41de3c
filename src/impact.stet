// Works out what each site gains and loses by a new edition, and whether it can cope.
import ./capacities { Capacities }
import ./flows { Route }
import ./lists { Count }

// A site's requests. Those that have no site share one with a blank name.
pub data Site { name: Str, before: i128 = 0, gained: i128 = 0, lost: i128 = 0, after: i128 = 0 }

// The requests that go from one site to a different one.
pub data Move { route: Route, requests: i128 }

pub type Problem = stranded | over(capacity: Count) | unknown

// Returns each site that has requests in either edition, in order of name.
pub fn sites(routes: Map<Route, i128>) -> List<Site> {
  var by_name = Map<Str, Site>()
  for route, requests in routes {
    moved = if route.was == route.now { 0 } else { requests }
    edit source = by_name.get_or_insert(route.was, Site { name: route.was })
    source.before += requests
    source.lost += moved
    edit target = by_name.get_or_insert(route.now, Site { name: route.now })
    target.gained += moved
    target.after += requests
  }

  by_name.values().sorted_by(site => site.name)
}

// Returns the largest first, and breaks ties by the old site and then the new one.
pub fn moves(routes: Map<Route, i128>) -> List<Move> {
  routes
    .map((route, requests) => Move { route, requests })
    .filter(move => move.route.was != move.route.now)
    .sorted_by(move => (-move.requests, move.route.was, move.route.now))
}

pub fn Site.problem(self, limits: Capacities?) -> Problem? {
  if @name.is_empty() {
    return if @gained > 0 { :stranded } else { none }
  }

  if (try limits).get(@name) is some(capacity) {
    if @after > capacity { :over(capacity) } else { none }
  } else {
    if @after != 0 { :unknown } else { none }
  }
}
