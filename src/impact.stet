// Works out what each site gains and loses by a new edition, and whether it can cope.
import ./capacities { Capacities }
import ./csv_files { Count }
import ./flows { Flow, total }
import ./maps { PrefixMap }
import ./questions { Topic }
import ./spreading { Demand }

// A site's requests. Those that have no site share one with a blank name.
pub data Site { name: Str, before: i128 = 0, gained: i128 = 0, lost: i128 = 0, after: i128 = 0 }

pub type Problem = stranded | over(capacity: Count) | unknown

pub spec fn Site.is_true_of(self, found: [Flow]) -> Bool {
  @before == total(found, :before(@name))
    and @gained == total(found, :gained(@name))
    and @lost == total(found, :lost(@name))
    and @after == total(found, :after(@name))
}

spec fn Site.is_balanced(self) -> Bool {
  @before + @gained - @lost == @after and @before >= 0 and @after >= 0 and @before + @after > 0
}

// Returns each site that has requests in either edition, in order of name.
pub fn sites(found: [Flow]) -> List<Site> {
  proved require every flow in found { flow.requests > 0 }
  claim every site in result { site.is_true_of(found) }
  claim every site in result { site.before > 0 or site.after > 0 }
  claim every flow in found {
    result.any(site => site.name == flow.route.was)
      and result.any(site => site.name == flow.route.now)
  }

  claim every index in 1..result.size { result[index - 1].name < result[index].name }

  // No request appears or vanishes, at one site or overall.
  claim every site in result { site.before + site.gained - site.lost == site.after }
  claim result.sum(site => site.before) == total(found, :all)
  claim result.sum(site => site.after) == total(found, :all)
  claim result.sum(site => site.lost) == total(found, :moved)

  by_name = add_up(found)
  by_name.values().sorted_by(site => site.name)
}

fn add_up(found: [Flow]) -> Map<Str, Site> {
  proved require every flow in found { flow.requests > 0 }
  claim every name, site in result {
    site.name == name and site.is_true_of(found) and site.is_balanced()
  }

  claim every flow in found { result.has(flow.route.was) and result.has(flow.route.now) }
  claim result.values().sum(site => site.before) == total(found, :all)
  claim result.values().sum(site => site.after) == total(found, :all)
  claim result.values().sum(site => site.lost) == total(found, :moved)

  var by_name = Map<Str, Site>()
  for done, flow in found {
    invariant every name, site in by_name { site.name == name and site.is_balanced() }
    invariant every seen in found[..done] {
      by_name.has(seen.route.was) and by_name.has(seen.route.now)
    }

    invariant every name: Text {
      (by_name.get(name) else Site { name }).is_true_of(found[..done])
    }

    invariant by_name.values().sum(site => site.before) == total(found[..done], :all)
    invariant by_name.values().sum(site => site.after) == total(found[..done], :all)
    invariant by_name.values().sum(site => site.lost) == total(found[..done], :moved)

    Flow { route, requests } = flow
    moved = if route.was == route.now { 0 } else { requests }
    edit source = by_name.get_or_insert(route.was, Site { name: route.was })
    source.before += requests
    source.lost += moved
    edit target = by_name.get_or_insert(route.now, Site { name: route.now })
    target.gained += moved
    target.after += requests
  }

  by_name
}

// Returns the largest first, and breaks ties by the old site and then the new one.
pub fn moves(found: [Flow]) -> List<Flow> {
  claim is_permutation(result, found.filter(flow => flow.route.was != flow.route.now))

  // A site's moves in and out add up to what it gained and lost.
  claim every name: Text {
    total(result, :after(name)) == total(found, :gained(name))
      and total(result, :before(name)) == total(found, :lost(name))
  }

  found
    .filter(flow => flow.route.was != flow.route.now)
    .sorted_by(move => (-move.requests, move.route.was, move.route.now))
}

pub fn Site.problem(self, capacities: Capacities?) -> Problem? {
  claim (result == :stranded) == (@name == "" and @gained > 0)
  claim (result is some(:over(_)))
    == (@name != ""
      and capacities is some(known)
      and known.get(@name) is some(capacity)
      and @after > capacity)
  claim (result == :unknown)
    == (@name != "" and capacities is some(known) and not known.has(@name) and @after != 0)

  if @name.is_empty() {
    return if @gained > 0 { :stranded } else { none }
  }

  if (try capacities).get(@name) is some(capacity) {
    if @after > capacity { :over(capacity) } else { none }
  } else {
    if @after != 0 { :unknown } else { none }
  }
}

// Some site has a problem just if the edition would harm somebody.
pub proof fn problems_are_harm(
  earlier: PrefixMap,
  later: PrefixMap,
  demands: [Demand],
  found: [Flow],
  listed: [Site],
  capacities: Capacities?,
) {
  require every topic: Topic {
    total(found, topic) == questions.requests(earlier, later, demands, topic)
  }

  require every flow in found {
    flow.requests > 0 and listed.any(site => site.name == flow.route.now)
  }

  require every site in listed { site.is_true_of(found) }
  claim listed.any(site => site.problem(capacities) is not none)
    == questions.is_harmful(earlier, later, demands, capacities)

  prove every name: Text {
    total(found, :after(name)) >= 0
      and (listed.any(site => site.name == name)
        or (total(found, :after(name)) == 0 and total(found, :gained(name)) == 0))
  }
}
