// Says what each of impact's numbers means, a request at a time. It's only for claims and proofs.
import ./blocks { Address, Block }
import ./capacities { Capacities }
import ./maps { PrefixMap }
import ./spreading { Demand }
import ./traffic { Line, has_no_repeats, listed_for, requests_from }

// Which requests a number counts. A blank name stands for no site.
pub type Topic =
  | all
  | moved
  | before(Text)
  | gained(Text)
  | lost(Text)
  | after(Text)
  | route(was: Text, now: Text)

// Whether it counts a request that has these sites in the two editions.
pub spec fn Topic.counts(self, was: Str, now: Str) -> Bool {
  match self {
    :all => true
    :moved => was != now
    :before(site) => was == site
    :gained(site) => now == site and was != site
    :lost(site) => was == site and now != site
    :after(site) => now == site
    :route(from, to) => was == from and now == to
  }
}

pub data Question { earlier: PrefixMap, later: PrefixMap, topic: Topic }

// The site that `lookup` gives.
spec fn site_of(map: PrefixMap, address: Address) -> Str {
  record = map.assignment(address) else return ""
  record.site else ""
}

pub spec fn Question.counts(self, address: Address) -> Bool {
  @topic.counts(site_of(@earlier, address), site_of(@later, address))
}

pub spec fn Question.demand_answer(self, demand: Demand) -> Int {
  range_list(0, demand.requests).count(request => @counts(demand.source(request)))
}

// Looks up every request of every demand in both editions, and counts those that the topic does.
pub spec fn Question.answer(self, demands: [Demand]) -> Int {
  demands.sum(demand => @demand_answer(demand))
}

pub spec fn requests(earlier: PrefixMap, later: PrefixMap, demands: [Demand], topic: Topic) -> Int {
  Question { earlier, later, topic }.answer(demands)
}

// Whether some request loses its site, or some site gets more than it's known to be able to take.
pub spec fn is_harmful(
  earlier: PrefixMap,
  later: PrefixMap,
  demands: [Demand],
  capacities: Capacities?,
) -> Bool {
  requests(earlier, later, demands, :gained("")) > 0
    or (capacities is some(known) and any site: Text {
      site != "" and requests(earlier, later, demands, :after(site)) > (known.get(site) else 0)
    })
}

// Only each prefix's total matters, and not the order of a file's lines or how it's divided among
// them.
pub proof fn division_never_matters(question: Question, lines: [Line], divided: [Line]) {
  require every block: Block { listed_for(lines, block) == listed_for(divided, block) }
  claim question.answer(traffic.add_up(lines)) == question.answer(traffic.add_up(divided))

  same_totals(question, traffic.add_up(lines), traffic.add_up(divided))
}

// Pairs off the demands, though one with no requests may have no partner.
proof fn same_totals(question: Question, demands: [Demand], others: [Demand]) {
  decreases demands.size
  require has_no_repeats(demands), has_no_repeats(others)
  require every block: Block {
    requests_from(demands, block) == requests_from(others, block)
  }

  claim question.answer(demands) == question.answer(others)

  prove every at in 0..others.size {
    requests_from(others, others[at].block) == others[at].requests
  }

  if demands.last() is some(last) {
    if others.find_where(other => other.block == last.block) is some(at) {
      same_totals(question, demands[..demands.size - 1], others.without(at))
    } else {
      same_totals(question, demands[..demands.size - 1], others)
    }
  }
}

// The rest follows a demand's counts down a tree.

spec fn Question.answer_between(self, demand: Demand, from: Int, to: Int) -> Int {
  range_list(0, demand.requests).count(request => {
    from <= demand.source_number(request) < to and @counts(demand.source(request))
  })
}

// The answer for just the requests that come from `part`.
pub spec fn Question.part_answer(self, demand: Demand, part: Block) -> Int {
  @answer_between(demand, part.start.number(), part.start.number() + part.span())
}

spec fn part_size(demand: Demand, part: Block) -> Int {
  demand.count_below(part.start.number() + part.span()) - demand.count_below(part.start.number())
}

pub proof fn whole_demand(demand: Demand) {
  require demand.block.is_standard()

  spec start = demand.block.start.number()
  spec end = start + demand.block.span()
  claim demand.count_below(start) == 0 and demand.count_below(end) == demand.requests
  claim every question: Question {
    question.part_answer(demand, demand.block) == question.demand_answer(demand)
  }

  prove every request in 0..demand.requests { start <= demand.source_number(request) < end } by {
    spreading.comes_from_its_block(demand, request)
    blocks.is_a_range(demand.block, demand.source(request))
  }
}

pub proof fn part_is_bounded(demand: Demand, part: Block) {
  claim part_size(demand, part) >= 0
  claim every question: Question {
    0 <= question.part_answer(demand, part) <= part_size(demand, part)
  }
}

pub proof fn part_is_uniform(question: Question, demand: Demand, part: Block, is_counted: Bool) {
  require part.has_no_host_bits(), demand.block.is_standard(), demand.block.covers(part)
  require every address: Address {
    if part.contains(address) { question.counts(address) == is_counted }
  }

  claim question.part_answer(demand, part) == if is_counted { part_size(demand, part) } else { 0 }

  spec start = part.start.number()
  prove every request in 0..demand.requests {
    if start <= demand.source_number(request) < start + part.span() {
      question.counts(demand.source(request)) == is_counted
    }
  } by {
    spreading.comes_from_its_block(demand, request)
    blocks.is_a_range(part, demand.source(request))
  }
}

pub proof fn part_splits(demand: Demand, part: Block) {
  require part.has_no_host_bits(), part.length < part.start.family.bits
  claim every question: Question {
    question.part_answer(demand, part)
      == question.part_answer(demand, part.half(false))
        + question.part_answer(demand, part.half(true))
  }

  blocks.halves_are_ranges(part)
}
