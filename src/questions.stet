// Says what each of impact's numbers means, a request at a time. It's only for claims and proofs.
import ./blocks { Address, Block }
import ./capacities { Capacities }
import ./maps { PrefixMap }
import ./spreading { Row }
import ./traffic { has_no_repeats, requests_from }

// Which requests a number counts. A blank name stands for no site.
pub type Topic =
  | all
  | moved
  | before(Text)
  | gained(Text)
  | lost(Text)
  | after(Text)
  | route(was: Text, now: Text)

// Whether it counts a request that has these sites in the two editions.
pub spec fn Topic.counts(self, was: Str, now: Str) -> Bool {
  match self {
    :all => true
    :moved => was != now
    :before(site) => was == site
    :gained(site) => now == site and was != site
    :lost(site) => was == site and now != site
    :after(site) => now == site
    :route(from, to) => was == from and now == to
  }
}

pub data Question { earlier: PrefixMap, later: PrefixMap, topic: Topic }

// The site that `lookup` gives.
spec fn site_of(map: PrefixMap, address: Address) -> Str {
  record = map.assignment(address) else return ""
  record.site else ""
}

pub spec fn Question.counts(self, address: Address) -> Bool {
  @topic.counts(site_of(@earlier, address), site_of(@later, address))
}

pub spec fn Question.row_answer(self, row: Row) -> Int {
  range_list(0, row.requests).count(request => @counts(row.source(request)))
}

// Looks up every request of every row in both editions, and counts those that the topic does.
pub spec fn Question.answer(self, rows: [Row]) -> Int { rows.sum(row => @row_answer(row)) }

pub spec fn requests(earlier: PrefixMap, later: PrefixMap, rows: [Row], topic: Topic) -> Int {
  Question { earlier, later, topic }.answer(rows)
}

// Whether some request loses its site, or some site gets more than it's known to be able to take.
pub spec fn is_harmful(
  earlier: PrefixMap,
  later: PrefixMap,
  rows: [Row],
  capacities: Capacities?,
) -> Bool {
  requests(earlier, later, rows, :gained("")) > 0
    or (capacities is some(known) and any site: Text {
      site != "" and requests(earlier, later, rows, :after(site)) > (known.get(site) else 0)
    })
}

// Only each prefix's total matters, and not the order of a file's lines or how it's divided among
// them.
pub proof fn division_never_matters(question: Question, lines: [Row], divided: [Row]) {
  require every block: Block { requests_from(lines, block) == requests_from(divided, block) }
  claim question.answer(traffic.add_up(lines)) == question.answer(traffic.add_up(divided))

  same_totals(question, traffic.add_up(lines), traffic.add_up(divided))
}

// Pairs off the rows, though one with no requests may have no partner.
proof fn same_totals(question: Question, rows: [Row], others: [Row]) {
  decreases rows.size
  require has_no_repeats(rows), has_no_repeats(others)
  require every block: Block { requests_from(rows, block) == requests_from(others, block) }
  claim question.answer(rows) == question.answer(others)

  prove every at in 0..others.size {
    requests_from(others, others[at].block) == others[at].requests
  }

  if rows.last() is some(last) {
    if others.find_where(other => other.block == last.block) is some(at) {
      same_totals(question, rows[..rows.size - 1], others.without(at))
    } else {
      same_totals(question, rows[..rows.size - 1], others)
    }
  }
}

// The rest follows a row's counts down a tree.

spec fn Question.answer_between(self, row: Row, from: Int, to: Int) -> Int {
  range_list(0, row.requests).count(request => {
    from <= row.source_number(request) < to and @counts(row.source(request))
  })
}

// The answer for just the requests that come from `part`.
pub spec fn Question.part_answer(self, row: Row, part: Block) -> Int {
  @answer_between(row, part.start.number(), part.start.number() + part.span())
}

spec fn part_size(row: Row, part: Block) -> Int {
  row.count_below(part.start.number() + part.span()) - row.count_below(part.start.number())
}

pub proof fn whole_row(row: Row) {
  require row.block.is_standard()

  spec start = row.block.start.number()
  spec end = start + row.block.span()
  claim row.count_below(start) == 0 and row.count_below(end) == row.requests
  claim every question: Question {
    question.part_answer(row, row.block) == question.row_answer(row)
  }

  prove every request in 0..row.requests { start <= row.source_number(request) < end } by {
    spreading.comes_from_its_block(row, request)
    blocks.is_a_range(row.block, row.source(request))
  }
}

pub proof fn part_is_bounded(row: Row, part: Block) {
  claim part_size(row, part) >= 0
  claim every question: Question { 0 <= question.part_answer(row, part) <= part_size(row, part) }
}

pub proof fn part_is_uniform(question: Question, row: Row, part: Block, is_counted: Bool) {
  require part.has_no_host_bits(), row.block.is_standard(), row.block.covers(part)
  require every address: Address {
    if part.contains(address) { question.counts(address) == is_counted }
  }

  claim question.part_answer(row, part) == if is_counted { part_size(row, part) } else { 0 }

  spec start = part.start.number()
  prove every request in 0..row.requests {
    if start <= row.source_number(request) < start + part.span() {
      question.counts(row.source(request)) == is_counted
    }
  } by {
    spreading.comes_from_its_block(row, request)
    blocks.is_a_range(part, row.source(request))
  }
}

pub proof fn part_splits(row: Row, part: Block) {
  require part.has_no_host_bits(), part.length < part.start.family.bits
  claim every question: Question {
    question.part_answer(row, part)
      == question.part_answer(row, part.half(false)) + question.part_answer(row, part.half(true))
  }

  blocks.halves_are_ranges(part)
}
