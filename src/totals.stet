// Says what each of impact's numbers means, a request at a time. It's only for claims and proofs.
import ./blocks { Address, Block }
import ./capacities { Capacities }
import ./maps { PrefixMap }
import ./traffic { Repeated, Row }

// Which requests a number counts. A blank name stands for no site.
pub type Topic =
  | all
  | moved
  | before(Text)
  | gained(Text)
  | lost(Text)
  | after(Text)
  | route(was: Text, now: Text)

// Whether it counts a request that has these sites in the two editions.
pub spec fn Topic.counts(self, was: Str, now: Str) -> Bool {
  match self {
    :all => true
    :moved => was != now
    :before(site) => was == site
    :gained(site) => now == site and was != site
    :lost(site) => was == site and now != site
    :after(site) => now == site
    :route(from, to) => was == from and now == to
  }
}

pub data Question { earlier: PrefixMap, later: PrefixMap, topic: Topic }

// The site that `lookup` gives.
spec fn site_of(map: PrefixMap, address: Address) -> Str {
  record = map.assignment(address) else return ""
  record.site else ""
}

pub spec fn Question.counts(self, address: Address) -> Bool {
  @topic.counts(site_of(@earlier, address), site_of(@later, address))
}

pub spec fn Question.row_answer(self, row: Row) -> Int {
  range_list(0, row.requests).count(request => @counts(row.source(request)))
}

// Looks up every request of every row in both editions, and counts those that the topic does.
pub spec fn Question.answer(self, rows: [Row]) -> Int { rows.sum(row => @row_answer(row)) }

pub spec fn requests(earlier: PrefixMap, later: PrefixMap, rows: [Row], topic: Topic) -> Int {
  Question { earlier, later, topic }.answer(rows)
}

// Whether some request loses its site, or some site gets more than it's known to be able to take.
pub spec fn is_harmful(
  earlier: PrefixMap,
  later: PrefixMap,
  rows: [Row],
  limits: Capacities?,
) -> Bool {
  requests(earlier, later, rows, :gained("")) > 0
    or (limits is some(known) and any site: Text {
      site != "" and requests(earlier, later, rows, :after(site)) > (known.get(site) else 0)
    })
}

pub proof fn order_never_matters(question: Question, rows: [Row], reordered: [Row]) {
  require is_permutation(rows, reordered)
  claim question.answer(rows) == question.answer(reordered)
}

// The rest follows these counts down a tree, for a group of rows that have one block.

pub spec fn Question.group_answer(self, group: [Repeated]) -> Int {
  group.sum(same => same.times * @row_answer(same.row))
}

pub spec fn group_below(group: [Repeated], number: Int) -> Int {
  group.sum(same => same.times * same.row.count_below(number))
}

spec fn Question.answer_between(self, row: Row, from: Int, to: Int) -> Int {
  range_list(0, row.requests).count(request => {
    from <= row.source_number(request) < to and @counts(row.source(request))
  })
}

// The answer for just the requests that come from `part`.
pub spec fn Question.part_answer(self, group: [Repeated], part: Block) -> Int {
  start = part.start.number()
  group.sum(same => same.times * @answer_between(same.row, start, start + part.span()))
}

spec fn part_size(group: [Repeated], part: Block) -> Int {
  group_below(group, part.start.number() + part.span()) - group_below(group, part.start.number())
}

pub proof fn whole_group(group: [Repeated], block: Block) {
  require every same in group { same.row.block == block and block.is_standard() }
  claim group_below(group, block.start.number()) == 0
  claim group_below(group, block.start.number() + block.span())
    == group.sum(same => same.times * same.row.requests)
  claim every question: Question {
    question.part_answer(group, block) == question.group_answer(group)
  }

  if group.last() is some(last) {
    whole_group(group[..group.size - 1], block)
    whole_row(last.row)
  }
}

proof fn whole_row(row: Row) {
  require row.block.is_standard()

  spec start = row.block.start.number()
  spec end = start + row.block.span()
  claim row.count_below(start) == 0 and row.count_below(end) == row.requests
  claim every question: Question {
    question.answer_between(row, start, end) == question.row_answer(row)
  }

  prove every request in 0..row.requests { start <= row.source_number(request) < end } by {
    traffic.comes_from_its_block(row, request)
    blocks.is_a_range(row.block, row.source(request))
  }
}

pub proof fn part_is_bounded(group: [Repeated], part: Block) {
  claim part_size(group, part) >= 0
  claim every question: Question {
    0 <= question.part_answer(group, part) <= part_size(group, part)
  }

  if group.last() is some(last) {
    part_is_bounded(group[..group.size - 1], part)
    row_is_bounded(last.row, part.start.number(), part.start.number() + part.span())
  }
}

proof fn row_is_bounded(row: Row, from: Int, to: Int) {
  require from <= to
  claim row.count_below(from) <= row.count_below(to)
  claim every question: Question {
    0 <= question.answer_between(row, from, to) <= row.count_below(to) - row.count_below(from)
  }
}

pub proof fn part_is_uniform(question: Question, group: [Repeated], part: Block, is_counted: Bool) {
  require part.has_no_host_bits()
  require every same in group { same.row.block.is_standard() and same.row.block.covers(part) }
  require every address: Address {
    if part.contains(address) { question.counts(address) == is_counted }
  }

  claim question.part_answer(group, part) == if is_counted { part_size(group, part) } else { 0 }

  if group.last() is some(last) {
    part_is_uniform(question, group[..group.size - 1], part, is_counted)
    row_is_uniform(question, last.row, part, is_counted)
  }
}

proof fn row_is_uniform(question: Question, row: Row, part: Block, is_counted: Bool) {
  require part.has_no_host_bits(), row.block.is_standard(), row.block.covers(part)
  require every address: Address {
    if part.contains(address) { question.counts(address) == is_counted }
  }

  spec start = part.start.number()
  spec end = start + part.span()
  claim question.answer_between(row, start, end)
    == if is_counted { row.count_below(end) - row.count_below(start) } else { 0 }

  prove every request in 0..row.requests {
    if start <= row.source_number(request) < end {
      question.counts(row.source(request)) == is_counted
    }
  } by {
    traffic.comes_from_its_block(row, request)
    blocks.is_a_range(part, row.source(request))
  }
}

pub proof fn part_splits(group: [Repeated], part: Block) {
  require part.has_no_host_bits(), part.length < part.start.family.bits
  claim every question: Question {
    question.part_answer(group, part)
      == question.part_answer(group, part.half(false))
        + question.part_answer(group, part.half(true))
  }

  blocks.halves_are_ranges(part)
  if group.last() is some(last) {
    part_splits(group[..group.size - 1], part)
    row_splits(
      last.row,
      part.start.number(),
      part.half(true).start.number(),
      part.start.number() + part.span(),
    )
  }
}

proof fn row_splits(row: Row, from: Int, middle: Int, to: Int) {
  require from <= middle <= to
  claim every question: Question {
    question.answer_between(row, from, to)
      == question.answer_between(row, from, middle) + question.answer_between(row, middle, to)
  }
}
