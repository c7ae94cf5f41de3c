// A second slow version of the spec, over all the addresses of both families. It shares no code
// with the program. A block is a string: 4 or 6 for its family, and then its bits as 0s and 1s.
import addr
import big { Nat }
import ./model { Cell, ListNumber }

// Rows are drawn on the way to these addresses, so that they nest and touch at any depth.
pub table Target | text: Str {
  ipv6_mapped    | "::ffff:10.1.2.3"
  ipv6_beside    | "::fffe:10.1.2.3"
  ipv6_first     | "::"
  ipv6_last      | "ffff:ffff:ffff:ffff:ffff:ffff:ffff:ffff"
  ipv6_usual     | "2001:db8:5555:aaab:c000:ffff:a01:203"
  ipv4_usual     | "10.1.2.3"
  ipv4_first     | "0.0.0.0"
  ipv4_last      | "255.255.255.255"
}

const edges = [0, 95, 96, 94, 97, 1, 31, 32, 63, 64, 65, 127, 128]
pub type Edge = Int where 0 <= it < 13
pub type Bits = Int where 0 <= it <= 128

// How many of its target's bits a row has. Half are at an edge, where a slip is likeliest.
pub type Reach = edge(Edge) | anywhere(Bits)

pub data Line {
  list: ListNumber,
  target: Target,
  reach: Reach,
  is_sibling: Bool,  // The last bit is flipped.
  site: Cell,
  region: Cell,
}

pub type Lines = List<Line> where it.size <= 12

const mapped = "6" + "0".repeat(80) + "1".repeat(16)

fn full_size(block: Str) -> Int {
  if block.starts_with("4") { 33 } else { 129 }
}

// The block as its list spells it.
fn Line.spelling(self) -> Text {
  bytes = (addr.parse(@target.text) else panic("a target is an address")).bytes()
  reach = match @reach {
    :edge(index) => edges[index]
    :anywhere(bits) => bits
  }

  length = reach % (8 * bytes.size + 1)
  var block = if bytes.size == 4 { "4" } else { "6" }
  for at in 0..length {
    is_set = (bytes[at / 8] >> (7 - at % 8)) % 2 == 1
    block.add(if is_set != (@is_sibling and at == length - 1) { "1" } else { "0" })
  }

  block
}

fn Line.block(self) -> Text {
  spelling = @spelling()
  if spelling.strip_prefix(mapped) is some(bits) { "4{bits}" } else { spelling }
}

// The block's first address if `filler` is "0", or its last if it's "1".
fn address_in(block: Str, filler: Str) -> Text {
  bits = "{block[1..]}{filler.repeat(full_size(block) - block.size)}"
  bytes = List.filled_by(bits.size / 8, at => {
    u8(bits[8 * at..8 * at + 8].parse_digits(2) else panic("a block is made of bits"))
  })

  "{addr.from_bytes(bytes) else panic("an address has 4 or 16 bytes")}"
}

fn prefix_of(block: Str) -> Text { "{address_in(block, "0")}/{block.size - 1}" }

// A list may not have a row for ::ffff:0:0/96, so this writes each of those as 0.0.0.0/0.
pub fn respelled(lines: [Line]) -> List<Line> {
  lines.map(line => {
    if line.spelling() == mapped {
      Line { ..line, target: :ipv4_first, reach: :anywhere(0) }
    } else {
      line
    }
  })
}

// Keeps the first line for each block of each list, since a list may not contradict itself.
pub fn without_repeats(lines: [Line]) -> List<Line> {
  var kept = List<Line>()
  for line in lines {
    if not kept.any(other => other.list == line.list and other.block() == line.block()) {
      kept.push(line)
    }
  }

  kept
}

// Whether a list gives one field of one block two different names.
pub fn has_conflict(lines: [Line]) -> Bool {
  lines.any(line => lines.any(other => {
    (clash(line.site, other.site) or clash(line.region, other.region))
      and line.list == other.list
      and line.block() == other.block()
  }))
}

fn clash(first: Cell, second: Cell) -> Bool {
  first != :blank and second != :blank and first != second
}

pub fn list_text(lines: [Line], list: ListNumber) -> Text {
  var text = "prefix,site,region\n"
  for line in lines.filter(line => line.list == list) {
    text.add("{prefix_of(line.spelling())},{line.site.text},{line.region.text}\n")
  }

  text
}

type Rule { block: Text, line: Line }

// The rules that win come first.
fn ranked(lines: [Line]) -> List<Rule> {
  lines
    .map(line => Rule { block: line.block(), line })
    .sorted_by(rule => (rule.line.list, -rule.block.size))
}

fn assignment(rules: [Rule], block: Str) -> Text {
  matching = rules.filter(rule => block.starts_with(rule.block)).map(rule => rule.line)
  site = matching.first_where(line => line.site != :blank)?.site else Cell.blank
  region = matching.first_where(line => line.region != :blank)?.region else Cell.blank
  "{site.text},{region.text}"
}

// Cuts all the addresses into blocks that no rule splits, in order, and leaves out ::ffff:0:0/96.
fn pieces(rules: [Rule]) -> List<Text> {
  cuts = rules.map(rule => rule.block) + [mapped]
  var found = List<Text>(), waiting: List<Text> = ["6", "4"]
  while waiting.pop() is some(block) {
    if cuts.any(cut => cut.size > block.size and cut.starts_with(block)) {
      waiting.extend(["{block}1", "{block}0"])
    } else if block != mapped {
      found.push(block)
    }
  }

  found
}

// Returns the addresses at both ends of each piece, in each spelling, with their assignments.
pub fn answers(lines: [Line]) -> List<(Text, Text)> {
  rules = ranked(lines)
  var found = List<(Text, Text)>()
  for piece in pieces(rules) {
    answer = assignment(rules, piece)
    for filler in ["0", "1"] {
      address = address_in(piece, filler)
      found.push((address, answer))
      if piece.starts_with("4") { found.push(("::ffff:{address}", answer)) }
    }
  }

  found
}

pub data Moved { prefix: Text, is_ipv4: Bool, count: Nat, move: Text }

// Returns each largest block whose addresses all go from one assignment to one other, in order.
pub fn changes(earlier: [Line], later: [Line]) -> List<Moved> {
  (was, now) = (ranked(earlier), ranked(later))
  moves = pieces(was + now).map(piece => (piece, assignment(was, piece), assignment(now, piece)))
  var found = List<Moved>(), at = 0
  while at < moves.size {
    (piece, from, to) = moves[at]
    if from == to {
      at += 1
      continue
    }

    var size = piece.size
    while size > 1 and moves.all(other => {
      not other.0.starts_with(piece[..size - 1]) or (other.1 == from and other.2 == to)
    }) {
      size -= 1
    }

    var count = Nat.zero()
    while at < moves.size and moves[at].0.starts_with(piece[..size]) {
      count = count.add(Nat.from_u64(2).pow(full_size(piece) - moves[at].0.size))
      at += 1
    }

    is_ipv4 = piece.starts_with("4")
    found.push(Moved { prefix: prefix_of(piece[..size]), is_ipv4, count, move: "{from},{to}" })
  }

  found
}

pub fn total(moved: [Moved], is_ipv4: Bool) -> Nat {
  var sum = Nat.zero()
  for block in moved.filter(block => block.is_ipv4 == is_ipv4) { sum = sum.add(block.count) }
  sum
}

pub type Few = Int where 0 <= it <= 9
pub type Many = Int where 0 <= it <= 1_000_000_000_000_000_000
pub type Requests = few(Few) | many(Many) | nearly_most(Few)

// A row of traffic. Only its line's block matters.
pub data Visit { line: Line, requests: Requests }

pub type Visits = List<Visit> where it.size <= 5

pub fn Visit.count(self) -> Int {
  match @requests {
    :few(count) => count
    :many(count) => count
    :nearly_most(short) => 1_000_000_000_000_000_000 - short
  }
}

pub fn traffic_text(visits: [Visit]) -> Text {
  var text = "prefix,requests\n"
  for visit in visits {
    text.add("{prefix_of(respelled([visit.line])[0].spelling())},{visit.count()}\n")
  }

  text
}

fn size_of(block: Str) -> Nat { Nat.from_u64(2).pow(full_size(block) - block.size) }

fn big_of(number: i128) -> Nat { big.Integer.from_i128(number).magnitude }

// README.md's rule: request i of N comes from i × S ÷ N places after the first address.
fn place_of(request: i128, requests: i128, size: Nat) -> Nat {
  division = big_of(request).mul(size).div_rem(big_of(requests))
  (division else panic("the prefix has a request")).quotient
}

// Searches for the first request that comes from `place` or after it.
fn first_request_from(place: Nat, requests: i128, size: Nat) -> i128 {
  var low = i128(0), high = requests
  while low < high {
    middle = (low + high) / 2
    if place_of(middle, requests, size).compare(place) < 0 {
      low = middle + 1
    } else {
      high = middle
    }
  }

  low
}

// Some requests, with their site in each edition.
pub data Flow { was: Text, now: Text, requests: i128 }

// Returns a flow for each piece of each prefix that any request comes from.
pub fn flows(earlier: [Line], later: [Line], visits: [Visit]) -> List<Flow> {
  (was, now) = (ranked(earlier), ranked(later))
  all_pieces = pieces(was + now + ranked(visits.map(visit => visit.line)))
  var found = List<Flow>()
  for block, rows in visits.group_by(visit => visit.line.block()) {
    requests = rows.sum(visit => i128(visit.count()))
    inside = all_pieces.filter(piece => piece.starts_with(block))
    var size = Nat.zero(), place = Nat.zero(), first = i128(0)
    for piece in inside { size = size.add(size_of(piece)) }
    for piece in inside {
      place = place.add(size_of(piece))
      end = first_request_from(place, requests, size)
      if end > first {
        (old_record, new_record) = (assignment(was, piece), assignment(now, piece))
        found.push(Flow {
          was: old_record.cut(',').0,
          now: new_record.cut(',').0,
          requests: end - first,
        })
      }

      first = end
    }
  }

  found
}

// Each of the model's names, in order.
const names: List<Text> = ["", "a", "b"]

fn requests_where(found: [Flow], is_counted: fn(Flow) -> Bool) -> i128 {
  found.filter(is_counted).sum(flow => flow.requests)
}

pub fn after(found: [Flow], name: Str) -> i128 { requests_where(found, flow => flow.now == name) }

pub fn summary(found: [Flow]) -> Text {
  moved = requests_where(found, flow => flow.was != flow.now)
  "{moved} of {requests_where(found, _ => true)} requests move"
}

// Returns the lines for the sites, and the word for each problem.
pub fn sites(found: [Flow], capacities: Map<Text, i128>?) -> (Text, List<Text>) {
  var lines = "", problems = List<Text>()
  for name in names {
    before = requests_where(found, flow => flow.was == name)
    gained = requests_where(found, flow => flow.was != name and flow.now == name)
    lost = requests_where(found, flow => flow.was == name and flow.now != name)
    now = after(found, name)

    var problem = ""
    if name == "" and gained > 0 { problem = "stranded" }
    if name != "" and capacities is some(listed) {
      if listed.any((site, capacity) => site == name and now > capacity) { problem = "over" }
      if now != 0 and not listed.has(name) { problem = "unknown" }
    }

    if before + now > 0 {
      lines.add("{name},{before},{gained},{lost},{now},{problem}\n")
    }

    if problem != "" { problems.push(problem) }
  }

  (lines, problems)
}

// Returns the lines for the moves. They're found in order of site, which the sort keeps for ties.
pub fn moves(found: [Flow]) -> Text {
  var lines = List<(i128, Text)>()
  for was in names {
    for now in names {
      requests = requests_where(found, flow => flow.was == was and flow.now == now)
      if was != now and requests > 0 { lines.push((requests, "{was},{now},{requests}\n")) }
    }
  }

  lines.sorted_by(line => -line.0).map(line => line.1).join("")
}
