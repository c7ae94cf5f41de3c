// Reads traffic: CSV that says how many requests came from each prefix. It also spreads a row's
// requests over its addresses.
import big { Nat }
import csv
import ./blocks { Address, Block, ipv4_mapped }
import ./lists { BadList, Count, NotUtf8, Problem }

pub data Row { block: Block, requests: Count }

pub data NoRequests {}

pub NoRequests is Shown {
  fn text(self) -> Text { "it has no requests, so any edition would pass" }
}

// Returns a row for each line, since those that overlap or repeat all add up.
pub fn parse(bytes: [u8]) -> List<Row> fails BadList | NotUtf8 | NoRequests {
  strict = lists.strict_csv(lists.whole_text(bytes))
  var reader = lists.read_header(strict)
  lists.check_columns(reader, "prefix", "requests")

  var rows = List<Row>()
  while lists.next_line(edit reader) {
    rows.push(read_row(reader) catch problem { fail BadList { line: reader.line, problem } })
  }

  if rows.all(row => row.requests == 0) { fail NoRequests {} }
  rows
}

fn read_row(reader: csv.Reader) -> Row fails Problem {
  Row { block: lists.read_block(reader), requests: lists.read_count(reader, "requests") }
}

pub data Repeated { row: Row, times: Size }

// Gathers each block's rows, so that a block with many sites in it is only gone over once.
pub fn by_block(rows: [Row]) -> Map<Block, List<Repeated>> {
  var seen = Map<Row, Size>()
  for row in rows { seen.get_or_insert(row, 0) += 1 }
  seen.map((row, times) => Repeated { row, times }).group_by(repeated => repeated.row.block)
}

// How many of the row's requests come from before this address, which is in the row's block.
// Request i is before place P just if i × S ÷ N < P, so there are P × N ÷ S of them, rounded up.
pub fn Row.requests_before(self, address: Address) -> Int {
  if @block.covers(ipv4_mapped) { @share_around_mapped(address) } else { @share(address) }
}

// Nearly every block's size is a power of two, which needs no big numbers. As a 128-bit number, an
// IPv4 address makes both P and S 2^96 times larger, so the answer is the same.
fn Row.share(self, address: Address) -> Int {
  high = i128(address.high - @block.start.high) * @requests
  low = i128(address.low - @block.start.low) * @requests
  if @block.length > 64 { return Int(shift_up(low, 128 - @block.length)) }
  Int(shift_up(high + shift_up(low, 64), 64 - @block.length))
}

// Divides by a power of two, and rounds up.
fn shift_up(number: i128, shift: Int) -> i128 { -(-number >> shift) }

fn Row.share_around_mapped(self, address: Address) -> Int {
  mapped_before = if address.high > 0 {
    1 << 32
  } else {
    (i128(address.low) - ipv4_mapped.start.low).clamp(0, 1 << 32)
  }

  number = Nat.from_u64(address.high).shl(64).add(Nat.from_u64(address.low))
  place = number.checked_sub(Nat.from_u64(@block.start.low + u64(mapped_before)))
    else panic("the address is in the row's block")
  share = place.mul(Nat.from_u64(u64(@requests))).div_rem(@block.address_count())
    else panic("a row's block has addresses")
  whole = share.quotient.to_u64() else panic("a share is no more than the row's requests")
  Int(whole) + Int(not share.remainder.is_zero())
}
