// Spreads a prefix's requests evenly over its addresses.
import big { Nat }
import ./blocks { Address, Block, ipv4_mapped }

// A line has at most 10^18 requests, but a prefix's lines may add up to more.
pub type Requests = i128 where it >= 0

// A prefix, with the requests of all the traffic's lines for it.
pub data Demand { block: Block, requests: Requests }

// The rule

// The first of the numbers that spell IPv4 addresses in IPv6.
const first_mapped = 0xffff << 32

// With N requests and S addresses, request i comes from i × S ÷ N places after the first address.
spec fn Demand.place(self, request: Int) -> Int {
  if @requests == 0 { 0 } else { request * @block.true_count() / @requests }
}

// That address as a 128-bit number. An IPv4 address is in the top 32 bits, and an IPv6 block's
// addresses skip the 2^32 that spell those.
pub spec fn Demand.source_number(self, request: Int) -> Int {
  start = @block.start.number()
  if @block.start.family == :ipv4 { return start + @place(request) * (1 << 96) }
  number = start + @place(request)
  if start <= first_mapped <= number { number + (1 << 32) } else { number }
}

pub spec fn Demand.source(self, request: Int) -> Address {
  number = @source_number(request)
  Address {
    family: @block.start.family,
    high: u64((number / (1 << 64)).floor_mod(1 << 64)),
    low: u64(number.floor_mod(1 << 64)),
  }
}

// Goes through the demand's requests one at a time, and counts those from below this number.
pub spec fn Demand.count_below(self, number: Int) -> Int {
  range_list(0, @requests).count(request => @source_number(request) < number)
}

// Counting by that rule, without going through the requests

// How many of the demand's requests come from before this address, which is in the demand's block.
// Request i is before place P just if i × S ÷ N < P, so there are P × N ÷ S of them, rounded up.
pub fn Demand.requests_before(self, address: Address) -> i128 {
  proved require @block.is_standard(), @block.contains(address)
  proved require address.family == :ipv6 or address.number() % (1 << 96) == 0
  claim result == @count_below(address.number())

  proof size_as_number(@block)
  proof blocks.is_a_range(@block, address)
  count = if @block.covers(ipv4_mapped) {
    @share_around_mapped(address)
  } else if @requests > Int.max_value() {
    @share_of_many(address)
  } else {
    @share(address)
  }

  proof blocks.starts_round(@block)
  spec place = addresses_before(@block, address)
  prove is_share(count, @requests, place, @block.true_count())
  proof share_splits(count, @requests, place, @block.true_count())
  proof first_requests_are_below(self, address.number(), count)
  count
}

// Whether `share` is the number of requests from before a place, out of `size` places.
spec fn is_share(share: Int, requests: Int, place: Int, size: Int) -> Bool {
  (share - 1) * size < place * requests <= share * size
}

// How many of the block's addresses come before this one.
spec fn addresses_before(block: Block, address: Address) -> Int {
  distance = address.number() - block.start.number()
  if block.start.family == :ipv4 { return distance / (1 << 96) }
  if block.start.number() > first_mapped { return distance }
  distance - min(max(address.number() - first_mapped, 0), 1 << 32)
}

// Nearly every block's size is a power of two, which needs no big numbers. As a 128-bit number, an
// IPv4 address makes both P and S 2^96 times larger, so the answer is the same.
fn Demand.share(self, address: Address) -> i128 {
  proved require @block.has_no_host_bits(), @block.contains(address)
  proved require @requests <= Int.max_value()  // So the products fit.
  claim is_share(result, @requests, address.number() - @block.start.number(), @block.span()) by {
    cases @block.length
  }

  proof blocks.is_a_range(@block, address)
  proof blocks.starts_round(@block)
  high = i128(address.high - @block.start.high) * @requests
  low = i128(address.low - @block.start.low) * @requests
  prove high * (1 << 64) + low == (address.number() - @block.start.number()) * @requests
  if @block.length > 64 { return shift_up(low, 128 - @block.length) }
  shift_up(high + shift_up(low, 64), 64 - @block.length)
}

// Divides by a power of two, and rounds up.
fn shift_up(number: i128, shift: Int) -> i128 { -(-number >> shift) }

// This is `share` in big numbers, for a total of 2^63 or more, whose products might not fit in an
// i128. It takes at least ten lines for one prefix to reach that.
fn Demand.share_of_many(self, address: Address) -> i128 {
  proved require @block.has_no_host_bits(), @block.contains(address)
  claim is_share(result, @requests, address.number() - @block.start.number(), @block.span())

  proof power_of_two(128 - @block.length)
  place = big_number(address).checked_sub(big_number(@block.start))
    else panic("the address is in the demand's block")
  big_share(@requests, place, Nat.from_u64(1).shl(128 - @block.length))
}

// A block around ::ffff:0:0/96 leaves those addresses out, so its size isn't a power of two. It
// needs big numbers however few its requests are.
fn Demand.share_around_mapped(self, address: Address) -> i128 {
  proved require @block.start.family == :ipv6, @block.start.number() <= first_mapped
  claim is_share(result, @requests, addresses_before(@block, address), @block.true_count())

  mapped_before = if address.high > 0 {
    1 << 32
  } else {
    (i128(address.low) - ipv4_mapped.start.low).clamp(0, 1 << 32)
  }

  place = big_number(address).checked_sub(Nat.from_u64(@block.start.low + u64(mapped_before)))
    else panic("the address is in the demand's block")
  big_share(@requests, place, @block.address_count())
}

fn big_number(address: Address) -> Nat {
  Nat.from_u64(address.high).shl(64).add(Nat.from_u64(address.low))
}

fn big_share(requests: Requests, place: Nat, size: Nat) -> i128 {
  claim is_share(result, requests, place.value(), size.value())

  share = place.mul(big.Integer.from_i128(requests).magnitude).div_rem(size)
    else panic("a demand's block has addresses")
  whole = share.quotient.to_integer().to_i128()
    else panic("a share is no more than the demand's requests")
  whole + Int(not share.remainder.is_zero())
}

// Lemmas

// Every request comes from its own block, and from an address that `lookup` can be asked for.
pub proof fn comes_from_its_block(demand: Demand, request: Int) {
  require demand.block.is_standard(), 0 <= request < demand.requests
  claim demand.block.contains(demand.source(request)) and not demand.source(request).is_mapped()
  claim demand.source(request).number() == demand.source_number(request)

  size_as_number(demand.block)
  prove 0 <= demand.place(request) < demand.block.true_count()
  blocks.is_a_range(demand.block, demand.source(request))
}

proof fn size_as_number(block: Block) {
  require block.is_standard()

  spec start = block.start.number()
  claim block.covers(ipv4_mapped)
    == (block.start.family == :ipv6 and start <= first_mapped < start + block.span())
  claim if block.covers(ipv4_mapped) { first_mapped + (1 << 32) <= start + block.span() }
  claim start + block.span() <= 1 << 128 and block.true_count() > 0
  claim block.span()
    == if block.start.family == :ipv4 {
      block.true_count() * (1 << 96)
    } else if block.covers(ipv4_mapped) {
      block.true_count() + (1 << 32)
    } else {
      block.true_count()
    }

  blocks.count_by_length(block)
  blocks.ipv4_mapped_is_right()
  blocks.is_a_range(block, ipv4_mapped.start)
  blocks.starts_round(block)
  power_of_two(block.start.family.bits - block.length)
}

proof fn power_of_two(exponent: blocks.Length) {
  decreases exponent
  claim big.power(2, exponent) == 1 << exponent

  if exponent > 0 { power_of_two(exponent - 1) }
}

proof fn share_splits(share: Int, requests: Int, place: Int, size: Int) {
  require is_share(share, requests, place, size), size > 0, requests >= 0, 0 <= place <= size
  claim 0 <= share <= requests
  claim every request in 0..requests { (request * size / requests < place) == (request < share) }
}

proof fn first_requests_are_below(demand: Demand, number: Int, count: Int) {
  require 0 <= count <= demand.requests
  require every request in 0..demand.requests {
    (demand.source_number(request) < number) == (request < count)
  }

  claim demand.count_below(number) == count

  count_of_smaller(demand.requests, count)
}

proof fn count_of_smaller(end: Int, count: Int) {
  decreases end
  require end >= 0, count >= 0
  claim range_list(0, end).count(request => request < count) == min(end, count)

  if end > 0 { count_of_smaller(end - 1, count) }
}
