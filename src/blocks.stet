// Addresses as strings of bits, and blocks of addresses that share their leading bits.
import addr
import big { Nat }

pub type Length = Int where 0 <= it <= 128
pub type Position = Int where 0 <= it < 128

pub table Family | bits: Length | title: Str {
  ipv4           | 32           | "IPv4"
  ipv6           | 128          | "IPv6"
}

// The first bit is the top one of `high` in both families, so an IPv4 address uses only half of it.
pub data Address { family: Family, high: u64 = 0, low: u64 = 0 }

// The addresses whose first `length` bits are the same as those of `start`.
pub data Block { start: Address, length: Length } where length <= start.family.bits

pub type BadPrefix = malformed | host_bits(meant: Block) | whole_mapped_block

// ::ffff:0:0/96, whose addresses are another way to write the IPv4 ones.
pub const ipv4_mapped = Block { start: Address { family: :ipv6, low: 0xffff << 32 }, length: 96 }

// RFC 4291 (2.5.5.2) gives these as 80 zero bits, 16 one bits and then the IPv4 address. Claims use
// this and not `ipv4_mapped`, so that they'd catch a slip in that.
pub spec fn Address.is_mapped(self) -> Bool {
  @family == :ipv6 and @high == 0 and @low / (1 << 32) == 65_535
}

pub proof fn ipv4_mapped_is_right() {
  claim every address: Address { ipv4_mapped.contains(address) == address.is_mapped() } by bits
}

// Whether this is the address that `written` stands for.
pub spec fn Address.is_meant_by(self, written: addr.Addr) -> Bool {
  match written {
    :v4(number) => @family == :ipv4 and @high == number * (1 << 32) and @low == 0
    :v6(high, low) => if Address { family: :ipv6, high, low }.is_mapped() {
      @family == :ipv4 and @high == low % (1 << 32) * (1 << 32) and @low == 0
    } else {
      @family == :ipv6 and @high == high and @low == low
    }
  }
}

// Reads an IPv4 or IPv6 address. One such as ::ffff:192.0.2.1 is read as IPv4.
pub fn parse_address(text: [u8]) -> Address? {
  claim if addr.parse(text) is some(written) {
    result is some(address) and address.is_meant_by(written) and not address.is_mapped()
  } else {
    result is none
  }

  from_std((try addr.parse(text)).unmapped())
}

spec fn is_whole_mapped_block(net: addr.Net) -> Bool {
  net.prefix_length == 96
    and net.first is :v6(high, low)
    and Address { family: :ipv6, high, low }.is_mapped()
}

// Reads a prefix such as 10.0.0.0/8, or a single address. One such as ::ffff:10.0.0.0/104 is read
// as IPv4. But ::ffff:0:0/96 is refused, since lists of reserved ranges have it without meaning
// every IPv4 visitor.
pub fn parse_block(text: Str) -> Block {
  claim never panics
  claim if addr.parse_net(text) is some(net) and not is_whole_mapped_block(net) {
    written_bits = if net.first is :v4(_) { 32 } else { 128 }
    succeeds
      and result.start.is_meant_by(net.first)
      and result.start.family.bits - result.length == written_bits - net.prefix_length
  } else {
    fails
  }

  claim if succeeds { result.is_standard() }

  // It takes a prefix that's written as IPv4 to cover every IPv4 visitor.
  claim if succeeds and result.start.family == :ipv4 and result.length == 0 {
    addr.parse_net(text) is some(net) and net.first is :v4(_)
  }

  if addr.parse_net(text) is some(net) {
    if from_std(net.first) == ipv4_mapped.start and net.prefix_length == ipv4_mapped.length {
      fail BadPrefix.whole_mapped_block
    }

    return from_std_net(net)
  }

  meant = addr.parse_net_masked(text) else fail BadPrefix.malformed
  fail BadPrefix.host_bits(from_std_net(meant))
}

fn from_std(address: addr.Addr) -> Address {
  match address {
    :v4(bits) => Address { family: :ipv4, high: u64(bits) << 32 }
    :v6(high, low) => Address { family: :ipv6, high, low }
  }
}

fn from_std_net(net: addr.Net) -> Block {
  claim if addr.is_network_start(net.first, net.prefix_length) { result.is_standard() }

  first = net.first.unmapped()
  length = if first == net.first {
    net.prefix_length
  } else {
    net.prefix_length - ipv4_mapped.length
  }

  Block { start: from_std(first), length }
}

pub Address is Shown {
  fn text(self) -> Text {
    match @family {
      :ipv4 => "{addr.Addr.v4(u32(@high >> 32))}"
      :ipv6 => "{addr.Addr.v6(@high, @low)}"
    }
  }
}

pub Block is Shown {
  fn text(self) -> Text { "{@start}/{@length}" }
}

pub spec fn Address.number(self) -> Int { @high * (1 << 64) + @low }

pub fn Address.bit(self, position: Position) -> Bool {
  // Every proof about blocks rests on this, so it's tied to the address as one 128-bit number.
  claim result == (@number() / (1 << (127 - position)) % 2 == 1) by { cases position }

  word = if position < 64 { @high >> (63 - position) } else { @low >> (127 - position) }
  word & 1 == 1
}

fn Address.with_bit(self, position: Position, bit: Bool) -> Address {
  claim result.family == @family
  claim every other in 0..128 {
    result.bit(other) == if other == position { bit } else { @bit(other) }
  } by bits

  if position < 64 {
    Address { ..self, high: with_word_bit(@high, 63 - position, bit) }
  } else {
    Address { ..self, low: with_word_bit(@low, 127 - position, bit) }
  }
}

fn with_word_bit(word: u64, shift: Int, bit: Bool) -> u64 {
  require 0 <= shift < 64

  mask = u64(1) << shift
  if bit { word | mask } else { word & ~mask }
}

pub fn Family.whole_block(self) -> Block {
  claim every address: Address { result.contains(address) == (address.family == self) }
  claim result.has_no_host_bits()

  Block { start: Address { family: self }, length: 0 }
}

pub spec fn Block.contains(self, address: Address) -> Bool {
  address.family == @start.family
    and every position in 0..@length { address.bit(position) == @start.bit(position) }
}

pub spec fn Block.has_no_host_bits(self) -> Bool {
  every position in @length..128 { not @start.bit(position) }
}

// Whether this is the one way to write its addresses.
pub spec fn Block.is_standard(self) -> Bool { @has_no_host_bits() and not @start.is_mapped() }

// Whether two blocks have the same addresses.
pub spec fn Block.is_same(self, other: Block) -> Bool {
  @length == other.length and @contains(other.start)
}

pub proof fn has_one_spelling(first: Block, second: Block) {
  require first.has_no_host_bits(), second.has_no_host_bits(), first.is_same(second)
  claim first == second

  same_bits(first.start, second.start)
}

proof fn same_bits(first: Address, second: Address) {
  claim if every position in 0..128 { first.bit(position) == second.bit(position) } {
    first.high == second.high and first.low == second.low
  } by bits
}

// Returns the half of the block whose next bit is `bit`.
pub fn Block.half(self, bit: Bool) -> Block {
  require @length < @start.family.bits
  claim result.length == @length + 1 and result.start.family == @start.family
  claim if @has_no_host_bits() { result.has_no_host_bits() }
  claim every address: Address {
    result.contains(address) == (@contains(address) and address.bit(@length) == bit)
  }

  Block { start: @start.with_bit(@length, bit), length: @length + 1 }
}

// Whether two values are one address. An IPv4 address has only 32 bits that matter.
pub spec fn Address.is_same(self, other: Address) -> Bool {
  @family == other.family
    and every position in 0..@family.bits { @bit(position) == other.bit(position) }
}

// Lists the block's addresses one by one, so that a claim can count them.
pub spec fn Block.addresses(self) -> [Address] {
  decreases 128 - @length
  claim every address in result { @contains(address) }
  claim every address: Address {
    result.count(listed => listed.is_same(address)) == Int(@contains(address))
  }

  if @length == @start.family.bits { return [@start] }
  @half(false).addresses() + @half(true).addresses()
}

// The addresses in `ipv4_mapped` are counted as IPv4, so an IPv6 block around them leaves them out.
pub spec fn Block.true_count(self) -> Int { @addresses().count(address => not address.is_mapped()) }

pub fn Block.address_count(self) -> Nat {
  claim never panics
  claim result.value() == @true_count() by { count_by_length(self) }

  if ipv4_mapped.covers(self) { return Nat.zero() }
  size = Nat.from_u64(1).shl(@start.family.bits - @length)
  if not @covers(ipv4_mapped) { return size }
  size.checked_sub(Nat.from_u64(1 << 32))
    else panic("a block is no smaller than one that it covers")
}

pub fn Block.covers(self, inner: Block) -> Bool {
  claim result == (@length <= inner.length and @contains(inner.start))

  if @start.family != inner.start.family or @length > inner.length { return false }
  for position in 0..@length {
    if @start.bit(position) != inner.start.bit(position) { return false }
  }

  true
}

pub proof fn mapped_start_is_covered(block: Block) {
  require block.has_no_host_bits()
  claim if block.start.is_mapped() { ipv4_mapped.covers(block) }

  ipv4_mapped_is_right()
}

pub proof fn count_by_length(block: Block) {
  decreases 128 - block.length
  claim block.true_count()
    == if ipv4_mapped.covers(block) {
      0
    } else {
      size = big.power(2, block.start.family.bits - block.length)
      if block.covers(ipv4_mapped) { size - (1 << 32) } else { size }
    }

  ipv4_mapped_is_right()
  if block.length < block.start.family.bits {
    (zero, one) = (block.half(false), block.half(true))
    count_by_length(zero)
    count_by_length(one)

    // These steps keep the search short.
    prove block.true_count() == zero.true_count() + one.true_count()
    prove big.power(2, 32) == 1 << 32
    if not block.covers(ipv4_mapped) and not ipv4_mapped.covers(block) {
      prove not zero.covers(ipv4_mapped) and not one.covers(ipv4_mapped)
    }
  }
}

// How many 128-bit numbers have the block's leading bits.
pub spec fn Block.span(self) -> Int { 1 << (128 - @length) }

// A block's addresses are a range of numbers.
pub proof fn is_a_range(block: Block, address: Address) {
  require block.has_no_host_bits()
  claim block.contains(address)
    == (address.family == block.start.family
      and block.start.number() <= address.number() < block.start.number() + block.span())

  starts_round(block)
  same_leading_bits(address, block.start, block.length)
  same_quotient(address, block.start, block.length)
}

proof fn same_quotient(address: Address, start: Address, length: Length) {
  require start.number() % (1 << (128 - length)) == 0
  claim (address.number() >> (128 - length) == start.number() >> (128 - length))
    == (start.number() <= address.number() < start.number() + (1 << (128 - length)))
}

proof fn same_leading_bits(first: Address, second: Address, length: Length) {
  decreases length
  claim (every position in 0..length { first.bit(position) == second.bit(position) })
    == (first.number() >> (128 - length) == second.number() >> (128 - length))

  if length > 0 {
    same_leading_bits(first, second, length - 1)

    // One more bit doubles each number, and adds that bit.
    next_bit(first, length - 1)
    next_bit(second, length - 1)
  }
}

proof fn next_bit(address: Address, position: Position) {
  claim address.number() >> (127 - position)
      == 2 * (address.number() >> (128 - position)) + Int(address.bit(position)) by {
    cases position
  }
}

pub proof fn starts_round(block: Block) {
  require block.has_no_host_bits()
  claim block.start.number() % block.span() == 0 by { cases block.length }
  claim block.start.number() + block.span() <= 1 << 128 by { cases block.length }

  no_bits_after(block.start, block.length)
}

proof fn no_bits_after(address: Address, length: Length) {
  decreases 128 - length
  require every position in length..128 { not address.bit(position) }
  claim address.number() % (1 << (128 - length)) == 0 by { cases length }

  if length < 128 {
    no_bits_after(address, length + 1)
    next_bit(address, length)
  }
}

pub proof fn halves_are_ranges(block: Block) {
  require block.has_no_host_bits(), block.length < block.start.family.bits

  spec zero = block.half(false)
  spec one = block.half(true)
  claim zero.start.number() == block.start.number()
  claim one.start.number() == block.start.number() + zero.span()
  claim one.span() == zero.span() and block.span() == 2 * zero.span()

  has_same_start(block)
  is_a_range(block, one.start)
  starts_round(block)
  starts_round(one)
  prove not zero.contains(one.start)
  is_a_range(zero, one.start)
  prove one.start.number() == block.start.number() + zero.span()
}

proof fn has_same_start(block: Block) {
  require block.has_no_host_bits(), block.length < block.start.family.bits
  claim block.half(false).start == block.start

  same_bits(block.half(false).start, block.start)
}
