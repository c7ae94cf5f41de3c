test "a prefix is printed in its standard form" {
  expect "{parse_block("10.0.0.0/8")}" == "10.0.0.0/8"
  expect "{parse_block("0.0.0.0/0")}" == "0.0.0.0/0"
  expect "{parse_block("2001:0DB8:0::/32")}" == "2001:db8::/32"
  expect "{parse_block("255.255.255.255")}" == "255.255.255.255/32"
  expect "{parse_block("::1")}" == "::1/128"
}

test "what isn't a prefix is refused" {
  text = each("", "10/8", "10.0.0.0/", "10.0.0.0/33", "010.0.0.0/8", "::/129", "::/-1", "fe80::%1")
  expect parse_block(text) fails :malformed
}

test "bits after the prefix are refused, with the block that may have been meant" {
  expect parse_block("10.1.2.3/8") fails :host_bits(meant) and "{meant}" == "10.0.0.0/8"
}

test "the IPv6 spelling of an IPv4 address is IPv4" {
  expect parse_address("::ffff:192.0.2.1") == parse_address("192.0.2.1")
  expect parse_block("::ffff:10.0.0.0/104") == parse_block("10.0.0.0/8")
  expect parse_block("::ffff:0:0/97") == parse_block("0.0.0.0/1")
  expect parse_block("::fffe:0:0/95").start.family == :ipv6
}

test "all of IPv4 has to be written as IPv4" {
  expect parse_block("::ffff:0:0/96") fails :whole_mapped_block
  expect parse_block("0.0.0.0/0") == Family.ipv4.whole_block()
}

test "bits are counted from the left" {
  expect parse_address("128.0.0.3") is some(short) and ones_of(short) == [0, 30, 31]
  expect parse_address("4000:0:0:1:8000::1") is some(long) and ones_of(long) == [1, 63, 64, 127]
}

fn ones_of(address: Address) -> List<Int> {
  List.filled_by(128, position => position).filter(position => address.bit(position))
}

test "a block splits into halves" {
  expect parse_block("10.0.0.0/8").half(false) == parse_block("10.0.0.0/9")
  expect parse_block("10.0.0.0/8").half(true) == parse_block("10.128.0.0/9")
  expect parse_block("::/63").half(true) == parse_block("0:0:0:1::/64")
  expect parse_block("::/64").half(true) == parse_block("::8000:0:0:0/65")
  expect parse_block("::/127").half(true) == parse_block("::1/128")
}

fn count(prefix: Str) -> Text { parse_block(prefix).address_count().decimal() }

test "a block's addresses are counted exactly" {
  expect count("10.0.0.1") == "1" and count("::1") == "1"
  expect count("0.0.0.0/0") == "4294967296"
  expect count("8000::/1") == "170141183460469231731687303715884105728"
}

test "the IPv6 spellings of IPv4 addresses aren't counted a second time" {
  expect count("::/0") == "340282366920938463463374607427473244160"  // 2^128 - 2^32
  expect count("::/81") == "140737488355328"  // 2^47, since it ends before them
  expect count("::fffe:0:0/95") == "4294967296" and count("::fffe:0:0/96") == "4294967296"
  expect ipv4_mapped.address_count().is_zero()
}
