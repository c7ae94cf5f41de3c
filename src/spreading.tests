import ./samples { address, demand }

test "five requests in a /24 come from .0, .51, .102, .153 and .204" {
  last = each(0..256)
  expected = [0, 51, 102, 153, 204].count(source => source < last)
  expect demand("10.2.0.0/24", 5).requests_before(address("10.2.0.{last}")) == expected
  expect demand("::200/120", 5).requests_before(address("::{(0x200 + last).hex(1)}")) == expected
}

test "with more requests than addresses, the first addresses get the odd ones" {
  before =
    List.filled_by(4, last => demand("10.0.0.0/30", 6).requests_before(address("10.0.0.{last}")))
  expect before == [0, 2, 3, 5]
}

test "the most requests are spread exactly over the widest blocks" {
  most = 1_000_000_000_000_000_000
  expect demand("0.0.0.0/0", most).requests_before(address("0.0.0.1")) == 232_830_644
  expect demand("8000::/1", most).requests_before(address("8000::1")) == 1
  expect demand("8000::/1", most).requests_before(address("c000::")) == most / 2
  expect demand("8000::/1", most).requests_before(address("c000::1")) == most / 2 + 1
  expect demand("::/0", most).requests_before(address("ffff:ffff:ffff:ffff:ffff::")) == most
}

test "a total is spread exactly on both sides of 63 and 64 bits, and far beyond" {
  total = (i128(1) << each(63, 64, 115)) + each(-1, 0, 1)
  for (prefix, last_quarter) in [
    ("0.0.0.0/0", "192.0.0.0"),
    ("10.0.0.4/30", "10.0.0.7"),
    ("8000::/1", "e000::"),
    ("1::/64", "1::c000:0:0:0"),
    ("1::4/126", "1::7"),
    ("::fffe:0:0/95", "::fffe:c000:0"),
  ] {
    expect demand(prefix, total).requests_before(address(last_quarter)) == total - total / 4
  }

  last = address("ffff:ffff:ffff:ffff:ffff:ffff:ffff:ffff")
  expect demand("8000::/1", total).requests_before(last) == total
}

test "an IPv6 prefix skips the IPv6 spellings of IPv4 addresses" {
  expect demand("::fffe:0:0/95", 4).requests_before(address("::fffe:8000:0")) == 2
  expect demand("::fffe:0:0/95", 4).requests_before(ipv4_mapped.start) == 4

  // The second request comes from 2^127 - 2^31 places on, which is 2^31 past the middle.
  expect demand("::/0", 2).requests_before(address("8000::8000:0")) == 1
  expect demand("::/0", 2).requests_before(address("8000::8000:1")) == 2
}
