import ./samples { address }

fn row(prefix: Str, requests: Requests) -> Row {
  block = blocks.parse_block(prefix) catch _ { panic("the test's prefix is valid") }
  Row { block, requests }
}

fn refusal(bytes: [u8]) -> Text {
  _ = parse(bytes) catch e { return "{e}" }
  "accepted"
}

test "a prefix's lines add up however it's spelled, but those that only overlap don't" {
  expect parse("prefix,requests\n10.0.0.0/8,5\n::ffff:10.0.0.0/104,5\n10.1.2.3,0\n::/0,7\n")
    == [row("10.0.0.0/8", 10), row("10.1.2.3/32", 0), row("::/0", 7)]
}

test "a spreadsheet's export is read" {
  expect parse("\u{feff}Requests, PREFIX \r\n\r\n \"12\" , ::1\u{a0}\r\n") == [row("::1", 12)]
}

test "requests go from 0 to 10^18, and may have leading zeros" {
  zeros = each("", "0", "0".repeat(40))
  expect parse("prefix,requests\n::/1,{zeros}0\n::/0,{zeros}1000000000000000000\n")
    == [row("::/1", 0), row("::/0", 1_000_000_000_000_000_000)]
}

test "requests are digits alone" {
  cell = each(
    "",
    "+1",
    "-1",
    "-0",
    "1.0",
    "1e3",
    "1,000",
    "1_000",
    "1 0",
    "0x10",
    "١",
    "1000000000000000001",
    "9223372036854775808",
    "18446744073709551617",
  )

  expect refusal("prefix,requests\n::/0,1\n\n::/0,\"{cell}\"\n")
    == "line 4: requests has to be digits alone, from 0 to 10^18, and not \"{cell}\""
}

test "the header has both columns and no other" {
  text = each(
    "\n",
    "::/0,1\n",
    "prefix\n",
    "prefix,site\n",
    "prefix,requests,site\n",
    "prefix,requests,\n",
  )
  expect refusal(text) == "line 1: the header has to have just the columns prefix and requests"
  expect parse("prefix,requests,Requests\n") fails BadLine {
    problem: :bad_csv(:duplicate_column),
    ..,
  }
}

test "what a list can't have is refused, even on a row with no requests" {
  start = "prefix,requests\n::/0,1\n"
  prefix = each("", "10/8", "10.1.2.3/8", "::ffff:0:0/96")
  expect parse("{start}{prefix},0\n") fails BadLine { line: 3, problem: :bad_prefix(_, _) }
  expect parse("{start}::/0\n") fails BadLine { line: 3, problem: :bad_csv(:wrong_cell_count) }
  expect parse("{start}::/0,4") fails BadLine { line: 3, problem: :cut_off }
  expect parse("") fails BadLine { line: 1, problem: :cut_off }
  expect parse(concat([start, [0xe3], "\n"])) fails NotUtf8 {}
}

test "traffic with no requests is refused" {
  expect refusal("prefix,requests\n" + each("", "::/0,0\n10.0.0.0/8,00\n"))
    == "it has no requests, so any edition would pass"
}

test "five requests in a /24 come from .0, .51, .102, .153 and .204" {
  last = each(0..256)
  expected = [0, 51, 102, 153, 204].count(source => source < last)
  expect row("10.2.0.0/24", 5).requests_before(address("10.2.0.{last}")) == expected
  expect row("::200/120", 5).requests_before(address("::{(0x200 + last).hex(1)}")) == expected
}

test "with more requests than addresses, the first addresses get the odd ones" {
  before =
    List.filled_by(4, last => row("10.0.0.0/30", 6).requests_before(address("10.0.0.{last}")))
  expect before == [0, 2, 3, 5]
}

test "the most requests are spread exactly over the widest blocks" {
  most = 1_000_000_000_000_000_000
  expect row("0.0.0.0/0", most).requests_before(address("0.0.0.1")) == 232_830_644
  expect row("8000::/1", most).requests_before(address("8000::1")) == 1
  expect row("8000::/1", most).requests_before(address("c000::")) == most / 2
  expect row("8000::/1", most).requests_before(address("c000::1")) == most / 2 + 1
  expect row("::/0", most).requests_before(address("ffff:ffff:ffff:ffff:ffff::")) == most
}

test "a total is spread exactly on both sides of 63 and 64 bits, and far beyond" {
  total = (i128(1) << each(63, 64, 115)) + each(-1, 0, 1)
  for (prefix, last_quarter) in [
    ("0.0.0.0/0", "192.0.0.0"),
    ("10.0.0.4/30", "10.0.0.7"),
    ("8000::/1", "e000::"),
    ("1::/64", "1::c000:0:0:0"),
    ("1::4/126", "1::7"),
    ("::fffe:0:0/95", "::fffe:c000:0"),
  ] {
    expect row(prefix, total).requests_before(address(last_quarter)) == total - total / 4
  }

  last = address("ffff:ffff:ffff:ffff:ffff:ffff:ffff:ffff")
  expect row("8000::/1", total).requests_before(last) == total
}

test "an IPv6 row skips the IPv6 spellings of IPv4 addresses" {
  expect row("::fffe:0:0/95", 4).requests_before(address("::fffe:8000:0")) == 2
  expect row("::fffe:0:0/95", 4).requests_before(ipv4_mapped.start) == 4

  // The second request comes from 2^127 - 2^31 places on, which is 2^31 past the middle.
  expect row("::/0", 2).requests_before(address("8000::8000:0")) == 1
  expect row("::/0", 2).requests_before(address("8000::8000:1")) == 2
}
