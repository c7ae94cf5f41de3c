import ./samples { demand, refusal }

test "a prefix's lines add up however it's spelled, but those that only overlap don't" {
  expect parse("prefix,requests\n10.0.0.0/8,5\n::ffff:10.0.0.0/104,5\n10.1.2.3,0\n::/0,7\n")
    == [demand("10.0.0.0/8", 10), demand("10.1.2.3/32", 0), demand("::/0", 7)]
}

test "a spreadsheet's export is read" {
  expect parse("\u{feff}Requests, PREFIX \r\n\r\n \"12\" , ::1\u{a0}\r\n") == [demand("::1", 12)]
}

test "requests go from 0 to 10^18, and may have leading zeros" {
  zeros = each("", "0", "0".repeat(40))
  expect parse("prefix,requests\n::/1,{zeros}0\n::/0,{zeros}1000000000000000000\n")
    == [demand("::/1", 0), demand("::/0", 1_000_000_000_000_000_000)]
}

test "requests are digits alone" {
  cell = each(
    "",
    "+1",
    "-1",
    "-0",
    "1.0",
    "1e3",
    "1,000",
    "1_000",
    "1 0",
    "0x10",
    "١",
    "1000000000000000001",
    "9223372036854775808",
    "18446744073709551617",
  )

  expect refusal(parse, "prefix,requests\n::/0,1\n\n::/0,\"{cell}\"\n")
    == "line 4: requests has to be digits alone, from 0 to 10^18, and not \"{cell}\""
}

test "the header has both columns and no other" {
  text = each(
    "\n",
    "::/0,1\n",
    "prefix\n",
    "prefix,site\n",
    "prefix,requests,site\n",
    "prefix,requests,\n",
  )
  expect refusal(parse, text)
    == "line 1: the header has to have just the columns prefix and requests"
  expect parse("prefix,requests,Requests\n") fails BadLine {
    problem: :bad_csv(:duplicate_column),
    ..,
  }
}

test "what a list can't have is refused, even on a row with no requests" {
  start = "prefix,requests\n::/0,1\n"
  prefix = each("", "10/8", "10.1.2.3/8", "::ffff:0:0/96")
  expect parse("{start}{prefix},0\n") fails BadLine { line: 3, problem: :bad_prefix(_, _) }
  expect parse("{start}::/0\n") fails BadLine { line: 3, problem: :bad_csv(:wrong_cell_count) }
  expect parse("{start}::/0,4") fails BadLine { line: 3, problem: :cut_off }
  expect parse("") fails BadLine { line: 1, problem: :cut_off }
  expect parse(concat([start, [0xe3], "\n"])) fails NotUtf8 {}
}

test "traffic with no requests is refused" {
  expect refusal(parse, "prefix,requests\n" + each("", "::/0,0\n10.0.0.0/8,00\n"))
    == "it has no requests, so any edition would pass"
}
