import ./samples { refusal }

test "names follow a list's rules" {
  expect parse(
    "\u{feff}Capacity, Site\r\n0, fra\u{a0}\r\n\r\n1000000000000000000,FRA\r\n7, \"a, b\"\r\n"
  ) == Map.of_pairs([("fra", 0), ("FRA", 1_000_000_000_000_000_000), ("a, b", 7)])
  expect refusal(parse, "site,capacity\n\"a\nb\",1\n")
    == "line 2: the site has a control character in it"
}

test "there may be no sites" { expect parse("site,capacity\n").is_empty() }

test "a blank site is refused" {
  expect refusal(parse, "site,capacity\nfra,1\n{each("", " ", `""`, "\u{a0}")},1\n")
    == "line 3: the site is blank"
}

test "a repeated site is refused, even with the same capacity" {
  expect refusal(parse, "site,capacity\nfra,10\nams,10\n fra ,{each(10, 11)}\n")
    == `line 4: the site "fra" is already on an earlier line`
}

test "capacities are read as traffic is" {
  cell = each("", "-1", "+1", "1.5", "1000000000000000001")
  expect refusal(parse, "site,capacity\nfra,{cell}\n")
    == "line 2: capacity has to be digits alone, from 0 to 10^18, and not \"{cell}\""
  expect refusal(parse, each("\n", "site\n", "site,requests\n", "site,capacity,region\n"))
    == "line 1: the header has to have just the columns site and capacity"
  expect parse("site,capacity\nfra,10") fails BadLine { line: 2, problem: :cut_off }
}
