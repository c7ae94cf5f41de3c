import random
import ./samples { address, refusal, row, text_of }
import ./wide_model { Lines }

fn parse_top(bytes: [u8]) -> List<Row> { parse(bytes, 0) }

test "each line becomes a row of the given list" {
  expect parse("prefix,site,region\n10.0.0.0/8,fra,eu\n2001:db8::1,,us\n", 2)
    == [row(2, "10.0.0.0/8", "fra", "eu"), row(2, "2001:db8::1/128", "", "us")]
  expect parse("prefix,site,region\n", 0) == []
}

test "columns are found by name, and a list may give just one field" {
  expect parse("region,site,prefix\neu,fra,::/0\n", 0) == [row(0, "::/0", "fra", "eu")]
  expect parse("prefix,region\n::/0,eu\n", 0) == [row(0, "::/0", "", "eu")]
}

test "a spreadsheet's export is read" {
  expect parse("\u{feff}Prefix, Site ,REGION\r\n\r\n ::/0 ,fra\u{a0},\"Europe, West\"\r\n", 0)
    == [row(0, "::/0", "fra", "Europe, West")]
}

test "space around a quoted cell is dropped too" {
  expect parse(`prefix, site, region` + "\n" + `::/0, fra, "Europe, West"` + "\n", 0)
    == [row(0, "::/0", "fra", "Europe, West")]
}

table Padding | text: Str {
  tight       | ""
  space       | " "
  wide        | "\t  "
}

// How a cell is written, which makes no difference to what it says.
data Style { before: Padding, is_quoted: Bool, after: Padding }

fn Style.write(self, text: Str) -> Text {
  needs_quotes = text.has(',') or text.has('"')
  cell = if @is_quoted or needs_quotes { "\"{text.replace(`"`, `""`)}\"" } else { "{text}" }
  "{@before.text}{cell}{@after.text}"
}

table Place | text: Str {
  blank     | ""
  plain     | "fra"
  spaced    | "São  Paulo"
  comma     | "Europe , West"
  quotes    | `"a", "b"`
}

data StyledLine { site: Place, region: Place, styles: [Style; 3] }

test "however its cells are written, a list says the same" (
  header: [Style; 3],
  lines: List<StyledLine>,
  seed: u64,
) {
  (mark, line_ending) = (each("", "\u{feff}"), each("\n", "\r\n"))
  var columns: List<Int> = [0, 1, 2], rng = random.new(seed)
  rng.shuffle(edit columns)

  names = ["prefix", "Site", "REGION"]
  var text = mark + columns.map(at => header[at].write(names[at])).join(","), rows = List<Row>()
  for index, line in lines {
    cells = ["2001:db8:{index.hex(1)}::/48", "{line.site.text}", "{line.region.text}"]
    text.add(line_ending + columns.map(at => line.styles[at].write(cells[at])).join(","))
    rows.push(row(0, cells[0], cells[1], cells[2]))
  }

  expect parse(text + line_ending, 0) == rows
}

test "a prefix may be repeated if its lines agree" {
  expect parse("prefix,site,region\n::/0,fra,\n::/0,,eu\n::/0,fra,eu\n::/0,,\n", 0)
    == [row(0, "::/0", "fra", "eu")]
}

test "a list can't contradict itself, however the prefix is spelled" {
  expect refusal(parse_top, "prefix,site\n10.0.0.0/8,fra\n::/0,ams\n::ffff:10.0.0.0/104,ams\n")
    == `line 4: 10.0.0.0/8 has the site "ams" here, but "fra" earlier in this list`
  expect refusal(parse_top, "prefix,site,region\n::/0,,eu\n::/0,fra,\n0::/0,fra,us\n")
    == `line 4: ::/0 has the region "us" here, but "eu" earlier in this list`
}

test "a row for ::ffff:0:0/96 is refused, however it's spelled and whatever its names" (
  style: Style,
  site: Place,
) {
  start = each("::", "0::", "::0000:", "0:0::0:", "0:00:000:0000:0:")
  prefix = "{start}{each("ffff", "FFFF", "fFfF")}:{each("0:0", "0000:00", "0.0.0.0")}/96"
  region = each("", "eu", "\u{7}")
  line = "{style.write(site.text)},{style.write(prefix)},{region}"
  expect refusal(parse_top, "site,prefix,region\nfra,0.0.0.0/0,\n{line}\n")
    .starts_with("line 3: {prefix} would assign every IPv4 address")
}

test "no other prefix is refused, at any depth" (line: wide_model.Line) {
  text = wide_model.list_text([line], line.list)
  if wide_model.respelled([line]) == [line] {
    expect parse(text, 0).size == 1
  } else {
    expect parse(text, 0) fails BadLine { line: 2, problem: :bad_prefix(_, :whole_mapped_block) }
  }
}

test "the order of a list's lines changes neither its map nor whether it's refused" (
  drawn: Lines,
  seed: u64,
) {
  // Each line is cut in two, so that every block has lines to combine.
  var lines = wide_model.respelled(drawn).flat_map(line => [
    wide_model.Line { ..line, list: 0, site: :blank },
    wide_model.Line { ..line, list: 0, region: :blank },
  ])

  text = wide_model.list_text(lines, 0)
  var rng = random.new(seed)
  rng.shuffle(edit lines)
  shuffled = wide_model.list_text(lines, 0)
  if wide_model.has_conflict(lines) {
    expect parse(each(text, shuffled), 0) fails BadLine { problem: :conflict(_, _, _, _), .. }
    return
  }

  map = compiler.compile(parse(text, 0))
  expect compiler.compile(parse(shuffled, 0)) == map
  for (query, answer) in wide_model.answers(lines) {
    expect text_of(map.lookup(address(query))) == answer
  }
}

test "a list needs a header with only known columns" {
  text = each("\n", "10.0.0.0/8,fra,eu\n", "prefix\n::/0\n", "site,region\n")
  expect parse(text, 0) fails BadLine { line: 1, problem: :bad_header }
  expect refusal(parse_top, "prefix,stie,region\n")
    == `line 1: the column "stie" isn't prefix, site or region`
  expect parse("prefix,site,Site\n", 0) fails BadLine { problem: :bad_csv(:duplicate_column), .. }
}

test "a list needs a line break at its end, even if it's empty or only a header" {
  text = each("", "prefix,site", "prefix,site\r")
  expect parse(text, 0) fails BadLine { line: 1, problem: :cut_off }
}

test "a bad line is refused by its number" {
  expect refusal(parse_top, "prefix,site\n\n10.1.2.3/8,fra\n")
    == "line 3: 10.1.2.3/8 has bits set after its prefix. Is it 10.0.0.0/8?"
  expect refusal(parse_top, "prefix,site\n10/8,fra\n")
    == `line 2: "10/8" isn't a prefix, such as 10.0.0.0/8 or 2001:db8::/32`
  expect refusal(parse_top, "prefix,site\n::/0,\"a\nb\"\n")
    == "line 2: the site has a control character in it"
  expect parse("prefix,site,region\n::/0,fra\n", 0) fails BadLine {
    line: 2,
    problem: :bad_csv(:wrong_cell_count),
  }
}
