// Reads a list of prefixes: CSV with a prefix column, and a site column, a region column or both.
// Other files that are read by a list's rules share its steps and its problems.
import csv
import unicode
import ./blocks { BadPrefix, Block }
import ./compiler { Row }
import ./maps { Field, Name, Record }

const max_count = 1_000_000_000_000_000_000

// A number of requests, as a file may give it.
pub type Count = Int where 0 <= it <= max_count

pub data BadList { line: Size, problem: Problem }

pub data NotUtf8 {}

pub NotUtf8 is Shown {
  fn text(self) -> Text { "it isn't UTF-8 text" }
}

pub type Problem =
  | cut_off
  | bad_csv(csv.ErrorKind)
  | bad_header
  | unknown_column(Text)
  | bad_prefix(Text, BadPrefix)
  | bad_name(Field)
  | conflict(Block, Field, earlier: Name, later: Name)
  | wrong_columns(Text, Text)
  | bad_count(column: Text, cell: Text)
  | blank_site
  | repeated_site(Name)

pub BadList is Shown {
  fn text(self) -> Text {
    reason = match @problem {
      :cut_off => "the list may have been cut off. It needs a line break at its end"
      :bad_csv(kind) => "{kind.message()}"
      :bad_header =>
        "a list begins with the header prefix,site,region (site or region may be left out)"
      :unknown_column(name) => "the column \"{name}\" isn't prefix, site or region"
      :bad_prefix(text, :malformed) =>
        "\"{text}\" isn't a prefix, such as 10.0.0.0/8 or 2001:db8::/32"
      :bad_prefix(text, :host_bits(meant)) => "{text} has bits set after its prefix. Is it {meant}?"
      :bad_prefix(text, :whole_mapped_block) =>
        "{text} would assign every IPv4 address. Remove the row, or write 0.0.0.0/0 if that's meant"
      :bad_name(field) => "the {field.name} has a control character in it"
      :conflict(block, field, earlier, later) => {
        "{block} has the {field.name} \"{later}\" here, but \"{earlier}\" earlier in this list"
      }
      :wrong_columns(first, second) =>
        "the header has to have just the columns {first} and {second}"
      :bad_count(column, cell) =>
        "{column} has to be digits alone, from 0 to 10^18, and not \"{cell}\""
      :blank_site => "the site is blank"
      :repeated_site(name) => "the site \"{name}\" is already on an earlier line"
    }

    "line {@line}: {reason}"
  }
}

// Whether these rows all belong to the list, with their blocks in standard form and no ties.
pub spec fn are_rows_of(rows: [Row], list: Int) -> Bool {
  compiler.has_no_ties(rows) and every row in rows { row.list == list and row.block.is_standard() }
}

// Returns one row for each prefix, so the order of a list's lines never matters.
pub fn parse(bytes: [u8], list: Size) -> List<Row> fails BadList | NotUtf8 {
  claim if succeeds {
    are_rows_of(result, list)
      and bytes.utf8() is some(text)
      and read_rows(text, list) returned result
  }

  // Nothing is made of a list that stops anywhere but at the end of a line.
  claim if succeeds { bytes.size > 0 and bytes[bytes.size - 1] == '\n' }

  read_rows(whole_text(bytes), list)
}

pub fn whole_text(bytes: [u8]) -> Str fails BadList | NotUtf8 {
  claim if succeeds { bytes.last() == '\n' and bytes.utf8() == result }

  // Only whole lines are decoded, since a cut can fall inside a character.
  end = if bytes.find_last('\n') is some(at) { at + 1 } else { 0 }
  text = bytes[..end].utf8() else fail NotUtf8 {}
  if bytes.last() != '\n' {
    fail BadList { line: text.count("\n") + 1, problem: :cut_off }
  }

  text
}

pub fn strict_csv(text: Str) -> Text {
  csv.repair(text, ',', csv.Leniency { trim_around_quotes: true })
}

// Reads the header, and leaves its names in lower case with no space around them.
pub fn read_header(strict: Str) -> csv.Reader fails BadList {
  var reader = csv.named_reader(strict, ',') catch e { fail bad_csv(e) }
  reader.rename_columns(name => unicode.trim(name).lower_ascii()) catch e { fail bad_csv(e) }
  reader
}

pub fn next_line(edit reader: csv.Reader) -> Bool fails BadList {
  reader.next() catch e { fail bad_csv(e) }
}

fn bad_csv(error: csv.ParseError) -> BadList {
  BadList { line: error.line, problem: :bad_csv(error.kind) }
}

fn read_rows(text: Str, list: Size) -> List<Row> {
  // No name on a line is lost, and no row has a name that its prefix's lines didn't give it.
  claim if succeeds {
    every read_line returned line {
      any row in result { row.block == line.block and line.is_within(row.record.value) }
    }
  }

  claim if succeeds {
    every row in result {
      every field: Field {
        any read_line returned line {
          line.block == row.block and line.record.get(field) == row.record.get(field)
        }
      }
    }
  }

  strict = strict_csv(text)
  var reader = read_header(strict)
  check_header(reader.names) catch problem { fail BadList { line: reader.line, problem } }

  var contents = Contents {}
  while next_line(edit reader) {
    invariant every read_line returned line { contents.lines.has(line) }
    invariant every line in contents.lines { read_line returned line }

    contents.add(read_line(reader)) catch problem { fail BadList { line: reader.line, problem } }
  }

  contents.rows(list)
}

// An unknown column is refused, or a misspelled one would silently lose a whole field.
fn check_header(names: [Text]) fails Problem {
  if not names.has("prefix") or names.size < 2 { fail :bad_header }
  for name in names {
    if name != "prefix" and Field.from_name(name) is none { fail :unknown_column(name) }
  }
}

pub fn check_columns(reader: csv.Reader, first: Str, second: Str) fails BadList {
  if reader.names.size != 2 or not reader.names.has(first) or not reader.names.has(second) {
    fail BadList { line: reader.line, problem: :wrong_columns(first, second) }
  }
}

data Line { block: Block, record: Record }

// Whether the record has each name that the line gives.
spec fn Line.is_within(self, record: Record) -> Bool {
  every field: Field {
    @record.get(field) is none or @record.get(field) == record.get(field)
  }
}

// What a list has said so far. Each block has every name that one of its lines gave, and no other.
type Contents {
  by_block: Map<Block, Frozen<Record>> = Map(),
  shared_records: Map<Record, Frozen<Record>> = Map(),
  lines: ProofOnly<List<Line>> = proof_only([]),
}
  claim every record, shared in @shared_records { shared.value == record }
  claim every block, _ in @by_block { block.is_standard() }
  claim every line in @lines {
    @by_block.get(line.block) is some(record) and line.is_within(record.value)
  }
  claim every block, record in @by_block {
    every field: Field {
      any line in @lines {
        line.block == block and line.record.get(field) == record.get(field)
      }
    }
  }

// The same lines, in any order and with any repeats, give each block the same record.
pub proof fn order_never_matters(first: Contents, second: Contents) {
  require every line in first.lines { second.lines.has(line) }
  require every line in second.lines { first.lines.has(line) }
  claim every block: Block { first.by_block.get(block) == second.by_block.get(block) }
}

fn Contents.rows(self, list: Size) -> List<Row> {
  claim are_rows_of(result, list)
  claim every row in result { @by_block.get(row.block) == row.record }
  claim every block, record in @by_block { result.has(Row { list, block, record }) }

  rows = @by_block.map((block, record) => Row { list, block, record })
  prove every first in rows {
    every second in rows {
      if first.block.is_same(second.block) { first.block == second.block }
    }
  } by {
    blocks.has_one_spelling(first.block, second.block)
  }

  rows
}

fn read_line(reader: csv.Reader) -> Line fails Problem {
  claim if succeeds { result.block.is_standard() }

  Line {
    block: read_block(reader),
    record: Record { site: read_name(reader, :site), region: read_name(reader, :region) },
  }
}

pub fn read_block(reader: csv.Reader) -> Block fails Problem {
  prefix = unicode.trim(reader.get("prefix") else panic("the header has a prefix column"))
  blocks.parse_block(prefix) catch e { fail :bad_prefix(prefix, e) }
}

pub fn read_count(reader: csv.Reader, column: Str) -> Count fails Problem {
  cell = unicode.trim(reader.get(column) else panic("the header has the column"))
  number = cell.parse_digits(10) else fail :bad_count(column, cell)
  Count.of(number) else fail :bad_count(column, cell)
}

spec fn Line.contradicts(self, other: Line) -> Bool {
  @block == other.block and any field: Field {
    @record.get(field) is some(name) and other.record.get(field) is some(rival) and name != rival
  }
}

fn Contents.add(edit self, line: Line) fails Problem {
  proved require line.block.is_standard()

  // A line is refused just when it contradicts another, so that doesn't depend on their order
  // either.
  claim fails == any earlier in old @lines { line.contradicts(earlier) }
  claim if succeeds { @lines == old @lines + [line] }

  block = line.block
  var record = line.record
  if @by_block.get(block) is some(earlier) {
    record = Record {
      site: combine(block, :site, earlier.value, record),
      region: combine(block, :region, earlier.value, record),
    }
  }

  @by_block[block] = @shared_records.get_or_insert_by(record, () => Frozen.of(record))
  @lines = proof_only(@lines + [line])
}

// A column that the list doesn't have is the same as a blank cell.
pub fn read_name(reader: csv.Reader, field: Field) -> Name? fails Problem {
  cell = unicode.trim(try reader.get(field.name))
  if cell.is_empty() { return none }
  name = Name.of(cell) else fail :bad_name(field)
  name
}

// Two lines for one prefix tie under the spec's rule, so they have to agree where both have a name.
fn combine(block: Block, field: Field, earlier: Record, later: Record) -> Name? fails Problem {
  first = earlier.get(field) else return later.get(field)
  if later.get(field) is some(second) and second != first {
    fail :conflict(block, field, first, second)
  }

  first
}
