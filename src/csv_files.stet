// The steps that lists, traffic and capacities are all read by, and what their refusals say.
import csv
import unicode
import ./blocks { BadPrefix, Block }
import ./maps { Field, Name }

const max_count = 1_000_000_000_000_000_000

// A number of requests, as a cell of traffic or capacities may give it.
pub type Count = Int where 0 <= it <= max_count

pub data BadLine { line: Size, problem: Problem }

pub data NotUtf8 {}

pub NotUtf8 is Shown {
  fn text(self) -> Text { "it isn't UTF-8 text" }
}

pub type Problem =
  // In any file
  | cut_off
  | bad_csv(csv.ErrorKind)
  | bad_prefix(Text, BadPrefix)
  | bad_name(Field)
  // In a list
  | bad_header
  | unknown_column(Text)
  | conflict(Block, Field, earlier: Name, later: Name)
  // In traffic or capacities
  | wrong_columns(Text, Text)
  | bad_count(column: Text, cell: Text)
  | blank_site
  | repeated_site(Name)

pub BadLine is Shown {
  fn text(self) -> Text {
    reason = match @problem {
      :cut_off => "the list may have been cut off. It needs a line break at its end"
      :bad_csv(kind) => "{kind.message()}"
      :bad_prefix(text, :malformed) =>
        "\"{text}\" isn't a prefix, such as 10.0.0.0/8 or 2001:db8::/32"
      :bad_prefix(text, :host_bits(meant)) => "{text} has bits set after its prefix. Is it {meant}?"
      :bad_prefix(text, :whole_mapped_block) =>
        "{text} would assign every IPv4 address. Remove the row, or write 0.0.0.0/0 if that's meant"
      :bad_name(field) => "the {field.name} has a control character in it"
      :bad_header =>
        "a list begins with the header prefix,site,region (site or region may be left out)"
      :unknown_column(name) => "the column \"{name}\" isn't prefix, site or region"
      :conflict(block, field, earlier, later) => {
        "{block} has the {field.name} \"{later}\" here, but \"{earlier}\" earlier in this list"
      }
      :wrong_columns(first, second) =>
        "the header has to have just the columns {first} and {second}"
      :bad_count(column, cell) =>
        "{column} has to be digits alone, from 0 to 10^18, and not \"{cell}\""
      :blank_site => "the site is blank"
      :repeated_site(name) => "the site \"{name}\" is already on an earlier line"
    }

    "line {@line}: {reason}"
  }
}

// Reads the header, and hands `read_lines` a reader whose columns' names are in lower case, with no
// space around them. If that fails with a problem, the line that it had reached is blamed.
pub fn parse<T: Owned>(
  bytes: [u8],
  read_lines: fn(edit csv.Reader) -> T fails Problem | BadLine,
) -> T fails BadLine | NotUtf8 {
  strict = csv.repair(whole_text(bytes), ',', csv.Leniency { trim_around_quotes: true })
  var reader = csv.named_reader(strict, ',') catch e { fail bad_csv(e) }
  reader.rename_columns(name => unicode.trim(name).lower_ascii()) catch e { fail bad_csv(e) }
  read_lines(edit reader) catch Problem(problem) { fail BadLine { line: reader.line, problem } }
}

fn whole_text(bytes: [u8]) -> Str fails BadLine | NotUtf8 {
  claim if succeeds { bytes.last() == '\n' and bytes.utf8() == result }

  // Only whole lines are decoded, since a cut can fall inside a character.
  end = if bytes.find_last('\n') is some(at) { at + 1 } else { 0 }
  text = bytes[..end].utf8() else fail NotUtf8 {}
  if bytes.last() != '\n' {
    fail BadLine { line: text.count("\n") + 1, problem: :cut_off }
  }

  text
}

pub fn next_line(edit reader: csv.Reader) -> Bool fails BadLine {
  reader.next() catch e { fail bad_csv(e) }
}

fn bad_csv(error: csv.ParseError) -> BadLine {
  BadLine { line: error.line, problem: :bad_csv(error.kind) }
}

pub fn check_columns(names: [Text], first: Str, second: Str) fails Problem {
  if names.size != 2 or not names.has(first) or not names.has(second) {
    fail :wrong_columns(first, second)
  }
}

pub fn read_block(reader: csv.Reader) -> Block fails Problem {
  prefix = unicode.trim(reader.get("prefix") else panic("the header has a prefix column"))
  blocks.parse_block(prefix) catch e { fail :bad_prefix(prefix, e) }
}

pub fn read_count(reader: csv.Reader, column: Str) -> Count fails Problem {
  cell = unicode.trim(reader.get(column) else panic("the header has the column"))
  number = cell.parse_digits(10) else fail :bad_count(column, cell)
  Count.of(number) else fail :bad_count(column, cell)
}

// A column that the file doesn't have is the same as a blank cell.
pub fn read_name(reader: csv.Reader, field: Field) -> Name? fails Problem {
  cell = unicode.trim(try reader.get(field.name))
  if cell.is_empty() { return none }
  name = Name.of(cell) else fail :bad_name(field)
  name
}
