// Reads a list of prefixes: CSV with a prefix column, and a site column, a region column or both.
import csv
import ./blocks { Block }
import ./compiler { Row }
import ./csv_files { BadLine, NotUtf8, Problem, next_line, read_block, read_name }
import ./maps { Field, Name, Record }

// Whether these rows all belong to the list, with their blocks in standard form and no ties.
pub spec fn are_rows_of(rows: [Row], list: Int) -> Bool {
  compiler.has_no_ties(rows) and every row in rows { row.list == list and row.block.is_standard() }
}

// Returns one row for each prefix, so the order of a list's lines never matters.
pub fn parse(bytes: [u8], list: Size) -> List<Row> fails BadLine | NotUtf8 {
  // The rows are those that `read_rows` made, and the whole text was handed over to be read.
  claim if succeeds {
    are_rows_of(result, list)
      and bytes.utf8() is some(text)
      and csv.repair(text) called
      and read_rows(list: list) returned result
  }

  // Nothing is made of a list that stops anywhere but at the end of a line.
  claim if succeeds { bytes.size > 0 and bytes[bytes.size - 1] == '\n' }

  csv_files.parse(bytes, (edit reader) => read_rows(edit reader, list))
}

fn read_rows(edit reader: csv.Reader, list: Size) -> List<Row> {
  // No name on a line is lost, and no row has a name that its prefix's lines didn't give it.
  claim if succeeds {
    every read_line returned line {
      any row in result { row.block == line.block and line.is_within(row.record.value) }
    }
  }

  claim if succeeds {
    every row in result {
      every field: Field {
        any read_line returned line {
          line.block == row.block and line.record.get(field) == row.record.get(field)
        }
      }
    }
  }

  check_header(reader.names)
  var contents = Contents {}
  while next_line(edit reader) {
    invariant every read_line returned line { contents.lines.has(line) }
    invariant every line in contents.lines { read_line returned line }

    contents.add(read_line(reader))
  }

  contents.rows(list)
}

// An unknown column is refused, or a misspelled one would silently lose a whole field.
fn check_header(names: [Text]) fails Problem {
  if not names.has("prefix") or names.size < 2 { fail :bad_header }
  for name in names {
    if name != "prefix" and Field.from_name(name) is none { fail :unknown_column(name) }
  }
}

data Line { block: Block, record: Record }

fn read_line(reader: csv.Reader) -> Line fails Problem {
  claim if succeeds { result.block.is_standard() }

  Line {
    block: read_block(reader),
    record: Record { site: read_name(reader, :site), region: read_name(reader, :region) },
  }
}

// Whether the record has each name that the line gives.
spec fn Line.is_within(self, record: Record) -> Bool {
  every field: Field {
    @record.get(field) is none or @record.get(field) == record.get(field)
  }
}

spec fn Line.contradicts(self, other: Line) -> Bool {
  @block == other.block and any field: Field {
    @record.get(field) is some(name) and other.record.get(field) is some(rival) and name != rival
  }
}

// What a list has said so far. Each block has every name that one of its lines gave, and no other.
type Contents {
  by_block: Map<Block, Frozen<Record>> = Map(),
  shared_records: Map<Record, Frozen<Record>> = Map(),
  lines: ProofOnly<List<Line>> = proof_only([]),
}
  claim every record, shared in @shared_records { shared.value == record }
  claim every block, _ in @by_block { block.is_standard() }
  claim every line in @lines {
    @by_block.get(line.block) is some(record) and line.is_within(record.value)
  }
  claim every block, record in @by_block {
    every field: Field {
      any line in @lines {
        line.block == block and line.record.get(field) == record.get(field)
      }
    }
  }

fn Contents.add(edit self, line: Line) fails Problem {
  proved require line.block.is_standard()

  // A line is refused just when it contradicts another, so that doesn't depend on their order
  // either.
  claim fails == any earlier in old @lines { line.contradicts(earlier) }
  claim if succeeds { @lines == old @lines + [line] }

  block = line.block
  var record = line.record
  if @by_block.get(block) is some(earlier) {
    record = Record {
      site: combine(block, :site, earlier.value, record),
      region: combine(block, :region, earlier.value, record),
    }
  }

  @by_block[block] = @shared_records.get_or_insert_by(record, () => Frozen.of(record))
  @lines = proof_only(@lines + [line])
}

// Two lines for one prefix tie under the spec's rule, so they have to agree where both have a name.
fn combine(block: Block, field: Field, earlier: Record, later: Record) -> Name? fails Problem {
  first = earlier.get(field) else return later.get(field)
  if later.get(field) is some(second) and second != first {
    fail :conflict(block, field, first, second)
  }

  first
}

fn Contents.rows(self, list: Size) -> List<Row> {
  claim are_rows_of(result, list)
  claim every row in result { @by_block.get(row.block) == row.record }
  claim every block, record in @by_block { result.has(Row { list, block, record }) }

  rows = @by_block.map((block, record) => Row { list, block, record })
  prove every first in rows {
    every second in rows {
      if first.block.is_same(second.block) { first.block == second.block }
    }
  } by {
    blocks.has_one_spelling(first.block, second.block)
  }

  rows
}

// The same lines, in any order and with any repeats, give each block the same record.
pub proof fn order_never_matters(first: Contents, second: Contents) {
  require every line in first.lines { second.lines.has(line) }
  require every line in second.lines { first.lines.has(line) }
  claim every block: Block { first.by_block.get(block) == second.by_block.get(block) }
}
