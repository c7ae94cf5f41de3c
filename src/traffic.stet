// Reads traffic: CSV that says how many requests came from each prefix.
import csv
import ./blocks { Block }
import ./csv_files { BadLine, NotUtf8, check_columns, next_line, read_block, read_count }
import ./spreading { Requests, Row }

pub data NoRequests {}

pub NoRequests is Shown {
  fn text(self) -> Text { "it has no requests, so any edition would pass" }
}

// Returns one row for each prefix, with the requests of all its lines.
pub fn parse(bytes: [u8]) -> List<Row> fails BadLine | NotUtf8 | NoRequests {
  claim if succeeds { bytes.size > 0 and bytes[bytes.size - 1] == '\n' }
  claim if succeeds {
    any row in result { row.requests > 0 }
  }

  claim if succeeds {
    every row in result { row.block.is_standard() }
  }

  claim if succeeds { add_up returned result }

  rows = add_up(csv_files.parse(bytes, read_lines))
  if rows.all(row => row.requests == 0) { fail NoRequests {} }
  rows
}

fn read_lines(edit reader: csv.Reader) -> List<Row> {
  check_columns(reader.names, "prefix", "requests")
  var lines = List<Row>()
  while next_line(edit reader) {
    lines.push(Row { block: read_block(reader), requests: read_count(reader, "requests") })
  }

  lines
}

pub spec fn requests_from(rows: [Row], block: Block) -> Int {
  rows.sum(row => if row.block == block { row.requests } else { 0 })
}

pub spec fn has_no_repeats(rows: [Row]) -> Bool {
  every i in 0..rows.size {
    every j in 0..i { rows[i].block != rows[j].block }
  }
}

pub fn add_up(lines: [Row]) -> List<Row> {
  claim has_no_repeats(result)
  claim every block: Block { requests_from(result, block) == requests_from(lines, block) }
  claim every row in result { lines.any(line => line.block == row.block) }

  var by_block = Map<Block, Requests>()
  for done, line in lines {
    invariant every block, _ in by_block { lines.any(seen => seen.block == block) }
    invariant every block: Block {
      by_block.entry_list().sum(entry => if entry.key == block { entry.value } else { 0 })
        == requests_from(lines[..done], block)
    }

    by_block.get_or_insert(line.block, 0) += line.requests
  }

  by_block.map((block, requests) => Row { block, requests })
}
