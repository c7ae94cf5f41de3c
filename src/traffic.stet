// Reads traffic: CSV that says how many requests came from each prefix.
import csv
import ./blocks { Block }
import ./lists { BadList, Count, NotUtf8, Problem }

pub data Row { block: Block, requests: Count }

pub data NoRequests {}

pub NoRequests is Shown {
  fn text(self) -> Text { "it has no requests, so any edition would pass" }
}

// Returns a row for each line, since those that overlap or repeat all add up.
pub fn parse(bytes: [u8]) -> List<Row> fails BadList | NotUtf8 | NoRequests {
  strict = lists.strict_csv(lists.whole_text(bytes))
  var reader = lists.read_header(strict)
  lists.check_columns(reader, "prefix", "requests")

  var rows = List<Row>()
  while lists.next_line(edit reader) {
    rows.push(read_row(reader) catch problem { fail BadList { line: reader.line, problem } })
  }

  if rows.all(row => row.requests == 0) { fail NoRequests {} }
  rows
}

fn read_row(reader: csv.Reader) -> Row fails Problem {
  Row { block: lists.read_block(reader), requests: lists.read_count(reader, "requests") }
}
