// Reads traffic: CSV that says how many requests came from each prefix.
import csv
import ./blocks { Block }
import ./csv_files { BadLine, Count, NotUtf8, check_columns, next_line, read_block, read_count }
import ./spreading { Demand, Requests }

pub data Line { block: Block, requests: Count }

pub data NoRequests {}

pub NoRequests is Shown {
  fn text(self) -> Text { "it has no requests, so any edition would pass" }
}

// Returns one demand for each prefix.
pub fn parse(bytes: [u8]) -> List<Demand> fails BadLine | NotUtf8 | NoRequests {
  claim if succeeds { bytes.size > 0 and bytes[bytes.size - 1] == '\n' }
  claim if succeeds {
    any demand in result { demand.requests > 0 }
  }

  claim if succeeds {
    every demand in result { demand.block.is_standard() }
  }

  claim if succeeds { add_up returned result }

  demands = add_up(csv_files.parse(bytes, read_lines))
  if demands.all(demand => demand.requests == 0) { fail NoRequests {} }
  demands
}

fn read_lines(edit reader: csv.Reader) -> List<Line> {
  claim if succeeds {
    every line in result { line.block.is_standard() }
  }

  check_columns(reader.names, "prefix", "requests")
  var lines = List<Line>()
  while next_line(edit reader) {
    lines.push(Line { block: read_block(reader), requests: read_count(reader, "requests") })
  }

  lines
}

pub spec fn listed_for(lines: [Line], block: Block) -> Int {
  lines.sum(line => if line.block == block { line.requests } else { 0 })
}

pub spec fn requests_from(demands: [Demand], block: Block) -> Int {
  demands.sum(demand => if demand.block == block { demand.requests } else { 0 })
}

pub spec fn has_no_repeats(demands: [Demand]) -> Bool {
  every i in 0..demands.size {
    every j in 0..i { demands[i].block != demands[j].block }
  }
}

pub fn add_up(lines: [Line]) -> List<Demand> {
  claim has_no_repeats(result)
  claim every block: Block { requests_from(result, block) == listed_for(lines, block) }
  claim every demand in result { lines.any(line => line.block == demand.block) }

  var by_block = Map<Block, Requests>()
  for done, line in lines {
    invariant every block, _ in by_block { lines.any(seen => seen.block == block) }
    invariant every block: Block {
      by_block.entry_list().sum(entry => if entry.key == block { entry.value } else { 0 })
        == listed_for(lines[..done], block)
    }

    by_block.get_or_insert(line.block, 0) += line.requests
  }

  by_block.map((block, requests) => Demand { block, requests })
}
