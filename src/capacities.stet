// Reads capacities: CSV that says how many requests each site can take.
import csv
import ./csv_files {
  BadLine, Count, NotUtf8, Problem, check_columns, next_line, read_count, read_name,
}

pub type Capacities = Map<Text, Count>

pub fn parse(bytes: [u8]) -> Capacities fails BadLine | NotUtf8 {
  csv_files.parse(bytes, read_lines)
}

fn read_lines(edit reader: csv.Reader) -> Capacities {
  check_columns(reader.names, "site", "capacity")
  var by_site = Capacities()
  while next_line(edit reader) {
    site = read_name(reader, :site) else fail Problem.blank_site
    if by_site.has(site) { fail Problem.repeated_site(site) }
    by_site[site] = read_count(reader, "capacity")
  }

  by_site
}
