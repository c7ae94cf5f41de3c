// Reads capacities: CSV that says how many requests each site can take.
import csv
import ./lists { BadList, Count, NotUtf8, Problem }

pub type Capacities = Map<Text, Count>

pub fn parse(bytes: [u8]) -> Capacities fails BadList | NotUtf8 {
  strict = lists.strict_csv(lists.whole_text(bytes))
  var reader = lists.read_header(strict)
  lists.check_columns(reader, "site", "capacity")

  var by_site = Capacities()
  while lists.next_line(edit reader) {
    add_line(edit by_site, reader) catch problem { fail BadList { line: reader.line, problem } }
  }

  by_site
}

fn add_line(edit by_site: Capacities, reader: csv.Reader) fails Problem {
  site = lists.read_name(reader, :site) else fail :blank_site
  if by_site.has(site) { fail :repeated_site(site) }
  by_site[site] = lists.read_count(reader, "capacity")
}
