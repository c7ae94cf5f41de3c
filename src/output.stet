// Writes the lines of CSV that the commands print.
import csv
import ./maps { Record }

pub const lookup_header = "address,site,region\n"

// The address is repeated as it was typed, so that a script can match answers to its questions.
pub fn lookup_line(address: Str, record: Record) -> Text {
  csv_line([address, record.site else "", record.region else ""])
}

fn csv_line(cells: [Text]) -> Text {
  var line = ""
  csv.add_exact_row(edit line, cells, ',', line_ending: :lf)
  line
}

expect lookup_line("::1", Record {}) == "::1,,\n"
expect lookup_line("::1", Record { site: `"a"`, region: "b, c" }) == `::1,"""a""","b, c"` + "\n"
