// Writes what the lookup and diff commands print.
import csv
import ./blocks { Family }
import ./changes { Change }
import ./maps { Record }

pub const lookup_header = "address,site,region\n"

// The address is repeated as it was typed, so that a script can match answers to its questions.
pub fn lookup_line(address: Str, record: Record) -> Text {
  csv_line([address, record.site else "", record.region else ""])
}

pub const diff_header = "prefix,addresses,old_site,old_region,new_site,new_region\n"

pub fn diff_line(change: Change) -> Text {
  csv_line([
    "{change.block}",
    change.block.address_count().decimal(),
    change.was.site else "",
    change.was.region else "",
    change.now.site else "",
    change.now.region else "",
  ])
}

pub fn diff_summary(found: [Change]) -> Text {
  counts = Family.all.map(family => "{changes.address_count(found, family)} {family.title}")
  "{found.size.with_noun("block", "blocks")} changed: {counts.join(" and ")} addresses"
}

fn csv_line(cells: [Text]) -> Text {
  var line = ""
  csv.add_exact_row(edit line, cells, ',', line_ending: :lf)
  line
}

expect lookup_line("::1", Record {}) == "::1,,\n"
expect lookup_line("::1", Record { site: `"a"`, region: "b, c" }) == `::1,"""a""","b, c"` + "\n"
