// Writes what the lookup, diff and impact commands print.
import csv
import ./changes { Change }
import ./flows { Flow }
import ./impact { Problem, Site }
import ./maps { Record }

spec fn cell(text: Str) -> [u8] { csv.format_cell(text, false, ',') }

spec fn fields_text(record: Record) -> [u8] {
  cell(record.site else "") + "," + cell(record.region else "")
}

pub const lookup_header = "address,site,region\n"

// The address is repeated as it was typed, so that a script can match answers to its questions.
pub fn lookup_line(address: Str, record: Record) -> Text {
  claim result == cell(address) + "," + fields_text(record) + "\n"

  csv_line([address, record.site else "", record.region else ""])
}

pub const diff_header = "prefix,addresses,old_site,old_region,new_site,new_region\n"

pub spec fn change_text(change: Change) -> [u8] {
  block = cell("{change.block}") + "," + signed_decimal(change.block.true_count())
  block + "," + fields_text(change.was) + "," + fields_text(change.now) + "\n"
}

pub fn diff_line(change: Change) -> Text {
  claim result == change_text(change)

  csv_line([
    "{change.block}",
    change.block.address_count().decimal(),
    change.was.site else "",
    change.was.region else "",
    change.now.site else "",
    change.now.region else "",
  ])
}

pub spec fn totals_text(ipv4: Int, ipv6: Int) -> [u8] {
  signed_decimal(ipv4) + " IPv4 and " + signed_decimal(ipv6) + " IPv6 addresses"
}

pub fn diff_summary(found: [Change]) -> Text {
  claim result
    == found.size.with_noun("block", "blocks")
      + " changed: "
      + totals_text(changes.listed_count(found, :ipv4), changes.listed_count(found, :ipv6))

  ipv4 = changes.address_count(found, :ipv4).decimal()
  ipv6 = changes.address_count(found, :ipv6).decimal()
  "{found.size.with_noun("block", "blocks")} changed: {ipv4} IPv4 and {ipv6} IPv6 addresses"
}

pub const sites_header = "site,before,gained,lost,after,problem\n"

pub spec fn site_text(site: Site, problem: Problem?) -> [u8] {
  moved = signed_decimal(site.gained) + "," + signed_decimal(site.lost)
  numbers = signed_decimal(site.before) + "," + moved + "," + signed_decimal(site.after)
  cell(site.name) + "," + numbers + "," + cell(word_for(problem)) + "\n"
}

pub fn site_line(site: Site, problem: Problem?) -> Text {
  claim result == site_text(site, problem)

  csv_line([
    site.name,
    "{site.before}",
    "{site.gained}",
    "{site.lost}",
    "{site.after}",
    word_for(problem),
  ])
}

table word_for(problem: Problem?) -> Str {
  none            => ""
  some(:stranded) => "stranded"
  some(:over(_))  => "over"
  some(:unknown)  => "unknown"
}

pub const moves_header = "old_site,new_site,requests\n"

pub spec fn move_text(move: Flow) -> [u8] {
  cell(move.route.was) + "," + cell(move.route.now) + "," + signed_decimal(move.requests) + "\n"
}

pub fn move_line(move: Flow) -> Text {
  claim result == move_text(move)

  csv_line([move.route.was, move.route.now, "{move.requests}"])
}

pub spec fn moved_text(moved: Int, all: Int) -> [u8] {
  signed_decimal(moved) + " of " + signed_decimal(all) + " requests move"
}

pub fn impact_summary(sites: [Site]) -> Text {
  claim result == moved_text(sites.sum(site => site.lost), sites.sum(site => site.before))

  "{sites.sum(site => site.lost)} of {sites.sum(site => site.before)} requests move"
}

pub fn problem_message(site: Site, problem: Problem) -> Text {
  match problem {
    :stranded => "stranded: {site.gained} would be left with no site"
    :over(capacity) => "over: {site.name} would get {site.after}, but its capacity is {capacity}"
    :unknown => "unknown: {site.name} would get {site.after}, but isn't in the capacity file"
  }
}

fn csv_line(cells: [Text]) -> Text {
  var line = ""
  csv.add_exact_row(edit line, cells, ',', line_ending: :lf)
  line
}

expect lookup_line("::1", Record {}) == "::1,,\n"
expect lookup_line("::1", Record { site: `"a"`, region: "b, c" }) == `::1,"""a""","b, c"` + "\n"
