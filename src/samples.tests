// Builds maps and reads text for the tests of several modules.
import ./blocks { Address, Block }
import ./compiler { Row }
import ./maps { Name, PrefixMap, Record }
import ./model { Entry, World }
import ./spreading { Demand, Requests }

pub fn row(list: Size, prefix: Str, site: Str, region: Str) -> Row {
  record = Record { site: Name.of(site), region: Name.of(region) }
  Row { list, block: block(prefix), record: Frozen.of(record) }
}

pub fn demand(prefix: Str, requests: Requests) -> Demand {
  Demand { block: block(prefix), requests }
}

fn block(prefix: Str) -> Block {
  blocks.parse_block(prefix) catch _ { panic("the test's prefix is valid") }
}

pub fn address(text: Str) -> Address {
  blocks.parse_address(text) else panic("the test's address is valid")
}

pub fn map_of(entries: [Entry], world: World) -> PrefixMap {
  compiler.compile(model.without_repeats(entries).map(entry => {
    row(entry.list, entry.prefix(world), entry.site.text, entry.region.text)
  }))
}

// Writes a record as the model does.
pub fn text_of(record: Record) -> Text { "{record.site else ""},{record.region else ""}" }

// What a reader says of these bytes.
pub fn refusal<T, E: Shown>(parse: fn([u8]) -> T fails E, bytes: [u8]) -> Text {
  _ = parse(bytes) catch e { return "{e}" }
  "accepted"
}
