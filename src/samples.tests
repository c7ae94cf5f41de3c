// Builds maps for the tests of several modules.
import ./blocks { Address }
import ./compiler { Row }
import ./maps { Name, PrefixMap, Record }
import ./model { Entry, World }

pub fn row(list: Size, prefix: Str, site: Str, region: Str) -> Row {
  block = blocks.parse_block(prefix) catch _ { panic("the test's prefix is valid") }
  Row { list, block, record: Frozen.of(Record { site: Name.of(site), region: Name.of(region) }) }
}

pub fn address(text: Str) -> Address {
  blocks.parse_address(text) else panic("the test's address is valid")
}

pub fn map_of(entries: [Entry], world: World) -> PrefixMap {
  compiler.compile(model.without_repeats(entries).map(entry => {
    row(entry.list, entry.prefix(world), entry.site.text, entry.region.text)
  }))
}

// Writes a record as the model does.
pub fn text_of(record: Record) -> Text { "{record.site else ""},{record.region else ""}" }
