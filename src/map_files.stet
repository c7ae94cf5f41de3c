// Converts between a map and the bytes of its file, which FORMAT.md describes.
import crc
import cursor
import cursor/bits
import ./layout
import ./maps { Name, Node, Pointer, PrefixMap, Record }
import ./shapes

pub const magic = "PFXMAP"
const version = 1
const header_size = 24
const checksum_size = 4

// A pointer can be any record or node, and neither count is above 2^56.
pub type Width = Int where 1 <= it <= 57

pub type Damage =
  | not_a_map
  | unknown_version(u8)
  | bad_checksum
  | wrong_size
  | wrong_width(found: u8, narrowest: Width)
  | bad_padding
  | bad_name
  | bad_shape(shapes.Flaw)

pub Damage is Shown {
  fn text(self) -> Text {
    match self {
      :not_a_map => "it isn't a prefix map"
      :unknown_version(found) => "it has format version {found}, and only {version} is known"
      :bad_checksum => "its checksum is wrong, so it's damaged or incomplete"
      :wrong_size => "its size doesn't match the counts in its header"
      :wrong_width(found, narrowest) =>
        "its pointers have {found} bits, and should have {narrowest}"
      :bad_padding => "the bits after its last pointer aren't zero"
      :bad_name => "a record has a name that isn't printable UTF-8"
      :bad_shape(flaw) => "{flaw}"
    }
  }
}

pub fn pointer_width(record_count: Size, node_count: Size) -> Width {
  // Every record and node has a pointer that fits, and one bit fewer wouldn't be enough.
  claim record_count + node_count <= 1 << result
  claim result == 1 or record_count + node_count > 1 << (result - 1)

  targets = record_count + node_count
  if targets <= 2 { 1 } else { (targets - 1).bit_width() }
}

// Reads the bytes back before it returns them, so that a bug can't ship a wrong file.
pub fn encode_checked(map: PrefixMap) -> List<u8> {
  claim decode(result) == map
  claim layout.is_file_of(result, map)

  file = encode(map)
  read_back = decode(file) catch damage { panic("a compiled map's file is invalid: {damage}") }
  if read_back != map { panic("a compiled map's file reads back as another map") }
  file
}

fn encode(map: PrefixMap) -> List<u8> {
  claim layout.is_narrowest(result[7], map.records.size + map.nodes.size - 1)

  width = pointer_width(map.records.size, map.nodes.size)
  var file = copy magic.bytes
  file.extend([version, u8(width)])
  file.put_be64(u64(map.records.size))
  file.put_be64(u64(map.nodes.size))
  file.extend(pack_pointers(map, width))
  for record in map.records {
    file.extend("{record.site else ""}\u{0}{record.region else ""}\u{0}")
  }

  file.put_be32(crc.crc32(0, file))
  file
}

fn pack_pointers(map: PrefixMap, width: Width) -> List<u8> {
  var writer = bits.Writer.new()
  put_pointer(edit writer, map.ipv4, map.records.size, width)
  put_pointer(edit writer, map.ipv6, map.records.size, width)
  for node in map.nodes {
    put_pointer(edit writer, node.zero, map.records.size, width)
    put_pointer(edit writer, node.one, map.records.size, width)
  }

  writer.finish()
}

fn put_pointer(edit writer: bits.Writer, pointer: Pointer, record_count: Size, width: Width) {
  number = match pointer {
    :record(index) => index
    :node(index) => record_count + index
  }

  // The writer takes at most 32 bits at a time.
  if width > 32 { writer.put(number >> 32, width - 32) }
  writer.put(number, min(width, 32))
}

// Accepts only a file that `encode` could have written for a compiled map.
pub fn decode(file: [u8]) -> PrefixMap fails Damage {
  // The only recursion is the walk of a tree, which stops at 128 levels.
  claim never panics except ["deep recursion"]
  claim terminates
  claim if succeeds { result.is_complete() and result.is_compact() }
  claim if succeeds { layout.is_file_of(file, result) }

  if not file.starts_with(magic) { fail :not_a_map }
  if file.size < header_size + checksum_size { fail :bad_checksum }
  if file[magic.size] != version { fail :unknown_version(file[magic.size]) }
  end = file.size - checksum_size
  if crc.crc32(0, file[..end]) != file.load_be32(end) { fail :bad_checksum }

  map = read_contents(file[magic.size + 1..end]) catch cursor.Error(_) { fail Damage.wrong_size }
  shapes.check(map) catch flaw { fail :bad_shape(flaw) }
  map
}

// The lists only grow as bytes are read, so a false count can't reserve memory.
fn read_contents(contents: [u8]) -> PrefixMap {
  claim if succeeds { layout.is_contents_of(contents, result) }

  var input = cursor.new(contents)
  stored_width = input.u8()
  record_count = Size.of(input.be64()) else fail Damage.wrong_size
  node_count = Size.of(input.be64()) else fail Damage.wrong_size
  width = pointer_width(record_count, node_count)
  if stored_width != width { fail Damage.wrong_width(stored_width, width) }

  pointers_size = ((2 * node_count + 2) * width).ceil_div(8)
  packed = input.bytes(pointers_size)
  var pointers = bits.reader(packed)
  ipv4 = read_pointer(edit pointers, record_count, width)
  ipv6 = read_pointer(edit pointers, record_count, width)
  var nodes = List<Node>()
  for done in 0..node_count {
    invariant nodes.size == done and pointers.position == (2 + 2 * done) * width
    invariant every index, node in nodes {
      layout.is_node_at(packed, width, index, node, record_count)
    }

    zero = read_pointer(edit pointers, record_count, width)
    one = read_pointer(edit pointers, record_count, width)
    nodes.push(Node { zero, one })
  }

  if pointers.unsigned(pointers.remaining()) != 0 { fail Damage.bad_padding }

  PrefixMap { records: read_records(input.rest, record_count), nodes, ipv4, ipv6 }
}

fn read_records(bytes: [u8], count: Size) -> List<Record> {
  claim if succeeds {
    result.size == count and bytes == result.flat_map(layout.record_bytes)
  }

  var input = cursor.new(bytes), records = List<Record>()
  for done in 0..count {
    invariant records.size == done and bytes == records.flat_map(layout.record_bytes) + input.rest

    site = read_name(edit input)
    region = read_name(edit input)
    records.push(Record { site, region })
  }

  if not input.is_at_end() { fail Damage.wrong_size }
  records
}

fn read_pointer(edit pointers: bits.Reader, record_count: Size, width: Width) -> Pointer {
  number = pointers.unsigned(width)
  if number < record_count { return :record(number) }
  :node(Size.of(number - record_count) else fail Damage.bad_shape(:dangling_pointer))
}

fn read_name(edit input: cursor.Cursor) -> Name? {
  claim if succeeds { old input.rest == layout.name_bytes(result) + input.rest }

  text = input.bytes_until(0).utf8() else fail Damage.bad_name
  if text.is_empty() { return none }
  name = Name.of(text) else fail Damage.bad_name
  name
}
