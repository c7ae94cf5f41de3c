// FORMAT.md, for claims. It shares nothing with the writer or the reader, so that it can show up a
// slip that both of them make.
import crc
import cursor/bits
import ./blocks { Address }
import ./maps { Name, Node, Pointer, PrefixMap, Record, leaf_of }

// Whether these are the bytes that FORMAT.md gives for the map.
pub spec fn is_file_of(file: [u8], map: PrefixMap) -> Bool {
  file.size >= 28
    and file[..6] == "PFXMAP"
    and file[6] == 1
    and is_contents_of(file[7..file.size - 4], map)
    and big_endian(file[file.size - 4..]) == crc.crc32_of(0, file[..file.size - 4])
}

// The part from W to the last record.
pub spec fn is_contents_of(contents: [u8], map: PrefixMap) -> Bool {
  if contents.size < 17 { return false }
  width = Int(contents[0])
  pointers_end = 17 + ((2 * map.nodes.size + 2) * width + 7) / 8
  is_narrowest(width, map.records.size + map.nodes.size - 1)
    and big_endian(contents[1..9]) == map.records.size
    and big_endian(contents[9..17]) == map.nodes.size
    and pointers_end <= contents.size
    and are_pointers_of(contents[17..pointers_end], width, map)
    and contents[pointers_end..] == map.records.flat_map(record_bytes)
}

// The fewest bits, and at least one, that can hold the largest pointer.
pub spec fn is_narrowest(width: Int, largest: Int) -> Bool {
  1 <= width <= 64 and largest < 1 << width and (width == 1 or largest >= 1 << (width - 1))
}

pub spec fn are_pointers_of(packed: [u8], width: Int, map: PrefixMap) -> Bool {
  end = (2 * map.nodes.size + 2) * width
  is_number_of(pointer_at(packed, width, 0), map.ipv4, map.records.size)
    and is_number_of(pointer_at(packed, width, 1), map.ipv6, map.records.size)
    and (every index, node in map.nodes {
      is_node_at(packed, width, index, node, map.records.size)
    })
    and bits.number_at(packed, end, 8 * packed.size - end) == 0
}

pub spec fn is_node_at(
  packed: [u8],
  width: Int,
  index: Int,
  node: Node,
  record_count: Int,
) -> Bool {
  is_number_of(pointer_at(packed, width, 2 + 2 * index), node.zero, record_count)
    and is_number_of(pointer_at(packed, width, 3 + 2 * index), node.one, record_count)
}

pub spec fn pointer_at(packed: [u8], width: Int, place: Int) -> Int {
  bits.number_at(packed, place * width, width)
}

// A pointer P below R is record P, and any other is node P - R.
pub spec fn is_number_of(number: Int, pointer: Pointer, record_count: Int) -> Bool {
  if number < record_count {
    pointer is :record(index) and index == number
  } else {
    pointer is :node(index) and index == number - record_count
  }
}

pub spec fn name_bytes(name: Name?) -> [u8] {
  if name is some(text) { text.bytes + [0] } else { [0] }
}

pub spec fn record_bytes(record: Record) -> [u8] {
  name_bytes(record.site) + name_bytes(record.region)
}

// Where a server ends up if it follows the address's bits from the pointer at `place`.
spec fn follow(
  packed: [u8],
  width: Int,
  records: Int,
  place: Int,
  depth: Int,
  address: Address,
) -> Int {
  decreases 128 - depth

  number = pointer_at(packed, width, place)
  if number < records or not 0 <= depth < 128 { return number }
  next = 2 + 2 * (number - records) + Int(address.bit(depth))
  follow(packed, width, records, next, depth + 1, address)
}

// A server that looks an address up as FORMAT.md says gets the record that the map assigns it.
pub proof fn servers_agree(packed: [u8], width: Int, map: PrefixMap, address: Address) {
  require are_pointers_of(packed, width, map), map.is_complete()

  spec root = if address.family == :ipv4 { 0 } else { 1 }
  claim map.records.get(follow(packed, width, map.records.size, root, 0, address)) is some(record)
    and map.assignment(address) == record

  follows_tree(packed, width, map, map.root(address.family), root, 0, address)
}

proof fn follows_tree(
  packed: [u8],
  width: Int,
  map: PrefixMap,
  pointer: Pointer,
  place: Int,
  depth: Int,
  address: Address,
) {
  decreases 128 - depth
  require are_pointers_of(packed, width, map)
  require is_number_of(pointer_at(packed, width, place), pointer, map.records.size)
  claim if leaf_of(map.nodes, pointer, depth, address) is some(index) {
    follow(packed, width, map.records.size, place, depth, address) == index
  }

  if pointer is :node(index) and index < map.nodes.size and 0 <= depth < address.family.bits {
    bit = address.bit(depth)
    follows_tree(
      packed,
      width,
      map,
      map.nodes[index].child(bit),
      2 + 2 * index + Int(bit),
      depth + 1,
      address,
    )
  }
}
