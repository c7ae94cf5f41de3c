import ./changes
import ./compiler
import ./model { Entry, World }
import ./samples { row }

fn sample() -> PrefixMap {
  compiler.compile([row(0, "128.0.0.0/2", "fra", "eu"), row(0, "192.0.0.0/2", "ams", "")])
}

// Changes a file and then mends its checksum, as a faulty or hostile writer would.
fn resealed(file: [u8], change: fn(edit List<u8>)) -> List<u8> {
  var changed = copy file[..file.size - checksum_size]
  change(edit changed)
  changed.put_be32(crc.crc32(0, changed))
  changed
}

test "the format, worked by hand" {
  // There are 3 records and 2 nodes. The roots are 4 and 0, and the nodes are (1, 2) and (0, 3).
  var file = copy "PFXMAP".bytes
  file.extend([1, 3, 0, 0, 0, 0, 0, 0, 0, 3, 0, 0, 0, 0, 0, 0, 0, 2])
  file.extend([0b100_000_00, 0b1_010_000_0, 0b11_000000])
  file.extend("\u{0}\u{0}fra\u{0}eu\u{0}ams\u{0}\u{0}")
  file.put_be32(0xe9f1ced3)
  expect encode(sample()) == file
  expect decode(file) == sample()
}

test "decoding undoes encoding" (entries: List<Entry>, world: World) {
  map = samples.map_of(entries, world)
  expect decode(encode(map)) == map
}

test "pointers widen just when they have to" {
  // One row of length n makes n nodes and 2 records.
  (length, width) =
    each((1, 2), (2, 2), (3, 3), (6, 3), (7, 4), (62, 6), (63, 7), (126, 7), (127, 8))
  map = compiler.compile([row(0, "::/{length}", "fra", "eu")])
  expect encode(map)[7] == width
  expect decode(encode(map)) == map
}

test "the largest pointer of every width reads back" {
  width = each(1..=56)
  pointer = Pointer.node((1 << width) - 2)
  var writer = bits.Writer.new()
  put_pointer(edit writer, pointer, 1, width)
  packed = writer.finish()
  var reader = bits.reader(packed)
  expect read_pointer(edit reader, 1, width) == pointer
}

test "a file with any bit flipped, or cut anywhere, is refused" {
  file = encode(sample())
  for at in 0..file.size {
    expect decode(file[..at]) fails _
    for bit in 0..8 {
      var damaged = copy file
      damaged[at] ^= u8(1) << bit
      expect decode(damaged) fails _
    }
  }
}

test "a right checksum doesn't excuse a wrong file" {
  file = encode(sample())
  expect decode(resealed(file, (edit bytes) => bytes[6] = 2)) fails :unknown_version(2)
  expect decode(resealed(file, (edit bytes) => bytes[7] = 4)) fails :wrong_width(4, 3)
  expect decode(resealed(file, (edit bytes) => bytes[16] = 0xff)) fails :wrong_size
  expect decode(resealed(file, (edit bytes) => bytes.push(0))) fails :wrong_size
  expect decode(resealed(file, (edit bytes) => bytes[26] |= 1)) fails :bad_padding
  expect decode(resealed(file, (edit bytes) => bytes[29] = each(0x1b, 0xff))) fails :bad_name
  expect decode(resealed(file, (edit bytes) => bytes[24] |= 0b111_00000)) fails :bad_shape(
    :dangling_pointer
  )
}

test "huge counts are refused before anything is allocated" {
  (records, nodes) = each((1 << 56, 1 << 56), (1 << 56, 0), (1, 1 << 40))
  forged = resealed(encode(sample()), (edit bytes) => {
    bytes[7] = u8(pointer_width(records, nodes))
    bytes.store_be64(8, u64(records))
    bytes.store_be64(16, u64(nodes))
  })

  expect decode(forged) fails _
}

test "a forged file is refused, or is the one encoding of a whole map" (
  entries: List<Entry>,
  world: World,
  position: u16,
  byte: u8,
) {
  forged = resealed(encode(samples.map_of(entries, world)), (edit bytes) => {
    bytes[Int(position) % bytes.size] = byte
  })

  map = decode(forged) catch _ { return }
  expect encode(map) == forged
  expect changes.compare(map, map).is_empty()
  expect changes.compare(map, sample()).size == changes.compare(sample(), map).size
  for spot in 0..model.world_size { _ = map.lookup(samples.address(world.address(spot))) }
}
