import ./model { Entry, World, world_size }
import ./samples { address, map_of, row, text_of }

fn answer(map: PrefixMap, text: Str) -> Text { text_of(map.lookup(address(text))) }

test "no rows assign nothing" {
  expect compile([])
    == PrefixMap { records: [Record {}], nodes: [], ipv4: :record(0), ipv6: :record(0) }
}

test "a higher list beats a longer prefix, one field at a time" {
  map = compile([row(1, "10.1.0.0/16", "ams", "eu"), row(0, "10.0.0.0/8", "fra", "")])
  expect answer(map, "10.1.0.1") == "fra,eu"
  expect answer(map, "10.2.0.1") == "fra,"
  expect answer(map, "11.0.0.0") == ","
}

test "a blank field falls back on a shorter prefix before a lower list" {
  map = compile([
    row(0, "10.1.0.0/16", "ams", ""),
    row(0, "10.0.0.0/8", "fra", "eu"),
    row(1, "10.1.0.0/24", "iad", "us"),
  ])
  expect answer(map, "10.1.0.1") == "ams,eu"
}

test "a default for one family doesn't cover the other" {
  expect answer(compile([row(0, "::/0", "fra", "eu")]), "0.0.0.1") == ","
  expect answer(compile([row(0, "0.0.0.0/0", "fra", "eu")]), "::1") == ","
}

test "neighbors merge only when both fields agree" {
  low = row(0, "0.0.0.0/1", "fra", "eu")
  expect compile([low, row(1, "128.0.0.0/1", "fra", "eu")]).nodes.is_empty()
  expect compile([low, row(0, "128.0.0.0/1", "fra", each("us", ""))]).nodes.size == 1
  expect compile([low, row(0, "128.0.0.0/1", "ams", "eu")]).nodes.size == 1
}

test "a row that's wholly overridden leaves nothing behind" {
  top = row(0, "10.0.0.0/8", "fra", "eu")
  expect compile([top, row(1, "10.1.2.3/32", "iad", "us")]) == compile([top])
}

test "every address gets what the model gives it" (entries: List<Entry>, world: World) {
  map = map_of(entries, world)
  for spot in 0..world_size {
    expect answer(map, world.address(spot))
      == model.assignment(model.without_repeats(entries), spot)
  }
}

test "a map depends only on what it assigns" (entries: List<Entry>, world: World) {
  map = map_of(entries, world)
  var one_by_one = List<Row>()
  for spot in reverse 0..world_size {
    record = map.lookup(address(world.address(spot)))
    prefix = "{world.address(spot)}/{world.length + 4}"
    one_by_one.push(row(0, prefix, record.site else "", record.region else ""))
  }

  expect compile(one_by_one) == map
}
