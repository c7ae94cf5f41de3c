import ./compiler { Row, compile }
import ./model { Entry, World }
import ./samples { map_of, row, text_of }

fn listed(earlier: [Row], later: [Row]) -> List<Text> {
  (first, second) = (compile(earlier), compile(later))
  compare(first, second).map(change => "{change.block} {text_of(change.was)} {text_of(change.now)}")
}

test "the same assignments, said another way, are no change" {
  halves = [row(0, "10.0.0.0/9", "fra", ""), row(0, "10.128.0.0/9", "fra", "")]
  expect listed([row(0, "10.0.0.0/8", "fra", "")], halves) == []
}

test "a record's place in the pool doesn't matter" {
  kept = row(0, "10.0.0.0/8", "fra", "eu")
  expect listed([kept], [row(0, "9.0.0.0/8", "ams", "eu"), kept]) == ["9.0.0.0/8 , ams,eu"]
  expect listed([kept], [row(0, "10.0.0.0/8", "fra", "us")]) == ["10.0.0.0/8 fra,eu fra,us"]
}

test "a block that moves around a part that stays is listed without that part" {
  coarse = [row(0, "10.0.0.0/8", "fra", "")]
  fine = [row(0, "10.0.0.0/8", "ams", ""), row(0, "10.64.0.0/10", "fra", "")]
  expect listed(coarse, fine) == ["10.0.0.0/10 fra, ams,", "10.128.0.0/9 fra, ams,"]
  expect listed(fine, coarse) == ["10.0.0.0/10 ams, fra,", "10.128.0.0/9 ams, fra,"]
}

test "IPv4 comes first, and its IPv6 spelling isn't listed again" {
  expect listed([], [row(0, "::/0", "fra", ""), row(0, "0.0.0.0/0", "fra", "")])
    == ["0.0.0.0/0 , fra,", "::/0 , fra,"]
  expect listed([row(0, "::fffe:0:0/95", "fra", "")], [row(0, "::fffe:0:0/96", "fra", "")]) == []
}

test "what a tree holds for the IPv6 spellings of IPv4 doesn't split a block" {
  plain: List<Row> = [row(0, "::/0", "fra", "")]

  // This gives ams to nothing but ::ffff:0:0/96, so it assigns just what `plain` does.
  roundabout = plain + [row(0, "::fffe:0:0/95", "ams", ""), row(0, "::fffe:0:0/96", "fra", "")]
  expect listed(plain, roundabout) == []
  expect listed(roundabout, [row(0, "::/0", "lhr", "")]) == ["::/0 fra, lhr,"]
  expect listed([], roundabout) == ["::/0 , fra,"]
  expect listed([], [row(0, each("::fffe:0:0/95", "::fffe:0:0/96"), "fra", "")])
    == ["::fffe:0:0/95 , fra,"]
}

test "the changes are the model's" (earlier: List<Entry>, later: List<Entry>, world: World) {
  (first, second) = (map_of(earlier, world), map_of(later, world))
  found = compare(first, second).map(change => {
    ("{change.block}", "{text_of(change.was)},{text_of(change.now)}")
  })

  expected = model.changes(model.without_repeats(earlier), model.without_repeats(later), world)
  expect found == expected.map(((prefix, _, move)) => (prefix, move))
}
