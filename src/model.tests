// A slow and obvious version of the spec, over a world of 16 spots. It shares no code with the
// program, and speaks to it only in text.

pub const world_size = 16
pub type Spot = Int where 0 <= it < world_size

// Where the 16 spots are, with the length of the prefix that they share and the addresses in each.
pub table World | length: Int | spot_size: i128 {
  ipv4_top      | 0           | 1 << 28
  ipv4_bottom   | 28          | 1
  ipv6_middle   | 62          | 1 << 62
  ipv6_bottom   | 124         | 1
}

// Returns the first address in a spot, in its standard spelling (RFC 5952).
pub fn World.address(self, spot: Spot) -> Text {
  match self {
    :ipv4_top => "{spot * 16}.0.0.0"
    :ipv4_bottom => "255.255.255.{240 + spot}"
    :ipv6_middle | :ipv6_bottom if spot == 0 => "2001:db8::"
    :ipv6_middle if spot % 4 == 0 => "2001:db8:0:{spot / 4}::"
    :ipv6_middle => "2001:db8:0:{spot / 4}:{(spot % 4 * 0x4000).hex(1)}::"
    :ipv6_bottom => "2001:db8::{spot.hex(1)}"
  }
}

// Only two names, so that neighbors often agree.
pub table Cell | text: Str {
  blank        | ""
  a            | "a"
  b            | "b"
}

pub type ListNumber = Int where 0 <= it < 3
pub type Depth = Int where 0 <= it <= 4

// A row for the block that holds `spot` and is `depth` levels below the whole world.
pub data Entry { list: ListNumber, spot: Spot, depth: Depth, site: Cell, region: Cell }

fn Entry.size(self) -> Int { world_size >> @depth }
fn Entry.covers(self, spot: Spot) -> Bool { spot / @size() == @spot / @size() }

pub fn Entry.prefix(self, world: World) -> Text {
  "{world.address(@spot / @size() * @size())}/{world.length + @depth}"
}

// Keeps the first row for each prefix of each list, since a list may not contradict itself.
pub fn without_repeats(entries: [Entry]) -> List<Entry> {
  var kept = List<Entry>()
  for entry in entries {
    is_repeat = kept.any(other => {
      other.list == entry.list and other.depth == entry.depth and other.covers(entry.spot)
    })

    if not is_repeat { kept.push(entry) }
  }

  kept
}

fn decide(entries: [Entry], spot: Spot, cell_of: fn(Entry) -> Cell) -> Cell {
  for list in 0..3 {
    for depth in reverse 0..5 {
      for entry in entries {
        matches = entry.list == list and entry.depth == depth and entry.covers(spot)
        if matches and cell_of(entry) != :blank { return cell_of(entry) }
      }
    }
  }

  :blank
}

// Returns a spot's site and region, with a comma between them.
pub fn assignment(entries: [Entry], spot: Spot) -> Text {
  site = decide(entries, spot, entry => entry.site)
  region = decide(entries, spot, entry => entry.region)
  "{site.text},{region.text}"
}

// Returns each largest block whose spots all go from one assignment to one other, in order, with
// its number of spots and those two assignments.
pub fn changes(earlier: [Entry], later: [Entry], world: World) -> List<(Text, Int, Text)> {
  moves = List.filled_by(world_size, spot => (assignment(earlier, spot), assignment(later, spot)))
  var found = List<(Text, Int, Text)>(), spot = 0
  while spot < world_size {
    var depth = 0, size = world_size
    while spot % size != 0 or moves[spot..spot + size].any(move => move != moves[spot]) {
      depth += 1
      size /= 2
    }

    (was, now) = moves[spot]
    if was != now {
      found.push(("{world.address(spot)}/{world.length + depth}", size, "{was},{now}"))
    }

    spot += size
  }

  found
}
