// Finds the blocks whose assignments differ between two editions of a map.
import big { Nat }
import ./blocks { Address, Block, Family }
import ./maps { Pointer, PrefixMap, Record, leaf_of }

pub data Change { block: Block, was: read Record, now: read Record }

// Returns the changes in order of address, with IPv4 first. Each block is as large as it can be,
// since both of the trees are merged.
pub fn compare(earlier: PrefixMap, later: PrefixMap) -> List<Change> {
  var changes = List<Change>()
  add_changes(edit changes, Family.ipv4.whole_block(), earlier, earlier.ipv4, later, later.ipv4)
  add_changes(edit changes, Family.ipv6.whole_block(), earlier, earlier.ipv6, later, later.ipv6)
  changes
}

// Walks both trees together. Where one has reached a record, it waits there for the other.
fn add_changes(
  edit changes: List<Change>,
  block: Block,
  earlier: PrefixMap,
  in_earlier: Pointer,
  later: PrefixMap,
  in_later: Pointer,
) {
  from earlier, later

  // These addresses were compared in the IPv4 tree.
  if block == blocks.ipv4_mapped { return }

  if in_earlier is :record(was) and in_later is :record(now) {
    if earlier.records[was] != later.records[now] {
      changes.push(Change { block, was: earlier.records[was], now: later.records[now] })
    }

    return
  }

  for bit in [false, true] {
    add_changes(
      edit changes,
      block.half(bit),
      earlier,
      earlier.step(in_earlier, bit),
      later,
      later.step(in_later, bit),
    )
  }
}

pub fn address_count(changes: [Change], family: Family) -> Nat {
  var total = Nat.zero()
  for change in changes {
    if change.block.start.family == family { total = total.add(change.block.address_count()) }
  }

  total
}
