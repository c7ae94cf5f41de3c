// Finds the blocks whose assignments differ between two editions of a map.
import big { Nat }
import ./blocks { Address, Block, Family, ipv4_mapped }
import ./maps { PrefixMap, Record, leaf_of }
import ./walks { Place, top }

pub data Change { block: Block, was: read Record, now: read Record }

pub spec fn times_listed(changes: [Change], address: Address) -> Int {
  changes.count(change => change.block.contains(address))
}

pub spec fn has_moved(earlier: PrefixMap, later: PrefixMap, address: Address) -> Bool {
  earlier.assignment(address) != later.assignment(address)
}

// Goes through the block's addresses one at a time, and counts those that have moved.
pub spec fn moved_count(earlier: PrefixMap, later: PrefixMap, block: Block) -> Int {
  block.addresses().count(address => not address.is_mapped() and has_moved(earlier, later, address))
}

pub spec fn listed_count(changes: [Change], family: Family) -> Int {
  changes.sum(change => if change.block.start.family == family {
    change.block.true_count()
  } else {
    0
  })
}

pub spec fn has_anyone_moved(earlier: PrefixMap, later: PrefixMap) -> Bool {
  any address: Address {
    not address.is_mapped() and has_moved(earlier, later, address)
  }
}

pub spec fn Change.is_true_of(self, earlier: PrefixMap, later: PrefixMap) -> Bool {
  @block.is_standard() and @was != @now and every address: Address {
    if @block.contains(address) and not address.is_mapped() {
      earlier.assignment(address) == @was and later.assignment(address) == @now
    }
  }
}

// Returns the changes in order of address, with IPv4 first. Each block is as large as it can be.
pub fn compare(earlier: PrefixMap, later: PrefixMap) -> List<Change> {
  // The recursion stops at 128 levels.
  proved require earlier.is_complete(), later.is_complete()
  claim never panics except ["deep recursion"]
  claim terminates

  // A changed address is in exactly one block, and any other address is in none. This leaves out
  // only the IPv6 spellings of IPv4 addresses, which nothing looks up.
  claim every address: Address {
    if not address.is_mapped() {
      times_listed(result, address) == if has_moved(earlier, later, address) { 1 } else { 0 }
    }
  }

  // Each block is written in its standard form, and shows the two different records that all of its
  // addresses had and have.
  claim every change in result { change.is_true_of(earlier, later) }

  // Each family's blocks add up to the number of its addresses that changed.
  claim every family: Family {
    listed_count(result, family) == moved_count(earlier, later, family.whole_block())
  }

  var changes = List<Change>()
  add_changes(edit changes, Family.ipv4.whole_block(), top(earlier, :ipv4), top(later, :ipv4))
  add_changes(edit changes, Family.ipv6.whole_block(), top(earlier, :ipv6), top(later, :ipv6))
  changes
}

// Whether each address in the block reaches a record from this place.
spec fn is_sound(place: Place, block: Block) -> Bool {
  every address: Address {
    if block.contains(address) {
      leaf_of(place.map.nodes, place.pointer, block.length, address) is some(index)
        and 0 <= index < place.map.records.size
    }
  }
}

// Returns the index of the record that the whole block has, if it has just one. Trees are merged,
// so a node has more, unless the second is only for `ipv4_mapped`, where nothing is looked up.
fn sole_record(place: Place, block: Block) -> Size? {
  decreases 128 - block.length
  proved require is_sound(place, block), not ipv4_mapped.covers(block)
  claim never panics except ["deep recursion"]
  claim if result is some(index) { index < place.map.records.size }
  claim if result is none {
    place.pointer is :node(index)
      and index < place.map.nodes.size
      and block.length < block.start.family.bits
  }

  claim every address: Address {
    if result is some(index) and block.contains(address) and not address.is_mapped() {
      leaf_of(place.map.nodes, place.pointer, block.length, address) == index
    }
  }

  proof blocks.ipv4_mapped_is_right()
  if place.pointer is :record(index) { return index }
  if not block.covers(ipv4_mapped) { return none }
  inward = ipv4_mapped.start.bit(block.length)
  :record(outer) = place.step(not inward).pointer else return none
  prove block.half(not inward).contains(block.half(not inward).start)
  prove leaf_of(place.map.nodes, place.pointer, block.length, block.half(not inward).start) == outer
  inner = block.half(inward)
  if ipv4_mapped.covers(inner) or sole_record(place.step(inward), inner) == outer {
    outer
  } else {
    none
  }
}

// Walks both trees together, and adds the changes inside one block.
fn add_changes(edit changes: List<Change>, block: Block, earlier: Place, later: Place) {
  from earlier, later
  decreases 128 - block.length
  proved require earlier.map.is_complete(), later.map.is_complete()
  proved require earlier.decides(block), later.decides(block), block.has_no_host_bits()
  claim every address: Address {
    if not address.is_mapped() {
      is_added = block.contains(address) and has_moved(earlier.map, later.map, address)
      times_listed(changes, address) == times_listed(old changes, address) + Int(is_added)
    }
  }

  claim if every change in old changes { change.is_true_of(earlier.map, later.map) } {
    every change in changes { change.is_true_of(earlier.map, later.map) }
  }

  claim every family: Family {
    added = if family == block.start.family {
      moved_count(earlier.map, later.map, block)
    } else {
      0
    }

    listed_count(changes, family) == listed_count(old changes, family) + added
  }

  // These addresses were compared in the IPv4 tree.
  proof blocks.ipv4_mapped_is_right()
  if ipv4_mapped.covers(block) { return }
  proof blocks.mapped_start_is_covered(block)
  prove is_sound(earlier, block) and is_sound(later, block)

  if sole_record(earlier, block) is some(was) and sole_record(later, block) is some(now) {
    change = Change { block, was: earlier.map.records[was], now: later.map.records[now] }
    prove moved_count(earlier.map, later.map, block)
      == if change.was != change.now { block.true_count() } else { 0 }

    // This step keeps the search short.
    prove if change.was != change.now { change.is_true_of(earlier.map, later.map) }
    if change.was != change.now { changes.push(change) }
    return
  }

  (zero, one) = (block.half(false), block.half(true))
  prove block.addresses() == zero.addresses() + one.addresses()
  add_changes(edit changes, zero, earlier.step(false), later.step(false))
  add_changes(edit changes, one, earlier.step(true), later.step(true))
}

pub fn address_count(changes: [Change], family: Family) -> Nat {
  claim result.value() == listed_count(changes, family)

  var total = Nat.zero()
  for change in changes {
    if change.block.start.family == family { total = total.add(change.block.address_count()) }
  }

  total
}
