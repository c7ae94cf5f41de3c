// Walks down a map's tree, a bit at a time.
import ./blocks { Address, Block, Family }
import ./maps { Pointer, PrefixMap, leaf_of }

// How far a walk has come in one map.
pub data Place { map: read PrefixMap, pointer: Pointer }

pub fn top(map: PrefixMap, family: Family) -> Place { Place { map, pointer: map.root(family) } }

// A record stands for both halves of its block, so a walk that reaches one stays there.
pub fn Place.step(self, bit: Bool) -> Place {
  match @pointer {
    :record(_) => self
    :node(index) => Place { map: @map, pointer: @map.nodes[index].child(bit) }
  }
}

pub spec fn Place.decides(self, block: Block) -> Bool {
  every address: Address {
    if block.contains(address) {
      leaf_of(@map.nodes, @pointer, block.length, address)
        == leaf_of(@map.nodes, @map.root(address.family), 0, address)
    }
  }
}

pub fn place_of(map: PrefixMap, block: Block) -> Place {
  claim result.map == map and result.decides(block)

  var place = top(map, block.start.family)
  for position in 0..block.length {
    invariant place.map == map and place.decides(Block { ..block, length: position })

    place = place.step(block.start.bit(position))
  }

  place
}
