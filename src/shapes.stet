// Checks that a map from outside has the one shape that the compiler would have given it.
import ./blocks { Address, Family, Length }
import ./maps { Pointer, PrefixMap, Record, leaf_of }

pub type Flaw =
  | dangling_pointer
  | too_deep(Family)
  | misplaced_node(Size)
  | unmerged_node(Size)
  | unused_node(Size)
  | misplaced_record(Size)
  | repeated_record(Size)
  | unused_record(Size)

pub Flaw is Shown {
  fn text(self) -> Text {
    match self {
      :dangling_pointer => "a pointer leads past the last record or node"
      :too_deep(family) => "the {family.title} tree has more than {family.bits} levels"
      :misplaced_node(index) => "node {index} is out of order, or has two parents"
      :unmerged_node(index) => "node {index} has the same record on both sides"
      :unused_node(index) => "node {index} is never reached"
      :misplaced_record(index) => "record {index} is out of order"
      :repeated_record(index) => "record {index} is the same as an earlier one"
      :unused_record(index) => "record {index} is never used"
    }
  }
}

pub fn check(map: PrefixMap) fails Flaw {
  claim if succeeds { map.is_complete() and map.is_compact() }

  var seen = Seen {}
  seen.walk(map, map.ipv4, :ipv4, 0)
  seen.walk(map, map.ipv6, :ipv6, 0)
  if seen.nodes < map.nodes.size { fail :unused_node(seen.nodes) }
  if seen.records < map.records.size { fail :unused_record(seen.records) }

  var distinct = Set<Record>()
  for index, record in map.records {
    if distinct.has(record) { fail :repeated_record(index) }
    distinct.add(record)
  }
}

// How many nodes and records a walk has met, which is also the index that the next one must have.
type Seen { nodes: Size = 0, records: Size = 0 }

// A loop fails by its depth, and a shared node by its index, so a hostile map can't make this slow.
fn Seen.walk(edit self, map: PrefixMap, pointer: Pointer, family: Family, depth: Length)
    fails Flaw {
  decreases 128 - depth
  claim if succeeds {
    every address: Address {
      if address.family == family {
        leaf_of(map.nodes, pointer, depth, address) is some(index) and 0 <= index < map.records.size
      }
    }
  }

  claim if succeeds {
    every index in old @nodes..@nodes {
      map.nodes.get(index) is some(node) and not node.could_merge()
    }
  }

  match pointer {
    :record(index) => {
      if index >= map.records.size { fail :dangling_pointer }
      if index > @records { fail :misplaced_record(index) }
      if index == @records { @records = index + 1 }
    }
    :node(index) => {
      node = map.nodes.get(index) else fail :dangling_pointer
      if depth >= family.bits { fail :too_deep(family) }
      @walk(map, node.zero, family, depth + 1)
      @walk(map, node.one, family, depth + 1)
      if index != @nodes { fail :misplaced_node(index) }
      if node.could_merge() { fail :unmerged_node(index) }
      @nodes = index + 1
    }
  }
}
