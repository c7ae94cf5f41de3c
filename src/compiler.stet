// Combines the overlapping rows of several lists into one map.
import ./blocks { Address, Block, Family }
import ./maps { Field, Name, Node, Pointer, PrefixMap, Record, leaf_of }

// One row of a list. `list` counts from 0, which has the highest priority. The record is shared,
// since a row is copied at every level of the tree.
pub data Row { list: Size, block: Block, record: Frozen<Record> }

pub spec fn Row.gives(self, field: Field, address: Address) -> Bool {
  @block.contains(address) and @record.get(field) is not none
}

pub spec fn Row.beats(self, other: Row) -> Bool {
  @list < other.list or (@list == other.list and @block.length > other.block.length)
}

// The spec's rule: among the rows that give the address this field, the highest-priority list wins,
// and within that list the longest prefix.
pub spec fn is_winner(rows: [Row], field: Field, address: Address, name: Name?) -> Bool {
  if name is none {
    return every row in rows { not row.gives(field, address) }
  }

  any winner in rows {
    winner.gives(field, address)
      and winner.record.get(field) == name
      and every rival in rows { not (rival.gives(field, address) and rival.beats(winner)) }
  }
}

pub spec fn follows_rows(rows: [Row], address: Address, record: Record) -> Bool {
  is_winner(rows, :site, address, record.site) and is_winner(rows, :region, address, record.region)
}

// Whether the rule can rank every two rows that share an address.
pub spec fn has_no_ties(rows: [Row]) -> Bool {
  every first in rows {
    every second in rows {
      if first.list == second.list and first.block.is_same(second.block) {
        first.record == second.record
      }
    }
  }
}

// Without ties, the rule leaves no choice, so the order of the rows can't matter.
pub proof fn has_one_answer(
  rows: [Row],
  reordered: [Row],
  address: Address,
  record: Record,
  other: Record,
) {
  require has_no_ties(rows),
    every row in reordered { rows.has(row) },
    every row in rows { reordered.has(row) }
  require follows_rows(rows, address, record), follows_rows(reordered, address, other)
  claim record == other
}

pub fn compile(rows: [Row]) -> PrefixMap {
  proved require has_no_ties(rows)

  // Every address has a record, and each of its fields is the winner's.
  claim every address: Address {
    result.assignment(address) is some(record) and follows_rows(rows, address, record)
  }

  // Whatever the priorities, nobody is sent to a site that no list gave them, and nobody who was
  // given a site is left without one.
  claim every address: Address {
    if result.assignment(address) is some(record) {
      offers = rows.filter(row => row.block.contains(address) and row.record.site is not none)
      if offers.is_empty() {
        record.site is none
      } else {
        offers.any(row => row.record.site == record.site)
      }
    }
  }

  // No record is stored twice, and identical neighbors are always merged.
  claim result.is_compact()

  var builder = Builder {}
  ipv4 = builder.add_family(:ipv4, rows)
  spec after_ipv4 = builder
  ipv6 = builder.add_family(:ipv6, rows)
  proof stays_decided(after_ipv4, builder, ipv4, Family.ipv4.whole_block(), rows)
  PrefixMap { records: take builder.records, nodes: take builder.nodes, ipv4, ipv6 }
}

// Records and nodes are added in order of address, with each node after its children. So a map
// depends only on what its trees assign, and not on how the lists said it.
type Builder {
  records: List<Record> = [],
  record_indexes: Map<Record, Size> = Map(),
  nodes: List<Node> = [],
}
  claim every record, index in @record_indexes {
    index < @records.size and @records[index] == record
  }
  claim every index, record in @records { @record_indexes.get(record) == index }
  claim every node in @nodes { not node.could_merge() }

spec fn Builder.extends(self, earlier: Builder) -> Bool {
  earlier.records.is_prefix_of(@records) and earlier.nodes.is_prefix_of(@nodes)
}

// Whether `pointer` leads each address in the block to the record that the rows give it.
spec fn Builder.decides(self, pointer: Pointer, block: Block, rows: [Row]) -> Bool {
  every address: Address {
    if block.contains(address) {
      leaf_of(@nodes, pointer, block.length, address) is some(index)
        and 0 <= index < @records.size
        and follows_rows(rows, address, @records[index])
    }
  }
}

spec fn Row.overlaps(self, block: Block) -> Bool {
  @block.start.family == block.start.family
    and every position in 0..min(@block.length, block.length) {
      @block.start.bit(position) == block.start.bit(position)
    }
}

// Whether `some_rows` are enough to decide the block, in place of all of `rows`.
spec fn is_enough(some_rows: [Row], rows: [Row], block: Block) -> Bool {
  every address: Address {
    every record: Record {
      if block.contains(address) and follows_rows(some_rows, address, record) {
        follows_rows(rows, address, record)
      }
    }
  }
}

fn Builder.add_family(edit self, family: Family, rows: [Row]) -> Pointer {
  claim @extends(old self) and @decides(result, family.whole_block(), rows)

  family_rows = rows.filter(row => row.block.start.family == family)
  @add_block(family.whole_block(), family_rows)
}

// Adds the tree for a block, given the rows that overlap it.
fn Builder.add_block(edit self, block: Block, rows: [Row]) -> Pointer {
  proved require every row in rows { row.overlaps(block) }
  claim @extends(old self) and @decides(result, block, rows)

  if rows.all(row => row.block.length <= block.length) {
    return @add_record(choose_record(rows, block))
  }

  zero = @add_half(block, false, rows)
  spec after_zero = self
  one = @add_half(block, true, rows)
  proof stays_decided(after_zero, self, zero, block.half(false), rows)
  @add_node(Node { zero, one })
}

fn Builder.add_half(edit self, block: Block, bit: Bool, rows: [Row]) -> Pointer {
  proved require every row in rows { row.overlaps(block) }
  require block.length < block.start.family.bits
  claim @extends(old self) and @decides(result, block.half(bit), rows)

  half_rows = rows.filter(row => {
    row.block.length <= block.length or row.block.start.bit(block.length) == bit
  })

  prove is_enough(half_rows, rows, block.half(bit))
  @add_block(block.half(bit), half_rows)
}

fn choose_record(rows: [Row], block: Block) -> Record {
  proved require every row in rows { row.overlaps(block) and row.block.length <= block.length }
  claim every address: Address {
    if block.contains(address) { follows_rows(rows, address, result) }
  }

  Record { site: choose(rows, :site), region: choose(rows, :region) }
}

// Decides one field, among rows that all match.
fn choose(rows: [Row], field: Field) -> Name? {
  claim every address: Address {
    if every row in rows { row.block.contains(address) } { is_winner(rows, field, address, result) }
  }

  winner = try rows
    .filter(row => row.record.get(field) is not none)
    .min_by(row => (row.list, -row.block.length))
  winner.record.get(field)
}

fn Builder.add_record(edit self, take record: Record) -> Pointer {
  claim @extends(old self)
  claim result is :record(index) and index < @records.size and @records[index] == old record

  if @record_indexes.get(record) is some(index) { return :record(index) }
  index = @records.size
  @record_indexes[record] = index
  @records.push(record)
  :record(index)
}

fn Builder.add_node(edit self, node: Node) -> Pointer {
  claim @extends(old self)

  // Merged or not, every address reaches the record that it would have reached through the node.
  claim every address: Address {
    every depth in 0..address.family.bits {
      if leaf_of(old @nodes, node.child(address.bit(depth)), depth + 1, address) is some(index) {
        leaf_of(@nodes, result, depth, address) == index
      }
    }
  }

  if node.could_merge() { return node.zero }
  @nodes.push(node)
  proof leaves_stay(old @nodes, @nodes)
  :node(@nodes.size - 1)
}

proof fn leaves_stay(nodes: [Node], more: [Node]) {
  require nodes.is_prefix_of(more)
  claim every address: Address {
    every pointer: Pointer {
      every depth in 0..=128 {
        if leaf_of(nodes, pointer, depth, address) is some(index) {
          leaf_of(more, pointer, depth, address) == index
        }
      }
    }
  } by {
    leaf_stays(nodes, more, pointer, depth, address)
  }
}

proof fn leaf_stays(nodes: [Node], more: [Node], pointer: Pointer, depth: Int, address: Address) {
  require nodes.is_prefix_of(more)
  claim if leaf_of(nodes, pointer, depth, address) is some(index) {
    leaf_of(more, pointer, depth, address) == index
  }
}

proof fn stays_decided(
  earlier: Builder,
  later: Builder,
  pointer: Pointer,
  block: Block,
  rows: [Row],
) {
  require later.extends(earlier), earlier.decides(pointer, block, rows)
  claim later.decides(pointer, block, rows)

  leaves_stay(earlier.nodes, later.nodes)
}
