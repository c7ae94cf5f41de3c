// Combines the overlapping rows of several lists into one map.
import ./blocks { Address, Block, Family }
import ./maps { Field, Name, Node, Pointer, PrefixMap, Record, leaf_of }

// One row of a list. `list` counts from 0, which has the highest priority. The record is shared,
// since a row is copied at every level of the tree.
pub data Row { list: Size, block: Block, record: Frozen<Record> }

pub spec fn Row.gives(self, field: Field, address: Address) -> Bool {
  @block.contains(address) and @record.get(field) is not none
}

pub spec fn Row.beats(self, other: Row) -> Bool {
  @list < other.list or (@list == other.list and @block.length > other.block.length)
}

// The spec's rule: among the rows that give the address this field, the highest-priority list wins,
// and within that list the longest prefix.
pub spec fn is_winner(rows: [Row], field: Field, address: Address, name: Name?) -> Bool {
  if name is none {
    return every row in rows { not row.gives(field, address) }
  }

  any winner in rows {
    winner.gives(field, address)
      and winner.record.get(field) == name
      and every rival in rows { not (rival.gives(field, address) and rival.beats(winner)) }
  }
}

pub spec fn follows_rows(rows: [Row], address: Address, record: Record) -> Bool {
  is_winner(rows, :site, address, record.site) and is_winner(rows, :region, address, record.region)
}

pub fn compile(rows: [Row]) -> PrefixMap {
  var builder = Builder {}
  ipv4 = builder.add_family(:ipv4, rows)
  ipv6 = builder.add_family(:ipv6, rows)
  PrefixMap { records: take builder.records, nodes: take builder.nodes, ipv4, ipv6 }
}

// Records and nodes are added in order of address, with each node after its children. So a map
// depends only on what it assigns, and not on how the lists said it.
type Builder {
  records: List<Record> = [],
  record_indexes: Map<Record, Size> = Map(),
  nodes: List<Node> = [],
}

fn Builder.add_family(edit self, family: Family, rows: [Row]) -> Pointer {
  @add_block(family.whole_block(), rows.filter(row => row.block.start.family == family))
}

// Adds the tree for a block, given the rows that overlap it.
fn Builder.add_block(edit self, block: Block, rows: [Row]) -> Pointer {
  if rows.all(row => row.block.length <= block.length) {
    return @add_record(Record { site: choose(rows, :site), region: choose(rows, :region) })
  }

  zero = @add_block(block.half(false), rows_in_half(rows, block, false))
  one = @add_block(block.half(true), rows_in_half(rows, block, true))
  @add_node(Node { zero, one })
}

// Narrows the rows that overlap a block to those that overlap one half of it.
fn rows_in_half(rows: [Row], block: Block, bit: Bool) -> List<Row> {
  rows.filter(row => row.block.length <= block.length or row.block.start.bit(block.length) == bit)
}

// Decides one field, among rows that all match.
fn choose(rows: [Row], field: Field) -> Name? {
  winner = try rows
    .filter(row => row.record.get(field) is not none)
    .min_by(row => (row.list, -row.block.length))
  winner.record.get(field)
}

fn Builder.add_record(edit self, take record: Record) -> Pointer {
  if @record_indexes.get(record) is some(index) { return :record(index) }
  index = @records.size
  @record_indexes[record] = index
  @records.push(record)
  :record(index)
}

fn Builder.add_node(edit self, node: Node) -> Pointer {
  if node.could_merge() { return node.zero }
  @nodes.push(node)
  :node(@nodes.size - 1)
}
