// A prefix map: a bit tree for each address family, whose leaves point into one pool of records.
import ./blocks { Address, Family }

// A name is printed as it is, so it can't hold a line break or a terminal's control codes.
pub type Name = Text where not it.is_empty() and not it.chars.any(c => c.is_unsafe_to_print())

pub type Field = site | region

// What an address is assigned. An address that no list covers has a record with neither field.
pub data Record { site: Name? = none, region: Name? = none }

pub fn Record.get(self, field: Field) -> read Name? {
  match field {
    :site => @site
    :region => @region
  }
}

// An index into a map's records or into its nodes.
pub type Pointer = record(Size) | node(Size)

// Where to go for each value of an address's next bit.
pub data Node { zero: Pointer, one: Pointer }

pub fn Node.child(self, bit: Bool) -> Pointer {
  if bit { @one } else { @zero }
}

// Each record is stored once, so two leaves are identical exactly when their pointers are.
pub fn Node.could_merge(self) -> Bool { @zero is :record(_) and @zero == @one }

pub data PrefixMap { records: List<Record>, nodes: List<Node>, ipv4: Pointer, ipv6: Pointer }

pub fn PrefixMap.root(self, family: Family) -> Pointer {
  match family {
    :ipv4 => @ipv4
    :ipv6 => @ipv6
  }
}

// The index of the record that `address` reaches from a pointer that's `depth` levels down.
pub spec fn leaf_of(nodes: [Node], pointer: Pointer, depth: Int, address: Address) -> Int? {
  decreases 128 - depth

  match pointer {
    :record(index) => index
    :node(index) => {
      if index >= nodes.size or not 0 <= depth < address.family.bits { return none }
      leaf_of(nodes, nodes[index].child(address.bit(depth)), depth + 1, address)
    }
  }
}

// What a map means. This is none only if the map is malformed.
pub spec fn PrefixMap.assignment(self, address: Address) -> Record? {
  index = try leaf_of(@nodes, @root(address.family), 0, address)
  if 0 <= index < @records.size { @records[index] } else { none }
}

pub spec fn PrefixMap.is_complete(self) -> Bool {
  every address: Address { @assignment(address) is not none }
}

pub spec fn has_no_repeats(records: [Record]) -> Bool {
  every i in 0..records.size {
    every j in 0..i { records[i] != records[j] }
  }
}

// No record is stored twice, and no node has the same record on both sides.
pub spec fn PrefixMap.is_compact(self) -> Bool {
  has_no_repeats(@records) and every node in @nodes {
    if node.zero is :record(left) and node.one is :record(right) { left != right }
  }
}

pub fn PrefixMap.lookup(self, address: Address) -> read Record {
  // A comparison leaves out the IPv6 spellings of IPv4 addresses, so nobody may be served by one.
  proved require @is_complete(), not address.is_mapped()
  claim never panics
  claim terminates
  claim @assignment(address) == result

  var pointer = @root(address.family), depth = 0
  loop {
    decreases 128 - depth
    invariant leaf_of(@nodes, pointer, depth, address)
      == leaf_of(@nodes, @root(address.family), 0, address)

    match pointer {
      :record(index) => return @records[index]
      :node(index) => {
        pointer = @nodes[index].child(address.bit(depth))
        depth += 1
      }
    }
  }
}
