import ./maps { Node, Record }
import ./model { Entry, World }
import ./samples

const two_records: List<Record> = [Record {}, Record { site: "fra" }]
const fork = Node { zero: :record(0), one: :record(1) }

fn with_nodes(nodes: [Node], ipv4: Pointer, ipv6: Pointer = :record(0)) -> PrefixMap {
  PrefixMap { records: two_records, nodes, ipv4, ipv6 }
}

// A tree whose leftmost path has this many nodes.
fn chain(levels: Size) -> List<Node> {
  List.filled_by(levels, i => if i == 0 {
    fork
  } else {
    Node { zero: :node(i - 1), one: :record(0) }
  })
}

test "whatever is compiled passes" (entries: List<Entry>, world: World) {
  check(samples.map_of(entries, world))
}

test "a tree may be as deep as its addresses, and no deeper" {
  check(with_nodes(chain(32), :node(31)))
  expect check(with_nodes(chain(33), :node(32))) fails :too_deep(:ipv4)
  check(with_nodes(chain(128), :record(0), :node(127)))
  expect check(with_nodes(chain(129), :record(0), :node(128))) fails :too_deep(:ipv6)
}

test "a pointer has to lead somewhere" {
  expect check(with_nodes([fork], each(Pointer.node(1), :record(2)))) fails :dangling_pointer
}

test "a loop is refused" {
  expect check(with_nodes([Node { zero: :node(0), one: :node(0) }], :node(0))) fails :too_deep(
    :ipv4
  )
}

test "shared nodes are refused without following their 2^128 paths" {
  ladder = List.filled_by(128, i => {
    if i == 0 { fork } else { Node { zero: :node(i - 1), one: :node(i - 1) } }
  })

  expect check(with_nodes(ladder, :record(0), :node(127))) fails :misplaced_node(0)
  expect check(with_nodes([fork], :node(0), :node(0))) fails :misplaced_node(0)
}

test "identical neighbors have to be merged" {
  expect check(
    with_nodes([Node { zero: :record(0), one: :record(0) }], :node(0), :record(1))
  ) fails :unmerged_node(0)
}

test "everything is used, in order, and stored once" {
  expect check(with_nodes([fork, fork], :node(0))) fails :unused_node(1)
  expect check(with_nodes([], :record(0))) fails :unused_record(1)
  expect check(with_nodes([], :record(1))) fails :misplaced_record(1)
  expect check(PrefixMap {
    ..with_nodes([fork], :node(0)),
    records: [Record {}, Record {}],
  }) fails :repeated_record(1)
}
