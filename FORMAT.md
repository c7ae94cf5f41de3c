# The map file, version 1

Numbers are big-endian.

| Bytes | Contents |
|-|-|
| 6 | `PFXMAP` |
| 1 | The version, 1 |
| 1 | W, the width of a pointer in bits |
| 8 | R, the number of records |
| 8 | N, the number of nodes |
| ⌈(2N + 2) × W / 8⌉ | The pointers, highest bit first, padded with zero bits to a whole byte |
| varies | The records. Each is its site, a zero byte, its region and a zero byte |
| 4 | The CRC-32 (as in gzip) of all the bytes before it |

The first two pointers are the roots of the IPv4 tree and the IPv6 tree. Each node then has two: one
to follow for a 0 bit, and one for a 1 bit. A pointer P below R is record P, and any other is node
P − R.

Names are UTF-8, and an empty one means that there's none. A name can have any character but these:

- Control characters: U+0000 to U+001F, and U+007F to U+009F.
- Line and paragraph separators: U+2028 and U+2029.
- Marks that change the direction of text: U+061C, U+200E, U+200F, U+202A to U+202E, and U+2066 to
  U+2069.
- U+10FE80 to U+10FEFF, which are for private use.

**To look up an address,** start at its family's root, and follow its bits from the left until you
reach a record. Look up an address in ::ffff:0:0/96 as IPv4, by its last 32 bits. What the IPv6
tree holds for that block is never used.

**There's one valid file for any two trees,** however the lists spelled them:

- W is the fewest bits, and at least one, that can hold R + N − 1.
- Walk the IPv4 tree and then the IPv6 tree, taking the 0 side first. Records are numbered as the
  walk first meets them, and nodes as it finishes them. It reaches every record, and every node once.
- No two records are the same, and no node has the same record on both sides.
- No path has more nodes than its family's addresses have bits.

The checksum catches accidents. It isn't a signature.
