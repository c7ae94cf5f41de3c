import ./samples { address }

// 0.0.0.0/1 has no assignment, 128.0.0.0/2 goes to fra, and the rest of both families go to ams.
fn sample() -> PrefixMap {
  PrefixMap {
    records: [Record {}, Record { site: "fra", region: "eu" }, Record { site: "ams" }],
    nodes: [Node { zero: :record(1), one: :record(2) }, Node { zero: :record(0), one: :node(0) }],
    ipv4: :node(1),
    ipv6: :record(2),
  }
}

fn record_of(text: Str) -> Record { sample().lookup(address(text)) }

test "a lookup follows the address's bits" {
  expect record_of("127.255.255.255") == Record {}
  expect record_of(each("128.0.0.0", "191.255.255.255")) == Record { site: "fra", region: "eu" }
  expect record_of("192.0.0.0") == Record { site: "ams" }
}

test "each family has its own tree" { expect record_of("::1") == Record { site: "ams" } }

test "a name is one printable line" {
  expect Name.of("São Paulo, 2") is not none
  expect Name.of(each("", "a\nb", "a\u{0}", "\u{1b}[2J", "\u{202e}a")) is none
}

// The code asks a library, so this also keeps a new toolchain from changing which files are valid.
test "a name can have just the characters that FORMAT.md allows" {
  forbidden = [
    (0x0000, 0x001f),
    (0x007f, 0x009f),
    (0x061c, 0x061c),
    (0x200e, 0x200f),
    (0x2028, 0x202e),
    (0x2066, 0x2069),
    (0x10fe80, 0x10feff),
  ]

  for code in 0..=0x10ffff {
    character = Char.of(u32(code)) else continue
    is_forbidden = forbidden.any(((first, last)) => first <= code <= last)
    expect (Name.of("a{character}b") is none) == is_forbidden
  }
}
