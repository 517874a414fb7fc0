expect parse("OPEN disk/0 32768") == :change(:open("disk/0", 32_768), none)
expect parse(" OPEN  disk\t1 ") == :change(:open("disk", 1), none)

expect parse(
  "OPEN disk {each("0", "32769", "-1", "+8", "8x", "99999999999999999999")}"
) fails :bad_size

expect parse("OPEN {each("x".repeat(65), "dïsk", "a\0b")} 8") fails :bad_name
expect parse(each("OPEN", "OPEN disk", "OPEN disk 8 9")) fails :bad_arguments
expect parse(each("", "open disk 8", "GET / HTTP/1.1")) fails :unknown_command
expect parse([0xff]) fails :unknown_command

expect parse("POP disk 3 65535") == :change(:pop("disk", Chain { head: 3, index: 65_535 }), none)
expect parse("POP disk 3 {each("65536", "-1", "x")}") fails :bad_index
expect parse("USED disk {each("65536", "-1", "x")}") fails :bad_head
expect parse(each("POP disk 3", "USED disk", "RECOVER", "LIST disk")) fails :bad_arguments

// Heads and indexes are easily swapped or cut short, and the examples above use few of them.
test "every request is read as it was written" (
  name: Name,
  size: QueueSize,
  head: u16,
  index: u16,
  token: Token,
) {
  expect parse("OPEN {name} {size}") == :change(:open(name, size), none)
  expect parse("POP {name} {head} {index}") == :change(:pop(name, Chain { head, index }), none)
  expect parse("USED {name} {head}") == :change(:used(name, head), none)
  expect parse("POP {name} {head} {index} {token}")
    == :change(:pop(name, Chain { head, index }), token)
  expect parse("USED {name} {head} {token}") == :change(:used(name, head), token)
  expect parse("TAKE {name}") == :change(:takeover(name), none)
  expect parse("DROP {name}") == :change(:removal(name), none)
  expect parse("RECOVER {name}") == :recover(name)
}

test "a head or an index beyond 16 bits is refused, and never wraps" (excess: u32) {
  number = 65_536 + Int(excess)
  expect parse("POP disk {number} 0") fails :bad_head
  expect parse("POP disk 0 {number}") fails :bad_index
  expect parse("USED disk {number}") fails :bad_head
}

expect parse("RECOVER {each("!", "~", "Disk", "x".repeat(64))}") succeeds
expect parse("RECOVER a\u{7f}") fails :bad_name
expect parse(each("POP disk 3 4 5 6", "USED disk 3 4 5", "RECOVER disk 3")) fails :bad_arguments

expect parse(each("TAKE", "TAKE disk 3")) fails :bad_arguments
expect parse(each("DROP", "DROP disk 3")) fails :bad_arguments
expect parse("DROP {"x".repeat(65)}") fails :bad_name

test "a token is digits, from 1 to 10^18" {
  report = each("POP disk 3 4", "USED disk 3")
  expect parse("{report} 001") is :change(_, some(1))
  expect parse("{report} 1000000000000000000") is :change(_, some(1_000_000_000_000_000_000))
  for word in ["0", "-1", "+1", "1.0", "none", "1000000000000000001", "18446744073709551617"] {
    expect parse("{report} {word}") fails :bad_token
  }
}

// The first malformed word is the one that's blamed.
expect parse(each("POP é x x x", "USED é x x")) fails :bad_name
expect parse(each("POP disk x x x", "USED disk 65536 x")) fails :bad_head
expect parse("POP disk 3 x x") fails :bad_index

// Only a line's first word can make it an unknown command, which would close the connection.
test "any byte that doesn't belong in an argument is blamed on that argument" {
  byte = u8(each(0..256))
  (before, after, refusal) = each(
    ("OPEN d", " 8", Refusal.bad_name),
    ("OPEN disk 1", "", Refusal.bad_size),
    ("POP d", " 1 1", Refusal.bad_name),
    ("POP disk 1", " 1", Refusal.bad_head),
    ("POP disk 1 1", "", Refusal.bad_index),
    ("POP disk 1 1 1", "", Refusal.bad_token),
    ("USED d", " 1", Refusal.bad_name),
    ("USED disk 1", "", Refusal.bad_head),
    ("USED disk 1 1", "", Refusal.bad_token),
    ("TAKE d", "", Refusal.bad_name),
    ("DROP d", "", Refusal.bad_name),
    ("RECOVER d", "", Refusal.bad_name),
  )
  belongs = if refusal is :bad_name { byte is '!'..='~' } else { byte is '0'..='9' }
  line = concat([before, [byte], after])
  if belongs or byte.is_space() {
    expect parse(line) succeeds
  } else {
    expect parse(line) fails reason and reason == refusal
  }
}
