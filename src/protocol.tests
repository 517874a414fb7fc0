expect parse("OPEN disk/0 32768") == :change(:open("disk/0", 32_768))
expect parse(" OPEN  disk\t1 ") == :change(:open("disk", 1))

expect parse(
  "OPEN disk {each("0", "32769", "-1", "+8", "8x", "99999999999999999999")}"
) fails :bad_size

expect parse("OPEN {each("x".repeat(65), "dïsk", "a\0b")} 8") fails :bad_name
expect parse(each("OPEN", "OPEN disk", "OPEN disk 8 9")) fails :bad_arguments
expect parse(each("", "open disk 8", "GET / HTTP/1.1")) fails :unknown_command
expect parse([0xff]) fails :unknown_command

expect parse("POP disk 3 65535") == :change(:pop("disk", Chain { head: 3, index: 65_535 }))
expect parse("POP disk 3 {each("65536", "-1", "x")}") fails :bad_index
expect parse("USED disk {each("65536", "-1", "x")}") fails :bad_head
expect parse(each("POP disk 3", "USED disk", "RECOVER", "LIST disk")) fails :bad_arguments

// Heads and indexes are easily swapped or cut short, and the examples above use few of them.
test "every request is read as it was written" (
  name: Name,
  size: QueueSize,
  head: u16,
  index: u16,
) {
  expect parse("OPEN {name} {size}") == :change(:open(name, size))
  expect parse("POP {name} {head} {index}") == :change(:pop(name, Chain { head, index }))
  expect parse("USED {name} {head}") == :change(:used(name, head))
  expect parse("RECOVER {name}") == :recover(name)
}

test "a head or an index beyond 16 bits is refused, and never wraps" (excess: u32) {
  number = 65_536 + Int(excess)
  expect parse("POP disk {number} 0") fails :bad_head
  expect parse("POP disk 0 {number}") fails :bad_index
  expect parse("USED disk {number}") fails :bad_head
}

expect parse("RECOVER {each("!", "~", "Disk", "x".repeat(64))}") succeeds
expect parse("RECOVER a\u{7f}") fails :bad_name
expect parse(each("POP disk 3 4 5", "USED disk 3 4", "RECOVER disk 3")) fails :bad_arguments

// Only a line's first word can make it an unknown command, which would close the connection.
test "any byte that doesn't belong in an argument is blamed on that argument" {
  byte = u8(each(0..256))
  (before, after, refusal) = each(
    ("OPEN d", " 8", Refusal.bad_name),
    ("OPEN disk 1", "", Refusal.bad_size),
    ("POP d", " 1 1", Refusal.bad_name),
    ("POP disk 1", " 1", Refusal.bad_head),
    ("POP disk 1 1", "", Refusal.bad_index),
    ("USED d", " 1", Refusal.bad_name),
    ("USED disk 1", "", Refusal.bad_head),
    ("RECOVER d", "", Refusal.bad_name),
  )
  belongs = if refusal is :bad_name { byte is '!'..='~' } else { byte is '0'..='9' }
  line = concat([before, [byte], after])
  if belongs or byte.is_space() {
    expect parse(line) succeeds
  } else {
    expect parse(line) fails reason and reason == refusal
  }
}
