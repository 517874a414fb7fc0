expect parse("OPEN disk/0 32768") == :change(:open("disk/0", 32_768))
expect parse(" OPEN  disk\t1 ") == :change(:open("disk", 1))

expect parse(
  "OPEN disk {each("0", "32769", "-1", "+8", "8x", "99999999999999999999")}"
) fails :bad_size

expect parse("OPEN {each("x".repeat(65), "dïsk", "a\0b")} 8") fails :bad_name
expect parse(each("OPEN", "OPEN disk", "OPEN disk 8 9")) fails :bad_arguments
expect parse(each("", "open disk 8", "GET / HTTP/1.1")) fails :unknown_command
expect parse([0xff]) fails :unknown_command

expect parse("POP disk 3 65535") == :change(:pop("disk", Chain { head: 3, index: 65_535 }))
expect parse("POP disk 3 {each("65536", "-1", "x")}") fails :bad_index
expect parse("USED disk {each("65536", "-1", "x")}") fails :bad_head
expect parse(each("POP disk 3", "USED disk", "RECOVER", "LIST disk")) fails :bad_arguments
