expect parse("OPEN disk/0 32768") == :change(:open("disk/0", 32_768))
expect parse(" OPEN  disk\t1 ") == :change(:open("disk", 1))

expect parse(
  "OPEN disk {each("0", "32769", "-1", "+8", "8x", "99999999999999999999")}"
) fails :bad_size

expect parse("OPEN {each("x".repeat(65), "dïsk", "a\0b")} 8") fails :bad_name
expect parse(each("OPEN", "OPEN disk", "OPEN disk 8 9")) fails :bad_arguments
expect parse(each("", "open disk 8", "GET / HTTP/1.1")) fails :unknown_command
expect parse([0xff]) fails :unknown_command
