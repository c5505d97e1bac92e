fn decoded(format: Format, block: [u8]) -> List<u64> {
  var addresses = List<u64>()
  _ = decode(format, block, edit addresses)
  addresses
}

test "addresses are in hexadecimal, with or without 0x" {
  expect decoded(:text, "10\n0x1f\r\n\n# a note\n  0XaB  \n0") == [0x10, 0x1f, 0xab, 0]
  expect decoded(:text, "ffffffffffffffff\n00000000000000001\n") == [u64.max_value(), 1]
  expect decoded(:text, "") == []
}

test "Lackey's output can be read as it is" {
  log = "==7== Command: ls\nI  0401ab70,3\n S 1ffefffc58,8\n--7-- WARNING\n M 04033e06,1\n"
  expect decoded(:text, log) == [0x401ab70, 0x1ffefffc58, 0x4033e06]
}

test "a line that isn't an access is refused" {
  line = each(
    "g",
    "0x",
    "-1",
    "1 2",
    "L",
    "L10",
    "Q 10",
    "10,",
    "10,x",
    "10,4,4",
    ",4",
    "=",
    "10000000000000000",
  )
  expect decoded(:text, "# first\n1\n{line}\n2\n") fails :bad_line(2)
}

test "binary addresses are little-endian, and have to be whole" {
  expect decoded(:binary, [1, 2, 0, 0, 0, 0, 0, 0x80]) == [0x8000_0000_0000_0201]
  expect decoded(:binary, [u8(0); 9]) fails :partial_address
}

test "a line that's cut by the end of a block is left for the next one" {
  var block = List.filled(block_bytes, u8('1')), addresses = List<u64>()
  expect decode(:text, block, edit addresses) fails :long_line(0)
  block[2] = '\n'
  expect decode(:text, block, edit addresses) == Progress { bytes: 3, lines: 1 }
  expect addresses == [0x11]
}

test "decoding undoes encoding" (format: Format, addresses: List<u64>) {
  var bytes = List<u8>()
  for address in addresses { encode(format, address, edit bytes) }
  expect decoded(format, bytes) == addresses
}
