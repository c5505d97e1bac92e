import random { Rng }
import ./change_line { FreeLine }
import ./encoder

const lackey_sample: [u8] = embed "lackey_sample.txt"

fn decoded(format: Format, block: [u8]) -> List<u64> {
  var addresses = List<u64>(), changes = List<Timed<ChangeLine>>()
  _ = decode(format, block, edit addresses, edit changes)
  expect changes == []
  addresses
}

test "addresses are in hexadecimal, with or without 0x" {
  expect decoded(:text, "10\n0x1f\r\n\n# a note\n  0XaB  \n0") == [0x10, 0x1f, 0xab, 0]
  expect decoded(:text, "ffffffffffffffff\n00000000000000001\n") == [u64.max_value(), 1]
  expect decoded(:text, "") == []
}

test "Lackey's output can be read as it is" {
  log = "==7== Command: ls\nI  0401ab70,3\n S 1ffefffc58,8\n--7-- WARNING\n M 04033e06,1\n"
  expect decoded(:text, log) == [0x401ab70, 0x1ffefffc58, 0x4033e06]
}

test "a line that isn't an access is refused" {
  line = each(
    "g",
    "0x",
    "-1",
    "1 2",
    "L",
    "L10",
    "Q 10",
    "10,",
    "10,x",
    "10,4,4",
    ",4",
    "=",
    "10000000000000000",
  )
  expect decoded(:text, "# first\n1\n{line}\n2\n") fails :in_line(2, :bad_line)
}

test "binary addresses are little-endian, and have to be whole" {
  expect decoded(:binary, [1, 2, 0, 0, 0, 0, 0, 0x80]) == [0x8000_0000_0000_0201]
  expect decoded(:binary, [u8(0); 9]) fails :partial_address
}

test "a line that's cut by the end of a block is left for the next one" {
  var block = List.filled(block_bytes, u8('1'))
  var addresses = List<u64>()
  var changes = List<Timed<ChangeLine>>()
  expect decode(:text, block, edit addresses, edit changes) fails :in_line(0, :long_line)
  block[2] = '\n'
  expect decode(:text, block, edit addresses, edit changes) == Progress { bytes: 3, lines: 1 }
  expect addresses == [0x11]
}

test "decoding undoes encoding" (format: Format, addresses: List<u64>) {
  var bytes = List<u8>()
  for address in addresses { encoder.encode(format, address, edit bytes) }
  expect decoded(format, bytes) == addresses
}

// The addresses, the changes and the number of lines, or else the damage.
type Decoding = whole(List<u64>, List<Timed<ChangeLine>>, Size) | damaged(Damage)

fn quick_decoding(text: [u8]) -> Decoding {
  var addresses = List<u64>(), changes = List<Timed<ChangeLine>>()
  lines = decode_text(text, edit addresses, edit changes) catch damage { return :damaged(damage) }
  :whole(addresses, changes, lines)
}

fn plain_decoding(text: [u8]) -> Decoding {
  var addresses = List<u64>(), changes = List<Timed<ChangeLine>>(), at = 0, lines = 0
  while at < text.size {
    at = decode_line(text, at, lines, edit addresses, edit changes) catch damage {
      return :damaged(damage)
    }

    lines += 1
  }

  :whole(addresses, changes, lines)
}

test "a free is spelled as an access is, and F without a blank is still an address" {
  changes: List<Timed<ChangeLine>> = [
    Timed { at: 0, change: :free(FreeLine { address: 0x3abc, size: none }) },
    Timed { at: 3, change: :free(FreeLine { address: 1, size: u64.max_value() }) },
    Timed { at: 3, change: :free(FreeLine { address: u64.max_value(), size: 0 }) },
    Timed { at: 4, change: :free(FreeLine { address: 15, size: 8 }) },
  ]

  text = " F\t0x3abc\r\nF\nF,8\nF0\nF 1,18446744073709551615\nF  ffffffffffffffff,0\nF \n"
  expect quick_decoding("{text}F F,{"0".repeat(30)}8") == :whole([15, 15, 0xf0, 15], changes, 8)
}

test "a free that's misspelled is refused" {
  line = each(
    "F g",
    "F 0x",
    "F ,8",
    "F 1,",
    "F 1,+8",
    "F 1,0x8",
    "F 1, 8",
    "F 1 2",
    "F L 1",
    "L F 1",
    "f 1",
  )
  expect quick_decoding("1\n{line}\n") == :damaged(:in_line(1, :bad_line))
}

test "a free whose size or range is too large is refused" {
  line = each("F 0,18446744073709551616", "F 2,18446744073709551615", "F ffffffffffffffff,2")
  expect quick_decoding("1\n{line}\n") == :damaged(:in_line(1, :long_range))
  expect decoded(:text, line.replace("F", "L")).size == 1
}

test "a remap's addresses are spelled and spaced as in an access" {
  changes: List<Timed<ChangeLine>> = [
    Timed { at: 0, change: :remap(0x9abc, 0x1fff) },
    Timed { at: 1, change: :free(FreeLine { address: 15, size: none }) },
    Timed { at: 1, change: :remap(15, u64.max_value()) },
    Timed { at: 1, change: :remap(0, 1) },
  ]

  text = " N\t9abc  0x1FFF\r\n7\nF F\nN F\tffffffffffffffff \nN  0X0 00000000000000001"
  expect quick_decoding(text) == :whole([7], changes, 5)
}

test "a remap with anything but two addresses is refused" {
  operands = each(
    "1",
    "1 ",
    "1 2 3",
    "1 2,8",
    "1,8 2",
    "1,2",
    "1 2,",
    "g 2",
    "1 0x",
    "L 1 2",
    "1 10000000000000000",
  )
  expect quick_decoding("1\nN {operands}\n") == :damaged(:in_line(1, :bad_remap))
}

test "a remap that doesn't begin with a capital N and a blank is refused" {
  line = each("N", "N ", "N1 2", "n 1 2", "L N 1 2", "F N 1 2")
  expect quick_decoding("1\n{line}\n") == :damaged(:in_line(1, :bad_line))
}

fn is_valid(line: Str) -> Bool { quick_decoding("{line}\n") is :whole(_, _, _) }

// If anything finishes a line, one of these does.
fn begins_valid_line(line: Str) -> Bool {
  ["", "0", " 0", "0 0", " 0 0", "=", "-"].any(ending => is_valid("{line}{ending}"))
}

// The whole line that a last one with no newline is to be read as.
fn meaning_of_cut(line: Str) -> Text {
  if is_valid(line) or not begins_valid_line(line) { return line }
  is_cut_access = line.ends_with(",") and quick_decoding("{line}0\n") is :whole([_], _, _)
  if is_cut_access { "{line}0" } else { "" }
}

test "a last line is read if it's valid, and is damage only if it couldn't become so" {
  words = [" ", "\r", "\u{c}", "L", "F", "N", "0", "x", "X", ",", "=", "-", "#", "ffffffffffffffff"]
  var stems: List<Text> = [""]
  for _ in 0..7 {
    lines = stems.flat_map(stem => words.map(word => "{stem}{word}"))
    for line in lines {
      expect quick_decoding("1\n{line}") == quick_decoding("1\n{meaning_of_cut(line)}\n")
    }

    // Nothing that's added can mend damage, or damage a comment.
    stems =
      lines.filter(line => line.size < 3 or begins_valid_line(line) and not is_valid("{line}?"))
  }
}

fn lackey_lines(count: Size, edit rng: Rng) -> List<u8> {
  var text = ""
  for _ in 0..count {
    digits = if rng.below(2) == 0 { 8 } else { rng.between(8, 15) }
    address = (rng.next() >> (64 - 4 * digits)).hex(digits)
    text.add("{["I  ", " L ", " S ", " M "][rng.below(4)]}{address},{rng.below(20)}\n")
  }

  text.into_bytes()
}

test "a real log is decoded as it is line by line" {
  expect quick_decoding(lackey_sample) == plain_decoding(lackey_sample)
  expect decoded(:text, lackey_sample).size == 542
}

test "wherever a real log is cut, it has each access whose address has begun" {
  var accesses = 0, start = 0
  for size in 1..=lackey_sample.size {
    if size == start + 4 and lackey_sample[start] is 'I' | ' ' { accesses += 1 }
    if lackey_sample[size - 1] == '\n' { start = size }
    expect decoded(:text, lackey_sample[..size]).size == accesses
  }
}

test "the fast decoder takes ordinary lines itself" (seed: u64) {
  var rng = random.new(seed), fast = lackey.Decoder(), addresses = List<u64>()
  text = lackey_lines(100, edit rng)
  start = 51 + text[50..].find_or_end('\n')
  end = fast.decode(text, start, edit addresses)
  expect end > text.size - 100
  expect addresses == decoded(:text, text[start..end])
}

test "the fast decoder passes over no remap" (before: u8, seed: u64) {
  var rng = random.new(seed)
  (first, last) = (lackey_lines(before, edit rng), lackey_lines(300, edit rng))
  expect quick_decoding(concat([first, " N 0401ab70 0402ab70\n", last])) == :whole(
    decoded(:text, first + last),
    [Timed { at: before, change: :remap(0x401ab70, 0x402ab70) }],
    Int(before) + 301,
  )
}

test "no change of one byte gets past the fast decoder" {
  var rng = random.new(0)
  text = lackey_lines(14, edit rng)
  for at in 30..150 {
    for byte in u8(0)..=255 {
      var changed = copy text
      changed[at] = byte
      expect quick_decoding(changed) == plain_decoding(changed)
    }
  }
}

test "no bytes that are added or lost get past the fast decoder" (seed: u64) {
  var rng = random.new(seed)
  text = lackey_lines(rng.between(1, if rng.below(4) == 0 { 700 } else { 20 }), edit rng)
  for _ in 0..20 {
    var changed = copy text
    at = rng.below(changed.size)
    changed.remove_range(at, min(at + rng.below(2) * rng.below(16), changed.size))
    for _ in 0..rng.below(4) {
      changed.insert(at, rng.choice("\n\n ,0009afAFILx#\r".bytes) else 0)
    }

    expect quick_decoding(changed) == plain_decoding(changed)
  }
}
