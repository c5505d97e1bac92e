// Why the decoder can count lines by their commas.
part of lackey

spec fn commas_in(text: [u8], from: Int, to: Int) -> Int {
  decreases max(to - from, 0)

  if from >= to {
    0
  } else {
    commas_in(text, from, to - 1) + Int(byte_at(text, to - 1) == ',')
  }
}

// The masks of a window are those of the 64 bytes from `start` on.
spec fn Classes.describe(self, number: Int, text: [u8], start: Int) -> Bool {
  0 <= number < max_windows and every k in 0..64 {
    byte = byte_at(text, start + k)
    has_bit(@newline[number], k) == (byte == '\n')
      and has_bit(@comma[number], k) == (byte == ',')
      and has_bit(@space[number], k) == (byte == ' ')
      and has_bit(@digit[number], k) == (byte is '0'..='9')
      and has_bit(@letter[number], k) == (byte is 'a'..='f')
      and has_bit(@fetch[number], k) == (byte == 'I')
      and has_bit(@access[number], k) == (byte is 'L' | 'M' | 'S')
  }
}

// A newline has a comma just before it and a kind after it. A comma has a size and a newline after
// it, unless it's where a kind should be.
spec fn is_in_place(text: [u8], at: Int) -> Bool {
  match byte_at(text, at) {
    '\n' =>
      (byte_at(text, at - 2) == ',' or byte_at(text, at - 3) == ',') and has_kind(text, at + 1)
    ',' => has_size(text, at + 1)
      or byte_at(text, at - 1) == '\n'
      or byte_at(text, at - 2) == '\n'
      or byte_at(text, at - 3) == '\n'
    else => true
  }
}

spec fn has_size(text: [u8], at: Int) -> Bool {
  byte_at(text, at) is '0'..='9'
    and (byte_at(text, at + 1) == '\n'
      or byte_at(text, at + 1) is '0'..='9' and byte_at(text, at + 2) == '\n')
}

proof fn mask_counts_commas(mask: u64, text: [u8], from: Int, start: Int, end: Int) {
  require from <= start + 4, 4 <= end <= 60
  require every k in 0..64 { has_bit(mask, k) == (byte_at(text, start + k) == ',') }
  decreases end
  claim commas_in(text, from, start + end)
    == commas_in(text, from, start + 4) + (mask & middle & ((u64(1) << end) - 1)).count_ones()

  if end > 4 {
    mask_counts_commas(mask, text, from, start, end - 1)
    one_more_bit(mask & middle, end - 1)
  }
}

proof fn one_more_bit(mask: u64, k: Int) {
  require 0 <= k < 63
  claim (mask & ((u64(1) << (k + 1)) - 1)).count_ones()
    == (mask & ((u64(1) << k) - 1)).count_ones() + Int(has_bit(mask, k))
}

proof fn byte_is_checked(classes: Classes, number: Size, k: Int) {
  require number < max_windows, 4 <= k < 60, classes.wrong_bytes(number) & middle == 0

  spec (newline, comma, space, digit) =
    (classes.newline[number], classes.comma[number], classes.space[number], classes.digit[number])
  claim if has_bit(newline, k) {
    (has_bit(comma, k - 2) or has_bit(comma, k - 3))
      and (has_bit(classes.fetch[number], k + 1) and has_bit(space, k + 2)
        or has_bit(space, k + 1) and has_bit(classes.access[number], k + 2))
      and has_bit(space, k + 3)
  } by bits

  claim has_bit(newline, k)
    or has_bit(newline, k - 1)
    or has_bit(newline, k - 2)
    or has_bit(newline, k - 3)
    or has_bit(digit, k)
    or has_bit(classes.letter[number], k)
    or has_bit(digit, k + 1)
      and (has_bit(newline, k + 2) or has_bit(digit, k + 2) and has_bit(newline, k + 3)) by bits
}

proof fn windows_are_checked(classes: Classes, text: [u8], from: Int, window_count: Size) {
  require window_count <= max_windows
  require every number in 0..window_count {
    classes.describe(number, text, from + number * stride - 4)
  }

  require every number in 0..window_count { classes.wrong_bytes(number) & middle == 0 }
  claim every at in from..from + window_count * stride { is_in_place(text, at) } by {
    number = (at - from) / stride
    byte_is_checked(classes, number, (at - from) % stride + 4)
  }
}

// Each line has had one comma by `to`, unless `to` comes before the last line's.
proof fn commas_follow_lines(text: [u8], from: Int, to: Int) {
  require 0 < from <= to,
    begins_line(text, from),
    every at in from - 1..to { is_in_place(text, at) }
  decreases to - from

  spec is_between_lines = to == from or is_after_comma(text, from, to)
  claim lines_in(text, from, to) == commas_in(text, from - 1, to) + Int(not is_between_lines)

  if to > from { commas_follow_lines(text, from, to - 1) }
}

spec fn is_after_comma(text: [u8], from: Int, to: Int) -> Bool {
  byte_at(text, to - 1) == ','
    or to - 2 >= from and byte_at(text, to - 2) == ','
    or to - 3 >= from and byte_at(text, to - 3) == ','
    or byte_at(text, to - 1) == '\n'
}

proof fn each_line_has_a_comma(text: [u8], from: Int, to: Int, last_comma: Int, end: Int) {
  require 0 < from <= end <= text.size,
    from <= to <= text.size,
    begins_line(text, from),
    byte_at(text, from - 1) == '\n'
  require every at in from - 1..to { is_in_place(text, at) }
  require 0 <= last_comma < to,
    text[last_comma] == ',',
    every at in last_comma + 1..to { text[at] != ',' }
  require last_comma < end,
    text[end - 1] == '\n',
    every at in last_comma..end - 1 { text[at] != '\n' }
  claim lines_in(text, from, end) == commas_in(text, from - 1, to)
  claim every start in from..end { not begins_line(text, start) or has_kind(text, start) }

  if last_comma >= from { commas_follow_lines(text, from, last_comma + 1) }
}
