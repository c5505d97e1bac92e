// Decodes the lines that Valgrind's Lackey writes, many at once.
//
// It takes only lines such as `I  0401ab70,3` and ` S 1ffefffc58,16`, with 8 to 15 digits of
// address in lower case and one or two of size. It declines anything else, and leaves that to the
// plain decoder, so it never has to tell whether a line is damaged.
must not panic

import masks

part proofs/lackey

// Text is tested in overlapping *windows* of 64 bytes. Each answers for the 56 in its middle, which
// hold the commas of at most four lines.
const stride = 56
const middle: u64 = 0x0fff_ffff_ffff_fff0
const max_windows = 64
const max_lines = 4 * max_windows

// An address is read as the 16 bytes before its comma.
const before_window = 16

// How far before the first line the decoder reads. That line's newline is the first that's tested.
pub const lead = before_window + 5

pub spec fn begins_line(text: [u8], at: Int) -> Bool { at == 0 or byte_at(text, at - 1) == '\n' }

pub spec fn lines_in(text: [u8], from: Int, to: Int) -> Int {
  decreases max(to - from, 0)

  if from >= to {
    0
  } else {
    lines_in(text, from, to - 1) + Int(begins_line(text, to - 1))
  }
}

// The line at `at` begins with `I  `, ` L `, ` M ` or ` S `.
pub spec fn has_kind(text: [u8], at: Int) -> Bool {
  (first, second) = (byte_at(text, at), byte_at(text, at + 1))
  (first == 'I' and second == ' ' or first == ' ' and second is 'L' | 'M' | 'S')
    and byte_at(text, at + 2) == ' '
}

pub spec fn byte_at(text: [u8], at: Int) -> u8 { text.get(at) else 0 }

// A bit for each byte of each window, for each class of byte.
type Classes {
  newline: [u64; max_windows] = [0; max_windows],
  comma: [u64; max_windows] = [0; max_windows],
  space: [u64; max_windows] = [0; max_windows],
  digit: [u64; max_windows] = [0; max_windows],
  letter: [u64; max_windows] = [0; max_windows],  // a to f
  fetch: [u64; max_windows] = [0; max_windows],   // I
  access: [u64; max_windows] = [0; max_windows],  // L, M or S
}

// Scratch space.
pub type Decoder { classes: Classes, high: [u64; max_lines + 8], low: [u64; max_lines + 8] }

pub fn Decoder.new() -> Decoder {
  Decoder { classes: Classes {}, high: [0; max_lines + 8], low: [0; max_lines + 8] }
}

// Adds the addresses of some lines, the first of which begins at `at`. Returns where they end,
// which is `at` if it declines.
pub simd fn Decoder.decode(edit self, text: [u8], at: Size, edit addresses: List<u64>) -> Size {
  require at <= text.size
  claim at <= result <= text.size

  // It takes whole lines, each of which is an access, and adds an address for each.
  claim result == at or text[result - 1] == '\n'
  claim every start in at..result { not begins_line(text, start) or has_kind(text, start) }
  claim addresses.size == old addresses.size + lines_in(text, at, result)

  if at < lead or text[at - 1] != '\n' { return at }
  span = text[at - lead..]
  window_count = min((span.size - before_window - 8) / stride, max_windows)
  if window_count <= 0 { return at }

  line_count = @classify(span, window_count, proof_only(text), proof_only(at - 1)) else return at
  if not @classes.are_well_formed(window_count) { return at }
  proof windows_are_checked(@classes, text, at - 1, window_count)
  if not @convert(line_count) { return at }

  last_comma = text[..at - 1 + window_count * stride].find_last(',') else return at
  end = last_comma + 1 + (text[last_comma..].find('\n') else return at)
  if end < at { return at }
  proof each_line_has_a_comma(text, at, at - 1 + window_count * stride, last_comma, end)
  addresses.extend(@low[..line_count])
  end
}

// Also copies out the bytes before each comma, and returns the number of commas. The first window
// answers for the text from `from` on.
inline fn Decoder.classify(
  edit self,
  span: [u8],
  window_count: Size,
  text: ProofOnly<List<u8>>,
  from: ProofOnly<Int>,
) -> Size? {
  require window_count <= max_windows, before_window + window_count * stride + 8 <= span.size
  proved require lead - 1 <= from <= text.size and span == text[from + 1 - lead..]
  claim if result is some(count) { count <= max_lines }
  claim if result is some(count) {
    count == commas_in(text, from, from + window_count * stride)
      and every number in 0..window_count {
        @classes.describe(number, text, from + number * stride - 4)
      }
  }

  var count: Size = 0
  for number in 0..window_count {
    invariant count <= 4 * number

    // The windows' middles meet without overlapping, so each comma is counted once.
    invariant count == commas_in(text, from, from + number * stride)
    invariant every earlier in 0..number {
      @classes.describe(earlier, text, from + earlier * stride - 4)
    }

    bytes = span[number * stride..number * stride + before_window + 64]
    window = bytes[before_window..]
    comma = masks.bitmask_x64(k => window[k] == ',')
    @classes.comma[number] = comma
    @classes.newline[number] = masks.bitmask_x64(k => window[k] == '\n')
    @classes.space[number] = masks.bitmask_x64(k => window[k] == ' ')
    @classes.digit[number] = masks.bitmask_x64(k => window[k] -% '0' < 10)
    @classes.letter[number] = masks.bitmask_x64(k => window[k] -% 'a' < 6)
    @classes.fetch[number] = masks.bitmask_x64(k => window[k] == 'I')
    @classes.access[number] = masks.bitmask_x64(k => ((window[k] | 1) == 'M') | (window[k] == 'S'))

    prove @classes.describe(number, text, from + number * stride - 4)
    proof mask_counts_commas(comma, text, from, from + number * stride - 4, 60)

    var commas = comma & middle
    found = commas.count_ones()
    if not (1 <= found <= 4) { return none }

    // Copying four regardless saves a branch. Any extra ones are overwritten or ignored.
    for k in 0..4 {
      place = commas.trailing_zeros()
      @high[count + k] = bytes.load_le64(place)
      @low[count + k] = bytes.load_le64(place + 8)
      commas = masks.clear_first_set_bit(commas)
    }

    count += found
  }

  count
}

// Tests everything but the lengths of the addresses.
inline fn Classes.are_well_formed(self, window_count: Size) -> Bool {
  require window_count <= max_windows
  claim if result {
    every at in 0..window_count { @wrong_bytes(at) & middle == 0 }
  }

  var wrong: u64 = 0
  for at in 0..window_count {
    invariant if wrong & middle == 0 {
      every earlier in 0..at { @wrong_bytes(earlier) & middle == 0 }
    }

    wrong |= @wrong_bytes(at)
  }

  wrong & middle == 0
}

// `mask >> n` tells about the byte n places later.
inline fn Classes.wrong_bytes(self, at: Size) -> u64 {
  require at < max_windows

  (newline, comma, space, digit) = (@newline[at], @comma[at], @space[at], @digit[at])
  kind = ((@fetch[at] >> 1) & (space >> 2)) | ((space >> 1) & (@access[at] >> 2))
  ends_size = (comma <<% 2) | (comma <<% 3)
  wrong_newlines = newline & ~(ends_size & kind & (space >> 3))

  begins_size = (digit >> 1) & ((newline >> 2) | ((digit >> 2) & (newline >> 3)))
  in_kind = (newline <<% 1) | (newline <<% 2) | (newline <<% 3)
  wrong_newlines | ~(newline | in_kind | digit | @letter[at] | (comma & begins_size))
}

// Leaves the addresses in `low`, and returns whether each had from 8 to 15 digits.
inline fn Decoder.convert(edit self, line_count: Size) -> Bool {
  require line_count <= max_lines

  var wrong = [u64(0); 8]
  for row in 0..(line_count + 7) / 8 {
    for k in 0..8 {
      at = 8 * row + k
      (high, low) = (@high[at].swap_bytes(), @low[at].swap_bytes())
      high_gaps = gaps(high)
      is_right = (gaps(low) == 0) & (high_gaps != 0)
      wrong[k] |= if is_right | (at >= line_count) { 0 } else { 1 }
      high_digits = high & (high_gaps -% 1) & ~high_gaps
      @low[at] = (hex_value(high_digits) <<% 32) | hex_value(low)
    }
  }

  var any: u64 = 0
  for k in 0..8 { any |= wrong[k] }
  any == 0
}

const each_byte: u64 = 0x0101_0101_0101_0101

// Marks the bytes that are spaces, and none that's a digit or a letter.
inline fn gaps(word: u64) -> u64 { ~((word >> 4) | (word >> 6)) & each_byte }

// The last digit is in the lowest byte. A zero byte counts as 0.
inline fn hex_value(word: u64) -> u64 {
  letters = (word >> 6) & each_byte
  digits = (word & 0x0f0f_0f0f_0f0f_0f0f) +% letters +% (letters <<% 3)
  pairs = (digits | (digits >> 4)) & 0x00ff_00ff_00ff_00ff
  fours = (pairs | (pairs >> 8)) & 0x0000_ffff_0000_ffff
  (fours | (fours >> 16)) & 0xffff_ffff
}
