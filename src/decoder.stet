// Turns blocks of a trace into addresses, frees and remaps.

// No trace can crash the decoder.
must not panic

import ./change { Timed }
import ./change_line { ChangeLine, FreeLine }
import ./damage { Damage }
import ./lackey
import ./traces {
  Format, accesses_in, block_bytes, ends_in_long_line, ends_in_operands, is_access, is_access_at,
  is_boundary, line_at,
}

part proofs/decoder

// How many bytes are decoded line by line, before the fast decoder is tried again.
const plain_stretch = 2048

const blanks = ascii_set(" \t\r")
const digits = ascii_set("0123456789")

// An instruction fetch, load, store, modify, read or write. They're all translated alike.
const kinds = ascii_set("ILSMRW")

// How much of a block was decoded. The rest has to begin the next one.
pub data Progress { bytes: Size, lines: Size = 0 }

// Adds a block's addresses and changes to the lists. Only the last block of a trace is shorter than
// `block_bytes`. A failure gives the index of its line within the block.
pub fn decode(
  format: Format,
  block: [u8],
  edit addresses: List<u64>,
  edit changes: List<Timed<ChangeLine>>,
) -> Progress {
  require block.size <= block_bytes
  claim if succeeds { result.bytes <= block.size }

  // The reader never gets stuck, and never leaves out the end of the trace.
  claim if succeeds {
    if block.size < block_bytes { result.bytes == block.size } else { result.bytes > 0 }
  }

  // It takes whole accesses, and adds an address for each.
  claim if succeeds {
    block.size < block_bytes or is_boundary(format, block, result.bytes)
  }

  claim if succeeds {
    addresses.size
      == old addresses.size + accesses_in(format, block[..result.bytes], 0, result.bytes)
  }

  whole = if format is :text { whole_lines(block) } else { block }
  Progress { bytes: whole.size, lines: decode_all(format, whole, edit addresses, edit changes) }
}

// Decodes bytes that end with a whole line or address, and returns their number of lines.
pub fn decode_all(
  format: Format,
  bytes: [u8],
  edit addresses: List<u64>,
  edit changes: List<Timed<ChangeLine>>,
) -> Size {
  claim if succeeds {
    addresses.size == old addresses.size + accesses_in(format, bytes, 0, bytes.size)
  }

  claim if succeeds and format is :text { not ends_in_long_line(bytes) }

  if format is :text { return decode_text(bytes, edit addresses, edit changes) }
  decode_binary(bytes, edit addresses)
  proof binary_accesses(bytes, bytes.size)
  0
}

simd fn decode_binary(block: [u8], edit addresses: List<u64>) {
  claim if succeeds { block.size == 8 * (addresses.size - old addresses.size) }

  if block.size % 8 != 0 { fail Damage.partial_address }
  for i in 0..block.size / 8 { addresses.push(block.load_le64(8 * i)) }
}

fn whole_lines(block: [u8]) -> [u8] {
  if block.size < block_bytes { return block }
  last_newline = block.find_last('\n') else fail Damage.in_line(0, :long_line)
  block[..last_newline + 1]
}

fn decode_text(
  text: [u8],
  edit addresses: List<u64>,
  edit changes: List<Timed<ChangeLine>>,
) -> Size {
  claim if succeeds {
    addresses.size == old addresses.size + accesses_in(:text, text, 0, text.size)
  }

  claim if succeeds { not ends_in_long_line(text) }

  var fast = lackey.Decoder(), at: Size = 0, lines: Size = 0
  while at < text.size {
    invariant has_decoded(text, at, addresses.size - old addresses.size)

    known = addresses.size
    end = fast.decode(text, at, edit addresses)
    if end > at {
      proof lackey_lines_are_accesses(text, at, end)
      (at, lines) = (end, lines + addresses.size - known)
      continue
    }

    // The fast decoder needs a few lines before its first. Once it declines, it's likely to again.
    plain_end = min(at + if at == 0 { lackey.lead } else { plain_stretch }, text.size)
    while at < plain_end {
      proof line_has_one_access(text, at)
      at = decode_line(text, at, lines, edit addresses, edit changes)
      lines += 1
    }
  }

  lines
}

// Returns where the next line begins.
inline fn decode_line(
  text: [u8],
  at: Size,
  index: Size,
  edit addresses: List<u64>,
  edit changes: List<Timed<ChangeLine>>,
) -> Size {
  require at < text.size
  claim if succeeds {
    result == at + line_at(text, at).size + 1
      and result - at <= block_bytes
      and addresses.size == old addresses.size + Int(is_access_at(text, at))
  }

  end = at + text[at..].find_or_end('\n')
  if end - at >= block_bytes { fail Damage.in_line(index, :long_line) }
  if end == text.size and decode_unfinished(text[at..end], edit addresses) { return end + 1 }
  line = text[at..end].trim()
  if is_change(line) {
    changes.push(Timed { at: addresses.size, change: change_on(line, index) })
  } else if not is_comment(line) {
    addresses.push(address_on(line) else fail Damage.in_line(index, :bad_line))
  }

  end + 1
}

// Takes a last line that isn't valid, but is the beginning of one that is, and returns false for
// any other. It's skipped, unless it's an access that lacks only its size.
fn decode_unfinished(text: [u8], edit addresses: List<u64>) -> Bool {
  claim addresses.size
    == old addresses.size + Int(result and is_access(text) and ends_in_operands(text.trim()))

  line = text.trim_start()
  if is_change(line) { return is_unfinished_change(line) }
  operands = without_kind(line)
  if address_before_comma(operands) is some(address) {
    addresses.push(address)
    return true
  }

  is_unfinished_address(operands) or line is [only] and (kinds.has(only) or only is 'N' | '=' | '-')
}

fn is_unfinished_change(line: [u8]) -> Bool {
  require line.size >= 1

  operands = line[line.skip(1, blanks)..]
  if line[0] == 'F' and operands.is_empty() { return false }  // That's an access to address 15.
  if is_unfinished_address(operands) { return true }
  if line[0] == 'F' { return address_before_comma(operands) is not none }
  gap = operands.find_in(blanks) else operands.size
  parse_address(operands[..gap]) is not none
    and is_unfinished_address(operands[operands.skip(gap, blanks)..])
}

fn is_unfinished_address(text: [u8]) -> Bool { text is [] | ['0', 'x' | 'X'] }

fn address_before_comma(operands: [u8]) -> u64? { parse_address(try operands.strip_suffix(",")) }

// Valgrind begins its own messages with == or --.
fn is_comment(line: [u8]) -> Bool { line is [] | ['#', ..] | ['=', '=', ..] | ['-', '-', ..] }

inline fn is_change(line: [u8]) -> Bool { line is ['F' | 'N', gap, ..] and blanks.has(gap) }

fn address_on(line: [u8]) -> u64? {
  claim result is none or ends_in_operands(line)

  (try parse_operands(without_kind(line))).0
}

inline fn without_kind(line: [u8]) -> [u8] {
  has_kind = line is [kind, gap, ..] and kinds.has(kind) and blanks.has(gap)
  line[if has_kind { line.skip(1, blanks) } else { 0 }..]
}

fn change_on(line: [u8], index: Size) -> ChangeLine {
  require line.size >= 1

  operands = line[line.skip(1, blanks)..]
  if line[0] == 'F' { return :free(parse_free(operands, index)) }
  parse_remap(operands) else fail Damage.in_line(index, :bad_remap)
}

fn parse_remap(operands: [u8]) -> ChangeLine? {
  gap = try operands.find_in(blanks)
  from = try parse_address(operands[..gap])
  :remap(from, try parse_address(operands[operands.skip(gap, blanks)..]))
}

fn parse_free(operands: [u8], index: Size) -> FreeLine {
  (address, size_digits) = parse_operands(operands) else fail Damage.in_line(index, :bad_line)
  size: u64? = if size_digits is some(number) {
    number.to_u64() else fail Damage.in_line(index, :long_range)
  } else {
    none
  }

  free = FreeLine { address, size }
  if free.runs_past_last_address() { fail Damage.in_line(index, :long_range) }
  free
}

// Reads `ADDRESS[,SIZE]`, and leaves the size as its digits.
inline fn parse_operands(text: [u8]) -> (u64, [u8]?)? {
  (address, size) = text.cut(',')
  if size is some(number) and (number.is_empty() or number.skip(0, digits) < number.size) {
    return none
  }

  (try parse_address(address), size)
}

inline fn parse_address(text: [u8]) -> u64? {
  parse_hex(if text is ['0', 'x' | 'X', ..] { text[2..] } else { text })
}

// The standard `parse_digits` stops at 2^63, which is below a kernel's addresses.
fn parse_hex(text: [u8]) -> u64? {
  claim result is none or ends_in_operands(text)

  if text.is_empty() { return none }
  var number = u64(0)
  for byte in text {
    if number >> 60 != 0 { return none }
    number = (number << 4) | u64(try byte.to_digit(16))
  }

  number
}
