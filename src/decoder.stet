// Turns blocks of a trace into addresses, frees and remaps.

// No trace can crash the decoder.
must not panic

import ./change { Timed }
import ./change_line { ChangeLine }
import ./damage { Damage }
import ./lackey
import ./trace_line
import ./traces {
  Format, accesses_in, block_bytes, ends_in_long_line, is_access_at, is_boundary, line_at,
}

part proofs/decoder

// How many bytes are decoded line by line, before the fast decoder is tried again.
const plain_stretch = 2048

// How much of a block was decoded. The rest has to begin the next one.
pub data Progress { bytes: Size, lines: Size = 0 }

// Adds a block's addresses and changes to the lists. Only the last block of a trace is shorter than
// `block_bytes`. A failure gives the index of its line within the block.
pub fn decode(
  format: Format,
  block: [u8],
  edit addresses: List<u64>,
  edit changes: List<Timed<ChangeLine>>,
) -> Progress {
  require block.size <= block_bytes
  claim if succeeds { result.bytes <= block.size }

  // The reader never gets stuck, and never leaves out the end of the trace.
  claim if succeeds {
    if block.size < block_bytes { result.bytes == block.size } else { result.bytes > 0 }
  }

  // It takes whole accesses, and adds an address for each.
  claim if succeeds {
    block.size < block_bytes or is_boundary(format, block, result.bytes)
  }

  claim if succeeds {
    addresses.size
      == old addresses.size + accesses_in(format, block[..result.bytes], 0, result.bytes)
  }

  whole = if format is :text { whole_lines(block) } else { block }
  Progress { bytes: whole.size, lines: decode_all(format, whole, edit addresses, edit changes) }
}

// Decodes bytes that end with a whole line or address, and returns their number of lines.
pub fn decode_all(
  format: Format,
  bytes: [u8],
  edit addresses: List<u64>,
  edit changes: List<Timed<ChangeLine>>,
) -> Size {
  claim if succeeds {
    addresses.size == old addresses.size + accesses_in(format, bytes, 0, bytes.size)
  }

  claim if succeeds and format is :text { not ends_in_long_line(bytes) }

  if format is :text { return decode_text(bytes, edit addresses, edit changes) }
  decode_binary(bytes, edit addresses)
  proof binary_accesses(bytes, bytes.size)
  0
}

simd fn decode_binary(block: [u8], edit addresses: List<u64>) {
  claim if succeeds { block.size == 8 * (addresses.size - old addresses.size) }

  if block.size % 8 != 0 { fail Damage.partial_address }
  for i in 0..block.size / 8 { addresses.push(block.load_le64(8 * i)) }
}

fn whole_lines(block: [u8]) -> [u8] {
  if block.size < block_bytes { return block }
  last_newline = block.find_last('\n') else fail Damage.in_line(0, :long_line)
  block[..last_newline + 1]
}

fn decode_text(
  text: [u8],
  edit addresses: List<u64>,
  edit changes: List<Timed<ChangeLine>>,
) -> Size {
  claim if succeeds {
    addresses.size == old addresses.size + accesses_in(:text, text, 0, text.size)
  }

  claim if succeeds { not ends_in_long_line(text) }

  var fast = lackey.Decoder(), at: Size = 0, lines: Size = 0
  while at < text.size {
    invariant has_decoded(text, at, addresses.size - old addresses.size)

    known = addresses.size
    end = fast.decode(text, at, edit addresses)
    if end > at {
      proof lackey_lines_are_accesses(text, at, end)
      (at, lines) = (end, lines + addresses.size - known)
      continue
    }

    // The fast decoder needs a few lines before its first. Once it declines, it's likely to again.
    plain_end = min(at + if at == 0 { lackey.lead } else { plain_stretch }, text.size)
    while at < plain_end {
      proof line_has_one_access(text, at)
      at = decode_line(text, at, lines, edit addresses, edit changes)
      lines += 1
    }
  }

  lines
}

// Returns where the next line begins.
inline fn decode_line(
  text: [u8],
  at: Size,
  index: Size,
  edit addresses: List<u64>,
  edit changes: List<Timed<ChangeLine>>,
) -> Size {
  require at < text.size
  claim if succeeds {
    result == at + line_at(text, at).size + 1
      and result - at <= block_bytes
      and addresses.size == old addresses.size + Int(is_access_at(text, at))
  }

  end = at + text[at..].find_or_end('\n')
  if end - at >= block_bytes { fail Damage.in_line(index, :long_line) }
  line = trace_line.read(text[at..end], has_newline: end < text.size) catch problem {
    fail Damage.in_line(index, problem)
  }

  match line {
    :access(address) => addresses.push(address)
    :change(change) => changes.push(Timed { at: addresses.size, change })
    :skipped => {}
  }

  end + 1
}
