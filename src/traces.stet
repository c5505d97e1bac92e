// The two formats of a trace, and how many accesses a trace has.
//
// Text has one access on each line, as `[KIND] ADDRESS[,SIZE]`, with the address in hexadecimal.
// That covers what Valgrind's Lackey writes. A line with `F` in place of a kind is a free, and
// `N OLD NEW` is a remap. Binary has 8 little-endian bytes for each address, and only accesses.

part proofs/traces

pub type Format = text | binary

// A trace is decoded in blocks of this size, so no line can be longer.
pub const block_bytes = 1 << 20

// How many of a trace's accesses begin in `from..to`.
pub spec fn accesses_in(format: Format, trace: [u8], from: Int, to: Int) -> Int {
  decreases max(to - from, 0)

  if from >= to { return 0 }
  accesses_in(format, trace, from, to - 1) + Int(begins_access(format, trace, to - 1))
}

pub spec fn begins_access(format: Format, trace: [u8], at: Int) -> Bool {
  0 <= at < trace.size
    and is_boundary(format, trace, at)
    and (format is :binary or is_access_at(trace, at))
}

// A line or a binary address may begin here.
pub spec fn is_boundary(format: Format, trace: [u8], at: Int) -> Bool {
  0 <= at <= trace.size
    and if format is :text { at == 0 or trace[at - 1] == '\n' } else { at % 8 == 0 }
}

pub spec fn line_at(text: [u8], at: Int) -> [u8] {
  require 0 <= at <= text.size

  text[at..at + text[at..].find_or_end('\n')]
}

// A last line with no newline may have been cut before its address.
pub spec fn is_access_at(text: [u8], at: Int) -> Bool {
  require 0 <= at <= text.size

  line = line_at(text, at)
  is_access(line) and (at + line.size < text.size or ends_in_operands(line.trim()))
}

pub spec fn ends_in_operands(line: [u8]) -> Bool {
  line.size > 0 and line[line.size - 1] is '0'..='9' | 'a'..='f' | 'A'..='F' | ','
}

// Every line counts, unless it's blank, a comment, a free or a remap.
pub spec fn is_access(line: [u8]) -> Bool {
  rest = line.trim()
  rest.size > 0
    and rest[0] != '#'
    and not (rest.size > 1 and rest[0] == rest[1] and rest[0] is '=' | '-')
    and not (rest.size > 1 and rest[0] is 'F' | 'N' and rest[1] is ' ' | '\t' | '\r')
}

pub spec fn ends_in_long_line(text: [u8]) -> Bool {
  text.size >= block_bytes and every at in text.size - block_bytes..text.size { text[at] != '\n' }
}
