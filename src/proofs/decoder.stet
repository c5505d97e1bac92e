// Why the decoder adds one address for each access.
part of decoder

proof fn binary_accesses(trace: [u8], to: Int) {
  require 0 <= to <= trace.size
  claim accesses_in(:binary, trace, 0, to) == (to + 7) / 8

  if to > 0 { binary_accesses(trace, to - 1) }
}

// The lines before `at` have so many accesses. It's just past the end if the last has no newline.
spec fn has_decoded(text: [u8], at: Int, count: Int) -> Bool {
  (is_boundary(:text, text, at) or at == text.size + 1 and not ends_in_long_line(text))
    and count == accesses_in(:text, text, 0, min(at, text.size))
}

proof fn line_has_one_access(text: [u8], at: Int) {
  require at < text.size, is_boundary(:text, text, at)

  spec next = min(at + line_at(text, at).size + 1, text.size)
  claim accesses_in(:text, text, 0, next)
    == accesses_in(:text, text, 0, at) + Int(is_access_at(text, at))

  traces.no_line_means_no_access(text, at + 1, next)
}

proof fn lackey_lines_are_accesses(text: [u8], from: Int, to: Int) {
  require 0 <= from <= to <= text.size, from == to or text[to - 1..].has('\n')
  require every at in from..to {
    not lackey.begins_line(text, at) or lackey.has_kind(text, at)
  }

  decreases to
  claim accesses_in(:text, text, 0, to)
    == accesses_in(:text, text, 0, from) + lackey.lines_in(text, from, to)

  if from < to { lackey_lines_are_accesses(text, from, to - 1) }
}
