// How the counts of a trace's parts add up.
part of traces

pub proof fn counts_add_up(format: Format, trace: [u8], from: Int, middle: Int, to: Int) {
  require from <= middle <= to
  decreases to - middle
  claim accesses_in(format, trace, from, to)
    == accesses_in(format, trace, from, middle) + accesses_in(format, trace, middle, to)

  if middle < to { counts_add_up(format, trace, from, middle, to - 1) }
}

pub proof fn no_line_means_no_access(text: [u8], from: Int, to: Int) {
  require every at in from..to { not is_boundary(:text, text, at) }
  decreases max(to - from, 0)
  claim accesses_in(:text, text, from, to) == 0

  if from < to { no_line_means_no_access(text, from, to - 1) }
}

// A piece that's cut out between lines has the same accesses as it had in the trace.
pub proof fn piece_counts_the_same(format: Format, trace: [u8], from: Int, to: Int) {
  require from <= to <= trace.size, is_boundary(format, trace, from)
  require format is :binary or to == trace.size or is_boundary(format, trace, to)

  spec piece = trace[from..to]
  claim accesses_in(format, piece, 0, piece.size) == accesses_in(format, trace, from, to)
}
