// Why each line of a file falls in exactly one piece.
part of trace_reader

// The piece has as many accesses as begin in `from..to`, unless it ends in a line that's too long.
spec fn is_piece(format: Format, trace: [u8], from: Int, to: Int, piece: [u8]) -> Bool {
  accesses_in(format, piece, 0, piece.size) == accesses_in(format, trace, from, to)
    or format is :text and ends_in_long_line(piece)
}

// The first line of `from..to` begins at `begin`, which is past it if there's none.
spec fn is_first_line(text: [u8], from: Int, to: Int, begin: Int) -> Bool {
  from <= begin
    and (begin >= to or is_boundary(:text, text, begin))
    and every at in from..min(begin, to) { not is_boundary(:text, text, at) }
}

proof fn lines_make_a_piece(text: [u8], from: Int, to: Int, begin: Int, end: Int) {
  require 0 <= begin < to <= end <= text.size, is_first_line(text, from, to, begin)
  require every at in to - 1..end - 1 { text[at] != '\n' }
  require end == text.size or text[end - 1] == '\n' or end >= to + block_bytes
  claim is_piece(:text, text, from, to, text[begin..end])

  if end == text.size or text[end - 1] == '\n' {
    traces.piece_counts_the_same(:text, text, begin, end)
  }
}

proof fn first_batches_add_up(file: TraceFile, trace: [u8], count: Size) {
  claim range_list(0, count).sum(number => file.accesses_of_batch(trace, number))
    == accesses_in(file.format, trace, 0, file.start_of(count))

  if count > 0 {
    first_batches_add_up(file, trace, count - 1)
    traces.counts_add_up(file.format, trace, 0, file.start_of(count - 1), file.start_of(count))
  }
}
