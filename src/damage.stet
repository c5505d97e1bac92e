// What can be wrong with a trace, and how that's told to the user.

pub table LineProblem | message: LogLine {
  bad_line            | "expected [KIND] ADDRESS[,SIZE], with a hexadecimal address"
  bad_remap           | "expected N OLD NEW, with two hexadecimal addresses"
  long_line           | "longer than 1 MiB"
  long_range          | "the size is 2^64 or more, or runs past the last address"
}

// `index` counts from the first line of the bytes that were being decoded.
pub type Damage = in_line(index: Size, problem: LineProblem) | partial_address

// `lines_before` counts the trace's lines before those bytes.
pub data BadTrace { damage: Damage, lines_before: Size }

BadTrace is Shown {
  fn text(self) -> LogLine {
    match @damage {
      :in_line(index, problem) => "line {@lines_before + index + 1}: {problem.message}"
      :partial_address => "the trace ends in the middle of an 8-byte address"
    }
  }
}
