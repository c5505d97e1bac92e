// The grammar of one line of a text trace.
//
// A line is read from left to right. So one that was cut short needs no grammar of its own: it's a
// line that goes wrong only by ending.

// No line can crash it.
must not panic

import ./change_line { ChangeLine, FreeLine }
import ./damage { LineProblem }
import ./traces { ends_in_operands, is_access }

pub type Line = access(u64) | change(ChangeLine) | skipped

const blanks = ascii_set(" \t\r")
const digits = ascii_set("0123456789")

// An instruction fetch, load, store, modify, read or write, which are all translated alike, and
// then a free and a remap.
const kinds = ascii_set("ILSMRWFN")

// These only ever begin a longer line. `F` alone is an access to address 15.
const openers = ascii_set("ILSMRWN=-")

// Why a line isn't valid. If it only ends too soon, `if_cut` is what it counts as when it's cut.
type Flaw { problem: LineProblem, if_cut: Line? = none }

// A last line with no newline may be just the beginning of a valid one.
pub inline fn read(text: [u8], has_newline: Bool) -> Line {
  claim if succeeds {
    (result is :access(_)) == (is_access(text) and (has_newline or ends_in_operands(text.trim())))
  }

  parse(text.trim()) catch flaw {
    // Any blanks at its end matter here, since `N 1 ` can be finished and `0x ` can't.
    was_cut = not has_newline and ends_too_soon(text.trim_start())
    if was_cut and flaw.if_cut is some(line) { line } else { fail flaw.problem }
  }
}

fn ends_too_soon(line: [u8]) -> Bool {
  _ = parse(line) catch flaw { return flaw.if_cut is not none }
  false
}

inline fn parse(line: [u8]) -> Line {
  if is_comment(line) { return :skipped }
  if line is [only] and openers.has(only) { fail Flaw { problem: :bad_line, if_cut: :skipped } }
  var cursor = Cursor { line }
  match cursor.kind() {
    some('N') => :change(cursor.remap())
    some('F') => :change(:free(cursor.free()))
    else => :access(cursor.access())
  }
}

// Valgrind begins its own messages with == or --.
fn is_comment(line: [u8]) -> Bool { line is [] | ['#', ..] | ['=', '=', ..] | ['-', '-', ..] }

type Cursor { line: [u8], at: Size = 0 } where at <= line.size

// An access that lacks only its size still counts.
inline fn Cursor.access(edit self) -> u64 {
  address = @address(:bad_line)
  _ = @size(if_cut: :access(address))
  @end(:bad_line)
  address
}

inline fn Cursor.free(edit self) -> FreeLine {
  address = @address(:bad_line)
  size_digits = @size(if_cut: :skipped)
  @end(:bad_line)
  size: u64? = if size_digits is some(number) {
    number.to_u64() else fail Flaw { problem: :long_range }
  } else {
    none
  }

  free = FreeLine { address, size }
  if free.runs_past_last_address() { fail Flaw { problem: :long_range } }
  free
}

inline fn Cursor.remap(edit self) -> ChangeLine {
  from = @address(:bad_remap)
  if @skip(blanks).is_empty() { fail @flaw(:bad_remap) }
  to = @address(:bad_remap)
  @end(:bad_remap)
  :remap(from, to)
}

// Reads the letter that begins the line, if it's a kind and has a blank after it.
inline fn Cursor.kind(edit self) -> u8? {
  [kind, gap, ..] = @line else return none
  if not kinds.has(kind) or not blanks.has(gap) { return none }
  @at = @line.skip(1, blanks)
  kind
}

// The standard `parse_digits` stops at 2^63, which is below a kernel's addresses.
inline fn Cursor.address(edit self, problem: LineProblem) -> u64 {
  if @line[@at..] is ['0', 'x' | 'X', ..] { @at += 2 }
  start = @at
  var address = u64(0)
  while @at < @line.size and @line[@at].to_digit(16) is some(digit) {
    if address >> 60 != 0 { fail Flaw { problem } }
    address = (address << 4) | u64(digit)
    @at += 1
  }

  if @at == start { fail @flaw(problem) }
  address
}

// Reads any `,SIZE`, and leaves the size as its digits.
inline fn Cursor.size(edit self, if_cut: Line) -> [u8]? {
  if @line.get(@at) != ',' { return none }
  @at += 1
  size = @skip(digits)
  if size.is_empty() { fail @flaw(:bad_line, if_cut) }
  size
}

inline fn Cursor.end(self, problem: LineProblem) {
  if @at < @line.size { fail Flaw { problem } }
}

// Returns the bytes that it has passed.
inline fn Cursor.skip(edit self, set: AsciiSet) -> [u8] {
  start = @at
  @at = @line.skip(start, set)
  @line[start..@at]
}

// Something that has to come next isn't there.
fn Cursor.flaw(self, problem: LineProblem, if_cut: Line = :skipped) -> Flaw {
  Flaw { problem, if_cut: if @at == @line.size { if_cut } else { none } }
}
