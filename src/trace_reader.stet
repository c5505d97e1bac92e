// Reads a trace of any length, a batch at a time.
import io
import ./experiment { Batch, Setup }
import ./traces { Damage, Format, block_bytes }

// `lines_before` counts the lines in the batches before the damaged one.
pub data BadTrace { damage: Damage, lines_before: Size }

BadTrace is Shown {
  fn text(self) -> LogLine {
    first_line = @lines_before + 1
    match @damage {
      :bad_line(index) =>
        "line {first_line + index}: expected [KIND] ADDRESS[,SIZE], with a hexadecimal address"
      :long_line(index) => "line {first_line + index}: longer than 1 MiB"
      :partial_address => "the trace ends in the middle of an 8-byte address"
    }
  }
}

// One core's buffers.
pub data Scratch { bytes: List<u8> = [], addresses: List<u64> = [] }

// Reads the next batch of a stream.
pub fn read_next(
  edit input: io.Reader,
  format: Format,
  setup: Setup,
  edit scratch: Scratch,
  edit batch: Batch,
) {
  batch.reset()
  batch.is_last = input.fill(block_bytes) < block_bytes
  scratch.addresses.clear()
  progress = traces.decode(
    format,
    input.buffered().first_items(block_bytes),
    edit scratch.addresses,
  ) catch damage {
    (batch.damage, batch.is_last) = (damage, true)
    return
  }

  input.skip(progress.bytes)
  batch.lines = progress.lines
  batch.add(setup, scratch.addresses)
}

// A regular file, whose batches can be read in any order. It's read in pieces that fit in the
// host's cache. A line belongs to the piece that it begins in.
pub type TraceFile { file: io.File, size: Size, format: Format, piece_bytes: Size }

// Most lines end within this many bytes of their piece.
const usual_overhang = 256

pub const usual_piece_bytes = 1 << 17

// Returns none for a stream, or for a path that can't be looked at. Reading it will then say why.
pub fn open_regular(path: Path?) -> io.File? {
  name = path else return io.open_stdin()
  stat = try (io.stat(name) catch _ { none })
  if stat.kind is :file { io.open(name) } else { none }
}

pub fn TraceFile.new(take file: io.File, format: Format, piece_bytes: Size) -> TraceFile {
  require piece_bytes > 0, piece_bytes % 8 == 0

  size = file.size()
  TraceFile { file, size, format, piece_bytes }
}

// Text takes more bytes for each access, and tends to repeat its pages.
fn TraceFile.batch_bytes(self) -> Size {
  @piece_bytes * if @format is :text { 8 } else { 2 }
}

pub fn TraceFile.batch_count(self) -> Size { @size.ceil_div(@batch_bytes()) }

pub fn TraceFile.read(self, number: Size, setup: Setup, edit scratch: Scratch, edit batch: Batch) {
  batch.reset()
  start = number * @batch_bytes()
  for from in start..min(start + @batch_bytes(), @size) by @piece_bytes {
    (begin, end) = @read_piece(from, min(from + @piece_bytes, @size), edit scratch.bytes)
    scratch.addresses.clear()
    lines = traces.decode_all(
      @format,
      scratch.bytes[begin..end],
      edit scratch.addresses,
    ) catch damage {
      batch.damage = after_lines(damage, batch.lines)
      return
    }

    batch.lines += lines
    batch.add(setup, scratch.addresses)
  }
}

// The same damage, counted from so many lines earlier.
fn after_lines(damage: Damage, lines: Size) -> Damage {
  match damage {
    :bad_line(index) => :bad_line(lines + index)
    :long_line(index) => :long_line(lines + index)
    :partial_address => :partial_address
  }
}

// Reads the accesses that begin in `from..to`, and returns where they are in `bytes`.
fn TraceFile.read_piece(self, from: Size, to: Size, edit bytes: List<u8>) -> (Size, Size) {
  if @format is :binary {
    @read_range(from, to, edit bytes)
    return (0, bytes.size)
  }

  // The byte before the piece says whether a line begins with it.
  start = max(from - 1, 0)
  last = to - 1 - start
  @read_range(start, to + usual_overhang, edit bytes)
  begin = if from == 0 { 0 } else { bytes.find_or_end('\n') + 1 }
  if begin > last { return (0, 0) }

  // If the last line doesn't end within this either, it's too long.
  if not bytes[last..].has('\n') { @read_range(start, to + block_bytes, edit bytes) }
  (begin, min(last + bytes[last..].find_or_end('\n') + 1, bytes.size))
}

// It stops at the size that the file had when it was opened, and fails if that has shrunk.
fn TraceFile.read_range(self, from: Size, to: Size, edit bytes: List<u8>) {
  size = min(to, @size) - from
  bytes.truncate(size)
  bytes.grow_to(size, 0)
  if @file.read_at(from, edit bytes) < size { fail @file.error(:busy) }
}
