// Reads a trace of any length, a batch at a time.
import io
import system { FsError }
import ./change { Timed }
import ./change_line { ChangeLine }
import ./decoder
import ./experiment { Batch, Setup }
import ./fingerprint { Fingerprint }
import ./traces { Format, accesses_in, block_bytes, ends_in_long_line, is_boundary }

part proofs/trace_reader

// One core's buffers.
pub data Scratch {
  bytes: List<u8> = [],
  addresses: List<u64> = [],
  changes: List<Timed<ChangeLine>> = [],
}

// Reads the next batch of a stream.
pub fn read_next(
  edit input: io.Reader,
  format: Format,
  setup: Setup,
  edit scratch: Scratch,
  edit batch: Batch,
) {
  claim never uses files except [files.read]

  // The batch counts the accesses that it has passed over, and the next one begins where it ends.
  spec from = (old input).position()
  claim every trace: List<u8> {
    if succeeds
        and batch.damage is none
        and io.holds(input.name, trace)
        and trace.size <= input.end
        and is_boundary(format, trace, from) {
      batch.excerpt.access_count == accesses_in(format, trace, from, input.position())
        and if batch.is_last {
          input.position() == trace.size
        } else {
          is_boundary(format, trace, input.position())
        }
    }
  }

  batch.reset()
  batch.is_last = input.fill(block_bytes) < block_bytes
  scratch.addresses.clear()
  scratch.changes.clear()
  progress = decoder.decode(
    format,
    input.buffered().first_items(block_bytes),
    edit scratch.addresses,
    edit scratch.changes,
  ) catch damage {
    (batch.damage, batch.is_last) = (damage, true)
    return
  }

  prove every trace: List<u8> {
    if io.holds(input.name, trace)
        and trace.size <= input.end
        and is_boundary(format, trace, from) {
      scratch.addresses.size == accesses_in(format, trace, from, from + progress.bytes)
    }
  } by {
    prove input.buffered().first_items(block_bytes)[..progress.bytes]
      == trace[from..from + progress.bytes]
    traces.piece_counts_the_same(format, trace, from, from + progress.bytes)
  }

  input.skip(progress.bytes)
  batch.lines = progress.lines
  batch.add(setup, scratch.addresses, scratch.changes)
}

// A regular file, whose batches can be read in any order. It's read in pieces that fit in the
// host's cache. A line belongs to the piece that it begins in.
pub type TraceFile { file: io.File, size: Size, pub readonly format: Format, piece_bytes: Size }
  // No piece is larger than a list can be, or splits a binary address.
  claim 0 < @piece_bytes <= 1 << 48 and @piece_bytes % 8 == 0

// Most lines end within this many bytes of their piece.
const usual_overhang = 256

pub const usual_piece_bytes = 1 << 17

// Files in /proc give their size as 0, and those in /sys as one of the host's pages.
const max_false_size = 1 << 17

// Returns none for a stream, or for a path that can't be looked at. Reading it will then say why.
pub fn open_regular(path: Path?) -> io.File? {
  name = path else return io.open_stdin()
  stat = try (io.stat(name) catch _ { none })
  if stat.kind is :file { io.open(name) } else { none }
}

pub fn TraceFile.new(take file: io.File, format: Format, piece_bytes: Size) -> TraceFile {
  require 0 < piece_bytes <= 1 << 48, piece_bytes % 8 == 0

  size = true_size(file)
  TraceFile { file, size, format, piece_bytes }
}

// A file in /proc or /sys always gives the same small size, whatever it holds, so it's measured by
// reading it. An ordinary file only differs from its size if it has changed meanwhile.
fn true_size(file: io.File) -> Size {
  opened = file.stat()
  if opened.size > max_false_size { return opened.size }
  var size: Size = 0
  file.read_with(chunk => size += chunk.size)
  if size == opened.size or file.stat() != opened { opened.size } else { size }
}

pub fn TraceFile.stat(self) -> io.Stat { @file.stat() }

pub fn TraceFile.error(self, reason: FsError) -> io.Error { @file.error(reason) }

// Text takes more bytes for each access, and tends to repeat its pages.
fn TraceFile.batch_bytes(self) -> Size {
  @piece_bytes * if @format is :text { 8 } else { 2 }
}

pub fn TraceFile.batch_count(self) -> Size { @size.ceil_div(@batch_bytes()) }

pub fn TraceFile.read(self, number: Size, setup: Setup, edit scratch: Scratch, edit batch: Batch) {
  claim never uses files except [files.read]

  // The batch counts just the accesses that begin in its own part of the file.
  claim every trace: List<u8> {
    if succeeds and batch.damage is none and @holds(trace) {
      batch.excerpt.access_count == @accesses_of_batch(trace, number)
    }
  }

  batch.reset()
  start = number * @batch_bytes()
  spec var reached = min(start, @size)
  for from in start..min(start + @batch_bytes(), @size) by @piece_bytes {
    invariant reached == min(from, @size) and from % 8 == 0
    invariant reached <= @start_of(number + 1)

    (begin, end) = @read_piece(from, min(from + @piece_bytes, @size), edit scratch.bytes)
    batch.fingerprint.add(Fingerprint.of_piece(from, scratch.bytes[begin..end]))
    scratch.addresses.clear()
    scratch.changes.clear()
    lines = decoder.decode_all(
      @format,
      scratch.bytes[begin..end],
      edit scratch.addresses,
      edit scratch.changes,
    ) catch damage {
      batch.damage = damage
      return
    }

    batch.lines += lines
    batch.add(setup, scratch.addresses, scratch.changes)
    spec next = min(from + @piece_bytes, @size)
    prove (from - start) % @piece_bytes == 0
    prove from + @piece_bytes <= start + @batch_bytes()
    prove every trace: List<u8> {
      if @holds(trace) {
        batch.excerpt.access_count == accesses_in(@format, trace, start, next)
      }
    } by {
      traces.counts_add_up(@format, trace, start, from, next)
    }

    spec reached = next
  }
}

// What `read` would now add to a batch's fingerprint for this piece. It isn't decoded.
pub fn TraceFile.fingerprint_of(self, piece: Size, edit bytes: List<u8>) -> Fingerprint {
  require piece * @piece_bytes < @size

  from = piece * @piece_bytes
  (begin, end) = @read_piece(from, min(from + @piece_bytes, @size), edit bytes)
  Fingerprint.of_piece(from, bytes[begin..end])
}

// Every read has found this trace, which is as long as the file was when it was opened.
spec fn TraceFile.holds(self, trace: [u8]) -> Bool {
  io.holds(@file.name, trace) and trace.size == @size
}

spec fn TraceFile.accesses_of_batch(self, trace: [u8], number: Int) -> Int {
  accesses_in(@format, trace, @start_of(number), @start_of(number + 1))
}

spec fn TraceFile.start_of(self, number: Int) -> Int { min(number * @batch_bytes(), @size) }

// Between them, the batches count every access of the file once.
pub proof fn batches_cover_the_file(file: TraceFile, trace: [u8]) {
  require trace.size == file.size
  claim range_list(0, file.batch_count()).sum(number => file.accesses_of_batch(trace, number))
    == accesses_in(file.format, trace, 0, trace.size)

  first_batches_add_up(file, trace, file.batch_count())
}

// Reads the accesses that begin in `from..to`, and returns where they are in `bytes`.
fn TraceFile.read_piece(self, from: Size, to: Size, edit bytes: List<u8>) -> (Size, Size) {
  proved require from < to <= @size and from % 8 == 0
  claim if succeeds { result.0 <= result.1 <= bytes.size }

  // The decoder refuses a piece whose last line was too long to read.
  claim every trace: List<u8> {
    if succeeds and @holds(trace) {
      is_piece(@format, trace, from, to, bytes[result.0..result.1])
    }
  }

  if @format is :binary {
    @read_range(from, to, edit bytes)
    return (0, bytes.size)
  }

  // The byte before the piece says whether a line begins with it.
  start = max(from - 1, 0)
  last = to - 1 - start
  @read_range(start, to + usual_overhang, edit bytes)
  begin = if from == 0 { 0 } else { bytes.find_or_end('\n') + 1 }

  // The piece before this one has read on to the end of the line that's skipped.
  prove every trace: List<u8> {
    if @holds(trace) { is_first_line(trace, from, to, start + begin) }
  }

  if begin > last { return (0, 0) }

  // If the last line doesn't end within this either, it's too long.
  if not bytes[last..].has('\n') { @read_range(start, to + block_bytes, edit bytes) }
  end = min(last + bytes[last..].find_or_end('\n') + 1, bytes.size)
  prove every trace: List<u8> {
    if @holds(trace) { is_piece(:text, trace, from, to, bytes[begin..end]) }
  } by {
    lines_make_a_piece(trace, from, to, start + begin, start + end)
  }

  (begin, end)
}

// It stops at the size that the file had when it was opened, and fails if that has shrunk.
fn TraceFile.read_range(self, from: Size, to: Size, edit bytes: List<u8>) {
  claim if succeeds { bytes.size == min(to, @size) - from }
  claim every trace: List<u8> {
    if succeeds and @holds(trace) { bytes == trace[from..from + bytes.size] }
  }

  size = min(to, @size) - from
  bytes.truncate(size)
  bytes.grow_to(size, 0)
  if @file.read_at(from, edit bytes) < size { fail @file.error(:busy) }
}
