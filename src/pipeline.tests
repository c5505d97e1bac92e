import random
import system { FakeDisk }
import ./byte_size { ByteSize }
import ./encoder
import ./plain { BufferShape, Step }

with Fs, Disk, FileInfo, FileControl = FakeDisk.new()

const setup = Setup { memory: ByteSize { bytes: 64 * 4096 }, entries: 16, ways: 4 }

// Pieces of a few bytes make many batches, and cut the lines everywhere. A stream has no pieces.
fn replayed(trace: [u8], format: Format, piece_bytes: Size?) -> Results {
  Fs.files["trace"] = trace
  size = piece_bytes else return replay_stream<u32>("trace", format, setup)
  replay<u32>("trace", format, setup, size)
}

fn expected(steps: [Step]) -> Results {
  buffer = BufferShape { sets: 4, ways: 4 }
  Results {
    hashed: plain.hashed(setup.layout(), buffer, 8, steps),
    conventional: plain.conventional(64, buffer, steps),
  }
}

// Only text can have frees and remaps.
type Mix = accesses | with_frees | with_remaps

// Returns a trace of so many steps, and those steps. Text has a longer comment every 100 lines.
fn any_trace(
  format: Format,
  count: Size,
  seed: u64,
  mix: Mix = :accesses,
) -> (List<u8>, List<Step>) {
  var rng = random.new(seed), trace = List<u8>(), steps = List<Step>()
  for at in 0..count {
    if format is :text and at % 100 == 50 { trace.extend("\n#{"-".repeat(at)}\r\n") }
    page = u64(rng.below(1 + rng.below(200)))
    address = page * 4096 + u64(rng.below(2) * rng.below(4096))
    if mix is :with_frees and rng.below(5) == 0 {
      more = u64(rng.below(3))
      encoder.encode_free(page * 4096, (more + 1) * 4096 + u64(rng.below(4096)), edit trace)
      steps.push(:free(page, page + more))
    } else if mix is :with_remaps and rng.below(3) == 0 {
      new_address = u64(rng.below(200 * 4096))
      trace.extend("N {address.hex(1)} {new_address.hex(1)}\n")
      steps.push(:remap(page, new_address / 4096))
    } else {
      encoder.encode(format, address, edit trace)
      steps.push(:access(page))
    }
  }

  (trace, steps)
}

fn compare_in_pieces(format: Format, count: u8, seed: u64, mix: Mix) {
  (trace, steps) = any_trace(format, 2 * Int(count), seed, mix)
  lacks_newline = format is :text and seed % 2 == 0
  bytes = if lacks_newline { trace.trim_end() } else { trace[..] }
  expect replayed(bytes, format, each(8, 40, 1 << 20, none)) == expected(steps)
}

test "a file counts the same however it's cut into pieces" (count: u8, seed: u64) {
  compare_in_pieces(each(Format.all), count, seed, :accesses)
}

test "a file with frees counts the same however it's cut into pieces" (count: u8, seed: u64) {
  compare_in_pieces(:text, count, seed, :with_frees)
}

test "a file with remaps counts the same however it's cut into pieces" (count: u8, seed: u64) {
  compare_in_pieces(:text, count, seed, :with_remaps)
}

test "a good trace gets a report wherever it's cut, from a file or a stream" {
  trace = "==7== Lackey\nI  0401ab70,3\n--7-- note\n\n S\t0X1ffefffd48,16\r\n# note\nF,8\n"
    + "N 0x401ab70  0x9000\r\n F 0x9000,4096\nF 0\n0x9000\n"
  for size in 0..=trace.size {
    expect replayed(trace[..size], :text, 8) == replayed(trace[..size], :text, none)
  }
}

test "cores that run in any order give the same counts, or else a disk's error" {
  (trace, steps) = any_trace(:text, 300, 1)
  simulate(() => {
    results = replayed(trace, :text, 16) catch io.Error(_) { return }
    expect results == expected(steps)
  })
}

// The message for a damaged text trace, from small pieces, from large ones or from a stream.
fn damage_in(trace: Str) -> Text {
  results = replayed(trace, :text, each(8, 1 << 20, none)) catch BadTrace(found) {
    return "{found}"
  }

  panic("it gave {results}")
}

test "a damaged remap is reported by its line" {
  expect damage_in("{"1000\nN 1000 2000\n".repeat(50)}N 2000\n")
    == "line 101: expected N OLD NEW, with two hexadecimal addresses"
}

test "a range that's too long is reported by its line" {
  expect damage_in("{"1000\nF 1000\n".repeat(50)}F 2,18446744073709551615\n")
    == "line 101: the size is 2^64 or more, or runs past the last address"
}

test "the first damage is the one that's reported" {
  good = each(0, 1, 7, 100)
  expect damage_in("{"1000\n".repeat(good)}oops\n{"1\nworse\n".repeat(50)}")
    .starts_with("line {good + 1}: expected")
}

test "a file's line has to be shorter than 1 MiB" {
  longest = "1\n#{"-".repeat(traces.block_bytes - 2)}"
  ending = each("", "\n2\n")
  piece_bytes = each(usual_piece_bytes, 1 << 22, none)
  expect replayed("{longest}{ending}", :text, piece_bytes).hashed.accesses == 1 + ending.size / 3
  expect replayed("{longest}-{ending}", :text, piece_bytes) fails BadTrace {
    damage: :in_line(_, :long_line),
    ..,
  }
}

test "a binary file has to end with a whole address" {
  expect replayed([u8(0); 100], :binary, 8) fails BadTrace { damage: :partial_address, .. }
}

test "a file is read up to the size that it had when it was opened" {
  format = each(Format.all)
  (trace, steps) = any_trace(format, each(0, 1, 2, 3, 40), 1)
  Fs.files["trace"] = trace
  file = TraceFile(io.open("trace"), format, each(16, usual_piece_bytes))
  io.open_to_write("trace").add(any_trace(format, each(1, 40), 1).0)
  expect replay_file<u32>(file, setup) == expected(steps)
}

test "a file that was empty when it was opened has no accesses" {
  Fs.files["trace"] = []
  file = TraceFile(io.open("trace"), :text, 16)
  io.open_to_write("trace").add("1\n2\n")
  expect replay_file<u32>(file, setup) == expected([])
}

test "a file that shrinks while it's read gets an error" {
  format = each(Format.all)
  (trace, _) = any_trace(format, 40, 1)
  Fs.files["trace"] = trace
  file = TraceFile(io.open("trace"), format, 16)
  io.open_to_write("trace").resize(each(0, 16, trace.size - 8, trace.size - 1))
  expect replay_file<u32>(file, setup) fails io.Error { reason: :busy, .. }
}

test "there's no report unless both machines have counted every batch" {
  var queues = Queues(1), batch = Batch {}
  batch.add(setup, [0, 0, 4096], [])
  queues.add_decoded(0, batch)
  for role in Role.all[1..] { queues.pass_on(0, batch, to: role) }
  queues.report(:conventional_meter, Counts { accesses: 3 })
  queues.report(:hashed_meter, Counts { accesses: 3 })
  expect not queues.is_all_counted()

  queues.pass_on(0, batch, to: none)
  expect queues.final_results().hashed.accesses == 3
  queues.report(each(:conventional_meter, :hashed_meter), Counts { accesses: each(2, 4) })
  expect not queues.is_all_counted()
}
