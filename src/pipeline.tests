import random
import system { FakeDisk }
import ./byte_size { ByteSize }
import ./encoder
import ./plain { BufferShape, Step }

with Fs, Disk, FileInfo, FileControl = FakeDisk.new()

const setup = Setup { memory: ByteSize { bytes: 64 * 4096 }, entries: 16, ways: 4 }

// Pieces of a few bytes make many batches, and cut the lines everywhere. A stream has no pieces.
fn replayed(trace: [u8], format: Format, piece_bytes: Size?) -> Results {
  Fs.files["trace"] = trace
  size = piece_bytes else return replay_stream<u32>("trace", format, setup)
  replay<u32>("trace", format, setup, size)
}

fn expected(pages: [u64]) -> Results { expected_of_steps(plain.accesses(pages)) }

fn expected_of_steps(steps: [Step]) -> Results {
  buffer = BufferShape { sets: 4, ways: 4 }
  Results {
    hashed: plain.hashed(setup.layout(), buffer, 8, steps),
    conventional: plain.conventional(64, buffer, steps),
  }
}

fn any_pages(count: Size, seed: u64) -> List<u64> {
  var rng = random.new(seed)
  List.filled_by(count, _ => u64(rng.below(1 + rng.below(200))))
}

fn encoded(format: Format, pages: [u64]) -> List<u8> {
  var trace = List<u8>()
  for at, page in pages {
    if format is :text and at % 100 == 50 { trace.extend("\n#{"-".repeat(at)}\r\n") }
    encoder.encode(format, page * 4096, edit trace)
  }

  trace
}

test "a file counts the same however it's cut into pieces" (count: u8, seed: u64) {
  pages = any_pages(2 * Int(count), seed)
  format = each(Format.all)
  var trace = encoded(format, pages)
  if format is :text and seed % 2 == 0 { _ = trace.pop() }
  expect replayed(trace, format, each(8, 40, 1 << 20, none)) == expected(pages)
}

test "so does one with frees" (count: u8, seed: u64) {
  var rng = random.new(~seed), trace = "", steps = List<Step>()
  for page in any_pages(2 * Int(count), seed) {
    if rng.below(5) == 0 {
      more = u64(rng.below(3))
      trace.add("F {(page * 4096).hex(1)},{(more + 1) * 4096 + u64(rng.below(4096))}\n")
      steps.push(:free(page, page + more))
    } else {
      trace.add("{(page * 4096).hex(1)}\n")
      steps.push(:access(page))
    }
  }

  expect replayed(trace, :text, each(8, 40, 1 << 20, none)) == expected_of_steps(steps)
}

// A trace in which every third line or so is a remap, and its steps.
fn remapping_trace(count: Size, seed: u64) -> (Text, List<Step>) {
  var rng = random.new(~seed), trace = "", steps = List<Step>()
  for page in any_pages(count, seed) {
    address = (page * 4096 + u64(rng.below(4096))).hex(1)
    if rng.below(3) == 0 {
      new_address = u64(rng.below(200 * 4096))
      trace.add("N {address} {new_address.hex(1)}\n")
      steps.push(:remap(page, new_address / 4096))
    } else {
      trace.add("{address}\n")
      steps.push(:access(page))
    }
  }

  (trace, steps)
}

test "so does one with remaps" (count: u8, seed: u64) {
  (trace, steps) = remapping_trace(2 * Int(count), seed)
  expect replayed(trace, :text, each(8, 40, 1 << 20, none)) == expected_of_steps(steps)
}

test "a good trace gets a report wherever it's cut, from a file or a stream" {
  trace = "==7== Lackey\nI  0401ab70,3\n--7-- note\n\n S\t0X1ffefffd48,16\r\n# note\nF,8\n"
    + "N 0x401ab70  0x9000\r\n F 0x9000,4096\nF 0\n0x9000\n"
  for size in 0..=trace.size {
    expect replayed(trace[..size], :text, 8) == replayed(trace[..size], :text, none)
  }
}

test "a damaged remap is reported by its line" {
  trace = "{"1000\nN 1000 2000\n".repeat(50)}N 2000\n"
  problem = replayed(trace, :text, each(8, 1 << 20, none)) catch BadTrace(found) {
    expect "{found}" == "line 101: expected N OLD NEW, with two hexadecimal addresses"
    return
  }

  panic("it gave {problem}")
}

test "a range that's too long is reported by its line" {
  trace = "{"1000\nF 1000\n".repeat(50)}F 2,18446744073709551615\n"
  problem = replayed(trace, :text, each(8, 1 << 20, none)) catch BadTrace(found) {
    expect "{found}" == "line 101: the size is 2^64 or more, or runs past the last address"
    return
  }

  panic("it gave {problem}")
}

test "cores that run in any order give the same counts, or else a disk's error" {
  pages = any_pages(300, 1)
  trace = encoded(:text, pages)
  simulate(() => {
    results = replayed(trace, :text, 16) catch io.Error(_) { return }
    expect results == expected(pages)
  })
}

test "the first damage is the one that's reported" {
  good = each(0, 1, 7, 100)
  trace = "{"1000\n".repeat(good)}oops\n{"1\nworse\n".repeat(50)}"
  problem = replayed(trace, :text, each(8, 1 << 20, none)) catch BadTrace(found) {
    expect "{found}".starts_with("line {good + 1}: expected")
    return
  }

  panic("it gave {problem}")
}

test "a file's line has to be shorter than 1 MiB" {
  longest = "1\n#{"-".repeat(traces.block_bytes - 2)}"
  ending = each("", "\n2\n")
  piece_bytes = each(usual_piece_bytes, 1 << 22, none)
  expect replayed("{longest}{ending}", :text, piece_bytes).hashed.accesses == 1 + ending.size / 3
  expect replayed("{longest}-{ending}", :text, piece_bytes) fails BadTrace {
    damage: :in_line(_, :long_line),
    ..,
  }
}

test "a binary file has to end with a whole address" {
  expect replayed([u8(0); 100], :binary, 8) fails BadTrace { damage: :partial_address, .. }
}

test "a file is read up to the size that it had when it was opened" {
  (format, pages) = (each(Format.all), any_pages(each(0, 1, 2, 3, 40), 1))
  Fs.files["trace"] = encoded(format, pages)
  file = TraceFile(io.open("trace"), format, each(16, usual_piece_bytes))
  io.open_to_write("trace").add(encoded(format, any_pages(each(1, 40), 1)))
  expect replay_file<u32>(file, setup) == expected(pages)
}

test "so one that was empty has no accesses" {
  Fs.files["trace"] = []
  file = TraceFile(io.open("trace"), :text, 16)
  io.open_to_write("trace").add("1\n2\n")
  expect replay_file<u32>(file, setup) == expected([])
}

test "a file that shrinks while it's read gets an error" {
  format = each(Format.all)
  trace = encoded(format, any_pages(40, 1))
  Fs.files["trace"] = trace
  file = TraceFile(io.open("trace"), format, 16)
  io.open_to_write("trace").resize(each(0, 16, trace.size - 8, trace.size - 1))
  expect replay_file<u32>(file, setup) fails io.Error { reason: :busy, .. }
}

test "there's no report unless both machines have counted every batch" {
  var queues = Queues(1), batch = Batch {}
  batch.add(setup, [0, 0, 4096], [])
  queues.add_decoded(0, batch)
  for role in Role.all[1..] { queues.pass_on(0, batch, to: role) }
  queues.report(:conventional_meter, Counts { accesses: 3 })
  queues.report(:hashed_meter, Counts { accesses: 3 })
  expect not queues.is_all_counted()

  queues.pass_on(0, batch, to: none)
  expect queues.final_results().hashed.accesses == 3
  queues.report(each(:conventional_meter, :hashed_meter), Counts { accesses: each(2, 4) })
  expect not queues.is_all_counted()
}
