// These tests run the real main on a simulated machine.
import file_details
import sim
import tasks
import server/scenarios { CommandResult, run_command, write_file }
import ./layout { Layout }
import ./trace_reader { usual_piece_bytes }

// Pages 0, 1, 0, 2, 0, 1, 4 and 2, which machine.tests works through by hand.
const short_trace = "0\n1000\nfff\n2000\n0\n1008\n4000\n2000\n"
const tiny = "--memory 12K --main-frames 2 --overflow-frames 1 --candidates 1 --pages-per-entry 2 --entries 1 --ways 1"

fn with_tool(scene: fn()) {
  scenarios.run(main, autostart: false, files: [("short", short_trace)], scene)
}

fn failure(exit_code: Int, message: Str) -> CommandResult {
  CommandResult { exit_code, stderr: "tinyframes: {message}\n" }
}

test "a report, from a file or standard input" with scenarios {
  stdout = """
    Frames    3 of size 4K
    Buckets   1 x (2 main + 1 overflow), seed 0
    Choices   3 = 2 + 1 x 1
    Buffer    1 entry, 1-way
    Accesses  8

                                hashed  conventional
    Bits per page                    2             2
    Pages per entry                  2             1
    Bits per entry                   4             2
    Buffer reach in pages            2             1
    Buffer misses                    6             8
    Miss rate                  75.000%      100.000%
    Page faults                      5             5
    Evictions                        2             2
    Pages freed                      0             0
    First eviction at access         7             7
    Full at first eviction    100.000%      100.000%
    Full at the peak          100.000%      100.000%
    Full at the end           100.000%      100.000%
    Overflow at its peak      100.000%             -

    """
  with_tool(() => {
    expect run_command("replay short {tiny}") == CommandResult { stdout }
    expect run_command("replay {tiny}", input: short_trace) == CommandResult { stdout }
    expect run_command("replay - {tiny}", input: short_trace) == CommandResult { stdout }
  })
}

test "an empty trace has no miss rate and no first eviction" with scenarios {
  with_tool(() => {
    lines = run_command("replay --memory 1M").stdout
    expect lines.contains("Miss rate                      -             -\n")
    expect lines.contains("Full at first eviction         -             -\n")
    expect lines.contains("Overflow at its peak      0.000%             -\n")
  })
}

test "a trace that's damaged or missing gets no report" with scenarios {
  with_tool(() => {
    expect run_command("replay {tiny}", input: "1\n\nzz\n")
      == failure(1, "line 3: expected [KIND] ADDRESS[,SIZE], with a hexadecimal address")
    expect run_command("replay --format binary {tiny}", input: "123456789")
      == failure(1, "the trace ends in the middle of an 8-byte address")
    expect run_command("replay x") == failure(2, "\"x\": no such file or folder")
  })
}

test "an impossible machine is refused, by the option's name" with scenarios {
  (option, value) = each(
    ("--memory", "0"),
    ("--memory", "252K"),
    ("--memory", "17T"),
    ("--page-size", "3000"),
    ("--main-frames", "0"),
    ("--candidates", "0"),
    ("--pages-per-entry", "3"),
    ("--ways", "7"),
  )

  with_tool(() => {
    refusal = run_command("replay short {option} {value}")
    expect refusal.exit_code == 2 and refusal.stdout == ""
    expect refusal.stderr.lines()[0].contains(option)
  })
}

test "generate writes a trace in either format" with scenarios {
  with_tool(() => {
    scan = "generate --pattern scan --pages 3 --accesses 4"
    text = run_command(scan)
    expect text == CommandResult { stdout: "0\n1000\n2000\n0\n" }
    binary = run_command("{scan} --format binary")
    expect run_command("replay --format binary {tiny}", input: binary.stdout)
      == run_command("replay {tiny}", input: text.stdout)
  })
}

// With one permitted frame each, the first two pages that hash alike force an eviction.
test "a report in JSON, in which hashing evicts while there are free frames" with scenarios {
  layout = Layout { buckets: 4, main_frames: 1, overflow_frames: 0, candidates: 6, seed: 9 }
  var rival = u64(1)
  while layout.main_start(rival) != layout.main_start(0) { rival += 1 }
  input = "0\n{rival.hex(1)}\n0\n"
  command = "replay --memory 4 --page-size 1 --main-frames 1 --overflow-frames 0 --seed 9"
  stdout = `{"page_bytes":1,"frames":4,`
    + `"layout":{"buckets":4,"main_frames":1,"overflow_frames":0,"candidates":6,"seed":9},`
    + `"entries":1024,"ways":8,`
    + `"hashed":{"bits_per_page":1,"pages_per_entry":8,"counts":`
    + `{"accesses":3,"misses":3,"faults":3,"evictions":2,"freed":0,"peak_resident":1,`
    + `"first_eviction":{"access":2,"resident":1}}},`
    + `"conventional":{"bits_per_page":3,"pages_per_entry":1,"counts":`
    + `{"accesses":3,"misses":2,"faults":2,"evictions":0,"freed":0,"peak_resident":2}}}`
    + "\n"
  with_tool(() => {
    expect run_command("{command} --json", input) == CommandResult { stdout }
    expect run_command(command, input).stdout.contains("first eviction     25.000%             -\n")
  })
}

// A binary trace that stays on one page.
fn accesses_to(page: u64, count: Size) -> List<u8> { (page * 4096).le_bytes().repeat(count) }

fn replay_trace(format: Format) -> CommandResult {
  run_command("replay trace --format {format.name} --json --memory 1M")
}

// Replays a file that's rewritten just before one of the program's file operations. Returns none if
// there aren't that many. A write through a mapping keeps the file's time.
fn replay_changing(
  before: [u8],
  after: [u8],
  operation: Size,
  format: Format = :binary,
  keeps_time: Bool = false,
) -> CommandResult? {
  write_file("trace", before)
  time = io.open("trace").stat().modified
  (outcome, change) = sim.pause_at_file_operation(
    operation,
    1m,
    () => replay_trace(format),
    _ => {
      _ = tasks.sleep(1s)
      write_file("trace", after)
      if keeps_time {
        file_details.set_times("trace", time, time) catch e { panic("{e}") }
      }
    },
  )

  if change is none { none } else { outcome }
}

test "a trace that's overwritten isn't mixed with the new one" with scenarios {
  operation = each(1..=20)
  with_tool(() => {
    outcome = replay_changing(accesses_to(1, 40_000), accesses_to(2, 40_000), operation) else return
    expect not outcome.stdout.contains(`"faults":2`)
  })
}

test "not even if its size and time stay the same" with scenarios {
  operation = each(1..=20)
  with_tool(() => {
    (before, after) = (accesses_to(1, 40_000), accesses_to(2, 40_000))
    outcome = replay_changing(before, after, operation, keeps_time: true) else return
    expect not outcome.stdout.contains(`"faults":2`)
  })
}

fn replay_unchanged(trace: [u8], format: Format = :binary) -> CommandResult {
  write_file("trace", trace)
  replay_trace(format)
}

// The traces have no piece, one and two.
test "however and whenever a file changes, a report is of one version of it" with scenarios {
  count = each(0, 2000, 20_000)
  (kept, added) = (each(0, count / 2, count), each(0, count / 2, 2 * count))
  keeps_time = each(false, true)
  before = accesses_to(1, count)
  after = accesses_to(1, kept) + accesses_to(2, added)
  with_tool(() => {
    // A file is only read up to the size that it had when it was opened.
    reports =
      [before[..], after[..], after.first_items(before.size)].map(trace => replay_unchanged(trace))
    var operation = 1
    while replay_changing(before, after, operation, :binary, keeps_time) is some(outcome) {
      is_refused = outcome.exit_code == 2 and outcome.stdout == ""
      expect reports.has(outcome) or kept < count and is_refused
      operation += 1
    }

    expect operation > 5
  })
}

// Some of these changes alter no count, and some make or mend damage. The longer trace has a line
// that crosses the end of a piece.
test "any byte that changes after it's read gets the trace refused" with scenarios {
  (format, size) = (each(Format.all), each(40, usual_piece_bytes + 48))
  at = each(0, size / 2, max(size - 49, 1), max(size - 48, 2), size - 1)
  var before = "1000\n".repeat(size / 5).into_bytes(), after = copy before
  (before[at], after[at]) = each((u8('1'), u8('2')), ('\n', '1'), ('z', '1'), ('1', 'z'))
  with_tool(() => {
    verdicts = [replay_unchanged(before, format), replay_unchanged(after, format)]
    refusal = failure(2, "\"trace\": it has changed since it was read")
    var outcomes = List<CommandResult>()
    while replay_changing(before, after, outcomes.size + 1, format, keeps_time: true)
        is some(outcome) {
      expect verdicts.has(outcome) or outcome == refusal
      outcomes.push(outcome)
    }

    expect outcomes.has(refusal)
  })
}

test "an ordinary write is noticed even if the second reading has passed it" with scenarios {
  before = accesses_to(1, 40_000)
  after = accesses_to(2, 1) + accesses_to(1, 39_999)
  with_tool(() => {
    var exit_codes = List<Int>()
    while replay_changing(before, after, exit_codes.size + 1) is some(outcome) {
      exit_codes.push(outcome.exit_code)
    }

    expect exit_codes.last() == 2
  })
}

test "a report on a trace with frees" with scenarios {
  input = "0\n1000\n2000\n3000\nF 1000,4096\n4000\n0\n1000\nF 2000,8192\n"
  stdout = """
    Frames    4 of size 4K
    Buckets   1 x (2 main + 2 overflow), seed 0
    Choices   4 = 2 + 1 x 2
    Buffer    1,024 entries, 8-way
    Accesses  7

                                hashed  conventional
    Bits per page                    3             3
    Pages per entry                  8             1
    Bits per entry                  24             3
    Buffer reach in pages        8,192         1,024
    Buffer misses                    6             6
    Miss rate                  85.714%       85.714%
    Page faults                      6             6
    Evictions                        1             1
    Pages freed                      2             2
    First eviction at access         7             7
    Full at first eviction    100.000%      100.000%
    Full at the peak          100.000%      100.000%
    Full at the end            75.000%       75.000%
    Overflow at its peak      100.000%             -

    """
  command = "replay --memory 16384 --main-frames 2 --overflow-frames 2 --candidates 1"
  with_tool(() => {
    expect run_command(command, input) == CommandResult { stdout }
  })
}

// Takes what the JSON has between the braces of each machine's counts.
fn expect_counts(options: Str, trace: Str, hashed: Str, conventional: Str) {
  write_file("trace", trace)
  outcome = run_command("replay trace --json {options}")
  expect outcome.exit_code == 0 and run_command("replay --json {options}", input: trace) == outcome
  counts = outcome.stdout.split_text(`"counts":{`)
    .map(part => copy part.cut_text(`,"conventional"`).0.trim_suffix("}\n").trim_suffix("}}"))
  expect counts[1..] == [hashed, conventional]
}

test "a free takes only whole pages that are in memory" with scenarios {
  with_tool(
    () => expect_counts(
      "",
      "0\n1000\n2000\n3000\nF 1,12286\nF 2000,4095\nF 0,0\n F\t0x3abc\nF 9000\nF\nF,8\n2000\n1000\n3000\n",
      hashed: `"accesses":9,"misses":6,"faults":6,"evictions":0,"freed":2,`
        + `"peak_resident":4,"peak_overflow":0`,
      conventional: `"accesses":9,"misses":6,"faults":6,"evictions":0,"freed":2,"peak_resident":4`,
    )
  )
}

test "a page stays in overflow when its main bucket gains room" with scenarios {
  with_tool(
    () => expect_counts(
      "--memory 24576 --main-frames 1 --overflow-frames 2 --candidates 1",
      "3000\n4000\nF 3000\n0\n1000\n4000\n",
      hashed: `"accesses":5,"misses":4,"faults":4,"evictions":0,"freed":1,`
        + `"peak_resident":3,"peak_overflow":2`,
      conventional: `"accesses":5,"misses":4,"faults":4,"evictions":0,"freed":1,"peak_resident":3`,
    )
  )
}

test "a free gives up an entry's way only once the entry maps no page" with scenarios {
  with_tool(
    () => expect_counts(
      "--entries 2 --ways 2 --pages-per-entry 2 --overflow-frames 0",
      "0\n2000\nF 2000\n4000\n0\n1000\nF 1000\n0\n4000\n",
      hashed: `"accesses":7,"misses":4,"faults":4,"evictions":0,"freed":2,"peak_resident":3`,
      conventional: `"accesses":7,"misses":5,"faults":4,"evictions":0,"freed":2,"peak_resident":3`,
    )
  )
}

test "a free of nearly every address takes effect in the middle of a burst" with scenarios {
  burst = " L 04001000,8\n S 04002008,8\n".repeat(20)
  with_tool(
    () => expect_counts(
      "",
      "ffffffffffffffff\n{burst}F 0,18446744073709551615\n{burst}fffffffffffff000\nF fffffffffffff000,4096\n",
      hashed: `"accesses":82,"misses":5,"faults":5,"evictions":0,"freed":3,`
        + `"peak_resident":3,"peak_overflow":0`,
      conventional: `"accesses":82,"misses":5,"faults":5,"evictions":0,"freed":3,"peak_resident":3`,
    )
  )
}

test "frees of a terabyte in a large memory leave the page just past it" with scenarios {
  pages = "a5cd687 4d3c1a6 ca264e1 18b8ffa 25165e6 3031d02 bb3b93f 1db208e 6deceb9 1332a1b "
    + "2c0146b de06ceb d61aa93 23c4171 7b382e4 2e71efb d95a944 1e43bb6 3f62f84 724c60b "
    + "1fac61e cb19b42 1963c53 7131a32 17d9af6 442f7d5 9447ab2 d699648 49dbcd4 3c4f438 "
    + "9df1547 5c882b1 34c3b7c 6030a18 beaae40 31e26ba 2025e06 1e840b6 69736bb fe2a0a4 "
    + "daed60f a0d7e5d ee635e2 e807c86 b92152b 997b0f5 7f31c4e 5c0a633 7cfa37f 29e8e67 "
    + "99ba40a fd7fe40 afdc0b9 e5cd987 936c941 257a959 3c731e2 d61431d 5475e9a af21f05 "
  var trace = "10000000000\n"
  for at, page in pages.words().list() {
    trace.add("{page}000\n")
    if at % 3 == 2 { trace.add("F 0,1099511627776\n") }
  }

  trace.add("10000000000\n")
  counts = `"accesses":62,"misses":61,"faults":61,"evictions":0,"freed":60,"peak_resident":4`
  with_tool(() => expect_counts("--memory 64G", trace, counts + `,"peak_overflow":0`, counts))
}

test "so do frees of 2 MiB" with scenarios {
  trace = "200000\n{"0\n1ff000\nF 0,2097152\n".repeat(5)}200000\n"
  counts = `"accesses":12,"misses":11,"faults":11,"evictions":0,"freed":10,"peak_resident":3`
  with_tool(() => expect_counts("--memory 128G", trace, counts + `,"peak_overflow":0`, counts))
}

test "a free that runs past the last address is damage" with scenarios {
  with_tool(() => {
    expect run_command("replay", input: "1000\nF fffffffffffff000,4097\n")
      == failure(1, "line 2: the size is 2^64 or more, or runs past the last address")
  })
}

test "a report on a trace with a remap" with scenarios {
  stdout = """
    Frames    64 of size 4K
    Buckets   1 x (56 main + 8 overflow), seed 0
    Choices   104 = 56 + 6 x 8
    Buffer    1,024 entries, 8-way
    Accesses  4

                               hashed  conventional
    Bits per page                   7             7
    Pages per entry                 8             1
    Bits per entry                 56             7
    Buffer reach in pages       8,192         1,024
    Buffer misses                   3             3
    Miss rate                 75.000%       75.000%
    Page faults                     2             2
    Evictions                       0             0
    Pages freed                     0             0
    First eviction at access        -             -
    Full at first eviction          -             -
    Full at the peak           3.125%        3.125%
    Full at the end            3.125%        3.125%
    Overflow at its peak       0.000%             -

    """
  with_tool(() => {
    write_file("grow.txt", "1000\nN 1000 9000\n9000\n9008\n1000\n")
    expect run_command("replay grow.txt --memory 256K") == CommandResult { stdout }
  })
}

test "a buffered entry maps a remapped page at once" with scenarios {
  with_tool(
    () => expect_counts(
      "--memory 262144",
      " L 00000000,8\n S 00009000,8\n N\t9abc  0x1FFF\r\n L 00001000,8\n",
      hashed: `"accesses":3,"misses":2,"faults":2,"evictions":0,"freed":0,`
        + `"peak_resident":2,"peak_overflow":0`,
      conventional: `"accesses":3,"misses":3,"faults":2,"evictions":0,"freed":0,"peak_resident":2`,
    )
  )
}

test "a remap frees the page at its new address, even if there's none to move" with scenarios {
  with_tool(
    () => expect_counts(
      "--memory 262144",
      "1000\n2000\n3000\nN 1000 2000\nN 7000 3000\nN 2000 2fff\nN 5000 6000\n2000\n3000\n6000\n",
      hashed: `"accesses":6,"misses":5,"faults":5,"evictions":0,"freed":2,`
        + `"peak_resident":3,"peak_overflow":0`,
      conventional: `"accesses":6,"misses":6,"faults":5,"evictions":0,"freed":2,"peak_resident":3`,
    )
  )
}

test "a remapped page is the most recently used" with scenarios {
  with_tool(
    () => expect_counts(
      "--memory 3 --page-size 1 --main-frames 3 --overflow-frames 0",
      "0\n1\n2\nN 0 9\n3\n9\n2\n1\n",
      hashed: `"accesses":7,"misses":6,"faults":5,"evictions":2,"freed":0,`
        + `"peak_resident":3,"first_eviction":{"access":4,"resident":3}`,
      conventional: `"accesses":7,"misses":6,"faults":5,"evictions":2,"freed":0,`
        + `"peak_resident":3,"first_eviction":{"access":4,"resident":3}`,
    )
  )
}

test "a remap clears the old address's part of its entry first" with scenarios {
  with_tool(
    () => expect_counts(
      "--memory 64 --page-size 1 --pages-per-entry 2 --entries 2 --ways 2",
      "0\n2\nN 2 3\n3\n0\nN 3 ffffffffffffffff\n4\n0\nffffffffffffffff\n",
      hashed: `"accesses":7,"misses":5,"faults":3,"evictions":0,"freed":0,`
        + `"peak_resident":3,"peak_overflow":0`,
      conventional: `"accesses":7,"misses":5,"faults":3,"evictions":0,"freed":0,"peak_resident":3`,
    )
  )
}

test "a remap makes no entry more recent" with scenarios {
  with_tool(
    () => expect_counts(
      "--memory 64 --page-size 1 --pages-per-entry 2 --entries 2 --ways 2",
      "8\n0\n2\nN 8 1\n4\n2\n1\n0\n",
      hashed: `"accesses":7,"misses":5,"faults":4,"evictions":0,"freed":0,`
        + `"peak_resident":4,"peak_overflow":0`,
      conventional: `"accesses":7,"misses":6,"faults":4,"evictions":0,"freed":0,"peak_resident":4`,
    )
  )
}

test "a page that takes an evicted one's address doesn't inherit its entry" with scenarios {
  with_tool(
    () => expect_counts(
      "--memory 2 --page-size 1 --main-frames 2 --overflow-frames 0 --pages-per-entry 1",
      "0\n1\n2\nN 2 0\n0\n",
      hashed: `"accesses":4,"misses":4,"faults":3,"evictions":1,"freed":0,`
        + `"peak_resident":2,"first_eviction":{"access":3,"resident":2}`,
      conventional: `"accesses":4,"misses":4,"faults":3,"evictions":1,"freed":0,`
        + `"peak_resident":2,"first_eviction":{"access":3,"resident":2}`,
    )
  )
}

test "a remap evicts if the new address's permitted frames are all occupied" with scenarios {
  layout = Layout { buckets: 4, main_frames: 1, overflow_frames: 0, candidates: 6 }
  var rival = u64(1), stranger = u64(64)
  while layout.main_start(rival) != layout.main_start(0) { rival += 1 }
  while layout.main_start(stranger) == layout.main_start(0) { stranger += 1 }

  // So the rival shares its victim's entry, which stays in the buffer.
  expect rival < 64
  with_tool(
    () => expect_counts(
      "--memory 4 --page-size 1 --main-frames 1 --overflow-frames 0 --pages-per-entry 64",
      "0\n{stranger.hex(1)}\nN {stranger.hex(1)} {rival.hex(1)}\n{rival.hex(1)}\n0\n",
      hashed: `"accesses":4,"misses":3,"faults":3,"evictions":2,"freed":0,`
        + `"peak_resident":2,"first_eviction":{"access":2,"resident":2}`,
      conventional: `"accesses":4,"misses":3,"faults":2,"evictions":0,"freed":0,"peak_resident":2`,
    )
  )
}

test "a remap that lacks an address or has a size is damage" with scenarios {
  message = "expected N OLD NEW, with two hexadecimal addresses"
  with_tool(() => {
    expect run_command("replay --memory 256K", input: "1000\nN 1000\n2000\n")
      == failure(1, "line 2: {message}")
    expect run_command("replay --memory 256K", input: "1000\nN 1000 2000\nN 2000 3000,4096\n")
      == failure(1, "line 3: {message}")
  })
}

test "a trace that's cut in its last line gets a report" with scenarios {
  trace = each(
    "I  0401ab70,3\n L 04031db0,",
    "==7== Lackey\nI  0401ab70,3\n S 1ffefffd48,8\n L ",
    "1000\n2000\nF 1000,",
    "0\n5000\nN 5000 0x",
  )

  counts = `"accesses":2,"misses":2,"faults":2,"evictions":0,"freed":0,"peak_resident":2`
  with_tool(() => expect_counts("", trace, counts + `,"peak_overflow":0`, counts))
}

test "but not if that line has a newline, or could never be valid" with scenarios {
  with_tool(() => {
    expect run_command("replay --json", input: "I  0401ab70,3\n L 04031db0,\n")
      == failure(1, "line 2: expected [KIND] ADDRESS[,SIZE], with a hexadecimal address")
    expect run_command("replay --json", input: "1000\n2000\nN 1000 2000,")
      == failure(1, "line 3: expected N OLD NEW, with two hexadecimal addresses")
  })
}

test "churn is only written as text, and only of pages that have addresses" with scenarios {
  churn = "generate --pattern churn"
  with_tool(() => {
    expect run_command("{churn} --pages 1 --accesses 3")
      == CommandResult { stdout: "0\nF 0,4096\n1000\nF 1000,4096\n2000\n" }

    (options, word) = each(("2 --format binary", "binary"), ("4503599627370497", "--accesses"))
    refusal = run_command("{churn} --pages 4 --accesses {options}")
    expect refusal.exit_code == 2 and refusal.stdout == ""
    expect refusal.stderr.lines()[0].contains(word)
  })
}
