// Files that change during their replay.
import file_details
import io
import sim
import tasks
import server/scenarios { CommandResult, run_command, write_file }
import ../main { failure, with_tool }
import ../trace_reader { usual_piece_bytes }
import ../traces { Format }

// A binary trace that stays on one page.
fn accesses_to(page: u64, count: Size) -> List<u8> { (page * 4096).le_bytes().repeat(count) }

fn replay_trace(format: Format) -> CommandResult {
  run_command("replay trace --format {format.name} --json --memory 1M")
}

fn replay_unchanged(trace: [u8], format: Format = :binary) -> CommandResult {
  write_file("trace", trace)
  replay_trace(format)
}

// Replays a file that's rewritten just before one of the program's file operations. Returns none if
// there aren't that many. A write through a mapping keeps the file's time.
fn replay_changing(
  before: [u8],
  after: [u8],
  operation: Size,
  format: Format = :binary,
  keeps_time: Bool = false,
) -> CommandResult? {
  write_file("trace", before)
  time = io.open("trace").stat().modified
  (outcome, change) = sim.pause_at_file_operation(
    operation,
    1m,
    () => replay_trace(format),
    _ => {
      _ = tasks.sleep(1s)
      write_file("trace", after)
      if keeps_time {
        file_details.set_times("trace", time, time) catch e { panic("{e}") }
      }
    },
  )

  if change is none { none } else { outcome }
}

test "a trace that's overwritten isn't mixed with the new one" with scenarios {
  operation = each(1..=20)
  with_tool(() => {
    outcome = replay_changing(accesses_to(1, 40_000), accesses_to(2, 40_000), operation) else return
    expect not outcome.stdout.contains(`"faults":2`)
  })
}

test "an overwrite that keeps a trace's size and time isn't mixed with it" with scenarios {
  operation = each(1..=20)
  with_tool(() => {
    (before, after) = (accesses_to(1, 40_000), accesses_to(2, 40_000))
    outcome = replay_changing(before, after, operation, keeps_time: true) else return
    expect not outcome.stdout.contains(`"faults":2`)
  })
}

// The traces have no piece, one and two.
test "however and whenever a file changes, a report is of one version of it" with scenarios {
  count = each(0, 2000, 20_000)
  (kept, added) = (each(0, count / 2, count), each(0, count / 2, 2 * count))
  keeps_time = each(false, true)
  before = accesses_to(1, count)
  after = accesses_to(1, kept) + accesses_to(2, added)
  with_tool(() => {
    // A file is only read up to the size that it had when it was opened.
    reports =
      [before[..], after[..], after.first_items(before.size)].map(trace => replay_unchanged(trace))
    var operation = 1
    while replay_changing(before, after, operation, :binary, keeps_time) is some(outcome) {
      is_refused = outcome.exit_code == 2 and outcome.stdout == ""
      expect reports.has(outcome) or kept < count and is_refused
      operation += 1
    }

    expect operation > 5
  })
}

// Some of these changes alter no count, and some make or mend damage. The longer trace has a line
// that crosses the end of a piece.
test "any byte that changes after it's read gets the trace refused" with scenarios {
  (format, size) = (each(Format.all), each(40, usual_piece_bytes + 48))
  at = each(0, size / 2, max(size - 49, 1), max(size - 48, 2), size - 1)
  var before = "1000\n".repeat(size / 5).into_bytes(), after = copy before
  (before[at], after[at]) = each((u8('1'), u8('2')), ('\n', '1'), ('z', '1'), ('1', 'z'))
  with_tool(() => {
    verdicts = [replay_unchanged(before, format), replay_unchanged(after, format)]
    refusal = failure(2, "\"trace\": it has changed since it was read")
    var outcomes = List<CommandResult>()
    while replay_changing(before, after, outcomes.size + 1, format, keeps_time: true)
        is some(outcome) {
      expect verdicts.has(outcome) or outcome == refusal
      outcomes.push(outcome)
    }

    expect outcomes.has(refusal)
  })
}

test "an ordinary write is noticed even if the second reading has passed it" with scenarios {
  before = accesses_to(1, 40_000)
  after = accesses_to(2, 1) + accesses_to(1, 39_999)
  with_tool(() => {
    var exit_codes = List<Int>()
    while replay_changing(before, after, exit_codes.size + 1) is some(outcome) {
      exit_codes.push(outcome.exit_code)
    }

    expect exit_codes.last() == 2
  })
}
