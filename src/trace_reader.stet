// Reads a trace of any length, a block at a time.
import io
import parallel
import ./experiment { Experiment }
import ./stamps { Stamp }
import ./traces { Damage, Format, block_bytes }

// `lines_before` counts the lines in the blocks before the damaged one.
pub type BadTrace { damage: Damage, lines_before: Size }

BadTrace is Shown {
  fn text(self) -> LogLine {
    first_line = @lines_before + 1
    match @damage {
      :bad_line(index) =>
        "line {first_line + index}: expected [KIND] ADDRESS[,SIZE], with a hexadecimal address"
      :long_line(index) => "line {first_line + index}: longer than 1 MiB"
      :partial_address => "the trace ends in the middle of an 8-byte address"
    }
  }
}

// Replays a whole trace. Each block is decoded while other cores replay the one before it.
pub fn feed<S: Stamp>(take input: io.Reader, format: Format, edit experiment: Experiment<S>) {
  var ready = List<u64>(), next = List<u64>(), lines_before: Size = 0
  while input.fill(block_bytes) > 0 {
    block = input.buffered().first_items(block_bytes)
    (progress, _) = parallel.both_complete(
      () => traces.decode(format, block, edit next),
      () => experiment.replay(ready),
    ) catch damage {
      fail BadTrace { damage, lines_before }
    }

    input.skip(progress.bytes)
    lines_before += progress.lines
    swap(edit ready, edit next)
    next.clear()
  }

  experiment.replay(ready)
}
