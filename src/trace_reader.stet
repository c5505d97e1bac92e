// Reads a trace of any length, a block at a time.
import io
import ./traces { Damage, Format, block_bytes }

// `lines_before` counts the lines in the blocks before the damaged one.
pub type BadTrace { damage: Damage, lines_before: Size }

BadTrace is Shown {
  fn text(self) -> LogLine {
    first_line = @lines_before + 1
    match @damage {
      :bad_line(index) =>
        "line {first_line + index}: expected [KIND] ADDRESS[,SIZE], with a hexadecimal address"
      :long_line(index) => "line {first_line + index}: longer than 1 MiB"
      :partial_address => "the trace ends in the middle of an 8-byte address"
    }
  }
}

// Passes the trace's addresses to `visit`, in order.
pub fn each_batch<E>(take input: io.Reader, format: Format, visit: fn([u64]) fails E) {
  var addresses = List<u64>(), lines_before: Size = 0
  while input.fill(block_bytes) > 0 {
    addresses.clear()
    block = input.buffered().first_items(block_bytes)
    progress = traces.decode(format, block, edit addresses) catch damage {
      fail BadTrace { damage, lines_before }
    }

    input.skip(progress.bytes)
    lines_before += progress.lines
    visit(addresses)
  }
}
