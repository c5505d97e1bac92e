// Synthetic traces, for trying the simulator without recording a program.
import cli
import random
import ./encoder
import ./traces { Format }

const page_bytes = 4096

// `scan` goes round the pages in order. `uniform` picks any page alike. `zipf` picks the nth page
// about 1/n as often as the first. `churn` always accesses a new page, and first frees any one
// alike of those that are live, if they're as many as `pages`.
pub type Pattern = scan | uniform | zipf | churn

// As many as a 64-bit address space has.
const max_pages = 1 << 52

pub type PageCount = Int where 1 <= it <= max_pages

pub data Workload {
  pattern: Pattern = :uniform,  // the order of the accesses
  pages: PageCount,             // how many 4K pages they range over, or that churn keeps live
  accesses: Size,               // the trace's length
  seed: u64 = 0,                // chooses the random pages
  format: Format = :text,       // the trace's format
}
  where pattern is not :churn or format is :text, "--format binary can't hold the frees of churn",
    pattern is not :churn or accesses <= max_pages, "--accesses must be at most 2^52 for churn"

pub Workload is cli.Cli { pattern as "--pattern", format as "--format" }

// Passes the trace to `write`, a piece at a time.
pub fn Workload.generate<E>(self, write: fn([u8]) fails E) {
  var rng = random.new(@seed), piece = List<u8>(), live = List<u64>()
  for step in 0..@accesses {
    if @pattern is :churn and step >= @pages {
      if live.is_empty() { live = List.filled_by(@pages, page => u64(page)) }
      freed = replace(edit live[rng.below(@pages)], u64(step))
      encoder.encode_free(freed * page_bytes, page_bytes, edit piece)
    }

    encoder.encode(@format, u64(@page_at(step, edit rng)) * page_bytes, edit piece)
    if piece.size >= traces.block_bytes {
      write(piece)
      piece.clear()
    }
  }

  write(piece)
}

fn Workload.page_at(self, step: Size, edit rng: random.Rng) -> Int {
  match @pattern {
    :scan => step % @pages
    :churn => step
    :uniform => rng.below(@pages)
    // The power is below pages + 1, but may be rounded up to it.
    :zipf => F64(@pages + 1).pow(rng.float()).floor().to_int_clamped(1, @pages) - 1
  }
}
