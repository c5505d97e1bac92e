// Takes the hashed memory's accesses a *run* at a time, in passes that each fetch what a later one
// will read.
//
// The whole run is translated first, and its faults are given frames before any of its uses is
// recorded. That has the same result as taking them one by one, so long as no victim is used
// within the run: a use only makes a frame newer, so an unused victim is the oldest either way.
// It stops at a fault that would break that condition.
import masks
import splitmix
import ./iceberg { Iceberg, Key }
import ./layout { Layout, Page }
import ./page_table { PageTable }
import ./paging { Blanked, Paging }
import ./stamps { Stamp }

part proofs/runs

pub const run_size = 256

// Stands for the frame of a page that isn't in memory. If there's such a frame, it only costs time.
const unknown = u32.max_value()

// `at` is the access's place in its run. `victim` means nothing unless it evicts.
data Fault { at: u8 = 0, evicts: Bool = false, choice: u32 = 0, victim: Page = 0 }

// What's been worked out about a run.
pub type Scratch {
  codes: [u64; run_size] = [0; run_size],
  frames: [u32; run_size] = [0; run_size],
  faults: [Fault; run_size] = [Fault {}; run_size],

  // For each page that's absent.
  starts: List<Int>,
  least_keys: [Key; run_size] = [0; run_size],
}

pub fn Scratch.new(layout: Layout) -> Scratch {
  claim result.fits(layout)

  Scratch { starts: List.filled(run_size * layout.start_count(), 0) }
}

pub spec fn Scratch.fits(self, layout: Layout) -> Bool {
  @starts.size == run_size * layout.start_count()
}

// Replays as many of the accesses as it can, and returns their number. The first is at the time
// `now`, and at `first` in its batch.
pub inline fn Scratch.replay<S: Stamp>(
  edit self,
  edit memory: Iceberg<S>,
  edit table: PageTable,
  run: [Page],
  now: Size,
  first: Size,
  edit paging: Paging,
) -> Size {
  proved require @can_start(memory, run, now)
  claim memory.layout == old memory.layout and @fits(memory.layout)
  claim result <= run.size and memory.is_before(now + result)

  (done, fault_count) = @place_run(edit memory, table, run, now)
  memory.touch_all(@frames[..done], now)
  @move_pages(edit memory, edit table, run, fault_count, first, edit paging)
  done
}

pub spec fn Scratch.can_start<S: Stamp>(self, memory: Iceberg<S>, run: [Page], now: Size) -> Bool {
  @fits(memory.layout)
    and run.size <= run_size
    and 1 <= now <= S.last - run_size
    and memory.is_before(now)
}

// Finds the frames of as many accesses as it can. Returns their number, and that of their faults.
simd fn Scratch.place_run<S: Stamp>(
  edit self,
  edit memory: Iceberg<S>,
  table: PageTable,
  run: [Page],
  now: Size,
) -> (Size, Size) {
  require run.size <= run_size
  proved require @can_start(memory, run, now)
  claim memory.layout == old memory.layout and @fits(memory.layout)
  claim result.0 <= run.size and memory.is_before(now + result.0)

  table.get_codes(run, edit @codes[..run.size])

  // The loops over a bucket are unrolled for the default sizes.
  layout = memory.layout
  usual = Layout { ..layout, main_frames: 56, overflow_frames: 8, candidates: 6 }
  if layout == usual {
    @place_with(edit memory, usual, run, now)
  } else {
    @place_with(edit memory, layout, run, now)
  }
}

inline fn Scratch.place_with<S: Stamp>(
  edit self,
  edit memory: Iceberg<S>,
  layout: Layout,
  run: [Page],
  now: Size,
) -> (Size, Size) {
  require run.size <= run_size
  proved require layout == memory.layout and @can_start(memory, run, now)
  claim memory.layout == layout and @fits(layout)
  claim result.0 <= run.size and memory.is_before(now + result.0)

  translate(layout, run, @codes, edit @frames)
  absent_count = @list_absent(memory, layout, run)
  for frame in @frames { memory.prefetch_touch(Int(frame)) }
  @choose_frames(edit memory, layout, run, now, absent_count)
}

inline fn translate(
  layout: Layout,
  run: [Page],
  codes: [u64; run_size],
  edit frames: [u32; run_size],
) {
  require run.size <= run_size

  hashes = layout.hashes()
  for at, page in run {
    frame = u32.wrap(hashes.frame_of(page, codes[at] -% 1))
    frames[at] = if codes[at] == 0 { unknown } else { frame }
  }

  frames[run.size..].fill(unknown)
}

// Lists the accesses to pages that weren't in memory as the run began, and returns their number.
inline fn Scratch.list_absent<S: Stamp>(
  edit self,
  memory: Iceberg<S>,
  layout: Layout,
  run: [Page],
) -> Size {
  proved require @fits(layout) and run.size <= run_size
  claim @fits(layout) and @frames == old @frames and @codes[..run.size] == (old @codes)[..run.size]
  claim lists_absent(@faults, result, @codes, run.size)
  claim has_starts(layout, run, @faults, result, @starts)

  @codes[run.size..].fill(1)
  hashes = layout.hashes()
  var count: Size = 0
  for first in 0..run.size by 64 {
    invariant @fits(layout) and lists_absent(@faults, count, @codes, min(first, run.size))
    invariant has_starts(layout, run, @faults, count, @starts)

    var absent = masks.bitmask_x64(k => @codes[first + k] == 0)
    spec var from = first
    while absent != 0 {
      invariant first <= from <= min(first + 64, run.size)
      invariant every k in 0..64 {
        has_bit(absent, k) == (first + k >= from and @codes[first + k] == 0)
      }

      invariant @fits(layout) and lists_absent(@faults, count, @codes, from)
      invariant has_starts(layout, run, @faults, count, @starts)

      at = first + masks.first_set_bit(absent)
      prove from <= at < run.size and @codes[at] == 0
      prove every i in from..at { not has_bit(absent, i - first) and @codes[i] != 0 }
      spec before = self
      absent = masks.clear_first_set_bit(absent)
      edit starts = @starts.chunk(count, layout.start_count())
      hashes.find_starts(run[at], edit starts)
      memory.prefetch_choose(layout, starts)
      @faults[count].at = u8(at)
      proof one_more_has_starts(layout, run, before, self, count)
      count += 1
      spec from = at + 1
    }

    prove every i in from..first + 64 { not has_bit(absent, i - first) and @codes[i] != 0 }
  }

  count
}

// Gives those accesses their frames, and leaves only the true faults in the list.
inline fn Scratch.choose_frames<S: Stamp>(
  edit self,
  edit memory: Iceberg<S>,
  layout: Layout,
  run: [Page],
  now: Size,
  absent_count: Size,
) -> (Size, Size) {
  proved require layout == memory.layout and @can_start(memory, run, now)
  proved require lists_absent(@faults, absent_count, @codes, run.size)
  proved require has_starts(layout, run, @faults, absent_count, @starts)
  claim memory.layout == layout and @fits(layout)
  claim result.0 <= run.size and memory.is_before(now + result.0)

  spec absent = @faults

  // Sixteen bits of each frame's number make a quicker search for a victim that's in use.
  var digests = [u16(0); run_size]
  for at in 0..run_size { digests[at] = u16.wrap(@frames[at]) }

  // No pass of this loop waits for the one before, as those of the next one do.
  for number in 0..absent_count {
    invariant every earlier in 0..number {
      memory.is_floor(run[absent[earlier].at], @least_keys[earlier])
    }

    starts = @starts.chunk(number, layout.start_count())
    @least_keys[number] = memory.least_key(layout, proof_only(run[absent[number].at]), starts)
  }

  var may_repeat = [false; 1 << 11], fault_count: Size = 0
  for number in 0..absent_count {
    invariant fault_count <= number and memory.layout == layout
    invariant every later in number..absent_count { @faults[later] == absent[later] }
    invariant every later in number..absent_count {
      memory.is_floor(run[absent[later].at], @least_keys[later])
    }

    invariant memory.is_before(now + after_faults(absent, number))

    at = @faults[number].at
    page = run[at]

    // An earlier fault of this run may have brought the page in.
    if replace(edit may_repeat[(page *% splitmix.increment) >> 53], true) {
      if run[..at].find(page) is some(earlier) {
        @frames[at] = @frames[earlier]
        continue
      }
    }

    starts = @starts.chunk(number, layout.start_count())
    place = memory.choose(layout, proof_only(page), starts, @least_keys[number])
    may_be_used = place.last_used >= now or has(digests, u16.wrap(place.frame))
    if may_be_used and @frames.has(u32(place.frame)) { return (at, fault_count) }
    memory.prefetch_replace(place.frame)
    spec untouched = memory
    memory.touch(place.frame, now + at)
    proof iceberg.keys_only_grow(untouched, memory)
    @frames[at] = u32(place.frame)
    @faults[fault_count] = Fault { at, evicts: place.last_used != 0, choice: u32(place.choice) }

    fault_count += 1
  }

  (run.size, fault_count)
}

inline fn has(digests: [u16; run_size], digest: u16) -> Bool {
  var nearest = [u16.max_value(); 32]
  for row in 0..run_size / 32 {
    for k in 0..32 { nearest[k] = min(nearest[k], digests[32 * row + k] ^ digest) }
  }

  masks.bitmask_x32(k => nearest[k] == 0) != 0
}

// Puts the newcomers in their frames and in the page table. The run begins at `first` in its batch.
simd fn Scratch.move_pages<S: Stamp>(
  edit self,
  edit memory: Iceberg<S>,
  edit table: PageTable,
  run: [Page],
  fault_count: Size,
  first: Size,
  edit paging: Paging,
) {
  claim memory.layout == old memory.layout and @starts == old @starts
  claim every frame in 0..memory.layout.frame_count() {
    memory.time_at(frame) == (old memory).time_at(frame)
  }

  for edit fault in @faults[..fault_count] {
    fault.victim = memory.replace_page(Int(@frames[fault.at]), run[fault.at])
    table.prefetch(fault.victim)
  }

  for fault in @faults[..fault_count] {
    if fault.evicts {
      unmap(edit table, fault.victim, first + fault.at, edit paging)
    }

    table.set(run[fault.at], Int(fault.choice))
    paging.is_fault[first + fault.at] = true
  }
}

// An entry stays in the buffer for as long as it maps some other page.
pub inline fn unmap(edit table: PageTable, victim: Page, at: Size, edit paging: Paging) {
  paging.record_eviction(at)
  if table.remove(victim) {
    paging.blanked.push(Blanked { at, entry: table.entry_of(victim) })
  }
}
