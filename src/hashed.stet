// Iceberg memory, whose pages are found through a page table of packed choice numbers.
//
// Accesses are taken a *run* at a time, in passes that each fetch what a later one will read. The
// whole run is translated first, and its faults are given frames before any of its uses is
// recorded. That has the same result as taking them one by one, so long as no victim is used
// within the run: a use only makes a frame newer, so an unused victim is the oldest either way.
// From a fault that would break that condition, the rest of the run does go one by one.
import masks
import splitmix
import ./iceberg { Iceberg, Key }
import ./layout { Layout, Page }
import ./page_table { PageTable, PagesPerEntry }
import ./paging { Blanked, Paging }
import ./stamps { Stamp }

const run_size = 256

// Stands for the frame of a page that isn't in memory. If there's such a frame, it only costs time.
const unknown = u32.max_value()

// `at` is the access's place in its run. `victim` means nothing unless it evicts.
data Fault { at: u8 = 0, evicts: Bool = false, choice: u32 = 0, victim: Page = 0 }

// What's been worked out about a run.
type Scratch {
  codes: [u64; run_size] = [0; run_size],
  frames: [u32; run_size] = [0; run_size],
  faults: [Fault; run_size] = [Fault {}; run_size],

  // For each page that's absent.
  starts: List<Int>,
  least_keys: [Key; run_size] = [0; run_size],
}

pub type Hashed<S: Stamp> {
  pub readonly memory: Iceberg<S>,
  pub readonly pages: PageTable,
  now: Size,  // the time of the run's first access
  scratch: Scratch,
}

pub fn Hashed.new<S: Stamp>(layout: Layout, pages_per_entry: PagesPerEntry) -> Hashed<S> {
  require layout.frame_count() + run_size < S.last

  Hashed {
    memory: Iceberg(layout),
    pages: PageTable(layout.choice_count(), pages_per_entry, layout.frame_count()),
    now: 1,
    scratch: Scratch { starts: List.filled(run_size * layout.start_count(), 0) },
  }
}

pub fn Hashed.replay(edit self, pages: [Page], edit paging: Paging) {
  paging.reset(pages.size)
  for first in 0..pages.size by run_size {
    if @now + run_size > S.last { @now = @memory.renumber() + 1 }
    run = pages[first..].first_items(run_size)
    (done, fault_count) = @place_run(run)
    @memory.touch_all(@scratch.frames[..done], @now)
    @move_pages(run, fault_count, first, edit paging)
    for at in done..run.size { @replay_one(run[at], @now + at, first + at, edit paging) }
    @now += run.size
  }
}

// Finds the frames of as many accesses as it can. Returns their number, and that of their faults.
simd fn Hashed.place_run(edit self, run: [Page]) -> (Size, Size) {
  require run.size <= run_size

  @pages.get_codes(run, edit @scratch.codes[..run.size])

  // The loops over a bucket are unrolled for the default sizes.
  layout = @memory.layout
  usual = Layout { ..layout, main_frames: 56, overflow_frames: 8, candidates: 6 }
  if layout == usual { @place_with(usual, run) } else { @place_with(layout, run) }
}

inline fn Hashed.place_with(edit self, layout: Layout, run: [Page]) -> (Size, Size) {
  require run.size <= run_size

  translate(layout, run, @scratch.codes, edit @scratch.frames)
  absent_count = @list_absent(layout, run)
  for frame in @scratch.frames { @memory.prefetch_touch(Int(frame)) }
  @choose_frames(layout, run, absent_count)
}

inline fn translate(
  layout: Layout,
  run: [Page],
  codes: [u64; run_size],
  edit frames: [u32; run_size],
) {
  require run.size <= run_size

  hashes = layout.hashes()
  for at, page in run {
    frame = u32.wrap(hashes.frame_of(page, codes[at] -% 1))
    frames[at] = if codes[at] == 0 { unknown } else { frame }
  }

  frames[run.size..].fill(unknown)
}

// Lists the accesses to pages that weren't in memory as the run began, and returns their number.
inline fn Hashed.list_absent(edit self, layout: Layout, run: [Page]) -> Size {
  @scratch.codes[run.size..].fill(1)
  hashes = layout.hashes()
  var count: Size = 0
  for first in 0..run.size by 64 {
    var absent = masks.bitmask_x64(k => @scratch.codes[first + k] == 0)
    while absent != 0 {
      at = first + masks.first_set_bit(absent)
      absent = masks.clear_first_set_bit(absent)
      edit starts = @scratch.starts.chunk(count, layout.start_count())
      hashes.find_starts(run[at], edit starts)
      @memory.prefetch_choose(layout, starts)
      @scratch.faults[count].at = u8(at)
      count += 1
    }
  }

  count
}

// Gives those accesses their frames, and leaves only the true faults in the list.
inline fn Hashed.choose_frames(
  edit self,
  layout: Layout,
  run: [Page],
  absent_count: Size,
) -> (Size, Size) {
  // Sixteen bits of each frame's number make a quicker search for a victim that's in use.
  var digests = [u16(0); run_size]
  for at in 0..run_size { digests[at] = u16.wrap(@scratch.frames[at]) }

  // No pass of this loop waits for the one before, as those of the next one do.
  for number in 0..absent_count {
    @scratch.least_keys[number] =
      @memory.least_key(layout, @scratch.starts.chunk(number, layout.start_count()))
  }

  var may_repeat = [false; 1 << 11], fault_count: Size = 0
  for number in 0..absent_count {
    at = @scratch.faults[number].at
    page = run[at]

    // An earlier fault of this run may have brought the page in.
    if replace(edit may_repeat[(page *% splitmix.increment) >> 53], true) {
      if run[..at].find(page) is some(earlier) {
        @scratch.frames[at] = @scratch.frames[earlier]
        continue
      }
    }

    starts = @scratch.starts.chunk(number, layout.start_count())
    place = @memory.choose(layout, starts, @scratch.least_keys[number])
    may_be_used = place.last_used >= @now or has(digests, u16.wrap(place.frame))
    if may_be_used and @scratch.frames.has(u32(place.frame)) { return (at, fault_count) }
    @memory.prefetch_replace(place.frame)
    @memory.touch(place.frame, @now + at)
    @scratch.frames[at] = u32(place.frame)
    @scratch.faults[fault_count] = Fault {
      at,
      evicts: place.last_used != 0,
      choice: u32(place.choice),
    }

    fault_count += 1
  }

  (run.size, fault_count)
}

inline fn has(digests: [u16; run_size], digest: u16) -> Bool {
  var nearest = [u16.max_value(); 32]
  for row in 0..run_size / 32 {
    for k in 0..32 { nearest[k] = min(nearest[k], digests[32 * row + k] ^ digest) }
  }

  masks.bitmask_x32(k => nearest[k] == 0) != 0
}

// Puts the newcomers in their frames and in the page table. The run begins at `first` in its batch.
simd fn Hashed.move_pages(
  edit self,
  run: [Page],
  fault_count: Size,
  first: Size,
  edit paging: Paging,
) {
  for edit fault in @scratch.faults[..fault_count] {
    fault.victim = @memory.replace_page(Int(@scratch.frames[fault.at]), run[fault.at])
    @pages.prefetch(fault.victim)
  }

  for fault in @scratch.faults[..fault_count] {
    if fault.evicts {
      unmap(edit @pages, fault.victim, first + fault.at, edit paging)
    }

    @pages.set(run[fault.at], Int(fault.choice))
    paging.is_fault[first + fault.at] = true
  }
}

fn Hashed.replay_one(edit self, page: Page, now: Size, at: Size, edit paging: Paging) {
  layout = @memory.layout
  if @pages.get(page) is some(choice) {
    frame = layout.frame_of(page, choice)
    if @memory.occupant(frame) != page {
      panic("a translation led to a frame that doesn't hold its page")
    }

    return @memory.touch(frame, now)
  }

  admission = @memory.admit(page, now)
  if admission.evicted is some(victim) { unmap(edit @pages, victim, at, edit paging) }
  @pages.set(page, admission.choice)
  paging.is_fault[at] = true
}

// An entry stays in the buffer for as long as it maps some other page.
inline fn unmap(edit pages: PageTable, victim: Page, at: Size, edit paging: Paging) {
  paging.record_eviction(at)
  if pages.remove(victim) {
    paging.blanked.push(Blanked { at, entry: pages.entry_of(victim) })
  }
}
