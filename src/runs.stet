// Takes the hashed memory's accesses a *run* at a time, in passes that each fetch what a later one
// will read.
//
// The whole run is translated first, and its faults are given frames before any of its uses is
// recorded. That has the same result as taking them one by one, so long as no victim is used
// within the run: a use only makes a frame newer, so an unused victim is the oldest either way.
// It stops at a fault that would break that condition.
import masks
import splitmix
import ./iceberg { Admission, Iceberg, Key }
import ./layout { Layout, Page, max_frames }
import ./mapping { map_newcomer }
import ./page_table { PageTable }
import ./paging { Paging, fault_is_recorded, hits_need_no_record }
import ./rules { Access, Memory }
import ./stamps { Stamp }

part proofs/runs

pub const run_size = 256

// Stands for the frame of a page that isn't in memory. If there's such a frame, it only costs time.
const unknown = u32.max_value()

// `at` is the access's place in its run. `victim` means nothing unless it evicts.
data Fault { at: u8 = 0, evicts: Bool = false, choice: u32 = 0, victim: Page = 0 }

// Replays runs, and holds what it has worked out about the latest.
pub type Runner {
  codes: [u64; run_size] = [0; run_size],
  frames: [u32; run_size] = [0; run_size],
  faults: [Fault; run_size] = [Fault {}; run_size],

  // For each page that's absent.
  starts: List<Int>,
  least_keys: [Key; run_size] = [0; run_size],

  // The accesses that have been given frames.
  pub readonly placed: ProofOnly<List<Access>> = proof_only([]),
}

pub fn Runner.new(layout: Layout) -> Runner {
  claim result.fits(layout)

  Runner { starts: List.filled(run_size * layout.start_count(), 0) }
}

pub spec fn Runner.fits(self, layout: Layout) -> Bool {
  @starts.size == run_size * layout.start_count()
}

// Replays as many of the accesses as it can, and returns their number. The first is at the time
// `now`, and at `first` in its batch. `plain` is the memory that the `earlier` ones have left.
pub inline fn Runner.replay<S: Stamp>(
  edit self,
  edit memory: Iceberg<S>,
  edit table: PageTable,
  run: [Page],
  now: Size,
  first: Size,
  edit paging: Paging,
  plain: ProofOnly<Memory>,
  earlier: ProofOnly<List<Access>>,
) -> Size {
  proved require @can_start(memory, plain, run, now) and table.is_table_of(plain)
  proved require paging.records(earlier) and earlier.size == first
  proved require first + run.size <= paging.is_fault.size
  claim @fits(memory.layout) and memory.is_before(now + result)

  // It's as if the accesses had gone one by one through the plain memory, and had kept its rules.
  claim result == @placed.size and result <= run.size and plain.allows_all(@placed)
  claim every at in 0..result { @placed[at].page == run[at] }
  claim memory.matches(plain.after_all(@placed)) and table.is_table_of(plain.after_all(@placed))
  claim paging.records(earlier + @placed) and paging.is_fault.size == old paging.is_fault.size
  claim paging.evictions_by_remaps == old paging.evictions_by_remaps

  (done, fault_count) = @place_run(edit memory, table, run, now, plain)
  memory.touch_all(@frames[..done], now)
  proof stamps_are_in_order(memory, old memory, plain, @placed, now)
  @move_pages(edit memory, edit table, run, fault_count, first, edit paging, plain, earlier)
  done
}

pub spec fn Runner.can_start<S: Stamp>(
  self,
  memory: Iceberg<S>,
  plain: Memory,
  run: [Page],
  now: Size,
) -> Bool {
  memory.matches(plain)
    and memory.layout.frame_count() <= max_frames
    and @fits(memory.layout)
    and run.size <= run_size
    and 1 <= now <= S.last - run_size
    and memory.is_before(now)
}

// Finds the frames of as many accesses as it can. Returns their number, and that of their faults.
simd fn Runner.place_run<S: Stamp>(
  edit self,
  edit memory: Iceberg<S>,
  table: PageTable,
  run: [Page],
  now: Size,
  plain: ProofOnly<Memory>,
) -> (Size, Size) {
  require run.size <= run_size
  proved require @can_start(memory, plain, run, now) and table.is_table_of(plain)
  claim @has_placed(memory, old memory, plain, run, now, result)

  table.get_codes(run, edit @codes[..run.size])

  // The loops over a bucket are unrolled for the default sizes.
  layout = memory.layout
  usual = Layout { ..layout, main_frames: 56, overflow_frames: 8, candidates: 6 }
  if layout == usual {
    @place_with(edit memory, usual, run, now, plain)
  } else {
    @place_with(edit memory, layout, run, now, plain)
  }
}

inline fn Runner.place_with<S: Stamp>(
  edit self,
  edit memory: Iceberg<S>,
  layout: Layout,
  run: [Page],
  now: Size,
  plain: ProofOnly<Memory>,
) -> (Size, Size) {
  require run.size <= run_size
  proved require layout == memory.layout and @can_start(memory, plain, run, now)
  proved require are_codes(plain, run, @codes)
  claim @has_placed(memory, old memory, plain, run, now, result)

  translate(layout, run, @codes, edit @frames)
  absent_count = @list_absent(memory, layout, run)
  for frame in @frames { memory.prefetch_touch(Int(frame)) }
  @choose_frames(edit memory, layout, run, now, absent_count, plain)
}

inline fn translate(
  layout: Layout,
  run: [Page],
  codes: [u64; run_size],
  edit frames: [u32; run_size],
) {
  require run.size <= run_size
  proved require layout.frame_count() <= max_frames
  claim are_translated(layout, run, codes, frames)

  hashes = layout.hashes()
  for at, page in run {
    frame = u32.wrap(hashes.frame_of(page, codes[at] -% 1))
    frames[at] = if codes[at] == 0 { unknown } else { frame }
  }

  frames[run.size..].fill(unknown)
}

// Lists the accesses to pages that weren't in memory as the run began, and returns their number.
inline fn Runner.list_absent<S: Stamp>(
  edit self,
  memory: Iceberg<S>,
  layout: Layout,
  run: [Page],
) -> Size {
  proved require @fits(layout) and run.size <= run_size
  claim @fits(layout) and @frames == old @frames and @codes[..run.size] == (old @codes)[..run.size]
  claim lists_absent(@faults, result, @codes, run.size)
  claim has_starts(layout, run, @faults, result, @starts)

  @codes[run.size..].fill(1)
  hashes = layout.hashes()
  var count: Size = 0
  for first in 0..run.size by 64 {
    var absent = masks.bitmask_x64(k => @codes[first + k] == 0)
    spec var from = first
    while absent != 0 {
      invariant first <= from <= min(first + 64, run.size)
      invariant every k in 0..64 {
        has_bit(absent, k) == (first + k >= from and @codes[first + k] == 0)
      }

      invariant @fits(layout) and lists_absent(@faults, count, @codes, from)

      at = first + masks.first_set_bit(absent)
      prove every i in from..at { not has_bit(absent, i - first) and @codes[i] != 0 }
      absent = masks.clear_first_set_bit(absent)
      edit starts = @starts.chunk(count, layout.start_count())
      hashes.find_starts(run[at], edit starts)
      memory.prefetch_choose(layout, starts)
      @faults[count].at = u8(at)
      count += 1
      spec from = at + 1
    }
  }

  count
}

// Gives those accesses their frames, and leaves only the true faults in the list.
inline fn Runner.choose_frames<S: Stamp>(
  edit self,
  edit memory: Iceberg<S>,
  layout: Layout,
  run: [Page],
  now: Size,
  absent_count: Size,
  plain: ProofOnly<Memory>,
) -> (Size, Size) {
  proved require layout == memory.layout and @can_start(memory, plain, run, now)
  proved require are_codes(plain, run, @codes) and are_translated(layout, run, @codes, @frames)
  proved require lists_absent(@faults, absent_count, @codes, run.size)
  proved require has_starts(layout, run, @faults, absent_count, @starts)
  claim @has_placed(memory, old memory, plain, run, now, result)

  spec absent = @faults
  @placed = proof_only([])

  // Sixteen bits of each frame's number make a quicker search for a victim that's in use.
  var digests = [u16(0); run_size]
  for at in 0..run_size { digests[at] = u16.wrap(@frames[at]) }

  // No pass of this loop waits for the one before, as those of the next one do.
  for number in 0..absent_count {
    invariant every earlier in 0..number {
      memory.is_floor(run[absent[earlier].at], @least_keys[earlier])
    }

    starts = @starts.chunk(number, layout.start_count())
    @least_keys[number] = memory.least_key(layout, proof_only(run[absent[number].at]), starts)
  }

  var may_repeat = [false; 1 << 11], fault_count: Size = 0
  for number in 0..absent_count {
    invariant fault_count <= number and memory.layout == layout
    invariant every later in number..absent_count { @faults[later] == absent[later] }
    invariant every later in number..absent_count {
      memory.is_floor(run[absent[later].at], @least_keys[later])
    }

    spec current = plain.after_all(@placed)

    invariant @placed.size == after_faults(absent, number) and memory.is_before(now + @placed.size)
    invariant is_plan(plain, @placed, run, @frames, @faults, fault_count)
    invariant memory.is_as_full_as(current) and memory.has_same_pages(old memory)
    invariant is_stamped_by(memory, old memory, @placed, now)

    // An access that has a frame keeps it for the whole run, and the digests or the stamps show it.
    invariant every i in 0..run.size {
      if i < @placed.size or @codes[i] != 0 { current.holds(Int(@frames[i]), run[i]) }
    }

    invariant every i in 0..run.size { @codes[i] == 0 or digests[i] == u16.wrap(@frames[i]) }
    invariant every i in 0..@placed.size {
      @codes[i] != 0 or memory.time_at(Int(@frames[i])) >= now
    }

    // A page that has come in since the run began can be found among its accesses.
    invariant every frame, occupant in current.pages {
      if occupant is some(page) and not plain.holds(frame, page) {
        may_repeat[repeat_hash(page)] and any i in 0..@placed.size { run[i] == page }
      }
    }

    at = @faults[number].at
    page = run[at]
    proof hits_extend_plan(plain, @placed, run, @frames, @faults, fault_count, at)
    @placed = proof_only(with_hits(@placed, run, @frames, at))
    spec (frames, faults, reached) = (@frames, @faults, plain.after_all(@placed))

    // An earlier fault of this run may have brought the page in.
    if replace(edit may_repeat[repeat_hash(page)], true) {
      if run[..at].find(page) is some(earlier) {
        prove @codes[earlier] == 0
        @frames[at] = @frames[earlier]
        prove is_plan(plain, @placed, run, @frames, @faults, fault_count)
        proof hits_extend_plan(plain, @placed, run, @frames, @faults, fault_count, at + 1)
        @placed = proof_only(with_hits(@placed, run, @frames, at + 1))
        continue
      }
    }

    prove not reached.pages.has(page)
    starts = @starts.chunk(number, layout.start_count())
    place = memory.choose(layout, proof_only(page), starts, @least_keys[number])
    may_be_used = place.last_used >= now or has(digests, u16.wrap(place.frame))
    if may_be_used and @frames.has(u32(place.frame)) { return (at, fault_count) }
    prove every i in 0..run.size {
      if i < at or @codes[i] != 0 { @frames[i] != place.frame }
    }

    proof unused_victim_is_least_recent(memory, old memory, plain, @placed, now, page, place.choice)
    proof iceberg.right_choice_is_allowed(memory, reached, page, place.choice)
    memory.prefetch_replace(place.frame)
    spec untouched = memory
    memory.touch(place.frame, now + at)
    proof iceberg.keys_only_grow(untouched, memory)
    @frames[at] = u32(place.frame)
    @faults[fault_count] = Fault { at, evicts: place.last_used != 0, choice: u32(place.choice) }
    spec fault = Access {
      page,
      frame: place.frame,
      is_fault: true,
      choice: place.choice,
      evicts: place.last_used != 0,
    }

    proof fault_extends_plan(plain, @placed, run, frames, faults, fault_count, fault)
    @placed = proof_only(@placed + [fault])
    fault_count += 1
  }

  proof hits_extend_plan(plain, @placed, run, @frames, @faults, fault_count, run.size)
  @placed = proof_only(with_hits(@placed, run, @frames, run.size))
  (run.size, fault_count)
}

inline fn repeat_hash(page: Page) -> u64 { (page *% splitmix.increment) >> 53 }

inline fn has(digests: [u16; run_size], digest: u16) -> Bool {
  claim result or every at in 0..run_size { digests[at] != digest }

  var nearest = [u16.max_value(); 32]
  for row in 0..run_size / 32 {
    invariant every at in 0..32 * row { digests[at] != digest or nearest[at % 32] == 0 }

    for k in 0..32 { nearest[k] = min(nearest[k], digests[32 * row + k] ^ digest) }
  }

  masks.bitmask_x32(k => nearest[k] == 0) != 0
}

// Puts the newcomers in their frames and in the page table. The run begins at `first` in its batch.
simd fn Runner.move_pages<S: Stamp>(
  edit self,
  edit memory: Iceberg<S>,
  edit table: PageTable,
  run: [Page],
  fault_count: Size,
  first: Size,
  edit paging: Paging,
  plain: ProofOnly<Memory>,
  earlier: ProofOnly<List<Access>>,
) {
  proved require is_plan(plain, @placed, run, @frames, @faults, fault_count)
  proved require memory.has_pages_of(plain) and table.is_table_of(plain)
  proved require paging.records(earlier) and earlier.size == first
  proved require first + run.size <= paging.is_fault.size
  claim @starts == old @starts and @placed == old @placed
  claim every frame in 0..plain.pages.size { memory.time_at(frame) == (old memory).time_at(frame) }
  claim memory.has_pages_of(plain.after_all(@placed))
    and table.is_table_of(plain.after_all(@placed))
  claim paging.records(earlier + @placed) and paging.is_fault.size == old paging.is_fault.size
  claim paging.evictions_by_remaps == old paging.evictions_by_remaps

  spec faults = @faults
  for number, edit fault in @faults[..fault_count] {
    invariant every i in 0..run_size {
      @faults[i] == Fault { ..faults[i], victim: @faults[i].victim }
    }

    invariant every frame in 0..plain.pages.size {
      memory.time_at(frame) == (old memory).time_at(frame)
    }

    invariant memory.has_pages_of(plain.after_all(@placed[..after_faults(faults, number)]))
    invariant every i in 0..number {
      if faults[i].evicts {
        plain.after_all(@placed[..after_faults(faults, i)])
          .holds(Int(@frames[faults[i].at]), @faults[i].victim)
      }
    }

    proof plan_has_fault(plain, @placed, faults, fault_count, number)
    fault.victim = memory.replace_page(Int(@frames[fault.at]), run[fault.at])
    table.prefetch(fault.victim)
  }

  for number, fault in @faults[..fault_count] {
    spec moved = @placed[..after_faults(faults, number)]

    invariant table.is_table_of(plain.after_all(moved))

    spec (table_before, paging_before, access) = (table, paging, @placed[fault.at])
    proof plan_has_fault(plain, @placed, faults, fault_count, number)
    proof hits_are_recorded(plain, @placed, paging, earlier, after_faults(faults, number), fault.at)
    admission = Admission {
      choice: Int(fault.choice),
      evicted: if fault.evicts { fault.victim } else { none },
    }

    map_newcomer(
      edit table,
      memory.layout,
      run[fault.at],
      admission,
      :fault,
      first + fault.at,
      edit paging,
    )
    proof {
      page_table.fault_is_mapped(table_before, table, plain.after_all(@placed[..fault.at]), access)
      fault_is_recorded(paging_before, paging, earlier + @placed[..fault.at], access)
    }
  }

  proof {
    rules.hits_move_nothing(plain, @placed, after_faults(faults, fault_count), @placed.size)
    hits_are_recorded(
      plain,
      @placed,
      paging,
      earlier,
      after_faults(faults, fault_count),
      @placed.size,
    )
  }
}
