// What each pass over a run leaves for the next.
part of runs

// The place just after the first `count` faults.
spec fn after_faults(faults: [Fault; run_size], count: Int) -> Int {
  if 0 < count <= run_size { faults[count - 1].at + 1 } else { 0 }
}

// The first `count` faults are the accesses before `end` whose code is zero, in order.
spec fn lists_absent(
  faults: [Fault; run_size],
  count: Int,
  codes: [u64; run_size],
  end: Int,
) -> Bool {
  0 <= count <= after_faults(faults, count) <= end <= run_size
    and (every number in 0..count {
      after_faults(faults, number) <= faults[number].at < end
        and codes[faults[number].at] == 0
        and every at in after_faults(faults, number)..Int(faults[number].at) { codes[at] != 0 }
    })
    and every at in after_faults(faults, count)..end { codes[at] != 0 }
}

spec fn has_starts(
  layout: Layout,
  run: [Page],
  faults: [Fault; run_size],
  count: Int,
  starts: [Int],
) -> Bool {
  size = layout.start_count()
  count <= run_size and every number in 0..count {
    faults[number].at < run.size
      and 0 <= number * size <= starts.size - size
      and layout.are_starts(run[faults[number].at], starts[number * size..number * size + size])
  }
}

// Each access's code is zero if its page isn't in memory, and otherwise leads to its frame.
spec fn are_codes(plain: Memory, run: [Page], codes: [u64; run_size]) -> Bool {
  run.size <= run_size and every at, page in run {
    if codes[at] == 0 {
      not plain.pages.has(page)
    } else {
      codes[at] <= plain.layout.choice_count()
        and plain.holds(plain.layout.frame_of(page, Int(codes[at]) - 1), page)
    }
  }
}

spec fn are_translated(
  layout: Layout,
  run: [Page],
  codes: [u64; run_size],
  frames: [u32; run_size],
) -> Bool {
  run.size <= run_size and every at, page in run {
    if 1 <= codes[at] <= layout.choice_count() {
      frames[at] == layout.frame_of(page, Int(codes[at]) - 1)
    }
  }
}

// The stamps show which frames the plan fills, but its pages haven't moved into them yet.
spec fn Runner.has_placed<S: Stamp>(
  self,
  memory: Iceberg<S>,
  before: Iceberg<S>,
  plain: Memory,
  run: [Page],
  now: Size,
  counts: (Size, Size),
) -> Bool {
  (done, fault_count) = counts
  done == @placed.size
    and is_plan(plain, @placed, run, @frames, @faults, fault_count)
    and memory.has_pages_of(plain)
    and memory.is_as_full_as(plain.after_all(@placed))
    and memory.is_before(now + done)
    and is_stamped_by(memory, before, @placed, now)
    and (every at in 0..done { memory.time_at(Int(@frames[at])) != 0 })
    and @fits(memory.layout)
}

// `placed` is a way to begin the run that keeps the rules, and has these frames and faults.
spec fn is_plan(
  plain: Memory,
  placed: [Access],
  run: [Page],
  frames: [u32; run_size],
  faults: [Fault; run_size],
  fault_count: Int,
) -> Bool {
  plain.allows_all(placed)
    and placed.size <= run.size <= run_size
    and (every at, access in placed { access.page == run[at] and access.frame == frames[at] })
    and lists_faults(placed, faults, fault_count)
}

spec fn lists_faults(placed: [Access], faults: [Fault; run_size], count: Int) -> Bool {
  0 <= count <= after_faults(faults, count) <= placed.size <= run_size
    and (every number in 0..count {
      Fault { at, evicts, choice, .. } = faults[number]
      after_faults(faults, number) <= at < placed.size
        and placed[at].is_fault
        and placed[at].choice == choice
        and placed[at].evicts == evicts
        and every hit in after_faults(faults, number)..Int(at) { not placed[hit].is_fault }
    })
    and every hit in after_faults(faults, count)..placed.size { not placed[hit].is_fault }
}

// The accesses up to `end`, if none of the new ones faults.
spec fn with_hits(placed: [Access], run: [Page], frames: [u32; run_size], end: Int) -> [Access] {
  require placed.size <= end <= run.size <= run_size
  decreases end
  claim result.size == end
  claim every at in 0..end {
    result[at]
      == if at < placed.size {
        placed[at]
      } else {
        Access { page: run[at], frame: Int(frames[at]) }
      }
  }

  if end == placed.size { return placed }
  with_hits(placed, run, frames, end - 1)
    + [Access { page: run[end - 1], frame: Int(frames[end - 1]) }]
}

proof fn hits_extend_plan(
  plain: Memory,
  placed: [Access],
  run: [Page],
  frames: [u32; run_size],
  faults: [Fault; run_size],
  fault_count: Int,
  end: Int,
) {
  require is_plan(plain, placed, run, frames, faults, fault_count), placed.size <= end <= run.size
  require every at in placed.size..end { plain.after_all(placed).holds(Int(frames[at]), run[at]) }
  decreases end

  spec longer = with_hits(placed, run, frames, end)
  claim is_plan(plain, longer, run, frames, faults, fault_count)
  claim plain.after_all(longer).pages == plain.after_all(placed).pages

  if end > placed.size {
    hits_extend_plan(plain, placed, run, frames, faults, fault_count, end - 1)
    rules.one_more_is_allowed(plain, with_hits(placed, run, frames, end - 1), longer[end - 1])
  }
}

proof fn fault_extends_plan(
  plain: Memory,
  placed: [Access],
  run: [Page],
  frames: [u32; run_size],
  faults: [Fault; run_size],
  fault_count: Int,
  fault: Access,
) {
  require is_plan(plain, placed, run, frames, faults, fault_count), placed.size < run.size
  require fault.is_fault, fault.page == run[placed.size], plain.after_all(placed).allows(fault)
  require plain.layout.frame_count() <= max_frames

  spec listed = Fault { at: u8(placed.size), evicts: fault.evicts, choice: u32(fault.choice) }
  claim is_plan(
    plain,
    placed + [fault],
    run,
    frames.with_item_at(placed.size, u32(fault.frame)),
    faults.with_item_at(fault_count, listed),
    fault_count + 1,
  )
  claim plain.after_all(placed + [fault]) == plain.after_all(placed).after(fault)
}

proof fn plan_has_fault(
  plain: Memory,
  placed: [Access],
  faults: [Fault; run_size],
  fault_count: Int,
  number: Int,
) {
  require plain.allows_all(placed),
    lists_faults(placed, faults, fault_count),
    0 <= number < fault_count

  spec at = Int(faults[number].at)
  spec before = plain.after_all(placed[..at])
  claim before.pages == plain.after_all(placed[..after_faults(faults, number)]).pages
  claim before.allows(placed[at]) and plain.after_all(placed[..at + 1]) == before.after(placed[at])

  rules.hits_move_nothing(plain, placed, after_faults(faults, number), at)
}

proof fn hits_are_recorded(
  plain: Memory,
  placed: [Access],
  paging: Paging,
  earlier: [Access],
  from: Int,
  to: Int,
) {
  require plain.allows_all(placed), 0 <= from <= to <= placed.size
  require every at in from..to { not placed[at].is_fault }
  require paging.records(earlier + placed[..from]), earlier.size + to <= paging.is_fault.size
  claim paging.records(earlier + placed[..to])
}

// Each stamp that has changed is the time of one of the accesses to its frame.
spec fn is_stamped_by<S: Stamp>(
  memory: Iceberg<S>,
  before: Iceberg<S>,
  placed: [Access],
  now: Int,
) -> Bool {
  memory.layout == before.layout and every frame in 0..memory.layout.frame_count() {
    time = memory.time_at(frame)
    time == before.time_at(frame)
      or 0 <= time - now < placed.size and placed[time - now].frame == frame
  }
}

// A use only makes a frame newer, so it doesn't matter that the hits haven't been recorded yet.
proof fn unused_victim_is_least_recent<S: Stamp>(
  memory: Iceberg<S>,
  before: Iceberg<S>,
  plain: Memory,
  placed: [Access],
  now: Int,
  page: Page,
  choice: Size,
) {
  require before.matches(plain),
    plain.allows_all(placed),
    is_stamped_by(memory, before, placed, now)
  require memory.is_right_choice(page, choice)

  spec victim = plain.layout.frame_of(page, choice)

  require every access in placed { access.frame != victim }

  claim plain.after_all(placed).is_least_recent(page, victim)

  rules.last_uses_follow(plain, placed)

  // The victim's time is the one that it had as the run began, in both memories.
  prove plain.after_all(placed).last_uses[victim] == plain.last_uses[victim]
    and memory.time_at(victim) == before.time_at(victim)
}

proof fn stamps_are_in_order<S: Stamp>(
  memory: Iceberg<S>,
  before: Iceberg<S>,
  plain: Memory,
  placed: [Access],
  now: Int,
) {
  require before.matches(plain), before.is_before(now), plain.allows_all(placed)
  require is_stamped_by(memory, before, placed, now)
  require every at, access in placed { memory.time_at(access.frame) >= now + at }
  claim memory.is_ordered_as(plain.after_all(placed))

  rules.last_uses_follow(plain, placed)
}
