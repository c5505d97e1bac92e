// What each pass over a run leaves for the next.
part of runs

// The place just after the first `count` faults.
spec fn after_faults(faults: [Fault; run_size], count: Int) -> Int {
  if 0 < count <= run_size { faults[count - 1].at + 1 } else { 0 }
}

// The first `count` faults are the accesses before `end` whose code is zero, in order.
spec fn lists_absent(
  faults: [Fault; run_size],
  count: Int,
  codes: [u64; run_size],
  end: Int,
) -> Bool {
  0 <= count <= after_faults(faults, count) <= end <= run_size
    and (every number in 0..count {
      after_faults(faults, number) <= faults[number].at < end
        and codes[faults[number].at] == 0
        and every at in after_faults(faults, number)..Int(faults[number].at) { codes[at] != 0 }
    })
    and every at in after_faults(faults, count)..end { codes[at] != 0 }
}

spec fn has_starts(
  layout: Layout,
  run: [Page],
  faults: [Fault; run_size],
  count: Int,
  starts: [Int],
) -> Bool {
  size = layout.start_count()
  count <= run_size and every number in 0..count {
    faults[number].at < run.size
      and 0 <= number * size <= starts.size - size
      and layout.are_starts(run[faults[number].at], starts[number * size..number * size + size])
  }
}

proof fn one_more_has_starts(
  layout: Layout,
  run: [Page],
  before: Scratch,
  after: Scratch,
  count: Size,
) {
  spec size = layout.start_count()

  require count < run_size, before.fits(layout), after.fits(layout)
  require has_starts(layout, run, before.faults, count, before.starts)
  require every number in 0..count { after.faults[number] == before.faults[number] }
  require every i in 0..count * size { after.starts[i] == before.starts[i] }
  require after.faults[count].at < run.size
  require layout.are_starts(
    run[after.faults[count].at],
    after.starts[count * size..count * size + size],
  )

  claim has_starts(layout, run, after.faults, count + 1, after.starts)

  prove every number in 0..count { number * size + size <= count * size }
}
