// A plain version of the whole simulation, which takes one access at a time and packs nothing. It
// shares only the hash functions with the real one, and is quick enough for thousands of accesses.
import ./layout { Layout, Page }
import ./meter { Counts, FirstEviction }

pub data BufferShape { sets: Size, ways: Size }

pub type Step = access(Page) | free(first: Page, last: Page) | remap(from: Page, to: Page)

pub fn accesses(pages: [Page]) -> List<Step> { pages.map(page => Step.access(page)) }

// A frame is free if it has no last use.
data Frame { page: Page = 0, last_used: Size = 0 }

type Machine {
  frames: List<Frame>,
  sets: List<List<u64>>,  // each set's entries, with the oldest first
  ways: Size,
  pages_per_entry: u64,
  frame_of: Map<Page, Int> = Map(),
  mapped_by_entry: Map<u64, Int> = Map(),
  clock: Size = 0,
  counts: Counts = Counts {},
}

pub fn hashed(layout: Layout, buffer: BufferShape, pages_per_entry: Size, steps: [Step]) -> Counts {
  var machine = Machine(layout.frame_count(), buffer, pages_per_entry)
  if layout.overflow_frames > 0 { machine.counts.peak_overflow = 0 }
  for step in steps {
    machine.run(step, (frames, page) => hashed_frame(layout, frames, page))
    if edit machine.counts.peak_overflow is some(peak) {
      overflow = machine.frames[layout.buckets * layout.main_frames..]
      peak = max(peak, overflow.count(frame => frame.last_used != 0))
    }
  }

  machine.counts
}

pub fn conventional(frame_count: Size, buffer: BufferShape, steps: [Step]) -> Counts {
  var machine = Machine(frame_count, buffer, 1)
  for step in steps {
    machine.run(
      step,
      (frames, _) => frames.find_min_by(frame => frame.last_used) else panic("empty"),
    )
  }

  machine.counts
}

fn hashed_frame(layout: Layout, frames: [Frame], page: Page) -> Int {
  permitted = List.filled_by(layout.choice_count(), choice => layout.frame_of(page, choice))
  main = permitted[..layout.main_frames]
  if main.first_where(at => frames[at].last_used == 0) is some(free) { return free }

  var emptiest = List<Int>()
  for candidate in 0..layout.candidates {
    bucket = permitted[layout.main_frames..].chunk(candidate, layout.overflow_frames)
    free = bucket.filter(at => frames[at].last_used == 0)
    if free.size > emptiest.size { emptiest = free }
  }

  emptiest.first() else permitted.min_by(at => frames[at].last_used) else panic("empty")
}

fn Machine.new(frame_count: Size, buffer: BufferShape, pages_per_entry: Size) -> Machine {
  Machine {
    frames: List.filled(frame_count, Frame {}),
    sets: List.filled(buffer.sets, []),
    ways: buffer.ways,
    pages_per_entry: u64(pages_per_entry),
  }
}

fn Machine.run(edit self, step: Step, frame_for_newcomer: fn([Frame], Page) -> Int) {
  match step {
    :access(page) => @access(page, frames => frame_for_newcomer(frames, page))
    :free(first, last) => for page in @frame_of.keys().filter(page => first <= page <= last) {
      @counts.freed += 1
      @take_out(page)
    }
    :remap(from, to) => @remap(from, to, frames => frame_for_newcomer(frames, to))
  }
}

fn Machine.remap(edit self, from: Page, to: Page, frame_for_newcomer: fn([Frame]) -> Int) {
  if from == to { return }
  if @frame_of.has(to) {
    @counts.freed += 1
    @take_out(to)
  }

  if @frame_of.has(from) {
    resident = @frame_of.size
    @take_out(from)
    @bring_in(to, frame_for_newcomer(@frames), resident)
    @use(to)
  }
}

// `resident` is how many pages were in memory before this one began to move.
fn Machine.bring_in(edit self, page: Page, frame: Int, resident: Size) {
  @mapped_by_entry.increment(page / @pages_per_entry)
  if @frames[frame].last_used != 0 { @evict(@frames[frame].page, resident) }
  @frame_of[page] = frame
  @counts.peak_resident = max(@counts.peak_resident, @frame_of.size)
}

fn Machine.use(edit self, page: Page) {
  frame = @frame_of.get(page) else panic("the page is in memory")
  @clock += 1
  @frames[frame] = Frame { page, last_used: @clock }
}

fn Machine.access(edit self, page: Page, frame_for_newcomer: fn([Frame]) -> Int) {
  @counts.accesses += 1
  entry = page / @pages_per_entry
  is_fault = not @frame_of.has(page)
  if is_fault {
    @bring_in(page, frame_for_newcomer(@frames), @frame_of.size)
    @counts.faults += 1
  }

  @use(page)

  edit set = @sets[entry % u64(@sets.size)]
  if is_fault or not set.has(entry) { @counts.misses += 1 }
  set.retain(other => other != entry)
  set.push(entry)
  if set.size > @ways { _ = set.remove(0) }
}

fn Machine.evict(edit self, page: Page, resident: Size) {
  @counts.evictions += 1
  if @counts.evictions == 1 {
    @counts.first_eviction = FirstEviction { access: @counts.accesses, resident }
  }

  @take_out(page)
}

fn Machine.take_out(edit self, page: Page) {
  frame = @frame_of.swap_remove(page) else panic("the page is in memory")
  @frames[frame] = Frame {}
  entry = page / @pages_per_entry
  edit mapped = @mapped_by_entry.get(entry) else panic("the page was counted")
  mapped -= 1
  if mapped == 0 {
    @sets[entry % u64(@sets.size)].retain(other => other != entry)
  }
}
