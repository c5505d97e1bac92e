// Each memory, with its meter, is compared with a slow model.
import random { Rng }
import ./buffer { Buffer }
import ./change { Change, Remap }
import ./excerpt { Excerpt }
import ./hashed { Hashed }
import ./layout { Layout, Page }
import ./meter { Counts, FirstEviction, Meter }
import ./paging { Paging }
import ./span { Span }
import ./unrestricted { Unrestricted }

type Memory = hashed(Hashed<u32>) | conventional(Unrestricted<u32>, frame_count: Size)
type Machine { memory: Memory, meter: Meter }

fn meter_for(shape: BufferShape, pages_per_entry: Size, has_overflow: Bool = false) -> Meter {
  Meter(Buffer(shape.sets * shape.ways, shape.ways, pages_per_entry, 64), has_overflow)
}

fn hashed_machine(layout: Layout, shape: BufferShape, pages_per_entry: Size) -> Machine {
  Machine {
    memory: :hashed(Hashed(layout, pages_per_entry)),
    meter: meter_for(shape, pages_per_entry, layout.overflow_frames > 0),
  }
}

fn conventional_machine(frame_count: Size, shape: BufferShape) -> Machine {
  Machine {
    memory: :conventional(Unrestricted(frame_count), frame_count),
    meter: meter_for(shape, 1),
  }
}

// Replays an access, or else a change, as a batch of its own.
fn Machine.replay(edit self, pages: [Page], change: Change? = none) {
  var excerpt = Excerpt(), paging = Paging {}
  excerpt.add(pages, 0, 1)
  if change is some(only) { excerpt.add_change(only) }
  match edit @memory {
    :hashed(memory) => memory.replay(excerpt.pages, excerpt.changes, edit paging)
    :conventional(memory, _) => memory.replay(excerpt.pages, excerpt.changes, edit paging)
  }

  @meter.replay(excerpt, paging)
}

fn Machine.choice_of(self, page: Page) -> Size? {
  :hashed(memory) = @memory else panic("only the hashed machine has choice numbers")
  memory.pages.get(page)
}

// Lists the frames of the page's main bucket, and then of each candidate.
fn Machine.buckets_of(self, page: Page) -> List<List<Int>> {
  layout = match @memory {
    :hashed(hashed) => hashed.memory.layout
    :conventional(_, frame_count) => return [frames_from(0, frame_count)]
  }

  var buckets: List<List<Int>> = [frames_from(layout.main_start(page), layout.main_frames)]
  for candidate in 0..layout.candidates {
    buckets.push(frames_from(layout.candidate_start(page, candidate), layout.overflow_frames))
  }

  buckets
}

fn frames_from(start: Size, count: Size) -> List<Int> { List.filled_by(count, i => start + i) }

type Outcome = hit | miss | fault
data Event { outcome: Outcome, choice: Size, evicted: Page? = none }

// Replays one access on the hashed machine, and works out what happened from the counts and the
// page table. These tests only use the pages from -3 to 70.
fn access(edit machine: Machine, page: Page) -> Event {
  before = machine.meter.counts
  known = List.filled_by(74, i => u64(i) -% 3)
  resident = known.filter(other => machine.choice_of(other) is not none)
  machine.replay([page])
  Event {
    outcome: outcome_between(before, machine.meter.counts),
    choice: machine.choice_of(page) else panic("the page has just been used"),
    evicted: resident.first_where(other => machine.choice_of(other) is none),
  }
}

fn outcome_between(before: Counts, after: Counts) -> Outcome {
  if after.faults > before.faults { return :fault }
  if after.misses > before.misses { :miss } else { :hit }
}

test "a short trace, worked by hand" {
  layout = Layout { buckets: 1, main_frames: 2, overflow_frames: 1, candidates: 1 }
  var machine = hashed_machine(layout, BufferShape { sets: 1, ways: 1 }, 2)
  expect access(edit machine, 0) == Event { outcome: :fault, choice: 0 }
  expect access(edit machine, 1) == Event { outcome: :fault, choice: 1 }
  expect access(edit machine, 0) == Event { outcome: :hit, choice: 0 }
  expect access(edit machine, 2) == Event { outcome: :fault, choice: 2 }

  // One miss loads the choice numbers of both pages.
  expect access(edit machine, 0) == Event { outcome: :miss, choice: 0 }
  expect access(edit machine, 1) == Event { outcome: :hit, choice: 1 }

  expect access(edit machine, 4) == Event { outcome: :fault, choice: 2, evicted: 2 }
  expect access(edit machine, 2) == Event { outcome: :fault, choice: 0, evicted: 0 }
  first_eviction = FirstEviction { access: 7, resident: 3 }
  expect machine.meter.counts == Counts {
    accesses: 8,
    misses: 6,
    faults: 5,
    evictions: 2,
    peak_resident: 3,
    peak_overflow: 1,
    first_eviction,
  }
}

// A slow, plain machine. It packs nothing, and each buffered entry has its own copy of which pages
// it maps. It's told each page's buckets, and shares no other code with the real one.
type Model {
  frames: List<Page?>,
  sets: List<List<List<Page>>>,  // each set's entries, with the oldest first
  ways: Size,
  pages_per_entry: u64,
  history: List<Page> = [],  // of uses, by an access or a remap
  accesses: Size = 0,
}

fn Model.new(frame_count: Size, shape: BufferShape, pages_per_entry: Size) -> Model {
  Model {
    frames: List.filled(frame_count, none),
    sets: List.filled(shape.sets, []),
    ways: shape.ways,
    pages_per_entry: u64(pages_per_entry),
  }
}

// `buckets` lists the frames of the page's main bucket, and then of each candidate.
fn Model.access(edit self, page: Page, buckets: [List<Int>]) -> Event {
  @history.push(page)
  @accesses += 1
  outcome: Outcome = if @sets.flatten().flatten().has(page) {
    :hit
  } else if @frames.has(page) {
    :miss
  } else {
    :fault
  }

  frame = @frames.find(page) else @frame_for_newcomer(buckets)
  evicted = if outcome is :fault { replace(edit @frames[frame], page) } else { none }
  @unmap_absent()
  @load_entry(page / @pages_per_entry)
  choice = buckets.flatten().find(frame) else panic("the frame is a permitted one")
  Event { outcome, choice, evicted }
}

// Returns how many pages it took out.
fn Model.free(edit self, span: Span) -> Size {
  var freed = 0
  for edit frame in @frames {
    if frame is some(page) and span.first <= page <= span.last {
      (frame, freed) = (none, freed + 1)
    }
  }

  @unmap_absent()
  freed
}

// Returns how many pages it freed, and how many it evicted. The buckets are those of `to`.
fn Model.remap(edit self, from: Page, to: Page, buckets: [List<Int>]) -> (Size, Size) {
  freed = @free(Span { first: to, last: to })
  if @free(Span { first: from, last: from }) == 0 { return (freed, 0) }
  for edit set in @sets {
    for edit entry in set {
      if entry[0] / @pages_per_entry == to / @pages_per_entry { entry.push(to) }
    }
  }

  frame = @frame_for_newcomer(buckets)
  evicted = replace(edit @frames[frame], to)
  @history.push(to)
  @unmap_absent()
  (freed, Int(evicted is not none))
}

fn Model.unmap_absent(edit self) {
  for edit set in @sets {
    for edit entry in set { entry.retain(mapped => @frames.has(mapped)) }
    set.retain(entry => not entry.is_empty())
  }
}

fn Model.frame_for_newcomer(self, buckets: [List<Int>]) -> Int {
  free = buckets.map(bucket => bucket.filter(frame => @frames[frame] is none))
  if free[0].first() is some(frame) { return frame }
  if free[1..].sorted_by(frames => -frames.size).flatten().first() is some(frame) { return frame }
  buckets.flatten().sorted_by(frame => @last_use(frame))[0]
}

fn Model.last_use(self, frame: Int) -> Int {
  @history.find_last_where(page => @frames[frame] == page) else panic("the frame is occupied")
}

fn Model.load_entry(edit self, number: u64) {
  covered = @frames.filter_map(page => page).filter(page => page / @pages_per_entry == number)
  edit set = @sets[number % u64(@sets.size)]
  set.retain(entry => entry[0] / @pages_per_entry != number)
  set.push(covered)
  if set.size > @ways { _ = set.remove(0) }
}

type Few = Int where 1 <= it <= 4
data BufferShape { sets: Few, ways: Few }

// A trace over a few more pages than fit, some of which are at the very top of the address space.
fn crowded_trace(frame_count: Size, seed: u64) -> List<Page> {
  var rng = random.new(seed)
  page_count = rng.between(frame_count, 2 * frame_count + 2)
  List.filled_by(150, _ => u64(rng.below(page_count)) -% 3)
}

// Now and then, frees a few pages on both a machine and its model.
fn maybe_free(edit rng: Rng, edit machine: Machine, edit model: Model) {
  if rng.below(8) != 0 { return }
  first = u64(rng.below(2 * model.frames.size)) -% 3
  span = Span { first, last: max(first, first +% u64(rng.below(4))) }
  before = machine.meter.counts
  machine.replay([], :free(span))
  expect machine.meter.counts == Counts { ..before, freed: before.freed + model.free(span) }
}

// Now and then, gives a page a new address on both a machine and its model.
fn maybe_remap(edit rng: Rng, edit machine: Machine, edit model: Model) {
  page_count = 2 * model.frames.size
  (from, to) = (u64(rng.below(page_count)) -% 3, u64(rng.below(page_count)) -% 3)
  if from == to or rng.below(3) != 0 { return }
  before = machine.meter.counts
  machine.replay([], :remap(Remap { from, to }))

  first = FirstEviction {
    access: model.accesses,
    resident: model.frames.count(frame => frame is not none),
  }

  (freed, evicted) = model.remap(from, to, machine.buckets_of(to))
  expect machine.meter.counts == Counts {
    ..before,
    freed: before.freed + freed,
    evictions: before.evictions + evicted,
    first_eviction: if before.evictions == 0 and evicted == 1 {
      first
    } else {
      before.first_eviction
    },
    peak_overflow: machine.meter.counts.peak_overflow,  // which only the plain version counts
  }
}

// Takes a machine and its model through a trace, with and without frees and remaps.
fn compare_with_model(
  edit machine: Machine,
  edit model: Model,
  seed: u64,
  compare_access: fn(edit Machine, edit Model, Page),
) {
  var rng = random.new(~seed)
  (has_frees, has_remaps) = (each(false, true), each(false, true))
  for page in crowded_trace(model.frames.size, seed) {
    if has_frees { maybe_free(edit rng, edit machine, edit model) }
    if has_remaps { maybe_remap(edit rng, edit machine, edit model) }
    compare_access(edit machine, edit model, page)
  }
}

fn compare_hashed_access(edit machine: Machine, edit model: Model, page: Page) {
  event = access(edit machine, page)
  expect event == model.access(page, machine.buckets_of(page))
  resident = model.frames.count(frame => frame is not none)
  expect machine.meter.counts.resident() == resident
  if event.evicted is not none and machine.meter.counts.evictions == 1 {
    expect machine.meter.counts.first_eviction == FirstEviction { access: model.accesses, resident }
  }
}

fn compare_conventional_access(edit machine: Machine, edit model: Model, page: Page) {
  before = machine.meter.counts
  machine.replay([page])
  event = model.access(page, machine.buckets_of(page))
  expect outcome_between(before, machine.meter.counts) == event.outcome
  expect machine.meter.counts.evictions - before.evictions == Int(event.evicted is not none)
}

test "the hashed machine agrees with the model at every access" (
  sizes: (Few, Few, Few, Few),
  shape: BufferShape,
  packing: Few,
  seed: u64,
) {
  (buckets, main_frames, overflow, candidates) = sizes
  layout = Layout { buckets, main_frames, overflow_frames: overflow - 1, candidates, seed }
  pages_per_entry = [1, 2, 4, 32][packing - 1]
  var machine = hashed_machine(layout, shape, pages_per_entry)
  var model = Model(layout.frame_count(), shape, pages_per_entry)
  compare_with_model(edit machine, edit model, seed, compare_hashed_access)
}

test "the conventional machine agrees with the model at every access" (
  sizes: (Few, Few),
  shape: BufferShape,
  seed: u64,
) {
  frame_count = sizes.0 * sizes.1
  var machine = conventional_machine(frame_count, shape), model = Model(frame_count, shape, 1)
  compare_with_model(edit machine, edit model, seed, compare_conventional_access)
}
