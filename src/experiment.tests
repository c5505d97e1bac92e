import random { Rng }
import ./layout { Page }
import ./plain { BufferShape, Step }
import ./span { Span }

const small = Setup { memory: ByteSize { bytes: 16 << 20 } }

// All of the stages, on one core.
type Experiment<S: Stamp> { setup: Setup, stages: List<Stage<S>>, results: Results }

fn Experiment.new<S: Stamp>(setup: Setup) -> Experiment<S> {
  stages = Role.all.map(role => Stage<S>.new(setup, role))
  Experiment { setup, stages, results: Results {} }
}

fn Experiment.replay(edit self, addresses: [u64]) { @run(plain.accesses(addresses)) }

fn Experiment.run(edit self, steps: [Step]) {
  var batch = Batch {}, addresses = List<u64>()
  for step in steps {
    match step {
      :access(address) => addresses.push(address)
      :free(first, last) => {
        batch.add(@setup, replace(edit addresses, []), [])
        batch.excerpt.add_change(:free(Span { first, last }))
      }
      :remap(from, to) => {
        line = Timed { at: addresses.size, change: ChangeLine.remap(from, to) }
        batch.add(@setup, replace(edit addresses, []), [line])
      }
    }
  }

  batch.add(@setup, addresses, [])
  for edit stage in @stages {
    stage.replay(edit batch)
    if stage.counts() is some(counts) { @results.add(stage.role, counts) }
  }
}

fn scanned(setup: Setup, page_count: Size, passes: Size) -> Experiment<u32> {
  var experiment = Experiment<u32>.new(setup)
  for _ in 0..passes {
    experiment.replay(List.filled_by(page_count, page => u64(page * 4096)))
  }

  experiment
}

test "memory is rounded down to whole buckets, for both machines" {
  experiment = scanned(Setup { memory: ByteSize { bytes: 191 * 4096 } }, 1000, 1)
  expect experiment.results.hashed.resident() == 128
  expect experiment.results.conventional.resident() == 128
}

test "packed entries cover a scan that's too long for conventional ones" {
  experiment = scanned(small, 2048, 3)
  expect experiment.results.hashed.misses == 2048
  expect experiment.results.conventional.misses == 3 * 2048
}

test "with one bucket and no packing, the machines count the same" (addresses: List<u8>) {
  var experiment = Experiment<u32>.new(Setup {
    memory: ByteSize { bytes: 10 },
    page_size: ByteSize { bytes: 2 },
    main_frames: 3,
    overflow_frames: 2,
    pages_per_entry: 1,
    entries: 4,
    ways: 2,
  })

  experiment.replay(addresses.repeat(3).map(address => u64(address)))
  expect Counts { ..experiment.results.hashed, peak_overflow: none }
    == experiment.results.conventional
  expect experiment.results.hashed.accesses == 3 * addresses.size
}

fn pick(edit rng: Rng, options: [Int]) -> Int { options[rng.below(options.size)] }

fn any_setup(edit rng: Rng) -> Setup {
  (main_frames, overflow_frames) =
    (pick(edit rng, [1, 3, 8, 13, 56]), pick(edit rng, [0, 1, 8, 8, 11]))
  ways = pick(edit rng, [1, 2, 4, 8, 8, 16, 24, 200])
  Setup {
    memory: ByteSize { bytes: pick(edit rng, [1, 3, 20]) * (main_frames + overflow_frames) },
    page_size: ByteSize { bytes: 1 },
    main_frames,
    overflow_frames,
    candidates: pick(edit rng, [1, 2, 6, 9]),
    pages_per_entry: pick(edit rng, [1, 2, 8, 8, 64]),
    entries: ways * pick(edit rng, [1, 1, 2, 3, 16]),
    ways,
    seed: rng.next(),
  }
}

// Stretches of scanning, of random pages and of loops over a few pages. The pages may be packed
// together or far apart, and may wrap round the top of the address space.
fn any_trace(edit rng: Rng, frame_count: Size) -> List<Page> {
  page_count = 1 + frame_count * pick(edit rng, [1, 2, 3, 8]) / 2
  stride = u64(pick(edit rng, [1, 1, 1, 5, 1 << 20, 0x1234_5678_9abc_def]))
  first = u64(0) -% u64(pick(edit rng, [0, 3, 1 << 40]))
  var numbers = List<Int>()
  while numbers.size < 500 + 3 * frame_count {
    (start, pattern, few) = (rng.below(page_count), rng.below(4), rng.between(1, 12))
    for step in 0..rng.below(400) {
      numbers.push(match pattern {
        0 => (start + step) % page_count
        1 => rng.below(page_count)
        2 => rng.below(1 + rng.below(page_count))
        else => if rng.below(16) == 0 { rng.below(page_count) } else { start + rng.below(few) }
      })
    }
  }

  numbers.map(number => first +% u64(number) *% stride)
}

// Frees of a page, of its neighbors and of vast spans. It's often a page that has just been used.
fn with_frees(edit rng: Rng, pages: [Page], rarity: Size) -> List<Step> {
  var steps = List<Step>()
  for at, page in pages {
    steps.push(:access(page))
    while rng.below(rarity) == 0 {
      one = pages[at - rng.below(pick(edit rng, [min(at, 4), at]) + 1)]
      other = match rng.below(100) {
        0 => pages[rng.below(pages.size)]
        1..=20 => one +% u64(rng.below(20))
        else => one
      }

      steps.push(:free(min(one, other), max(one, other)))
    }
  }

  steps
}

// Remaps between pages that have just been used, that were used long ago, and their neighbors.
fn with_remaps(edit rng: Rng, others: [Step], rarity: Size) -> List<Step> {
  var steps = List<Step>(), named: List<Page> = [0]
  for step in others {
    steps.push(step)
    if step is :access(page) { named.push(page) }
    while rng.below(rarity) == 0 {
      (from, to) = (any_of(edit rng, named), any_of(edit rng, named) +% u64(rng.below(2)))
      steps.push(:remap(from, to))
      named.push(to)
      if rng.below(2) == 0 { steps.push(:access(to)) }
    }
  }

  steps
}

fn any_of(edit rng: Rng, pages: [Page]) -> Page {
  latest = pages.last_items(pick(edit rng, [4, pages.size]))
  latest[rng.below(latest.size)]
}

fn page_brought_by(step: Step) -> Page? {
  match step {
    :access(page) | :remap(_, page) => page
    :free(_, _) => none
  }
}

fn compare_with_plain<S: Stamp>(setup: Setup, steps: [Step], batch_size: Size) {
  layout = setup.layout()
  var experiment = Experiment<S>.new(setup)
  for batch in steps.chunks(batch_size) { experiment.run(batch) }

  // Each page's choice number names the frame that holds it, and no page is lost.
  :hashed(hashed) = experiment.stages[Int(Role.hashed_memory)].part else panic("it has that role")
  var mapped = 0
  for page in Set.of(steps.filter_map(step => page_brought_by(step))) {
    choice = hashed.pages.get(page) else continue
    expect hashed.memory.occupant(layout.frame_of(page, choice)) == page
    mapped += 1
  }

  expect mapped == experiment.results.hashed.resident()

  buffer = BufferShape { sets: setup.entries / setup.ways, ways: setup.ways }
  expect experiment.results.hashed == plain.hashed(layout, buffer, setup.pages_per_entry, steps)
  expect experiment.results.conventional == plain.conventional(layout.frame_count(), buffer, steps)
}

// Compares them on a random machine. `steps_for` may add frees and remaps to its random accesses.
fn compare_at_random(seed: u64, steps_for: fn(edit Rng, [Page]) -> List<Step>) {
  var rng = random.new(seed)
  setup = any_setup(edit rng)
  pages = any_trace(edit rng, setup.layout().frame_count())
  steps = steps_for(edit rng, pages)
  batch_size = pick(edit rng, [1, 37, 700, 10_000])
  if rng.below(4) == 0 {
    compare_with_plain<u64>(setup, steps, batch_size)
  } else {
    compare_with_plain<u32>(setup, steps, batch_size)
  }
}

test "both machines count as the plain version does, however the trace is cut" (seed: u64) {
  compare_at_random(seed, (edit rng, pages) => {
    each(plain.accesses(pages), with_frees(edit rng, pages, pick(edit rng, [2, 10, 300])))
  })
}

test "both machines count as the plain version does, with remaps and frees" (seed: u64) {
  compare_at_random(seed, (edit rng, pages) => {
    others = with_frees(edit rng, pages, pick(edit rng, [3, 300]))
    with_remaps(edit rng, others, pick(edit rng, [2, 10, 300]))
  })
}

test "both machines count rightly with the default buckets, once their clocks run out" {
  var rng = random.new(1)
  setup = Setup { memory: ByteSize { bytes: 1024 }, page_size: ByteSize { bytes: 1 }, entries: 64 }
  pages = List.filled_by(140_000, _ => u64(rng.below(1060)))
  compare_with_plain<u16>(
    setup,
    each(plain.accesses(pages), with_frees(edit rng, pages, 100)),
    5000,
  )
}

test "both machines count rightly when remaps alone run out their clocks" {
  var rng = random.new(1)
  setup = Setup { memory: ByteSize { bytes: 256 }, page_size: ByteSize { bytes: 1 }, entries: 64 }
  var live = List.filled_by(220, page => u64(page))
  var steps = plain.accesses(live)
  for _ in 0..140_000 {
    edit page = live[rng.below(live.size)]
    steps.push(:remap(page, page + 220))
    page += 220
  }

  // Which pages survive some newcomers shows their order of use.
  steps.append(plain.accesses(List.filled_by(100, page => ~u64(page)) + live))
  compare_with_plain<u16>(setup, steps, 5000)
}
