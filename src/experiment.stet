// Replays one trace on two machines, which differ only in how they place and map pages.
import cli
import ./buffer { Buffer, EntryCount }
import ./byte_size { ByteSize }
import ./change { Timed }
import ./change_line { ChangeLine }
import ./damage { Damage }
import ./excerpt { Excerpt }
import ./fingerprint { Fingerprint }
import ./hashed { Hashed }
import ./layout { CandidateCount, Layout, MainFrames, OverflowFrames, max_frames }
import ./meter { Counts, Meter }
import ./page_table { PagesPerEntry }
import ./paging { Paging }
import ./stamps { Stamp }
import ./unrestricted { Unrestricted }

pub data Setup {
  memory: ByteSize = ByteSize { bytes: 1 << 30 },  // rounded down to whole buckets
  page_size: ByteSize = ByteSize { bytes: 4096 },  // use 1 for a trace of page numbers
  main_frames: MainFrames = 56,                    // frames in a main bucket
  overflow_frames: OverflowFrames = 8,             // frames in an overflow bucket
  candidates: CandidateCount = 6,                  // overflow buckets that a page may use
  pages_per_entry: PagesPerEntry = 8,              // choice numbers packed into an entry
  entries: EntryCount = 1024,                      // entries in the translation buffer
  ways: EntryCount = 8,                            // entries in each of the buffer's sets
  seed: u64 = 0,                                   // chooses the hash functions
}
  where u64(page_size.bytes).is_power_of_two(), "--page-size must be a power of two",
    entries % ways == 0, "--entries must be a multiple of --ways",
    memory.bytes / page_size.bytes >= main_frames + overflow_frames,
    "--memory must hold at least one main and one overflow bucket",
    memory.bytes / page_size.bytes <= max_frames, "--memory must be at most 2^32 pages"

pub Setup is cli.Cli { memory as "--memory SIZE", page_size as "--page-size SIZE" }

pub fn Setup.layout(self) -> Layout {
  Layout {
    buckets: @memory.bytes / @page_size.bytes / (@main_frames + @overflow_frames),
    main_frames: @main_frames,
    overflow_frames: @overflow_frames,
    candidates: @candidates,
    seed: @seed,
  }
}

// A stretch of the trace, on its way through the stages.
pub data Batch {
  excerpt: Excerpt = Excerpt(),
  lines: Size = 0,  // of text, before the bytes that any damage is in
  damage: Damage? = none,
  fingerprint: Fingerprint = Fingerprint {},  // of its bytes, if they came from a file
  is_last: Bool = false,
  paging: Paging = Paging {},  // from the latest memory that it has been through
}

// Empties the batch, and keeps its lists for the next one.
pub fn Batch.reset(edit self) {
  @excerpt.clear()
  (@lines, @damage, @fingerprint, @is_last) = (0, none, Fingerprint {}, false)
}

pub fn Batch.add(edit self, setup: Setup, addresses: [u64], changes: [Timed<ChangeLine>]) {
  claim @excerpt.access_count == old @excerpt.access_count + addresses.size
  claim @damage == old @damage

  page_shift = u64(setup.page_size.bytes).trailing_zeros()
  page_limit = min(setup.ways, setup.main_frames)
  var from: Size = 0
  for line in changes {
    @excerpt.add(addresses[from..line.at], page_shift, page_limit)
    if line.change.in_pages(page_shift) is some(change) { @excerpt.add_change(change) }
    from = line.at
  }

  @excerpt.add(addresses[from..], page_shift, page_limit)
}

pub data Results { hashed: Counts = Counts {}, conventional: Counts = Counts {} }

// The stages, in the order that every batch goes through them.
pub type Role = conventional_memory | conventional_meter | hashed_memory | hashed_meter

pub const first_role = Role.all[0]

pub fn Role.next(self) -> Role? { Role.all.get(Int(self) + 1) }

pub type Stage<S: Stamp> { pub readonly role: Role, part: Part<S> }

type Part<S: Stamp> = conventional(Unrestricted<S>) | hashed(Hashed<S>) | meter(Meter)

pub fn Stage.new<S: Stamp>(setup: Setup, role: Role) -> Stage<S> {
  layout = setup.layout()
  part: Part<S> = match role {
    :conventional_memory => :conventional(Unrestricted(layout.frame_count()))
    :conventional_meter => :meter(setup.meter(1, has_overflow: false))
    :hashed_memory => :hashed(Hashed(layout, setup.pages_per_entry))
    :hashed_meter =>
      :meter(setup.meter(setup.pages_per_entry, has_overflow: layout.overflow_frames > 0))
  }

  Stage { role, part }
}

fn Setup.meter(self, pages_per_entry: PagesPerEntry, has_overflow: Bool) -> Meter {
  Meter(Buffer(@entries, @ways, pages_per_entry, @layout().frame_count()), has_overflow)
}

pub fn Stage.replay(edit self, edit batch: Batch) {
  proved require batch.damage is none

  // Every stage gets the same accesses, and a meter counts each of them once.
  claim batch.excerpt == old batch.excerpt
  claim if (old self).counts() is some(before) {
    @counts() is some(after)
      and after.accesses == before.accesses + batch.excerpt.access_count
      and after.faults == before.faults + (old batch).paging.is_fault.count(is_fault => is_fault)
      and after.evictions == before.evictions + (old batch).paging.evictions
      and after.freed == before.freed + (old batch).paging.freed
  }

  // The hashed memory takes each page and change of the batch, and leaves its record for the meter.
  claim if old @part is :hashed(before) {
    pages = batch.excerpt.pages
    @part is :hashed(after)
      and after.history.size == before.history.size + pages.size
      and (every at, access in after.latest(pages.size) { access.page == pages[at] })
      and batch.paging.records(after.latest(pages.size))
      and after.has_made(before, batch.excerpt.changes)
      and batch.paging.freed == after.freed() - before.freed()
      and batch.paging.evictions_by_remaps
        == after.evictions_by_remaps() - before.evictions_by_remaps()
  }

  match edit @part {
    :conventional(memory) =>
      memory.replay(batch.excerpt.pages, batch.excerpt.changes, edit batch.paging)
    :hashed(memory) => memory.replay(batch.excerpt.pages, batch.excerpt.changes, edit batch.paging)
    :meter(meter) => meter.replay(batch.excerpt, batch.paging)
  }
}

// Only a meter has counts.
pub fn Stage.counts(self) -> Counts? {
  if @part is :meter(meter) { meter.counts } else { none }
}

pub fn Results.add(edit self, role: Role, counts: Counts) {
  match role {
    :conventional_memory | :conventional_meter => @conventional = counts
    :hashed_memory | :hashed_meter => @hashed = counts
  }
}
