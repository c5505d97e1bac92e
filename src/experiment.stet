// Replays one trace on two machines, which differ only in how they place and map pages.
import cli
import parallel
import ./buffer { EntryCount }
import ./byte_size { ByteSize }
import ./hashed { Hashed }
import ./layout { CandidateCount, Layout, MainFrames, OverflowFrames, Page, max_frames }
import ./machine { Machine }
import ./page_table { PagesPerEntry }
import ./stamps { Stamp }
import ./unrestricted { Unrestricted }

pub data Setup {
  memory: ByteSize = ByteSize { bytes: 1 << 30 },  // rounded down to whole buckets
  page_size: ByteSize = ByteSize { bytes: 4096 },  // use 1 for a trace of page numbers
  main_frames: MainFrames = 56,                    // frames in a main bucket
  overflow_frames: OverflowFrames = 8,             // frames in an overflow bucket
  candidates: CandidateCount = 6,                  // overflow buckets that a page may use
  pages_per_entry: PagesPerEntry = 8,              // choice numbers packed into an entry
  entries: EntryCount = 1024,                      // entries in the translation buffer
  ways: EntryCount = 8,                            // entries in each of the buffer's sets
  seed: u64 = 0,                                   // chooses the hash functions
}
  where u64(page_size.bytes).is_power_of_two(), "--page-size must be a power of two",
    entries % ways == 0, "--entries must be a multiple of --ways",
    memory.bytes / page_size.bytes >= main_frames + overflow_frames,
    "--memory must hold at least one main and one overflow bucket",
    memory.bytes / page_size.bytes <= max_frames, "--memory must be at most 2^32 pages"

pub Setup is cli.Cli { memory as "--memory SIZE", page_size as "--page-size SIZE" }

pub fn Setup.layout(self) -> Layout {
  Layout {
    buckets: @memory.bytes / @page_size.bytes / (@main_frames + @overflow_frames),
    main_frames: @main_frames,
    overflow_frames: @overflow_frames,
    candidates: @candidates,
    seed: @seed,
  }
}

pub fn Setup.page_of(self, address: u64) -> Page {
  address >> u64(@page_size.bytes).trailing_zeros()
}

pub type Experiment<S: Stamp> {
  pub readonly setup: Setup,
  pub readonly hashed: Machine<Hashed<S>>,
  pub readonly conventional: Machine<Unrestricted<S>>,
}

pub fn Experiment.new<S: Stamp>(setup: Setup) -> Experiment<S> {
  layout = setup.layout()
  Experiment {
    setup,
    hashed: Machine(Hashed(layout, setup.pages_per_entry), setup.entries, setup.ways),
    conventional: Machine(Unrestricted(layout.frame_count()), setup.entries, setup.ways),
  }
}

pub fn Experiment.replay(edit self, addresses: [u64]) {
  pages = addresses.map(address => @setup.page_of(address))
  edit hashed = @hashed
  edit conventional = @conventional
  _ = parallel.both_complete(() => hashed.replay(pages), () => conventional.replay(pages))
}
