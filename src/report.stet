// What an experiment measured.
import json { Json }
import unicode
import ./byte_size { ByteSize }
import ./experiment { Results, Setup }
import ./layout { Layout }
import ./meter { Counts }
import ./packing

pub data Report {
  page_bytes: Int,
  frames: Size,
  layout: Layout,
  entries: Size,
  ways: Size,
  hashed: Column,
  conventional: Column,
}

pub Report is Json

// One machine's results.
pub data Column { bits_per_page: Size, pages_per_entry: Size, counts: Counts }

pub fn Report.of(setup: Setup, results: Results) -> Report {
  layout = setup.layout()
  Report {
    page_bytes: setup.page_size.bytes,
    frames: layout.frame_count(),
    layout,
    entries: setup.entries,
    ways: setup.ways,
    hashed: Column.of(layout.choice_count(), setup.pages_per_entry, results.hashed),
    conventional: Column.of(layout.frame_count(), 1, results.conventional),
  }
}

fn Column.of(choice_count: Size, pages_per_entry: Size, counts: Counts) -> Column {
  Column { bits_per_page: packing.width_for(choice_count), pages_per_entry, counts }
}

pub fn Report.text(self) -> Text { "{@settings_table()}\n{@results_table().trim_end()}" }

fn Report.settings_table(self) -> Text {
  Layout { buckets, main_frames, overflow_frames, candidates, seed } = @layout
  rows: List<List<Text>> = [
    ["Frames", "{@frames.with_commas()} of size {ByteSize { bytes: @page_bytes }}"],
    [
      "Buckets",
      "{buckets.with_commas()} x ({main_frames} main + {overflow_frames} overflow), seed {seed}",
    ],
    ["Choices", "{@layout.choice_count()} = {main_frames} + {candidates} x {overflow_frames}"],
    ["Buffer", "{@entries.with_noun("entry", "entries")}, {@ways}-way"],
    ["Accesses", @hashed.counts.accesses.with_commas()],
  ]

  unicode.format_table(rows, [])
}

fn Report.results_table(self) -> Text {
  overflow_frames = @layout.buckets * @layout.overflow_frames
  rows: List<List<Text>> = [
    ["", "hashed", "conventional"],
    @count_row("Bits per page", column => column.bits_per_page),
    @count_row("Pages per entry", column => column.pages_per_entry),
    @count_row("Bits per entry", column => column.bits_per_page * column.pages_per_entry),
    @count_row("Buffer reach in pages", column => @entries * column.pages_per_entry),
    @count_row("Buffer misses", column => column.counts.misses),
    @row("Miss rate", counts => percent(counts.misses, counts.accesses)),
    @count_row("Page faults", column => column.counts.faults),
    @count_row("Evictions", column => column.counts.evictions),
    @count_row("Pages freed", column => column.counts.freed),
    @row("First eviction at access", counts => (try counts.first_eviction).access.with_commas()),
    @row(
      "Full at first eviction",
      counts => percent((try counts.first_eviction).resident, @frames),
    ),
    @row("Full at the peak", counts => percent(counts.peak_resident, @frames)),
    @row("Full at the end", counts => percent(counts.resident(), @frames)),
    @row("Overflow at its peak", counts => percent(try counts.peak_overflow, overflow_frames)),
  ]

  unicode.format_table(rows, [:left, :right, :right])
}

fn Report.count_row(self, title: Str, count: fn(Column) -> Int) -> List<Text> {
  [title, count(@hashed).with_commas(), count(@conventional).with_commas()]
}

// A dash stands for a figure that doesn't exist in this run.
fn Report.row(self, title: Str, cell: fn(Counts) -> Text?) -> List<Text> {
  [title, cell(@hashed.counts) else "-", cell(@conventional.counts) else "-"]
}

// Rounds down, so that memory is never called 100% full while it has a free frame.
fn percent(part: Size, whole: Size) -> Text? {
  thousandths = try part.mul_div(100_000, whole, :floor)
  "{thousandths / 1000}.{(thousandths % 1000).zero_pad(3)}%"
}

expect percent(1, 2000) == "0.050%" and percent(7, 7) == "100.000%" and percent(0, 0) is none
expect percent(9_999_999, 10_000_000) == "99.999%"
