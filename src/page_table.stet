// The choice number of each page that's in memory.
//
// An entry covers an aligned run of virtual pages, and holds their choice numbers packed side by
// side. One that's wider than 64 bits takes several words. No frame number is stored.
import ./layout { Layout, Page }
import ./packing { Field, Width }
import ./rules { Access, Memory }
import ./shift { Shift }
import ./span { Span }
import ./sparse_array { SparseArray }

pub type PagesPerEntry = Int
  where 1 <= it <= 4096 and u64(it).is_power_of_two(), "must be a power of two, from 1 to 4096"

pub type PageTable {
  pub readonly width: Width,
  entry_shift: Shift,
  word_shift: Shift,
  words: SparseArray<u64>,
  page_counts: SparseArray<u16>,  // how many pages each entry maps, if entries are wide
}
  claim @word_shift <= 6 and @width << @word_shift <= 64

// A page's choice number, if it's in memory.
pub spec fn PageTable.choice_of(self, page: Page) -> Size? {
  @field(page).get(@words.value_of(page >> @word_shift))
}

// The page has this choice number, and every other has the one that it had.
pub spec fn PageTable.is_same_but_for(self, before: PageTable, page: Page, choice: Size?) -> Bool {
  @width == before.width and every other: Page {
    @choice_of(other) == if other == page { choice } else { before.choice_of(other) }
  }
}

// A page's address and choice number identify its exact frame, and every page in memory has one.
pub spec fn PageTable.is_table_of(self, plain: Memory) -> Bool {
  (every page: Page {
    if @frame_of(plain.layout, page) is some(frame) {
      plain.holds(frame, page)
    } else {
      @choice_of(page) is none
    }
  })
    and every frame, occupant in plain.pages {
      if occupant is some(page) { @frame_of(plain.layout, page) == frame }
    }
}

spec fn PageTable.frame_of(self, layout: Layout, page: Page) -> Size? {
  choice = try @choice_of(page)
  if choice < layout.choice_count() { layout.frame_of(page, choice) } else { none }
}

// It's quickest if the pages lie within runs that add up to about twice `frame_count`.
pub fn PageTable.new(
  choice_count: Size,
  pages_per_entry: PagesPerEntry,
  frame_count: Size,
) -> PageTable {
  claim every page: Page { result.choice_of(page) is none }
  claim choice_count < 1 << result.width

  width = packing.width_for(choice_count)
  word_shift = floor_log2(min(pages_per_entry, 64 / width))
  PageTable {
    width,
    entry_shift: floor_log2(pages_per_entry),
    word_shift,
    words: SparseArray((2 * frame_count) >> word_shift),
    page_counts: SparseArray(2 * frame_count / pages_per_entry),
  }
}

// The number of the entry that covers a page.
pub fn PageTable.entry_of(self, page: Page) -> u64 { page >> @entry_shift }

pub inline fn PageTable.prefetch(self, page: Page) {
  @words.prefetch(page >> @word_shift)
  if @has_wide_entries() { @page_counts.prefetch(@entry_of(page)) }
}

pub inline fn PageTable.get(self, page: Page) -> Size? {
  claim result == @choice_of(page)

  @field(page).get(@words.get(page >> @word_shift))
}

pub inline fn PageTable.set(edit self, page: Page, choice: Size) {
  claim @is_same_but_for(old self, page, choice)

  _ = @change(page, choice)
}

// Returns whether that leaves its entry blank.
pub inline fn PageTable.remove(edit self, page: Page) -> Bool {
  claim @is_same_but_for(old self, page, none)

  @change(page, none) == 0 and @is_blank(@entry_of(page))
}

// Returns the page's new word.
inline fn PageTable.change(edit self, page: Page, choice: Size?) -> u64 {
  claim @is_same_but_for(old self, page, choice)

  if @has_wide_entries() {
    added = Int(choice is not none) - Int(@get(page) is not none)
    add_pages(edit @page_counts, @entry_of(page), added)
  }

  field = @field(page)
  proof if (choice else 0) + 1 < 1 << @width { neighbors_are_apart(self, page, choice) }
  @words.update(page >> @word_shift, word => field.set(word, choice))
}

fn add_pages(edit page_counts: SparseArray<u16>, entry: u64, added: Int) {
  _ = page_counts.update(entry, count => u16(Int(count) + added))
}

// Reads each page's choice number plus one, or zero if it isn't in memory.
pub inline fn PageTable.get_codes(self, pages: [Page], edit codes: [u64]) {
  require codes.size == pages.size
  claim every at in 0..pages.size { codes[at] == (@choice_of(pages[at]) else -1) + 1 }

  @words.get_all(pages, @word_shift, edit codes)
  (positions, width) = ((u64(1) << @word_shift) - 1, u64(@width))
  for at, page in pages {
    proof packing.shifting_first_reads_the_same(codes[at], @field(page))
    codes[at] = (codes[at] >> Int(((page & positions) *% width) & 63)) & ((u64(1) << @width) - 1)
  }
}

// Lists the span's pages that are in memory.
pub fn PageTable.pages_in(edit self, span: Span) -> List<Page> {
  claim every page: Page {
    result.has(page) == (span.has(page) and @choice_of(page) is not none)
  }

  claim every page: Page { @choice_of(page) == (old self).choice_of(page) }

  var pages = List<Page>()
  words = Span { first: span.first >> @word_shift, last: span.last >> @word_shift }
  used = @words.keys_in(words)
  for done, word in used {
    invariant every page: Page {
      pages.has(page)
        == (span.has(page)
          and @choice_of(page) is not none
          and used[..done].has(page >> @word_shift))
    }

    spec earlier = pages
    proof word_has_a_run_of_pages(word, @word_shift)
    start = word << @word_shift
    first = max(span.first, start)
    for page in first..=min(span.last, start + ((u64(1) << @word_shift) - 1)) {
      invariant every other: Page {
        pages.has(other)
          == (earlier.has(other) or first <= other < page and @choice_of(other) is not none)
      }

      if @get(page) is not none { pages.push(page) }
    }
  }

  pages
}

// Whether none of an entry's pages is in memory.
fn PageTable.is_blank(self, entry: u64) -> Bool {
  if @has_wide_entries() { return @page_counts.get(entry) == 0 }
  words_per_entry = u64(1) << (@entry_shift - @word_shift)
  for offset in 0..words_per_entry {
    if @words.get(entry * words_per_entry + offset) != 0 { return false }
  }

  true
}

// Reading up to four words at an eviction is quicker than keeping a count.
inline fn PageTable.has_wide_entries(self) -> Bool { @entry_shift > @word_shift + 2 }

inline fn PageTable.field(self, page: Page) -> Field {
  claim result.width == @width and result.start == page % (1 << @word_shift) * @width

  position = page & ((u64(1) << @word_shift) - 1)
  Field { start: Int(position) * @width, width: @width }
}

fn floor_log2(n: Size) -> Shift { u64(n).bit_width() - 1 }

// A fault has to remove its victim from the table, and add its own page.
pub proof fn fault_is_mapped(before: PageTable, after: PageTable, plain: Memory, fault: Access) {
  require before.is_table_of(plain), fault.is_fault, plain.allows(fault)
  require after.choice_of(fault.page) == fault.choice
  require every page: Page {
    page == fault.page
      or after.choice_of(page)
        == if plain.holds(fault.frame, page) { none } else { before.choice_of(page) }
  }

  claim after.is_table_of(plain.after(fault))
}

proof fn neighbors_are_apart(table: PageTable, page: Page, choice: Size?) {
  require (choice else 0) + 1 < 1 << table.width

  spec word = table.words.value_of(page >> table.word_shift)
  claim every other: Page {
    if other != page and other >> table.word_shift == page >> table.word_shift {
      table.field(other).get(table.field(page).set(word, choice)) == table.field(other).get(word)
    }
  } by {
    prove other % (1 << table.word_shift) != page % (1 << table.word_shift)
    packing.neighbors_are_kept(word, table.field(page), choice, table.field(other))
  }
}

proof fn word_has_a_run_of_pages(word: u64, shift: Shift) {
  require shift <= 6
  claim every page: Page {
    (page >> shift == word) == (word << shift <= page < (word << shift) + (1 << shift))
  }
}
