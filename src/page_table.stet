// The choice number of each page that's in memory.
//
// An entry covers an aligned run of virtual pages, and holds their choice numbers packed side by
// side. One that's wider than 64 bits takes several words. No frame number is stored.
import ./layout { Page }
import ./packing { Field, Width }
import ./sparse_array { SparseArray }

pub type PagesPerEntry = Int
  where 1 <= it <= 4096 and u64(it).is_power_of_two(), "must be a power of two, from 1 to 4096"

// The logarithm of a number of pages.
pub type Shift = Int where 0 <= it < 64

pub type PageTable {
  pub readonly width: Width,
  entry_shift: Shift,
  word_shift: Shift,
  words: SparseArray<u64>,
}

// It's quickest if the pages lie within runs that add up to about twice `frame_count`.
pub fn PageTable.new(
  choice_count: Size,
  pages_per_entry: PagesPerEntry,
  frame_count: Size,
) -> PageTable {
  width = packing.width_for(choice_count)
  word_shift = floor_log2(min(pages_per_entry, 64 / width))
  PageTable {
    width,
    entry_shift: floor_log2(pages_per_entry),
    word_shift,
    words: SparseArray((2 * frame_count) >> word_shift),
  }
}

// The number of the entry that covers a page.
pub fn PageTable.entry_of(self, page: Page) -> u64 { page >> @entry_shift }

pub inline fn PageTable.prefetch(self, page: Page) { @words.prefetch(page >> @word_shift) }

pub inline fn PageTable.get(self, page: Page) -> Size? {
  @field(page).get(@words.get(page >> @word_shift))
}

pub inline fn PageTable.set(edit self, page: Page, choice: Size) { _ = @change(page, choice) }

// Returns whether that leaves its entry blank.
pub inline fn PageTable.remove(edit self, page: Page) -> Bool {
  @change(page, none) == 0 and @is_blank(@entry_of(page))
}

// Returns the page's new word.
inline fn PageTable.change(edit self, page: Page, choice: Size?) -> u64 {
  field = @field(page)
  @words.update(page >> @word_shift, word => field.set(word, choice))
}

// Reads each page's choice number plus one, or zero if it isn't in memory.
pub inline fn PageTable.get_codes(self, pages: [Page], edit codes: [u64]) {
  require codes.size == pages.size

  @words.get_all(pages, @word_shift, edit codes)
  (positions, width) = ((u64(1) << @word_shift) - 1, u64(@width))
  for at, page in pages {
    codes[at] = (codes[at] >> Int(((page & positions) *% width) & 63)) & ((u64(1) << @width) - 1)
  }
}

// Whether none of an entry's pages is in memory.
fn PageTable.is_blank(self, entry: u64) -> Bool {
  words_per_entry = u64(1) << (@entry_shift - @word_shift)
  for offset in 0..words_per_entry {
    if @words.get(entry * words_per_entry + offset) != 0 { return false }
  }

  true
}

fn PageTable.field(self, page: Page) -> Field {
  position = page & ((u64(1) << @word_shift) - 1)
  Field { start: Int(position) * @width, width: @width }
}

fn floor_log2(n: Size) -> Shift { u64(n).bit_width() - 1 }
