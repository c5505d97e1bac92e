// A set-associative translation buffer, which replaces the least recently used entry of a set.
//
// It records only which entries are buffered. A buffered entry is updated whenever one of its pages
// comes or goes, so its contents are always those in the page table.
import ./layout { Page }
import ./page_table { Shift }
import ./paging { Paging }

// The limit is far above any processor's, and keeps a mistyped size from filling the host's memory.
pub type EntryCount = Int where 1 <= it <= 1 << 24

pub type Buffer {
  ways: EntryCount,
  entry_shift: Shift,
  entries: List<u64>,  // set after set, each with its most recently used entry first
  loads: List<Size>,   // how many of each set's ways are in use
}

pub fn Buffer.new(entries: EntryCount, ways: EntryCount, pages_per_entry: Size) -> Buffer {
  require entries % ways == 0

  Buffer {
    ways,
    entry_shift: u64(pages_per_entry).trailing_zeros(),
    entries: List.filled(entries, u64(0)),
    loads: List.filled(entries / ways, 0),
  }
}

// Runs accesses that have been through memory, and returns how many missed. Every fault does.
pub fn Buffer.replay(edit self, pages: [Page], paging: Paging) -> Size {
  var misses = 0, from = 0
  for blanked in paging.blanked {
    misses += @touch_all(pages[from..blanked.at], paging.is_fault[from..blanked.at])
    @invalidate(blanked.entry)
    from = blanked.at
  }

  misses + @touch_all(pages[from..], paging.is_fault[from..])
}

fn Buffer.touch_all(edit self, pages: [Page], is_fault: [Bool]) -> Size {
  var misses = 0
  for at, page in pages {
    misses += Int((not @touch(page >> @entry_shift)) | is_fault[at])
  }

  misses
}

// Makes the entry the most recent of its set, and returns whether it was already there.
fn Buffer.touch(edit self, entry: u64) -> Bool {
  set = @set_of(entry)
  edit ways = @entries.chunk(set, @ways)
  edit load = @loads[set]

  // One pass both searches the set, and moves the more recent entries back by a place.
  var displaced = entry
  for edit way in ways[..load] {
    swap(edit way, edit displaced)
    if displaced == entry { return true }
  }

  if load < ways.size {
    ways[load] = displaced
    load += 1
  }

  false
}

// Frees the entry's way, if it has one.
fn Buffer.invalidate(edit self, entry: u64) {
  set = @set_of(entry)
  edit used = @entries.chunk(set, @ways)[..@loads[set]]
  at = used.find(entry) else return
  used.copy_items(at + 1, at, used.size - at - 1)
  @loads[set] -= 1
}

fn Buffer.set_of(self, entry: u64) -> Int {
  sets = u64(@loads.size)

  // The mask saves a division in the usual case.
  Int(if sets.is_power_of_two() { entry & (sets - 1) } else { entry % sets })
}
