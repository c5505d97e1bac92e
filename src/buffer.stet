// A set-associative translation buffer, which replaces the least recently used entry of a set.
//
// It records only which entries are buffered. A buffered entry is updated whenever one of its pages
// comes or goes, so its contents are always those in the page table.
import ./layout { Page }
import ./paging { Paging }
import ./recency { Recency }
import ./sets { Sets }
import ./shift { Shift }
import ./wide_sets { WideSets }

// The limit is far above any processor's, and keeps a mistyped size from filling the host's memory.
pub type EntryCount = Int where 1 <= it <= 1 << 24

pub type Buffer {
  entry_shift: Shift,
  entries: Entries,
  was_absent: List<Bool> = [],  // scratch space
}

// Searching a set that's wider than this takes longer than hashing.
const max_searched_ways = 64

// A buffer with only one set holds just the most recently used entries. A Recency tracks those with
// no search, however few or many they are.
type Entries = in_sets(Sets) | in_wide_sets(WideSets) | fully_associative(Recency<u32>)

pub fn Buffer.new(
  entries: EntryCount,
  ways: EntryCount,
  pages_per_entry: Size,
  frame_count: Size,
) -> Buffer {
  require entries % ways == 0

  Buffer {
    entry_shift: u64(pages_per_entry).trailing_zeros(),
    entries: if ways == entries {
      :fully_associative(Recency(entries, 2 * frame_count / pages_per_entry))
    } else if ways <= max_searched_ways {
      :in_sets(Sets(entries / ways, ways))
    } else {
      :in_wide_sets(WideSets(entries / ways, ways))
    },
  }
}

// Runs accesses that have been through memory, and returns how many missed. Every fault does.
pub fn Buffer.replay(edit self, pages: [Page], paging: Paging) -> Size {
  var misses = 0, from = 0
  for blanked in paging.blanked {
    misses += @touch_all(pages[from..blanked.at], paging.is_fault[from..blanked.at])
    @invalidate(blanked.entry)
    from = blanked.at
  }

  misses + @touch_all(pages[from..], paging.is_fault[from..])
}

fn Buffer.touch_all(edit self, pages: [Page], is_fault: [Bool]) -> Size {
  @was_absent.grow_to(pages.size, false)
  edit was_absent = @was_absent[..pages.size]
  match edit @entries {
    :in_sets(sets) => sets.touch_all(pages, @entry_shift, edit was_absent)
    :in_wide_sets(sets) => sets.touch_all(pages, @entry_shift, edit was_absent)
    :fully_associative(recent) => recent.touch_all(pages, @entry_shift, edit was_absent)
  }

  count_either(was_absent, is_fault)
}

// Frees the entry's way, if it has one.
fn Buffer.invalidate(edit self, entry: u64) {
  match edit @entries {
    :in_sets(sets) => sets.remove(entry)
    :in_wide_sets(sets) => sets.remove(entry)
    :fully_associative(recent) => _ = recent.remove(entry)
  }
}

simd fn count_either(first: [Bool], second: [Bool]) -> Size {
  require first.size == second.size

  var count = 0
  for at in 0..first.size { count += Int(first[at] | second[at]) }
  count
}
