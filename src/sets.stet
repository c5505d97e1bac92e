// Two or more sets of a buffer's entries. A full set replaces its least recently used entry.
import ./layout { Page }
import ./shift { Shift }

// Set after set, each with its most recently used entry first and its free ways last.
pub type Sets { count: Size, ways: Size, entries: List<u64> }

pub fn Sets.new(set_count: Size, ways: Size) -> Sets {
  require set_count >= 2

  var entries = List.filled(set_count * ways, u64(0))
  entries[..ways].fill(vacancy(0))
  Sets { count: set_count, ways, entries }
}

// What a free way holds, which is the number of an entry that belongs to another set.
fn vacancy(set: Size) -> u64 { u64(Int(set == 0)) }

// Uses the entry of each page in turn, and notes whether it had to be added.
pub fn Sets.touch_all(edit self, pages: [Page], shift: Shift, edit was_absent: [Bool]) {
  if u64(@entries.size).is_power_of_two() {
    if @ways == 4 {
      return touch_rows<4>(edit @entries, pages, shift, edit was_absent)
    }

    if @ways == 8 {
      return touch_rows<8>(edit @entries, pages, shift, edit was_absent)
    }

    if @ways == 16 {
      return touch_rows<16>(edit @entries, pages, shift, edit was_absent)
    }
  }

  for at, page in pages { was_absent[at] = not @touch(page >> shift) }
}

// The usual sizes of set fit in a vector or two, and need no branch.
simd fn touch_rows<ways>(
  edit entries: [u64],
  pages: [Page],
  shift: Shift,
  edit was_absent: [Bool],
) {
  require was_absent.size == pages.size, entries.size >= ways

  last_set = u64(entries.size / ways - 1)
  for at, page in pages {
    entry = page >> shift
    edit set = entries.chunk(Int(entry & last_set), ways)
    var row = [u64(0); ways], moved = [u64(0); ways], found: u32 = 0
    for way in 0..ways { row[way] = set[way] }
    for way in 0..ways {
      found |= if row[way] == entry { u32(1) << way } else { 0 }
    }

    for way in 0..ways { moved[way] = row[(way + ways - 1) % ways] }
    for way in 0..ways {
      moved[way] = if way == 0 { entry } else { moved[way] }
    }

    // The ways up to the entry's own move back by a place, or all of them if it missed.
    moving = found ^ (found -% 1)
    for way in 0..ways {
      set[way] = if (moving >> way) & 1 != 0 { moved[way] } else { row[way] }
    }

    was_absent[at] = found == 0
  }
}

// Makes the entry the most recent of its set, and returns whether it was already there.
fn Sets.touch(edit self, entry: u64) -> Bool {
  number = @set_of(entry)

  // One pass both searches the set, and moves the more recent entries back by a place.
  var displaced = entry
  for edit way in @entries.chunk(number, @ways) {
    swap(edit way, edit displaced)
    if displaced == entry { return true }
    if displaced == vacancy(number) { break }
  }

  false
}

// Frees the entry's way, if it has one.
pub fn Sets.remove(edit self, entry: u64) {
  number = @set_of(entry)
  edit set = @entries.chunk(number, @ways)
  var is_found = false
  for at in 0..set.size {
    if set[at] == vacancy(number) { return }
    is_found |= set[at] == entry
    if is_found { set[at] = set.get(at + 1) else vacancy(number) }
  }
}

fn Sets.set_of(self, entry: u64) -> Size {
  count = u64(@count)

  // The mask saves a division in the usual case.
  Int(if count.is_power_of_two() { entry & (count - 1) } else { entry % count })
}
