// Sets of a buffer's entries that have too many ways to search, so that each needs a hash table.
import lru { Lru }
import ./layout { Page }
import ./shift { Shift }

pub type WideSets { sets: List<Lru<u64, ()>> }

pub fn WideSets.new(set_count: Size, ways: Size) -> WideSets {
  WideSets {
    sets: List.filled_by(set_count, _ => Lru<u64, ()>.new(max_entries: ways, max_weight: 0)),
  }
}

// Uses the entry of each page in turn, and notes whether it had to be added.
pub fn WideSets.touch_all(edit self, pages: [Page], shift: Shift, edit was_absent: [Bool]) {
  for at, page in pages {
    entry = page >> shift
    edit set = @sets[@set_of(entry)]
    was_absent[at] = set.find_index(entry) is none
    if was_absent[at] { _ = set.put(entry, (), weight: 0) }
  }
}

// Frees the entry's way, if it has one.
pub fn WideSets.remove(edit self, entry: u64) { @sets[@set_of(entry)].remove(entry) }

fn WideSets.set_of(self, entry: u64) -> Size { Int(entry % u64(@sets.size)) }
