// A word for every 64-bit key, all of which start as zero.
//
// It's a hash table with linear probing, which stores only the words that aren't zero. Unlike the
// standard Map, it finds a word in one cache line, and can be asked to fetch that line early.
import splitmix

// A slot is empty if its word is zero.
data Slot<T: Addable> { key: u64 = 0, word: T = 0 }

// The number of slots is a power of two, and at most half are used.
pub type WordMap<T: Addable> { slots: List<Slot<T>>, pub readonly used: Size }

pub fn WordMap.new<T: Addable>() -> WordMap<T> {
  WordMap { slots: List.filled(4, Slot<T> {}), used: 0 }
}

pub fn WordMap.prefetch(self, key: u64) { @slots.prefetch(@home(key)) }

pub fn WordMap.get(self, key: u64) -> T { @slots[@position(key)].word }

// Returns the key's old word.
pub fn WordMap.replace(edit self, key: u64, word: T) -> T {
  at = @position(key)
  before = @slots[at].word
  if word == 0 {
    if before != 0 { @remove_at(at) }
    return before
  }

  @slots[at] = Slot { key, word }
  if before == 0 { @used += 1 }
  if @used > @slots.size / 2 { @grow() }
  before
}

// Sets the words that fail the test to zero.
pub fn WordMap.retain(edit self, keep: fn(T) -> Bool) {
  for at in 0..@slots.size {
    while @slots[at].word != 0 and not keep(@slots[at].word) { @remove_at(at) }
  }
}

// Changes each word that isn't zero, to another that isn't.
pub fn WordMap.update_all(edit self, change: fn(T) -> T) {
  for edit slot in @slots {
    if slot.word != 0 { slot.word = change(slot.word) }
  }
}

// Multiplying by the golden ratio spreads neighboring keys with almost no collisions. By itself it
// would pile up keys at certain long strides, so each distant region gets a random offset.
fn WordMap.home(self, key: u64) -> Int {
  hash = key *% splitmix.increment +% splitmix.mix(key >> 20)
  Int(hash.mul_high(u64(@slots.size)))
}

// Positions go round in a ring.
fn WordMap.wrapped(self, at: Int) -> Int { at & (@slots.size - 1) }

// Finds the key's slot, or else the empty one where it would go.
fn WordMap.position(self, key: u64) -> Int {
  var at = @home(key)
  while @slots[at].key != key and @slots[at].word != 0 { at = @wrapped(at + 1) }
  at
}

// Moves later slots back into the gap, so that no search stops short of its key.
fn WordMap.remove_at(edit self, removed: Int) {
  var gap = removed, at = @wrapped(removed + 1)
  while @slots[at].word != 0 {
    if @wrapped(at - @home(@slots[at].key)) >= @wrapped(at - gap) {
      @slots[gap] = @slots[at]
      gap = at
    }

    at = @wrapped(at + 1)
  }

  @slots[gap] = Slot {}
  @used -= 1
}

fn WordMap.grow(edit self) {
  larger = List.filled(2 * @slots.size, Slot<T> {})
  smaller = replace(edit @slots, larger)
  for slot in smaller {
    if slot.word != 0 { @slots[@position(slot.key)] = slot }
  }
}
