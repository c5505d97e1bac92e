// A word for every 64-bit key, all of which start as zero.
//
// It's a hash table with linear probing, which stores only the words that aren't zero. Unlike the
// standard Map, it finds a word in one cache line, and can be asked to fetch that line early.
import splitmix

part proofs/word_map

// A slot is empty if its word is zero.
data Slot<T: Addable> { key: u64 = 0, word: T = 0 }

// At most half of the slots are used.
pub type WordMap<T: Addable> { slots: List<Slot<T>>, pub readonly used: Size }
  claim u64(@slots.size).is_power_of_two()
  claim has_unique_keys(@slots) and are_reachable(@slots)

// A key's word, wherever in the table it is.
pub spec fn WordMap.word_of(self, key: u64) -> T { word_in(@slots, key) }

spec fn word_in<T: Addable>(slots: [Slot<T>], key: u64) -> T {
  at = slots.find_where(slot => slot.key == key and slot.word != 0) else return 0
  slots[at].word
}

pub fn WordMap.new<T: Addable>() -> WordMap<T> {
  claim every key: u64 { result.word_of(key) == 0 }

  WordMap { slots: List.filled(4, Slot<T> {}), used: 0 }
}

pub fn WordMap.prefetch(self, key: u64) { @slots.prefetch(home(key, @slots.size)) }

pub fn WordMap.get(self, key: u64) -> T {
  claim result == @word_of(key)

  @slots[@position(key)].word
}

// Returns the key's old word.
pub fn WordMap.replace(edit self, key: u64, word: T) -> T {
  claim result == (old self).word_of(key)
  claim every other: u64 {
    @word_of(other) == if other == key { word } else { (old self).word_of(other) }
  }

  at = @position(key)
  before = @slots[at].word
  if word == 0 {
    if before != 0 { @remove_at(at) }
    return before
  }

  @slots[at] = Slot { key, word }
  if before == 0 { @used += 1 }
  if @used > @slots.size / 2 { @grow() }
  before
}

pub fn WordMap.slot_count(self) -> Size { @slots.size }

// Lists the keys whose words aren't zero.
pub fn WordMap.keys(self) -> List<u64> {
  claim every key: u64 { @word_of(key) == 0 or result.has(key) }

  var keys = List<u64>()
  for slot in @slots {
    if slot.word != 0 { keys.push(slot.key) }
  }

  keys
}

// Sets the words that fail the test to zero.
pub fn WordMap.retain(edit self, keep: fn(T) -> Bool) {
  claim every key: u64 {
    @word_of(key) == (old self).word_of(key) or @word_of(key) == 0
  }

  for at in 0..@slots.size {
    invariant every key: u64 {
      @word_of(key) == (old self).word_of(key) or @word_of(key) == 0
    }

    while @slots[at].word != 0 and not keep(@slots[at].word) { @remove_at(at) }
  }
}

// Changes each word that isn't zero, to another that isn't.
pub fn WordMap.update_all(edit self, change: fn(T) -> T) {
  claim every key: u64 { (@word_of(key) == 0) == ((old self).word_of(key) == 0) }

  for at in 0..@slots.size {
    if @slots[at].word == 0 { continue }
    word = change(@slots[at].word)
    if word == 0 { panic("an emptied slot would hide the keys after it") }
    @slots[at].word = word
  }
}

// Multiplying by the golden ratio spreads neighboring keys with almost no collisions. By itself it
// would pile up keys at certain long strides, so each distant region gets a random offset.
fn home(key: u64, slot_count: Size) -> Int {
  claim 0 <= result < max(slot_count, 1)

  hash = key *% splitmix.increment +% splitmix.mix(key >> 20)
  Int(hash.mul_high(u64(slot_count)))
}

// Positions go round in a ring.
fn wrapped(at: Int, slot_count: Size) -> Int {
  proved require u64(slot_count).is_power_of_two() and -slot_count <= at <= slot_count
  claim result == if at < 0 { at + slot_count } else if at == slot_count { 0 } else { at }

  at & (slot_count - 1)
}

// Finds the key's slot, or else the empty one where it would go.
fn WordMap.position(self, key: u64) -> Int {
  claim is_place_for(@slots, key, result) and @slots[result].word == @word_of(key)

  var at = home(key, @slots.size)
  while @slots[at].key != key and @slots[at].word != 0 {
    invariant 0 <= at < @slots.size

    at = wrapped(at + 1, @slots.size)
  }

  at
}

// Moves later slots back into the gap, so that no search stops short of its key.
fn WordMap.remove_at(edit self, removed: Int) {
  proved require 0 <= removed < @slots.size and @slots[removed].word != 0
  claim @slots.size == old @slots.size
  claim every key: u64 {
    @word_of(key) == if key == (old @slots)[removed].key { 0 } else { (old self).word_of(key) }
  }

  size = @slots.size
  var gap = removed, at = wrapped(removed + 1, size)
  proof emptying_removes_one_key(@slots, removed)
  while @slots[at].word != 0 {
    invariant is_closing(@slots, gap, at)
    invariant has_unique_keys(emptied(@slots, gap))
    invariant every key: u64 {
      word_in(emptied(@slots, gap), key) == word_in(emptied(old @slots, removed), key)
    }

    if wrapped(at - home(@slots[at].key, size), size) >= wrapped(at - gap, size) {
      proof moving_keeps_words(@slots, gap, at)
      proof moving_keeps_closing(@slots, gap, at)
      @slots[gap] = @slots[at]
      gap = at
    }

    at = wrapped(at + 1, size)
  }

  @slots[gap] = Slot {}
  @used -= 1
}

fn WordMap.grow(edit self) {
  claim every key: u64 { @word_of(key) == (old self).word_of(key) }

  larger = List.filled(2 * @slots.size, Slot<T> {})
  smaller = replace(edit @slots, larger)
  for done, slot in smaller {
    invariant every key: u64 { word_in(@slots, key) == word_in(smaller[..done], key) }

    if slot.word == 0 { continue }
    at = @position(slot.key)
    @slots[at] = slot
  }
}
