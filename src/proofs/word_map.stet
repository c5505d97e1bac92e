// Why a search finds every key, however the slots have been filled and emptied.
part of word_map

spec fn has_unique_keys<T: Addable>(slots: [Slot<T>]) -> Bool {
  every i in 0..slots.size {
    every j in 0..slots.size {
      if slots[i].word != 0 and slots[j].word != 0 and slots[i].key == slots[j].key { i == j }
    }
  }
}

// No empty slot lies between a key's home and its slot.
spec fn are_reachable<T: Addable>(slots: [Slot<T>]) -> Bool {
  slots.size <= 1 << 48 and every at in 0..slots.size {
    every i in 0..slots.size {
      if slots[at].word != 0 and is_between(home(slots[at].key, slots.size), i, at) {
        slots[i].word != 0
      }
    }
  }
}

// Whether `at` is in `from..to`, going round the ring.
spec fn is_between(from: Int, at: Int, to: Int) -> Bool {
  if from <= to { from <= at < to } else { from <= at or at < to }
}

spec fn is_place_for<T: Addable>(slots: [Slot<T>], key: u64, at: Int) -> Bool {
  0 <= at < slots.size <= 1 << 48
    and (slots[at].key == key or slots[at].word == 0)
    and every i in 0..slots.size {
      if is_between(home(key, slots.size), i, at) { slots[i].word != 0 and slots[i].key != key }
    }
}

spec fn emptied<T: Addable>(slots: [Slot<T>], gap: Int) -> [Slot<T>] {
  require 0 <= gap < slots.size

  slots.with_item_at(gap, Slot<T> {})
}

proof fn emptying_removes_one_key<T: Addable>(slots: [Slot<T>], gap: Int) {
  require has_unique_keys(slots), 0 <= gap < slots.size, slots[gap].word != 0
  claim has_unique_keys(emptied(slots, gap))
  claim every key: u64 {
    word_in(emptied(slots, gap), key) == if key == slots[gap].key { 0 } else { word_in(slots, key) }
  }
}

// The gap still holds a stale slot, and none of the keys that follow it, up to `at`, needs it.
spec fn is_closing<T: Addable>(slots: [Slot<T>], gap: Int, at: Int) -> Bool {
  require 0 <= gap < slots.size

  are_reachable(slots) and slots[gap].word != 0 and every i in 0..slots.size {
    if is_between(gap, i, at) {
      slots[i].word != 0 and not is_between(home(slots[i].key, slots.size), gap, i)
    }
  }
}

proof fn moving_keeps_words<T: Addable>(slots: [Slot<T>], gap: Int, at: Int) {
  require 0 <= gap < slots.size, 0 <= at < slots.size, has_unique_keys(emptied(slots, gap))

  spec after = emptied(slots.with_item_at(gap, slots[at]), at)
  claim has_unique_keys(after)
  claim every key: u64 { word_in(after, key) == word_in(emptied(slots, gap), key) }
}

proof fn moving_keeps_closing<T: Addable>(slots: [Slot<T>], gap: Int, at: Int) {
  require 0 <= gap < slots.size,
    0 <= at < slots.size,
    is_closing(slots, gap, at),
    slots[at].word != 0
  require gap == at or is_between(home(slots[at].key, slots.size), gap, at)
  claim is_closing(
    slots.with_item_at(gap, slots[at]),
    at,
    if at + 1 == slots.size { 0 } else { at + 1 },
  )
}
