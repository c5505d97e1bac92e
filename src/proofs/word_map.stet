// Why a search finds every key, however the slots have been filled and emptied.
part of word_map

spec fn has_unique_keys<T: Addable>(slots: [Slot<T>]) -> Bool {
  every i in 0..slots.size {
    every j in 0..slots.size {
      if slots[i].word != 0 and slots[j].word != 0 and slots[i].key == slots[j].key { i == j }
    }
  }
}

// No empty slot lies between a key's home and its slot.
spec fn are_reachable<T: Addable>(slots: [Slot<T>]) -> Bool {
  slots.size <= 1 << 48 and every at in 0..slots.size {
    every i in 0..slots.size {
      if slots[at].word != 0 and is_between(home(slots[at].key, slots.size), i, at) {
        slots[i].word != 0
      }
    }
  }
}

// Whether `at` is in `from..to`, going round the ring.
spec fn is_between(from: Int, at: Int, to: Int) -> Bool {
  if from <= to { from <= at < to } else { from <= at or at < to }
}

spec fn is_place_for<T: Addable>(slots: [Slot<T>], key: u64, at: Int) -> Bool {
  0 <= at < slots.size <= 1 << 48
    and (slots[at].key == key or slots[at].word == 0)
    and every i in 0..slots.size {
      if is_between(home(key, slots.size), i, at) { slots[i].word != 0 and slots[i].key != key }
    }
}

proof fn search_is_complete<T: Addable>(slots: [Slot<T>], key: u64, at: Int) {
  require has_unique_keys(slots), are_reachable(slots), is_place_for(slots, key, at)
  claim slots[at].word == word_in(slots, key)
  claim every i in 0..slots.size {
    if slots[i].word != 0 and slots[i].key == key { i == at }
  }
}

proof fn storing_keeps_the_rest<T: Addable>(slots: [Slot<T>], at: Int, slot: Slot<T>) {
  require has_unique_keys(slots),
    are_reachable(slots),
    is_place_for(slots, slot.key, at),
    slot.word != 0

  spec after = slots.with_item_at(at, slot)
  claim has_unique_keys(after) and are_reachable(after)
  claim every key: u64 {
    word_in(after, key) == if key == slot.key { slot.word } else { word_in(slots, key) }
  }

  search_is_complete(slots, slot.key, at)
}

proof fn one_more_slot<T: Addable>(slots: [Slot<T>], done: Int) {
  require has_unique_keys(slots), 0 <= done < slots.size
  claim every key: u64 {
    word_in(slots[..done + 1], key)
      == if slots[done].word != 0 and key == slots[done].key {
        slots[done].word
      } else {
        word_in(slots[..done], key)
      }
  }
}

spec fn have_same_keys<T: Addable>(a: [Slot<T>], b: [Slot<T>]) -> Bool {
  a.size == b.size and every i in 0..a.size {
    a[i].key == b[i].key and (a[i].word == 0) == (b[i].word == 0)
  }
}

proof fn only_keys_matter<T: Addable>(before: [Slot<T>], after: [Slot<T>]) {
  require has_unique_keys(before), are_reachable(before), have_same_keys(after, before)
  claim has_unique_keys(after) and are_reachable(after)
  claim every key: u64 { (word_in(after, key) == 0) == (word_in(before, key) == 0) }
}

spec fn emptied<T: Addable>(slots: [Slot<T>], gap: Int) -> [Slot<T>] {
  require 0 <= gap < slots.size

  slots.with_item_at(gap, Slot<T> {})
}

proof fn emptying_removes_one_key<T: Addable>(slots: [Slot<T>], gap: Int) {
  require has_unique_keys(slots), 0 <= gap < slots.size, slots[gap].word != 0
  claim has_unique_keys(emptied(slots, gap))
  claim every key: u64 {
    word_in(emptied(slots, gap), key) == if key == slots[gap].key { 0 } else { word_in(slots, key) }
  }
}

// The gap still holds a stale slot, and none of the keys that follow it, up to `at`, needs it.
spec fn is_closing<T: Addable>(slots: [Slot<T>], gap: Int, at: Int) -> Bool {
  require 0 <= gap < slots.size

  are_reachable(slots) and slots[gap].word != 0 and every i in 0..slots.size {
    if is_between(gap, i, at) {
      slots[i].word != 0 and not is_between(home(slots[i].key, slots.size), gap, i)
    }
  }
}

proof fn moving_keeps_words<T: Addable>(slots: [Slot<T>], gap: Int, at: Int) {
  require 0 <= gap < slots.size, 0 <= at < slots.size, has_unique_keys(emptied(slots, gap))

  spec after = emptied(slots.with_item_at(gap, slots[at]), at)
  claim has_unique_keys(after)
  claim every key: u64 { word_in(after, key) == word_in(emptied(slots, gap), key) }

  prove every i in 0..slots.size {
    after[i] == emptied(slots, gap)[if i == gap { at } else if i == at { gap } else { i }]
  }
}

proof fn moving_keeps_closing<T: Addable>(slots: [Slot<T>], gap: Int, at: Int) {
  require 0 <= gap < slots.size,
    0 <= at < slots.size,
    is_closing(slots, gap, at),
    slots[at].word != 0
  require gap == at or is_between(home(slots[at].key, slots.size), gap, at)
  claim is_closing(
    slots.with_item_at(gap, slots[at]),
    at,
    if at + 1 == slots.size { 0 } else { at + 1 },
  )
}

proof fn closed_gap_hides_nothing<T: Addable>(slots: [Slot<T>], gap: Int, at: Int) {
  require 0 <= gap < slots.size,
    0 <= at < slots.size,
    is_closing(slots, gap, at),
    slots[at].word == 0
  claim are_reachable(emptied(slots, gap))
}
