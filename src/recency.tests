import random

fn Recency.absences(edit self, keys: [u64]) -> List<Bool> {
  var was_absent = List.filled(keys.size, false)
  @touch_all(keys, 0, edit was_absent)
  was_absent
}

test "removing a key makes room, but brings no other back" {
  var recent = Recency<u32>.new(2, 0)
  expect recent.absences([1, 2, 3]) == [true, true, true]
  expect recent.remove(3) and not recent.remove(1)
  expect recent.size() == 1
  expect recent.absences([1, 2, 3]) == [true, false, true]
}

// Short runs use up 16-bit stamps quickly, and the long stride puts most keys in the hash table.
test "the recent keys agree with a plain list, as the clock keeps running out" (seed: u64) {
  var rng = random.new(seed)
  capacity = [1, 2, 63, 64, 65, 300][rng.below(6)]
  key_count = capacity + [0, 1, 20, 500, 20_000][rng.below(5)]
  stride = [u64(1), 1 << 20][rng.below(2)]
  var recent = Recency<u16>.new(capacity, 0), plain = List<u64>()
  for _ in 0..1500 {
    size = rng.below(if rng.below(200) == 0 { 2500 } else { 2 * min_step_size })
    keys = List.filled_by(size, _ => u64(rng.below(key_count)) * stride)
    for at, was_absent in recent.absences(keys) {
      place = plain.find(keys[at])
      expect was_absent == (place is none)
      if place is not none or plain.size == capacity { _ = plain.remove(place else 0) }
      plain.push(keys[at])
    }

    if rng.below(4) == 0 {
      removed = u64(rng.below(key_count)) * stride
      expect recent.remove(removed) == plain.has(removed)
      if plain.find(removed) is some(place) { _ = plain.remove(place) }
    }

    expect recent.size() == plain.size
  }
}

test "the host's memory doesn't grow with the trace" {
  var looping = Recency<u32>.new(10, 0), scanning = Recency<u32>.new(10, 0)
  for round in 0..5000 {
    _ = looping.absences([u64(round % 3)])
    _ = scanning.absences([u64(round) << 20])
  }

  expect looping.marks.size < 4200 and scanning.marks.size < 400
  expect scanning.stamps.spilled_count() < 1100
}
