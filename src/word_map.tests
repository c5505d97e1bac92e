import random

test "the lowest and highest keys are ordinary" {
  var words = WordMap<u64>.new()
  expect words.get(0) == 0
  _ = words.replace(0, 5)
  _ = words.replace(u64.max_value(), 6)
  expect words.get(0) == 5 and words.get(u64.max_value()) == 6
}

// A third of the writes are zeros, so slots are often removed from the middle of a run.
test "a word map agrees with a plain array, and stores no zeros" (seed: u64, last_key: u8) {
  var rng = random.new(seed)
  var words = WordMap<u64>.new()
  var plain = List.filled(Int(last_key) + 1, u64(0))
  for _ in 0..1000 {
    (key, word) = (rng.below(plain.size), u64(rng.below(3)))
    expect words.get(u64(key)) == plain[key]
    expect words.replace(u64(key), word) == plain[key]
    plain[key] = word
  }

  for key, word in plain { expect words.get(u64(key)) == word }
  expect words.used == plain.count(word => word != 0)

  words.retain(word => word == 2)
  for key, word in plain { expect words.get(u64(key)) == (word & 2) }
  expect words.used == plain.count(word => word == 2)
}
