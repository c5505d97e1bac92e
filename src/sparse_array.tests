import random

test "the first run of keys to use a leaf keeps it, and a rival is hashed" {
  var array = SparseArray<u32>.new(0)
  rival = u64(array.cells.size) + 5
  expect array.replace(5, 1) == 0 and array.replace(rival, 2) == 0
  expect array.is_dense(6) and not array.is_dense(rival)
  expect array.get(5) == 1 and array.get(rival) == 2 and array.get(rival + 1) == 0
}

test "it agrees with a plain map" (seed: u64) {
  var rng = random.new(seed), array = SparseArray<u32>.new(0), plain = Map<u64, u32>()
  for _ in 0..500 {
    // These lie on both sides of the ends of leaves, of the list and of the keys.
    key = u64(rng.below(3) * min_cells + rng.below(2) * leaf_size + rng.below(8)) -% 4
    value = u32(rng.below(3))
    expect array.get(key) == (plain.get(key) else 0)
    expect array.replace(key, value) == (plain.get(key) else 0)
    plain[key] = value
  }
}
