import random

test "the first run of keys to use a leaf keeps it, and a rival is hashed" {
  var array = SparseArray<u32>.new(0)
  rival = u64(array.cells.size) + 5
  expect array.replace(5, 1) == 0 and array.replace(rival, 2) == 0
  expect array.is_dense(6) and not array.is_dense(rival)
  expect array.get(5) == 1 and array.get(rival) == 2 and array.get(rival + 1) == 0
}

test "a sparse array agrees with a plain map" (seed: u64) {
  var rng = random.new(seed), array = SparseArray<u32>.new(0), plain = Map<u64, u32>()
  for _ in 0..500 {
    // These lie on both sides of the ends of leaves, of the list and of the keys.
    key = u64(rng.below(3) * min_cells + rng.below(2) * leaf_size + rng.below(8)) -% 4
    value = u32(rng.below(3))
    expect array.get(key) == (plain.get(key) else 0)
    expect array.replace(key, value) == (plain.get(key) else 0)
    plain[key] = value
  }
}

test "stretches join up, in whatever order their leaves are claimed" (seed: u64) {
  var rng = random.new(seed), array = SparseArray<u32>.new(0)
  first = u64(0) -% u64(rng.below(20) * leaf_size)
  var leaves = List.filled_by(16, leaf => u64(leaf))
  rng.shuffle(edit leaves)
  for leaf in leaves { _ = array.replace(first +% leaf * leaf_size +% 7, 1) }
  expect array.stretch_start == first and array.stretch_size == min_cells
}

test "many keys at once act as they do one by one" (seed: u64) {
  var rng = random.new(seed), array = SparseArray<u32>.new(0), plain = Map<u64, u32>()
  for _ in 0..20 {
    span = [10, 3 * leaf_size, 2 * min_cells + 5][rng.below(3)]
    keys = List.filled_by(rng.below(200), _ => u64(rng.below(span)))
    count = rng.below(keys.size + 1)
    written = List.filled_by(count, _ => u32(rng.below(4)))
    var values = copy written
    array.exchange_all(keys, 1, edit values)
    for at in 0..count {
      expect values[at] == (plain.get(keys[at] / 2) else 0)
      plain[keys[at] / 2] = written[at]
    }

    array.get_all(keys[..count], 1, edit values)
    expect values == keys[..count].map(key => plain.get(key / 2) else 0)
  }
}

test "a span of any width has the keys that it has in a plain map" (seed: u64) {
  var rng = random.new(seed), array = SparseArray<u32>.new(0), plain = Map<u64, u32>()
  keys = List.filled_by(60, _ => {
    u64(rng.below(3) * min_cells + rng.below(3) * leaf_size + rng.below(8)) -% 4
  })

  for key in keys {
    value = u32(rng.below(3))
    _ = array.replace(key, value)
    plain[key] = value

    other =
      [key, key +% 5, key +% 200, keys[rng.below(keys.size)], 0, u64.max_value()][rng.below(6)]
    (first, last) = (min(key, other), max(key, other))
    expected = plain.keys().filter(known => first <= known <= last and plain.get(known) != 0)
    expect array.keys_in(Span { first, last }).sorted() == expected.sorted()
  }
}

test "however keys are written, a search finds them, and later ones pass over their rows" (
  seed: u64,
) {
  var rng = random.new(seed), array = SparseArray<u32>.new(0)
  all = Span { first: 0, last: u64.max_value() }
  for _ in 0..10 {
    keys = List.filled_by(rng.below(200), _ => u64(rng.below(4 * leaf_size)) -% leaf_size)
    var ones = List.filled(keys.size, u32(1))
    match rng.below(3) {
      0 => array.exchange_all(keys, 0, edit ones)
      1 => for key in keys { _ = array.replace(key, 1) }
      else => for key in keys { _ = array.update(key, value => value + 1) }
    }

    expect array.keys_in(all).sorted() == Set.of(keys).keys().sorted()
    for key in keys { _ = array.replace(key, 0) }
    expect array.keys_in(all) == [] and array.rows.runs.size() == 0
  }
}
