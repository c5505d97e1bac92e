import random

// Returns an h for each hit, and a dot for each miss.
fn Buffer.hits(edit self, entries: [u64]) -> Text {
  var marks = ""
  for entry in entries {
    marks.add(if @touch_all([entry], [false]) == 0 { "h" } else { "." })
  }

  marks
}

test "a full set replaces its least recently used entry" {
  var buffer = Buffer(2, 2, 1, 64)
  expect buffer.hits([0, 1, 0, 2, 0, 1]) == "..h.h."
}

test "entries compete only within their set" {
  sets = each(3, 4)
  var buffer = Buffer(sets, 1, 1, 64)
  expect buffer.hits([0, 1, 2, u64(sets), 1, 2, 0]) == "....hh."
}

test "invalidating an entry frees its way, and keeps the others in order" {
  var buffer = Buffer(3, 3, 1, 64)
  expect buffer.hits([1, 2, 3]) == "..."
  buffer.invalidate(3)
  buffer.invalidate(9)
  expect buffer.hits([3, 4, 2, 1]) == "..h."
}

test "a free way matches no entry" {
  (sets, ways) = (each(1, 2, 3), each(1, 4, 8, 16))
  entry = each(u64(0), 1, u64.max_value())
  var buffer = Buffer(sets * ways, ways, 1, 64)
  expect buffer.hits([entry, entry]) == ".h"
  buffer.invalidate(entry)
  expect buffer.hits([entry, entry]) == ".h"
}

test "sets agree with plain lists, on either side of the widest that's searched" (seed: u64) {
  (set_count, ways) = (each(2, 3), each(max_searched_ways, max_searched_ways + 1))
  var rng = random.new(seed), buffer = Buffer(set_count * ways, ways, 1, 64)
  var plain = List.filled(set_count, List<u64>())
  for _ in 0..2000 {
    entry = u64(rng.below(2 * set_count * ways)) -% 3
    edit set = plain[entry % u64(set_count)]
    mark = if set.has(entry) { "h" } else { "." }
    set.retain(other => other != entry)
    if rng.below(8) == 0 {
      buffer.invalidate(entry)
      continue
    }

    expect buffer.hits([entry]) == mark
    set.push(entry)
    if set.size > ways { _ = set.remove(0) }
  }
}
