const one_bucket = Layout { buckets: 1, main_frames: 2, overflow_frames: 1, candidates: 1 }

test "a page goes to its main bucket, then to overflow, and then evicts the least recent" {
  var memory = Iceberg<u32>.new(one_bucket)
  expect memory.admit(10, 1) == Admission { choice: 0, evicted: none }
  expect memory.admit(11, 2) == Admission { choice: 1, evicted: none }
  expect memory.admit(12, 3) == Admission { choice: 2, evicted: none }
  memory.touch(0, 4)
  expect memory.admit(13, 5) == Admission { choice: 1, evicted: 11 }
  expect memory.admit(14, 6) == Admission { choice: 2, evicted: 12 }
  expect memory.admit(15, 7) == Admission { choice: 0, evicted: 10 }
}

test "page 0 occupies a frame like any other, even with no overflow" {
  var memory = Iceberg<u32>.new(Layout { ..one_bucket, main_frames: 1, overflow_frames: 0 })
  expect memory.admit(0, 1).evicted is none
  expect memory.admit(1, 2).evicted == 0
}

test "overflow goes to the emptiest candidate, and to the first of a tie" {
  layout = Layout { buckets: 50, main_frames: 1, overflow_frames: 2, candidates: 3 }
  starts = [0, 1, 2].map(candidate => layout.candidate_start(7, candidate))
  expect Set.of(starts).size == 3

  (loads, choice) =
    each(([0, 0, 0], 1), ([1, 0, 0], 3), ([1, 1, 0], 5), ([2, 1, 1], 4), ([2, 2, 1], 6))
  var memory = Iceberg<u32>.new(layout)
  memory.touch(layout.main_start(7), 1)
  for candidate, start in starts { memory.last_used[start..start + loads[candidate]].fill(1) }
  expect memory.admit(7, 2) == Admission { choice, evicted: none }
}

test "the usual layout is about 98% full at its first eviction" {
  seed = each(u64(0), 1, 2)
  layout = Layout { buckets: 256, main_frames: 56, overflow_frames: 8, candidates: 6, seed }
  var memory = Iceberg<u32>.new(layout), resident = 0
  while memory.admit(u64(resident), resident + 1).evicted is none { resident += 1 }
  expect 970 <= 1000 * resident / layout.frame_count() <= 990
}
