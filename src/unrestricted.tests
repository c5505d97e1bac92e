test "it fills every frame, and then evicts the least recently used page" {
  var memory = Unrestricted(3)
  for at in 0..3 {
    expect memory.admit(u64(at), at + 1) == Admission { choice: at, evicted: none }
  }

  memory.touch(0, 0, 4)
  expect memory.admit(3, 5) == Admission { choice: 1, evicted: 1 }

  // Page 2 was next to go when the frames were sorted.
  memory.touch(2, 2, 6)
  expect memory.admit(4, 7) == Admission { choice: 0, evicted: 0 }
  expect memory.admit(5, 8) == Admission { choice: 1, evicted: 3 }
}
