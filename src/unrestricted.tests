import ./paging { Eviction, Level }

test "conventional memory fills every frame, and then evicts the least recently used page" {
  var memory = Unrestricted<u32>.new(3), paging = Paging {}
  memory.replay([0, 1, 2, 0], [], edit paging)
  expect paging
    == Paging { is_fault: [true, true, true, false], resident: Level { change: 3, peak: 3 } }

  // Pages 1, 0 and 3 are evicted in turn.
  memory.replay([0, 3, 2, 1, 0, 2, 1], [], edit paging)
  is_fault: List<Bool> = [false, true, false, true, true, false, false]
  first_eviction = Eviction { at: 1, cause: :fault, gain: 0 }
  expect paging == Paging { is_fault, evictions: 3, first_eviction }
}
