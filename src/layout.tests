const usual = Layout { buckets: 100, main_frames: 56, overflow_frames: 8, candidates: 6 }

expect usual.frame_count() == 6400 and usual.choice_count() == 104

test "choice numbers count through the main bucket and then each candidate" (page: Page) {
  expect usual.main_start(page) % 56 == 0
  for slot in 0..56 {
    expect usual.frame_of(page, slot) == usual.main_start(page) + slot
  }

  for candidate in 0..6 {
    start = usual.candidate_start(page, candidate)
    expect start >= 5600 and start % 8 == 0
    for slot in 0..8 {
      expect usual.frame_of(page, 56 + 8 * candidate + slot) == start + slot
    }
  }
}

// Each bucket's count has a mean of 200 and a standard deviation of 14.
test "pages at a regular stride spread evenly over the buckets" {
  stride = each(1, 512, 1 << 32)
  function = each(0, 1, 6)
  var counts = [0; 100]
  for i in 0..20_000 { counts[usual.bucket(u64(i * stride), function)] += 1 }
  expect counts.all(count => 130 <= count <= 270)
}

// Independent hashes agree on 100 of these pages on average, with a standard deviation of 10.
test "hash functions and seeds agree only by chance" {
  pages = List.filled_by(10_000, i => u64(i))
  reseeded = Layout { ..usual, seed: 1 }
  expect 50 <= pages.count(page => usual.bucket(page, 1) == usual.bucket(page, 2)) <= 150
  expect 50 <= pages.count(page => usual.bucket(page, 0) == reseeded.bucket(page, 0)) <= 150
  expect 50 <= pages.count(page => usual.bucket(page + 1, 0) == reseeded.bucket(page, 0)) <= 150
}

test "the vector code's hashes agree with the plain ones" (any: Layout, page: Page, choice: u32) {
  largest = Layout { buckets: 1, main_frames: 1, overflow_frames: 65_535, candidates: 256 }
  widest = Layout { buckets: max_frames, main_frames: 1, overflow_frames: 0, candidates: 1 }
  layout = each(any, usual, largest, widest)
  for number in [Int(choice) % layout.choice_count(), layout.choice_count() - 1] {
    expect layout.hashes().frame_of(page, u64(number)) == layout.frame_of(page, number)
  }

  var starts = List.filled(layout.start_count(), 0)
  layout.hashes().find_starts(page, edit starts)
  expect starts[0] == layout.main_start(page)
  for candidate in 0..layout.candidates {
    expect starts[1 + candidate] == layout.candidate_start(page, candidate)
  }
}
