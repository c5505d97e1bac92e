fn Workload.bytes(self) -> List<u8> {
  var all = List<u8>()
  @generate(piece => all.extend(piece))
  all
}

fn Workload.histogram(self) -> List<Int> {
  var rng = random.new(@seed), counts = List.filled(@pages, 0)
  for step in 0..@accesses { counts[@page_at(step, edit rng)] += 1 }
  counts
}

test "a seed repeats its trace, and another seed doesn't" {
  workload = Workload { pattern: each(:uniform, :zipf), pages: 1 << 52, accesses: 10 }
  expect workload.bytes() == workload.bytes()
  expect workload.bytes() != Workload { ..workload, seed: 1 }.bytes()
}

test "uniform favors no page" {
  expect Workload { pages: 7, accesses: 7000 }.histogram().all(count => 850 <= count <= 1150)
}

test "zipf gives each doubling of the pages an equal share" {
  counts = Workload { pattern: :zipf, pages: 7, accesses: 3000 }.histogram()
  expect [counts[0], counts[1..3].sum(), counts[3..].sum()].all(share => 850 <= share <= 1150)
}
