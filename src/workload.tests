fn Workload.bytes(self) -> List<u8> {
  var all = List<u8>()
  @generate(piece => all.extend(piece))
  all
}

fn Workload.histogram(self) -> List<Int> {
  var rng = random.new(@seed), counts = List.filled(@pages, 0)
  for step in 0..@accesses { counts[@page_at(step, edit rng)] += 1 }
  counts
}

test "a seed repeats its trace, and another seed doesn't" {
  workload = Workload { pattern: each(:uniform, :zipf), pages: 1 << 52, accesses: 10 }
  expect workload.bytes() == workload.bytes()
  expect workload.bytes() != Workload { ..workload, seed: 1 }.bytes()
}

test "uniform favors no page" {
  expect Workload { pages: 7, accesses: 7000 }.histogram().all(count => 850 <= count <= 1150)
}

test "zipf gives each doubling of the pages an equal share" {
  counts = Workload { pattern: :zipf, pages: 7, accesses: 3000 }.histogram()
  expect [counts[0], counts[1..3].sum(), counts[3..].sum()].all(share => 850 <= share <= 1150)
}

// The page that each step frees. It checks the rest of the trace on the way.
fn freed_by_churn(pages: PageCount, accesses: Size, seed: u64) -> List<Int> {
  lines = Workload { pattern: :churn, pages, accesses, seed }.bytes().utf8_lossy()
  var rest = lines.lines().reversed(), live = List<Int>(), freed = List<Int>()
  for page in 0..accesses {
    if page >= pages {
      line = rest.pop()
      at = live.find_where(other => line == "F {(other * 4096).hex(1)},4096")
        else panic("no live page was freed")
      freed.push(live.remove(at))
    }

    expect rest.pop() == (page * 4096).hex(1)
    live.push(page)
  }

  expect rest.is_empty()
  freed
}

test "churn frees a live page before each access after the first few" (accesses: u8, seed: u64) {
  pages = each(1, 7, 1 << 52)
  expect freed_by_churn(pages, accesses, seed).size == max(accesses - pages, 0)
}

test "churn's seed decides what's freed, and a page's age doesn't" {
  freed = freed_by_churn(4, 4004, 0)
  expect freed == freed_by_churn(4, 4004, 0) and freed != freed_by_churn(4, 4004, 1)

  var live: List<Int> = [0, 1, 2, 3], by_age = [0; 4]
  for step, page in freed {
    by_age[live.count(other => other > page)] += 1
    live.retain(other => other != page)
    live.push(4 + step)
  }

  expect by_age.all(count => 850 <= count <= 1150)
}
