import random

fn excerpt_of(pages: [Page], page_limit: Size) -> Excerpt {
  var excerpt = Excerpt()
  excerpt.add(pages, 0, page_limit)
  excerpt
}

fn Excerpt.accesses(self) -> List<Size> { List.filled_by(@pages.size, at => @access_of(at)) }

test "a burst keeps only the first and last access to each page" {
  var pages = List.filled_by(66, at => u64(at % 2))
  pages[10] = 7
  excerpt = excerpt_of(pages, 3)
  expect excerpt.pages == [0, 1, 7, 0, 1, 0, 1] and excerpt.access_count == 66
  expect excerpt.accesses() == [0, 1, 10, 62, 63, 64, 65]
}

test "a burst ends before the page that's one too many" {
  var pages = List.filled_by(64, at => u64(at % 2))
  pages[60] = 7
  expect excerpt_of(pages, 2).accesses() == [0, 1, 58, 59, 60, 61, 62, 63]
}

fn by_last_use(pages: [Page]) -> List<Page> {
  Set.of(pages).keys().sorted_by(page => pages.find_last_where(other => other == page) else -1)
}

test "an access that misses would replace the same page as in the whole trace" (seed: u64) {
  var rng = random.new(seed)
  (page_limit, page_count) = (rng.between(1, 10), rng.between(1, 12))
  pages = List.filled_by(200, _ => u64(rng.below(1 + rng.below(page_count))))
  excerpt = excerpt_of(pages, page_limit)
  expect by_last_use(excerpt.pages) == by_last_use(pages)
  for at, access in excerpt.accesses() {
    order = by_last_use(pages[..access])
    if order.last_items(page_limit).has(pages[access]) or order.size < page_limit { continue }

    // The pages of a burst that's under way may be out of order, but they're the most recent.
    older = order.size - page_limit + 1
    expect by_last_use(excerpt.pages[..at])[..older] == order[..older]
  }
}

// A plain list of the recent pages stands for a set or a bucket.
test "every access that's left out would have hit" (seed: u64) {
  var rng = random.new(seed)
  (page_limit, page_count) = (rng.between(1, 10), rng.between(1, 12))
  pages = List.filled_by(500, _ => u64(rng.below(1 + rng.below(page_count))))
  excerpt = excerpt_of(pages, page_limit)
  kept = excerpt.accesses()
  expect kept.is_sorted() and kept.map(at => pages[at]) == excerpt.pages

  var recent = List<Page>()
  for at, page in pages {
    expect kept.has(at) or recent.last_items(page_limit).has(page)
    recent.retain(other => other != page)
    recent.push(page)
  }
}
