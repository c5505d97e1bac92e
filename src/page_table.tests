test "an entry's choice numbers share a word" {
  var pages = PageTable(104, 4, 64)
  pages.set(8, 0)
  pages.set(11, 103)
  expect pages.words.get(2) == 0b1101000_0000000_0000000_0000001
  expect pages.entry_of(8) == 2 and pages.entry_of(11) == 2 and pages.entry_of(12) == 3
}

test "a page table agrees with a plain map" (changes: List<(u8, u32?)>) {
  choice_count = each(1, 104, 300, 1 << 32)
  pages_per_entry = each(1, 8, 64)
  first = each(u64(0), u64.max_value() - 255)
  var pages = PageTable(choice_count, pages_per_entry, 64), plain = Map<Page, Size>()
  for (offset, number) in changes {
    page = first + offset
    choice: Size? = if number is some(n) { Int(n) % choice_count } else { none }
    if choice is some(present) {
      pages.set(page, present)
      plain[page] = present
    } else {
      _ = plain.swap_remove(page)
      is_blank = plain.all((other, _) => pages.entry_of(other) != pages.entry_of(page))
      expect pages.remove(page) == is_blank
    }
  }

  entries = Set.of(plain.keys().map(page => page / u64(pages_per_entry)))
  var codes = [u64(0); 256]
  pages.get_codes(List.filled_by(256, offset => first + u64(offset)), edit codes)
  for page in first..=first + 255 {
    expect pages.get(page) == plain.get(page)
    expect codes[page - first] == (plain.get(page) else -1) + 1
    expect pages.is_blank(pages.entry_of(page)) != entries.has(page / u64(pages_per_entry))
  }
}

test "the widest entry is blank only once its last page has gone" {
  var pages = PageTable(104, 4096, 64)
  for page in u64(0)..=4096 { pages.set(page, 0) }
  for page in u64(0)..4096 { expect pages.remove(page) == (page == 4095) }
}

test "a span has just its own pages, wherever it cuts a word" (offsets: List<u8>, a: u8, b: u8) {
  base = each(u64(0), u64.max_value() - 255)
  var pages = PageTable(each(1, 104), each(1, 8, 4096), 64)
  mapped = Set.of(offsets.map(offset => base + offset)).keys().sorted()
  for page in mapped { pages.set(page, 0) }

  (first, last) = (base + min(a, b), base + max(a, b))
  expect pages.pages_in(Span { first, last }).sorted()
    == mapped.filter(page => first <= page <= last)
  expect pages.pages_in(Span { first: 0, last: u64.max_value() }).sorted() == mapped
}
