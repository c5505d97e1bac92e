// A free as a trace spells it, in bytes, and the pages that it names.
import ./span { Span }

// It comes after `at` of the addresses that were decoded with it.
pub data FreeLine { at: Size, address: u64, size: u64? }

pub fn FreeLine.runs_past_last_address(self) -> Bool {
  claim result == (@size is some(size) and @address + size > 1 << 64)

  @size is some(size) and size > 0 and size - 1 > u64.max_value() - @address
}

// Returns none if it names no page. A page has `1 << page_shift` bytes.
pub fn FreeLine.pages(self, page_shift: Size) -> Span? {
  require page_shift < 64, not @runs_past_last_address()

  // They're the pages that lie wholly inside the range, or else the one that holds the address.
  claim every page: u64 {
    (start, end) = (page * (1 << page_shift), (page + 1) * (1 << page_shift))
    (result is some(span) and span.has(page))
      == if @size is some(size) {
        @address <= start and end <= @address + size
      } else {
        start <= @address < end
      }
  }

  size = @size else return Span { first: @address >> page_shift, last: @address >> page_shift }
  first = (i128(@address) + (i128(1) << page_shift) - 1) >> page_shift
  end = (i128(@address) + size) >> page_shift
  if first < end { Span { first: u64(first), last: u64(end - 1) } } else { none }
}

test "a partly covered page stays" {
  expect FreeLine { at: 0, address: 1, size: 12_286 }.pages(12) == Span { first: 1, last: 1 }
  expect FreeLine { at: 0, address: 0, size: each(u64(0), 4095) }.pages(12) is none
  expect FreeLine { at: 0, address: 0x3abc, size: none }.pages(12) == Span { first: 3, last: 3 }
}

test "the last byte is a whole page only if pages have one byte" {
  top = u64.max_value()
  expect FreeLine { at: 0, address: top, size: 1 }.pages(0) == Span { first: top, last: top }
  expect FreeLine { at: 0, address: top, size: 1 }.pages(each(1, 62)) is none
}
