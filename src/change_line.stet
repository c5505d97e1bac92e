// A free or a remap as a trace spells it, in bytes, and the pages that it names.
import ./change { Change, Remap }
import ./span { Span }

pub type ChangeLine = free(FreeLine) | remap(from: u64, to: u64)

pub data FreeLine { address: u64, size: u64? }

// Returns none if the line can't change anything. A page has `1 << page_shift` bytes.
pub fn ChangeLine.in_pages(self, page_shift: Size) -> Change? {
  require page_shift < 64, not (self is :free(free) and free.runs_past_last_address())

  // A remap names the pages that hold its addresses, and does nothing if they're the same.
  claim if self is :remap(old_address, new_address) {
    (from, to) = (old_address / (1 << page_shift), new_address / (1 << page_shift))
    if from == to {
      result is none
    } else {
      result is some(:remap(remap)) and remap.from == from and remap.to == to
    }
  }

  match self {
    :free(free) => :free(try free.pages(page_shift))
    :remap(old_address, new_address) => {
      (from, to) = (old_address >> page_shift, new_address >> page_shift)
      if from == to { none } else { :remap(Remap { from, to }) }
    }
  }
}

pub fn FreeLine.runs_past_last_address(self) -> Bool {
  claim result == (@size is some(size) and @address + size > 1 << 64)

  @size is some(size) and size > 0 and size - 1 > u64.max_value() - @address
}

// Returns none if it names no page.
pub fn FreeLine.pages(self, page_shift: Size) -> Span? {
  require page_shift < 64, not @runs_past_last_address()

  // They're the pages that lie wholly inside the range, or else the one that holds the address.
  claim every page: u64 {
    (start, end) = (page * (1 << page_shift), (page + 1) * (1 << page_shift))
    (result is some(span) and span.has(page))
      == if @size is some(size) {
        @address <= start and end <= @address + size
      } else {
        start <= @address < end
      }
  }

  size = @size else return Span { first: @address >> page_shift, last: @address >> page_shift }
  first = (i128(@address) + (i128(1) << page_shift) - 1) >> page_shift
  end = (i128(@address) + size) >> page_shift
  if first < end { Span { first: u64(first), last: u64(end - 1) } } else { none }
}

test "a partly covered page stays" {
  expect FreeLine { address: 1, size: 12_286 }.pages(12) == Span { first: 1, last: 1 }
  expect FreeLine { address: 0, size: each(u64(0), 4095) }.pages(12) is none
  expect FreeLine { address: 0x3abc, size: none }.pages(12) == Span { first: 3, last: 3 }
}

test "the last byte is a whole page only if pages have one byte" {
  top = u64.max_value()
  expect FreeLine { address: top, size: 1 }.pages(0) == Span { first: top, last: top }
  expect FreeLine { address: top, size: 1 }.pages(each(1, 62)) is none
}

test "a remap within one page is no change" {
  expect ChangeLine.remap(0x2000, 0x2fff).in_pages(12) is none
  expect ChangeLine.remap(0x2fff, 0x3000).in_pages(12) == :remap(Remap { from: 2, to: 3 })
}
