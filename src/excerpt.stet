// A stretch of a trace, without the accesses that can't change any count.
//
// A real program makes *bursts* of accesses to a few pages. If a burst has no more pages than a set
// has ways, or a main bucket has frames, then whatever is replaced during it is something that it
// hasn't used yet. So each access to a page but the first is a hit, and only the last matters to
// which is oldest afterward. The ones in between are left out. No burst reaches across a change.
import masks
import ./change { Change, Timed }
import ./layout { Page }
import ./shift { Shift }

const burst_size = 64

// Looking for more pages than this costs more than it saves.
const max_burst_pages = 8

// After a burst that's shorter than this, the accesses are kept untested for a while.
const min_useful_size = 16
const max_untested = 4096

// How far ahead pages are fetched into the host's cache.
const changes_ahead = 8

// The pages from `at` on come from the accesses from `access` on. `dropped` has a bit for each of
// those that was left out.
data Origin { at: u32, access: u32, dropped: u64 = 0 }

// Changes that are close together leave no run to fetch ahead in. So this passes on the pages that
// will be needed a few changes after `changes[number]`.
pub inline fn look_ahead(
  pages: [Page],
  changes: [Timed<Change>],
  number: Size,
  prefetch: fn(Page),
) {
  later = changes.get(number + changes_ahead) else return
  match later.change {
    :free(span) => prefetch(span.first)
    :remap(remap) => {
      prefetch(remap.from)
      prefetch(remap.to)
    }
  }

  if pages.get(later.at) is some(page) { prefetch(page) }
}

pub type Excerpt {
  pub readonly pages: List<Page> = [],
  pub readonly changes: List<Timed<Change>> = [],
  pub readonly access_count: Size = 0,
  origins: List<Origin> = [],
}

pub fn Excerpt.new() -> Excerpt { Excerpt {} }

pub fn Excerpt.clear(edit self) {
  @pages.clear()
  @changes.clear()
  @origins.clear()
  @access_count = 0
}

// How many accesses and changes it has kept.
pub fn Excerpt.step_count(self) -> Size { @pages.size + @changes.size }

// The place in the stretch of `pages[at]`, or of the end of the pages.
pub fn Excerpt.access_of(self, at: Size) -> Size {
  if at == @pages.size { return @access_count }
  origin = @origins.last_where(origin => origin.at <= at) else panic("the first page has an origin")
  var access = at - Int(origin.at)
  for place in 0..burst_size {
    if place <= access and (origin.dropped >> place) & 1 != 0 { access += 1 }
  }

  Int(origin.access) + access
}

pub fn Excerpt.add_change(edit self, change: Change) {
  @changes.push(Timed { at: @pages.size, change })
}

// Adds the pages of some addresses. A burst may have up to `page_limit` pages.
pub simd fn Excerpt.add(edit self, addresses: [u64], shift: Shift, page_limit: Size) {
  require page_limit >= 1

  // Each access is counted once, whether or not it's left out.
  claim @access_count == old @access_count + addresses.size

  var at: Size = 0, untested: Size = min_useful_size
  while at + burst_size <= addresses.size {
    invariant at <= addresses.size and @access_count == old @access_count + at

    size = @add_burst(addresses[at..at + burst_size], shift, min(page_limit, max_burst_pages))
    at += size
    if size >= min_useful_size {
      untested = min_useful_size
    } else {
      kept = addresses[at..].first_items(untested)
      @add_all(kept, shift)
      (at, untested) = (at + kept.size, min(2 * untested, max_untested))
    }
  }

  @add_all(addresses[at..], shift)
}

inline fn Excerpt.add_all(edit self, addresses: [u64], shift: Shift) {
  known = @pages.size
  @origins.push(Origin { at: u32(known), access: u32(@access_count) })
  @pages.extend(addresses)
  for edit page in @pages[known..] { page >>= shift }
  @access_count += addresses.size
}

// Adds the longest burst that the addresses begin with, and returns its size.
inline fn Excerpt.add_burst(edit self, addresses: [u64], shift: Shift, page_limit: Size) -> Size {
  require addresses.size == burst_size, 1 <= page_limit <= max_burst_pages
  claim result <= burst_size and @access_count == old @access_count + result

  var pages = [u64(0); burst_size]
  for at in 0..burst_size { pages[at] = addresses[at] >> shift }

  // Each mask has a bit for each access.
  var uses = [u64(0); max_burst_pages], others = u64.max_value(), kept: u64 = 0
  for number in 0..page_limit {
    page = addresses[others.trailing_zeros()] >> shift
    uses[number] = places_of(pages, page)
    others &= ~uses[number]
    kept |= first_and_last(uses[number])
    if others == 0 { break }
  }

  if others != 0 {
    kept = 0
    for all in uses { kept |= first_and_last(all & (others - 1) & ~others) }
  }

  @origins.push(Origin { at: u32(@pages.size), access: u32(@access_count), dropped: ~kept })
  while kept != 0 {
    at = masks.first_set_bit(kept)
    kept = masks.clear_first_set_bit(kept)
    @pages.push(addresses[at] >> shift)
  }

  size = others.trailing_zeros()
  @access_count += size
  size
}

inline fn places_of(pages: [Page; burst_size], page: Page) -> u64 {
  var places: u64 = 0
  for row in 0..burst_size / 16 {
    places |= u64(masks.bitmask_x16(k => pages[16 * row + k] == page)) << (16 * row)
  }

  places
}

inline fn first_and_last(mask: u64) -> u64 {
  (mask & (0 -% mask)) | (mask & ((u64(1) << 63) >> (mask | 1).leading_zeros()))
}
