// The page that each frame holds.
//
// Many traces have no page numbers past 32 bits, so the high halves take no memory until one does.
import ./layout { Page }

pub type Occupants { low: List<u32>, high: List<u32> }
  where high.is_empty() or high.size == low.size

pub fn Occupants.new(frame_count: Size) -> Occupants {
  claim result.size() == frame_count

  Occupants { low: List.filled(frame_count, u32(0)), high: [] }
}

pub fn Occupants.size(self) -> Size { @low.size }

pub inline fn Occupants.get(self, frame: Size) -> Page {
  require frame < @size()

  (if @high.is_empty() { 0 } else { u64(@high[frame]) * (1 << 32) }) + u64(@low[frame])
}

pub inline fn Occupants.set(edit self, frame: Size, page: Page) {
  require frame < @size()
  claim @size() == (old self).size()
  claim every at in 0..@size() {
    @get(at) == if at == frame { page } else { (old self).get(at) }
  }

  high = u32(page / (1 << 32))
  if high != 0 and @high.is_empty() { @high = List.filled(@low.size, u32(0)) }
  if not @high.is_empty() { @high[frame] = high }
  @low[frame] = u32(page % (1 << 32))
}

pub inline fn Occupants.prefetch(self, frame: Size) {
  @low.prefetch(frame)
  if not @high.is_empty() { @high.prefetch(frame) }
}

test "a wide page leaves the narrow ones as they were" {
  var occupants = Occupants(2)
  occupants.set(0, 7)
  occupants.set(1, u64.max_value())
  expect occupants.get(0) == 7 and occupants.get(1) == u64.max_value()
  occupants.set(1, 8)
  expect occupants.get(1) == 8
}
