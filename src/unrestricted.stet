// Conventional memory, in which any page may use any frame. So a choice number is a frame number.
//
// Once it's full, it evicts the least recently used page of all. A linked list would cost every
// access three cache misses, so it sorts the frames by age now and then instead. A sort lasts until
// each frame has been touched or replaced, which takes at least one access per frame.
import ./frames { Admission, Frame, Memory, Time }
import ./layout { Page }

// How many places before its turn a frame is fetched into the host's cache.
const lookahead = 8

// A frame's last use, as of the latest sort.
data Age { frame: Size, last_used: Int }

pub type Unrestricted {
  frames: List<Frame>,
  used: Size,       // frames fill in order
  ages: List<Age>,  // with the oldest last
}

pub Unrestricted is Memory {
  fn choice_count(self) -> Size { @frames.size }

  fn frame_count(self) -> Size { @frames.size }

  // Brings in a page that isn't in memory.
  fn admit(edit self, page: Page, now: Time) -> Admission {
    choice = if @used < @frames.size { @used } else { @least_recent() }
    before = replace(edit @frames[choice], Frame { page, last_used: now })
    if before.is_free() { @used += 1 }
    Admission { choice, evicted: before.occupant() }
  }

  // Records an access to a page that's in memory.
  fn touch(edit self, page: Page, choice: Size, now: Time) { @frames[choice].touch(page, now) }

  fn prefetch(self, _page: Page, choice: Size?) {
    if choice is some(frame) { @frames.prefetch(frame) }
  }
}

pub fn Unrestricted.new(frame_count: Size) -> Unrestricted {
  require frame_count > 0

  Unrestricted { frames: List.filled(frame_count, Frame {}), used: 0, ages: [] }
}

// A frame that was used after the sort is newer than all that weren't, so it's passed over.
fn Unrestricted.least_recent(edit self) -> Size {
  loop {
    while @ages.pop() is some(age) {
      if @ages.get(@ages.size - lookahead) is some(later) { @frames.prefetch(later.frame) }
      if @frames[age.frame].last_used == age.last_used { return age.frame }
    }

    for at, frame in @frames { @ages.push(Age { frame: at, last_used: frame.last_used }) }
    @ages.sort_by_int(age => -age.last_used)
  }
}
