// What physical memory holds, however its pages are placed.
import ./layout { Page }

// The position of an access in the trace.
pub type Time = Int where it >= 1

// A frame is free until it's first used.
pub data Frame { page: Page = 0, last_used: Int where it >= 0 = 0 }

pub fn Frame.is_free(self) -> Bool { @last_used == 0 }

pub fn Frame.occupant(self) -> Page? {
  if @is_free() { none } else { @page }
}

// Records an access that was translated to this frame.
pub fn Frame.touch(edit self, page: Page, now: Time) {
  if @occupant() != page {
    panic("a translation led to a frame that doesn't hold its page")
  }

  @last_used = now
}

// Where a newcomer went, and which page had to leave for it.
pub data Admission { choice: Size, evicted: Page? }
