// Memory in which each page may only live in the frames that its hashes permit.
import ./frames { Admission, Frame, Time }
import ./layout { Layout, Page }

pub type Iceberg { pub readonly layout: Layout, frames: List<Frame> }
  claim @frames.size == @layout.frame_count()

// Brings in a page that isn't in memory.
pub fn Iceberg.admit(edit self, page: Page, now: Time) -> Admission {
  claim @layout == old @layout and result.choice < @layout.choice_count()

  // The page is in the frame that its choice number names, and no other frame changes.
  claim every at in 0..@frames.size {
    if at == @layout.frame_of(page, result.choice) {
      @frames[at] == Frame { page, last_used: now }
    } else {
      @frames[at] == (old @frames)[at]
    }
  }

  // No page is lost: unless it's reported as evicted, its choice number still finds it.
  claim every other: Page {
    every choice in 0..@layout.choice_count() {
      if (old self).permitted(other, choice).occupant() == other and result.evicted != other {
        @permitted(other, choice).occupant() == other
      }
    }
  }

  // The page that's reported is the one that was overwritten.
  claim result.evicted == (old self).permitted(page, result.choice).occupant()

  // Overflow is used only when the main bucket is full, and goes to the emptiest candidate.
  claim if result.choice >= @layout.main_frames {
    (old self).is_main_full(page) and (old self).is_in_emptiest(page, result.choice)
  }

  // A page is evicted only when every permitted frame is occupied.
  claim if result.evicted is not none {
    every choice in 0..@layout.choice_count() { not (old self).permitted(page, choice).is_free() }
  }

  choice = @free_in_main(page) else @free_in_overflow(page) else @least_recent(page)
  before = replace(edit @frames[@layout.frame_of(page, choice)], Frame { page, last_used: now })
  Admission { choice, evicted: before.occupant() }
}

// Records an access to a page that's in memory.
pub fn Iceberg.touch(edit self, page: Page, choice: Size, now: Time) {
  @frames[@layout.frame_of(page, choice)].touch(page, now)
}

pub fn Iceberg.prefetch(self, page: Page, choice: Size?) {
  if choice is some(known) { return @frames.prefetch(@layout.frame_of(page, known)) }
  prefetch_all(@main_bucket(page))
  for candidate in 0..@layout.candidates { prefetch_all(@candidate_bucket(page, candidate)) }
}

pub fn Iceberg.new(layout: Layout) -> Iceberg {
  Iceberg { layout, frames: List.filled(layout.frame_count(), Frame {}) }
}

fn Iceberg.free_in_main(self, page: Page) -> Size? {
  claim match result {
    some(choice) => choice < @layout.main_frames and @permitted(page, choice).is_free()
    none => @is_main_full(page)
  }

  first_free(@main_bucket(page))
}

// Of several candidates that are equally empty, this takes the first.
fn Iceberg.free_in_overflow(self, page: Page) -> Size? {
  claim if result is some(choice) {
    @layout.main_frames <= choice < @layout.choice_count()
      and @permitted(page, choice).is_free()
      and @is_in_emptiest(page, choice)
  } else {
    every candidate in 0..@layout.candidates { @room(page, candidate) == 0 }
  }

  var emptiest: Size = 0, most_free = 0
  for candidate in 0..@layout.candidates {
    invariant emptiest < @layout.candidates and most_free <= @room(page, emptiest)
    invariant every earlier in 0..candidate { @room(page, earlier) <= most_free }

    free = free_count(@candidate_bucket(page, candidate))
    if free > most_free { (emptiest, most_free) = (candidate, free) }
  }

  @layout.overflow_choice(emptiest, try first_free(@candidate_bucket(page, emptiest)))
}

fn Iceberg.least_recent(self, page: Page) -> Size {
  claim result < @layout.choice_count()

  main = @main_bucket(page)
  var choice = oldest_slot(main)
  var oldest = main[choice].last_used
  for candidate in 0..@layout.candidates {
    for slot, frame in @candidate_bucket(page, candidate) {
      if frame.last_used < oldest {
        (choice, oldest) = (@layout.overflow_choice(candidate, slot), frame.last_used)
      }
    }
  }

  choice
}

fn Iceberg.main_bucket(self, page: Page) -> [Frame] {
  start = @layout.main_start(page)
  @frames[start..start + @layout.main_frames]
}

fn Iceberg.candidate_bucket(self, page: Page, candidate: Size) -> [Frame] {
  require candidate < @layout.candidates

  start = @layout.candidate_start(page, candidate)
  @frames[start..start + @layout.overflow_frames]
}

// Four frames share a cache line.
fn prefetch_all(bucket: [Frame]) {
  for slot in 0..bucket.size by 4 { bucket.prefetch(slot) }
}

fn first_free(bucket: [Frame]) -> Size? { try bucket.find_where(frame => frame.is_free()) }

fn free_count(bucket: [Frame]) -> Size { bucket.count(frame => frame.is_free()) }

fn oldest_slot(bucket: [Frame]) -> Size {
  bucket.find_min_by(frame => frame.last_used) else panic("a main bucket has at least one frame")
}

spec fn Iceberg.permitted(self, page: Page, choice: Size) -> Frame {
  require choice < @layout.choice_count()

  @frames[@layout.frame_of(page, choice)]
}

spec fn Iceberg.is_main_full(self, page: Page) -> Bool {
  every choice in 0..@layout.main_frames { not @permitted(page, choice).is_free() }
}

spec fn Iceberg.is_in_emptiest(self, page: Page, choice: Size) -> Bool {
  require @layout.main_frames <= choice < @layout.choice_count()

  chosen = (choice - @layout.main_frames) / @layout.overflow_frames
  every other in 0..@layout.candidates { @room(page, other) <= @room(page, chosen) }
}

spec fn Iceberg.room(self, page: Page, candidate: Size) -> Int {
  require candidate < @layout.candidates

  start = @layout.candidate_start(page, candidate)
  @frames[start..start + @layout.overflow_frames].count(frame => frame.is_free())
}
