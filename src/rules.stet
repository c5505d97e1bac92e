// The spec's rules, as what one access may do to a plain memory.
//
// Only proofs use this. It has no page table, packing, stamps or runs.
import ./layout { Layout, Page }

part proofs/rules

// `choice` is the number that a fault gives its page, and means nothing for other accesses.
pub spec data Access {
  page: Page,
  frame: Int,
  is_fault: Bool = false,
  choice: Int = 0,
  evicts: Bool = false,
}

// The page that each frame holds, and when it was last used. The clock counts the accesses.
pub spec data Memory { layout: Layout, pages: List<Page?>, last_uses: List<Int>, clock: Int }
  where pages.size == layout.frame_count(),
    last_uses.size == pages.size,
    every time in last_uses { time <= clock }

pub spec fn empty(layout: Layout) -> Memory {
  claim result.layout == layout and every page in result.pages { page is none }
  claim every time in result.last_uses { time == 0 }

  frames = range_list(0, layout.frame_count())
  Memory { layout, pages: frames.map(_ => none), last_uses: frames.map(_ => 0), clock: 0 }
}

pub spec fn Memory.allows(self, access: Access) -> Bool {
  Access { page, frame, is_fault, choice, evicts } = access

  // An access to a page that's in memory goes to its exact frame, and moves nothing.
  if not is_fault { return @holds(frame, page) and not evicts }

  not @pages.has(page)
    and 0 <= choice < @layout.choice_count()
    and frame == @layout.frame_of(page, choice)
    and evicts == (@pages[frame] is not none)
    // Overflow is used only when the main bucket is full, and goes to the emptiest candidate.
    and (choice < @layout.main_frames or @is_main_full(page) and @is_in_emptiest(page, choice))
    // A page is evicted only when every permitted frame for the newcomer is occupied.
    and (not evicts or @are_all_occupied(page))
    // NOTES.md adds which page that is.
    and (not evicts or @is_least_recent(page, frame))
}

// Each of the accesses is allowed in the memory that those before it leave.
pub spec fn Memory.allows_all(self, accesses: [Access]) -> Bool {
  every at in 0..accesses.size { @after_all(accesses[..at]).allows(accesses[at]) }
}

// The access's page is in its frame, and no other frame changes.
pub spec fn Memory.after(self, access: Access) -> Memory {
  if not (0 <= access.frame < @pages.size) { return self }
  Memory {
    layout: @layout,
    pages: @pages.with_item_at(access.frame, access.page),
    last_uses: @last_uses.with_item_at(access.frame, @clock + 1),
    clock: @clock + 1,
  }
}

pub spec fn Memory.after_all(self, accesses: [Access]) -> Memory {
  claim result.layout == @layout

  last = accesses.last() else return self
  @after_all(accesses[..accesses.size - 1]).after(last)
}

pub spec fn Memory.holds(self, frame: Int, page: Page) -> Bool {
  0 <= frame < @pages.size and @pages[frame] == page
}

pub spec fn Memory.is_main_full(self, page: Page) -> Bool {
  every choice in 0..@layout.main_frames { @pages[@layout.frame_of(page, choice)] is not none }
}

pub spec fn Memory.are_all_occupied(self, page: Page) -> Bool {
  every choice in 0..@layout.choice_count() { @pages[@layout.frame_of(page, choice)] is not none }
}

pub spec fn Memory.is_least_recent(self, page: Page, frame: Int) -> Bool {
  require 0 <= frame < @pages.size

  every choice in 0..@layout.choice_count() {
    @last_uses[frame] <= @last_uses[@layout.frame_of(page, choice)]
  }
}

pub spec fn Memory.is_in_emptiest(self, page: Page, choice: Size) -> Bool {
  require @layout.main_frames <= choice < @layout.choice_count()

  chosen = (choice - @layout.main_frames) / @layout.overflow_frames
  every other in 0..@layout.candidates { @room(page, other) <= @room(page, chosen) }
}

pub spec fn Memory.room(self, page: Page, candidate: Size) -> Int {
  require candidate < @layout.candidates

  start = @layout.candidate_start(page, candidate)
  @pages[start..start + @layout.overflow_frames].count(occupant => occupant is none)
}

// What follows is the harm that the rules are there to prevent, in case they're misworded.

// No page is ever in two frames, or in one that none of its choice numbers names.
pub proof fn no_page_is_misplaced(layout: Layout, accesses: [Access]) {
  require empty(layout).allows_all(accesses)

  spec pages = empty(layout).after_all(accesses).pages
  claim every a in 0..pages.size {
    every b in 0..a { pages[a] is none or pages[a] != pages[b] }
  }

  claim every frame in 0..pages.size {
    if pages[frame] is some(page) {
      any choice in 0..layout.choice_count() { layout.frame_of(page, choice) == frame }
    }
  }

  if accesses.size > 0 { no_page_is_misplaced(layout, accesses[..accesses.size - 1]) }
}

// No page is lost without being counted, so the report's "full" is how full memory really is.
pub proof fn no_page_is_lost(layout: Layout, accesses: [Access]) {
  require empty(layout).allows_all(accesses)
  claim empty(layout).after_all(accesses).pages.count(page => page is not none)
    == accesses.count(access => access.is_fault) - accesses.count(access => access.evicts)

  if accesses.size > 0 { no_page_is_lost(layout, accesses[..accesses.size - 1]) }
}
