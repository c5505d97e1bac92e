// The spec's rules, as what one access or free may do to a plain memory.
//
// Only proofs use this. It has no page table, packing, stamps or runs.
import ./layout { Layout, Page }
import ./span { Span }

part proofs/rules

// `choice` is the number that a fault gives its page, and means nothing for other accesses.
pub spec data Access {
  page: Page,
  frame: Int,
  is_fault: Bool = false,
  choice: Int = 0,
  evicts: Bool = false,
}

// A free of some pages, which comes after `at` of the trace's accesses.
pub spec data Freeing { at: Int, pages: Span }

// The page that each frame holds, and when it was last used. The clock counts the accesses.
pub spec data Memory { layout: Layout, pages: List<Page?>, last_uses: List<Int>, clock: Int }
  where pages.size == layout.frame_count(),
    last_uses.size == pages.size,
    every time in last_uses { 0 <= time <= clock }

pub spec fn empty(layout: Layout) -> Memory {
  claim result.layout == layout and every page in result.pages { page is none }
  claim every time in result.last_uses { time == 0 }

  frames = range_list(0, layout.frame_count())
  Memory { layout, pages: frames.map(_ => none), last_uses: frames.map(_ => 0), clock: 0 }
}

pub spec fn Memory.allows(self, access: Access) -> Bool {
  Access { page, frame, is_fault, choice, evicts } = access

  // An access to a page that's in memory goes to its exact frame, and moves nothing.
  if not is_fault { return @holds(frame, page) and not evicts }

  not @pages.has(page)
    and 0 <= choice < @layout.choice_count()
    and frame == @layout.frame_of(page, choice)
    and evicts == (@pages[frame] is not none)
    // Overflow is used only when the main bucket is full, and goes to the emptiest candidate.
    and (choice < @layout.main_frames or @is_main_full(page) and @is_in_emptiest(page, choice))
    // A page is evicted only when every permitted frame for the newcomer is occupied.
    and (not evicts or @are_all_occupied(page))
    // NOTES.md adds which page that is.
    and (not evicts or @is_least_recent(page, frame))
}

// Each of the accesses is allowed in the memory that those before it leave.
pub spec fn Memory.allows_all(self, accesses: [Access]) -> Bool {
  every at in 0..accesses.size { @after_all(accesses[..at]).allows(accesses[at]) }
}

// The access's page is in its frame, and no other frame changes.
pub spec fn Memory.after(self, access: Access) -> Memory {
  if not (0 <= access.frame < @pages.size) { return self }
  Memory {
    layout: @layout,
    pages: @pages.with_item_at(access.frame, access.page),
    last_uses: @last_uses.with_item_at(access.frame, @clock + 1),
    clock: @clock + 1,
  }
}

pub spec fn Memory.after_all(self, accesses: [Access]) -> Memory {
  claim result.layout == @layout

  last = accesses.last() else return self
  @after_all(accesses[..accesses.size - 1]).after(last)
}

// A free empties the frames of the pages that it names, and no other page moves or gets more
// recent.
pub spec fn Memory.without(self, span: Span) -> Memory {
  claim result.layout == @layout and result.clock == @clock
  claim every frame in 0..@pages.size {
    result.pages[frame] == if is_in(span, @pages[frame]) { none } else { @pages[frame] }
  }

  claim every frame in 0..@pages.size {
    result.last_uses[frame] == if result.pages[frame] is none { 0 } else { @last_uses[frame] }
  }

  pages = @pages.map(occupant => if is_in(span, occupant) { none } else { occupant })
  last_uses =
    range_list(0, pages.size).map(frame => if pages[frame] is none { 0 } else { @last_uses[frame] })
  Memory { layout: @layout, pages, last_uses, clock: @clock }
}

pub spec fn is_in(span: Span, occupant: Page?) -> Bool {
  occupant is some(page) and span.first <= page <= span.last
}

// What a mix of accesses and frees leaves.
pub spec fn Memory.after_trace(self, accesses: [Access], frees: [Freeing]) -> Memory {
  decreases frees.size
  claim result.layout == @layout

  last = frees.last() else return @after_all(accesses)
  if not (0 <= last.at <= accesses.size) { return self }
  @after_trace(accesses[..last.at], frees[..frees.size - 1])
    .without(last.pages)
    .after_all(accesses[last.at..])
}

// Each of the accesses is allowed in the memory that the accesses and frees before it leave.
pub spec fn Memory.allows_trace(self, accesses: [Access], frees: [Freeing]) -> Bool {
  decreases frees.size

  last = frees.last() else return @allows_all(accesses)
  if not (0 <= last.at <= accesses.size) { return false }
  (before, others) = (accesses[..last.at], frees[..frees.size - 1])
  @allows_trace(before, others)
    and @after_trace(before, others).without(last.pages).allows_all(accesses[last.at..])
}

// How many pages the frees have found in memory.
pub spec fn Memory.freed_by(self, accesses: [Access], frees: [Freeing]) -> Int {
  decreases frees.size

  last = frees.last() else return 0
  if not (0 <= last.at <= accesses.size) { return 0 }
  (before, others) = (accesses[..last.at], frees[..frees.size - 1])
  @freed_by(before, others) + @after_trace(before, others).count_in(last.pages)
}

pub spec fn Memory.count_in(self, span: Span) -> Int { @pages.count(page => is_in(span, page)) }

pub spec fn Memory.resident(self) -> Int { @pages.count(page => page is not none) }

pub spec fn Memory.holds(self, frame: Int, page: Page) -> Bool {
  0 <= frame < @pages.size and @pages[frame] == page
}

pub spec fn Memory.is_main_full(self, page: Page) -> Bool {
  every choice in 0..@layout.main_frames { @pages[@layout.frame_of(page, choice)] is not none }
}

pub spec fn Memory.are_all_occupied(self, page: Page) -> Bool {
  every choice in 0..@layout.choice_count() { @pages[@layout.frame_of(page, choice)] is not none }
}

pub spec fn Memory.is_least_recent(self, page: Page, frame: Int) -> Bool {
  require 0 <= frame < @pages.size

  every choice in 0..@layout.choice_count() {
    @last_uses[frame] <= @last_uses[@layout.frame_of(page, choice)]
  }
}

pub spec fn Memory.is_in_emptiest(self, page: Page, choice: Size) -> Bool {
  require @layout.main_frames <= choice < @layout.choice_count()

  chosen = (choice - @layout.main_frames) / @layout.overflow_frames
  every other in 0..@layout.candidates { @room(page, other) <= @room(page, chosen) }
}

pub spec fn Memory.room(self, page: Page, candidate: Size) -> Int {
  require candidate < @layout.candidates

  start = @layout.candidate_start(page, candidate)
  @pages[start..start + @layout.overflow_frames].count(occupant => occupant is none)
}

// What follows is the harm that the rules are there to prevent, in case they're misworded.

// No page is ever in two frames, or in one that none of its choice numbers names.
pub proof fn no_page_is_misplaced(layout: Layout, accesses: [Access], frees: [Freeing]) {
  require empty(layout).allows_trace(accesses, frees)
  decreases frees.size

  spec pages = empty(layout).after_trace(accesses, frees).pages
  claim every a in 0..pages.size {
    every b in 0..a { pages[a] is none or pages[a] != pages[b] }
  }

  claim every frame in 0..pages.size {
    if pages[frame] is some(page) {
      any choice in 0..layout.choice_count() { layout.frame_of(page, choice) == frame }
    }
  }

  if frees.last() is some(last) {
    (before, others) = (accesses[..last.at], frees[..frees.size - 1])
    no_page_is_misplaced(layout, before, others)
    accesses_misplace_no_page(
      empty(layout).after_trace(before, others).without(last.pages),
      accesses[last.at..],
    )
  } else {
    accesses_misplace_no_page(empty(layout), accesses)
  }
}

// No page is lost without being counted, so the report's "full" is how full memory really is.
pub proof fn no_page_is_lost(layout: Layout, accesses: [Access], frees: [Freeing]) {
  require empty(layout).allows_trace(accesses, frees)
  decreases frees.size
  claim empty(layout).after_trace(accesses, frees).resident()
    == accesses.count(access => access.is_fault)
      - accesses.count(access => access.evicts)
      - empty(layout).freed_by(accesses, frees)

  if frees.last() is some(last) {
    (before, others) = (accesses[..last.at], frees[..frees.size - 1])
    reached = empty(layout).after_trace(before, others)
    no_page_is_lost(layout, before, others)
    free_loses_no_page(reached, last.pages)
    accesses_lose_no_page(reached.without(last.pages), accesses[last.at..])
  } else {
    accesses_lose_no_page(empty(layout), accesses)
  }
}
