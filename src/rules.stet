// The spec's rules, as what one access, free or remap may do to a plain memory.
//
// Only proofs use this. It has no page table, packing, stamps or runs.
import ./change { Change, Remap }
import ./layout { Layout, Page }
import ./span { Span }

part proofs/rules

// `choice` is the number that a fault gives its page, and means nothing for other accesses.
pub spec data Access {
  page: Page,
  frame: Int,
  is_fault: Bool = false,
  choice: Int = 0,
  evicts: Bool = false,
}

// A change that was made after `at` of the trace's accesses. If it moved a page, `arrival` is the
// fault that would have placed it in the same way. It isn't one of the accesses.
pub spec data Event { at: Int, change: Change, arrival: Access? = none }

pub spec fn evictions_in(events: [Event]) -> Int { events.count(event => event.evicts()) }

pub spec fn Event.evicts(self) -> Bool { @arrival is some(arrival) and arrival.evicts }

// The pages that count as freed, if they're in memory.
pub spec fn Event.freed(self) -> Span {
  match @change {
    :free(span) => span
    :remap(remap) => just(remap.to)
  }
}

pub spec fn just(page: Page) -> Span { Span { first: page, last: page } }

// The page that each frame holds, and when it was last used. The clock counts the accesses.
pub spec data Memory { layout: Layout, pages: List<Page?>, last_uses: List<Int>, clock: Int }
  where pages.size == layout.frame_count(),
    last_uses.size == pages.size,
    every time in last_uses { 0 <= time <= clock }

pub spec fn empty(layout: Layout) -> Memory {
  claim result.layout == layout and every page in result.pages { page is none }
  claim every time in result.last_uses { time == 0 }

  frames = range_list(0, layout.frame_count())
  Memory { layout, pages: frames.map(_ => none), last_uses: frames.map(_ => 0), clock: 0 }
}

pub spec fn Memory.allows(self, access: Access) -> Bool {
  Access { page, frame, is_fault, choice, evicts } = access

  // An access to a page that's in memory goes to its exact frame, and moves nothing.
  if not is_fault { return @holds(frame, page) and not evicts }

  not @pages.has(page)
    and 0 <= choice < @layout.choice_count()
    and frame == @layout.frame_of(page, choice)
    and evicts == (@pages[frame] is not none)
    // Overflow is used only when the main bucket is full, and goes to the emptiest candidate.
    and (choice < @layout.main_frames or @is_main_full(page) and @is_in_emptiest(page, choice))
    // A page is evicted only when every permitted frame for the newcomer is occupied.
    and (not evicts or @are_all_occupied(page))
    // NOTES.md adds which page that is.
    and (not evicts or @is_least_recent(page, frame))
}

// Each of the accesses is allowed in the memory that those before it leave.
pub spec fn Memory.allows_all(self, accesses: [Access]) -> Bool {
  every at in 0..accesses.size { @after_all(accesses[..at]).allows(accesses[at]) }
}

// The access's page is in its frame, and no other frame changes.
pub spec fn Memory.after(self, access: Access) -> Memory {
  if not (0 <= access.frame < @pages.size) { return self }
  Memory {
    layout: @layout,
    pages: @pages.with_item_at(access.frame, access.page),
    last_uses: @last_uses.with_item_at(access.frame, @clock + 1),
    clock: @clock + 1,
  }
}

pub spec fn Memory.after_all(self, accesses: [Access]) -> Memory {
  claim result.layout == @layout

  last = accesses.last() else return self
  @after_all(accesses[..accesses.size - 1]).after(last)
}

// A free empties the frames of the pages that it names, and no other page moves or gets more
// recent.
pub spec fn Memory.without(self, span: Span) -> Memory {
  claim result.layout == @layout and result.clock == @clock
  claim every frame in 0..@pages.size {
    result.pages[frame] == if is_in(span, @pages[frame]) { none } else { @pages[frame] }
  }

  claim every frame in 0..@pages.size {
    result.last_uses[frame] == if result.pages[frame] is none { 0 } else { @last_uses[frame] }
  }

  pages = @pages.map(occupant => if is_in(span, occupant) { none } else { occupant })
  last_uses =
    range_list(0, pages.size).map(frame => if pages[frame] is none { 0 } else { @last_uses[frame] })
  Memory { layout: @layout, pages, last_uses, clock: @clock }
}

pub spec fn is_in(span: Span, occupant: Page?) -> Bool {
  occupant is some(page) and span.first <= page <= span.last
}

// A remap moves its page exactly if it's in memory. Both addresses give up their frames first, and
// the page then keeps the rules for a newcomer.
pub spec fn Memory.allows_event(self, event: Event) -> Bool {
  :remap(remap) = event.change else return event.arrival is none
  arrival = event.arrival else return not @pages.has(remap.from)
  @pages.has(remap.from)
    and arrival.page == remap.to
    and arrival.is_fault
    and @vacated_by(remap).allows(arrival)
}

pub spec fn Memory.after_event(self, event: Event) -> Memory {
  claim result.layout == @layout

  vacated = match event.change {
    :free(span) => @without(span)
    :remap(remap) => @vacated_by(remap)
  }

  if event.arrival is some(arrival) { vacated.after(arrival) } else { vacated }
}

pub spec fn Memory.vacated_by(self, remap: Remap) -> Memory {
  @without(just(remap.to)).without(just(remap.from))
}

// What a mix of accesses and changes leaves.
pub spec fn Memory.after_trace(self, accesses: [Access], events: [Event]) -> Memory {
  decreases events.size
  claim result.layout == @layout

  last = events.last() else return @after_all(accesses)
  if not (0 <= last.at <= accesses.size) { return self }
  @after_trace(accesses[..last.at], events[..events.size - 1])
    .after_event(last)
    .after_all(accesses[last.at..])
}

// Each access and change is allowed in the memory that those before it leave.
pub spec fn Memory.allows_trace(self, accesses: [Access], events: [Event]) -> Bool {
  decreases events.size

  last = events.last() else return @allows_all(accesses)
  if not (0 <= last.at <= accesses.size) { return false }
  (before, others) = (accesses[..last.at], events[..events.size - 1])
  @allows_trace(before, others)
    and @after_trace(before, others).allows_event(last)
    and @after_trace(before, others).after_event(last).allows_all(accesses[last.at..])
}

// How many pages the changes have freed.
pub spec fn Memory.freed_by(self, accesses: [Access], events: [Event]) -> Int {
  decreases events.size

  last = events.last() else return 0
  if not (0 <= last.at <= accesses.size) { return 0 }
  (before, others) = (accesses[..last.at], events[..events.size - 1])
  @freed_by(before, others) + @after_trace(before, others).count_in(last.freed())
}

pub spec fn Memory.count_in(self, span: Span) -> Int { @pages.count(page => is_in(span, page)) }

pub spec fn Memory.resident(self) -> Int { @pages.count(page => page is not none) }

pub spec fn Memory.holds(self, frame: Int, page: Page) -> Bool {
  0 <= frame < @pages.size and @pages[frame] == page
}

pub spec fn Memory.is_main_full(self, page: Page) -> Bool {
  every choice in 0..@layout.main_frames { @pages[@layout.frame_of(page, choice)] is not none }
}

pub spec fn Memory.are_all_occupied(self, page: Page) -> Bool {
  every choice in 0..@layout.choice_count() { @pages[@layout.frame_of(page, choice)] is not none }
}

pub spec fn Memory.is_least_recent(self, page: Page, frame: Int) -> Bool {
  require 0 <= frame < @pages.size

  every choice in 0..@layout.choice_count() {
    @last_uses[frame] <= @last_uses[@layout.frame_of(page, choice)]
  }
}

pub spec fn Memory.is_in_emptiest(self, page: Page, choice: Size) -> Bool {
  require @layout.main_frames <= choice < @layout.choice_count()

  chosen = (choice - @layout.main_frames) / @layout.overflow_frames
  every other in 0..@layout.candidates { @room(page, other) <= @room(page, chosen) }
}

pub spec fn Memory.room(self, page: Page, candidate: Size) -> Int {
  require candidate < @layout.candidates

  start = @layout.candidate_start(page, candidate)
  @pages[start..start + @layout.overflow_frames].count(occupant => occupant is none)
}

// What follows is the harm that the rules are there to prevent, in case they're misworded.

// No page is ever in two frames, or in one that none of its choice numbers names.
pub proof fn no_page_is_misplaced(layout: Layout, accesses: [Access], events: [Event]) {
  require empty(layout).allows_trace(accesses, events)
  decreases events.size

  spec pages = empty(layout).after_trace(accesses, events).pages
  claim every a in 0..pages.size {
    every b in 0..a { pages[a] is none or pages[a] != pages[b] }
  }

  claim every frame in 0..pages.size {
    if pages[frame] is some(page) {
      any choice in 0..layout.choice_count() { layout.frame_of(page, choice) == frame }
    }
  }

  if events.last() is some(last) {
    (before, others) = (accesses[..last.at], events[..events.size - 1])
    no_page_is_misplaced(layout, before, others)
    event_misplaces_no_page(empty(layout).after_trace(before, others), last)
    accesses_misplace_no_page(
      empty(layout).after_trace(before, others).after_event(last),
      accesses[last.at..],
    )
  } else {
    accesses_misplace_no_page(empty(layout), accesses)
  }
}

// No page is lost without being counted, so the report's "full" is how full memory really is.
pub proof fn no_page_is_lost(layout: Layout, accesses: [Access], events: [Event]) {
  require empty(layout).allows_trace(accesses, events)
  decreases events.size
  claim empty(layout).after_trace(accesses, events).resident()
    == accesses.count(access => access.is_fault)
      - accesses.count(access => access.evicts)
      - evictions_in(events)
      - empty(layout).freed_by(accesses, events)

  if events.last() is some(last) {
    (before, others) = (accesses[..last.at], events[..events.size - 1])
    reached = empty(layout).after_trace(before, others)
    no_page_is_lost(layout, before, others)
    no_page_is_misplaced(layout, before, others)
    event_loses_no_page(reached, last)
    accesses_lose_no_page(reached.after_event(last), accesses[last.at..])
  } else {
    accesses_lose_no_page(empty(layout), accesses)
  }
}

// A remap never loses its page, leaves it behind or conjures one up, so no fault is miscounted.
pub proof fn remapped_page_is_found(memory: Memory, remap: Remap, event: Event) {
  require event.change == :remap(remap), memory.allows_event(event)

  spec after = memory.after_event(event)
  claim after.pages.has(remap.to) == memory.pages.has(remap.from)
  claim not after.pages.has(remap.from)

  // Every other page is less recent.
  claim every frame, time in after.last_uses {
    if after.holds(frame, remap.to) {
      every other, other_time in after.last_uses { other == frame or other_time < time }
    }
  }
}
