// How sequences of accesses are taken apart and put together.
part of rules

pub proof fn prefix_is_allowed(memory: Memory, accesses: [Access], count: Int) {
  require memory.allows_all(accesses), 0 <= count <= accesses.size
  claim memory.allows_all(accesses[..count])
}

pub proof fn one_more_is_allowed(memory: Memory, accesses: [Access], access: Access) {
  require memory.allows_all(accesses), memory.after_all(accesses).allows(access)
  claim memory.allows_all(accesses + [access])
  claim memory.after_all(accesses + [access]) == memory.after_all(accesses).after(access)
}

pub proof fn joined_are_allowed(memory: Memory, first: [Access], second: [Access]) {
  require memory.allows_all(first), memory.after_all(first).allows_all(second)
  claim memory.allows_all(first + second)
  claim memory.after_all(first + second) == memory.after_all(first).after_all(second)

  if second.last() is some(last) {
    others = second[..second.size - 1]
    joined_are_allowed(memory, first, others)
  }
}

pub proof fn hits_move_nothing(memory: Memory, accesses: [Access], from: Int, to: Int) {
  require memory.allows_all(accesses), 0 <= from <= to <= accesses.size
  require every at in from..to { not accesses[at].is_fault }
  claim memory.after_all(accesses[..to]).pages == memory.after_all(accesses[..from]).pages

  if from < to { hits_move_nothing(memory, accesses, from, to - 1) }
}

// A frame's last use is the last of the accesses that went to it, if any did.
pub proof fn last_uses_follow(memory: Memory, accesses: [Access]) {
  require memory.allows_all(accesses)

  spec times = memory.after_all(accesses).last_uses
  claim memory.after_all(accesses).clock == memory.clock + accesses.size
  claim every at, access in accesses {
    0 <= access.frame < times.size and times[access.frame] > memory.clock + at
  }

  claim every frame, time in times {
    time == memory.last_uses[frame]
      or time > memory.clock and accesses[time - memory.clock - 1].frame == frame
  }

  if accesses.size > 0 { last_uses_follow(memory, accesses[..accesses.size - 1]) }
}

pub proof fn accesses_extend_trace(
  memory: Memory,
  accesses: [Access],
  events: [Event],
  more: [Access],
) {
  require memory.allows_trace(accesses, events),
    memory.after_trace(accesses, events).allows_all(more)
  claim memory.allows_trace(accesses + more, events)
  claim memory.after_trace(accesses + more, events)
    == memory.after_trace(accesses, events).after_all(more)
  claim memory.freed_by(accesses + more, events) == memory.freed_by(accesses, events)

  if events.last() is some(last) {
    reached = memory.after_trace(accesses[..last.at], events[..events.size - 1])
    prove (accesses + more)[..last.at] == accesses[..last.at]
    prove (accesses + more)[last.at..] == accesses[last.at..] + more
    joined_are_allowed(reached.after_event(last), accesses[last.at..], more)
  } else {
    joined_are_allowed(memory, accesses, more)
  }
}

pub proof fn access_extends_trace(
  memory: Memory,
  accesses: [Access],
  events: [Event],
  access: Access,
) {
  require memory.allows_trace(accesses, events), memory.after_trace(accesses, events).allows(access)
  claim memory.allows_trace(accesses + [access], events)
  claim memory.after_trace(accesses + [access], events)
    == memory.after_trace(accesses, events).after(access)
  claim memory.freed_by(accesses + [access], events) == memory.freed_by(accesses, events)

  accesses_extend_trace(memory, accesses, events, [access])
}

pub proof fn event_extends_trace(
  memory: Memory,
  accesses: [Access],
  events: [Event],
  event: Event,
) {
  spec reached = memory.after_trace(accesses, events)

  require memory.allows_trace(accesses, events),
    event.at == accesses.size,
    reached.allows_event(event)

  claim memory.allows_trace(accesses, events + [event])
  claim memory.after_trace(accesses, events + [event]) == reached.after_event(event)
  claim memory.freed_by(accesses, events + [event])
    == memory.freed_by(accesses, events) + reached.count_in(event.freed())
}

spec fn Memory.is_well_placed(self) -> Bool {
  (every a in 0..@pages.size {
    every b in 0..a { @pages[a] is none or @pages[a] != @pages[b] }
  })
    and every frame in 0..@pages.size {
      if @pages[frame] is some(page) {
        any choice in 0..@layout.choice_count() { @layout.frame_of(page, choice) == frame }
      }
    }
}

proof fn accesses_misplace_no_page(memory: Memory, accesses: [Access]) {
  require memory.is_well_placed(), memory.allows_all(accesses)
  claim memory.after_all(accesses).is_well_placed()

  if accesses.size > 0 {
    accesses_misplace_no_page(memory, accesses[..accesses.size - 1])
  }
}

proof fn event_misplaces_no_page(memory: Memory, event: Event) {
  require memory.is_well_placed(), memory.allows_event(event)
  claim memory.after_event(event).is_well_placed()

  if event.change is :remap(remap) { prove memory.vacated_by(remap).is_well_placed() }
}

proof fn event_loses_no_page(memory: Memory, event: Event) {
  require memory.is_well_placed(), memory.allows_event(event)
  claim memory.after_event(event).resident()
    == memory.resident() - memory.count_in(event.freed()) - Int(event.evicts())

  free_loses_no_page(memory, event.freed())
  if event.change is :remap(remap) {
    freed = memory.without(just(remap.to))
    if memory.pages.find(remap.from) is some(frame) {
      prove memory.vacated_by(remap).pages == freed.pages.with_item_at(frame, none)
    } else {
      prove memory.vacated_by(remap).pages == freed.pages
    }
  }
}

proof fn accesses_lose_no_page(memory: Memory, accesses: [Access]) {
  require memory.allows_all(accesses)
  claim memory.after_all(accesses).resident()
    == memory.resident()
      + accesses.count(access => access.is_fault)
      - accesses.count(access => access.evicts)

  if accesses.size > 0 { accesses_lose_no_page(memory, accesses[..accesses.size - 1]) }
}

pub proof fn free_loses_no_page(memory: Memory, span: Span) {
  claim memory.without(span).resident() == memory.resident() - memory.count_in(span)
}

pub proof fn freeing_a_part_first_changes_nothing(memory: Memory, span: Span, page: Page) {
  require span.first <= page <= span.last
  claim memory.without(Span { first: page, last: page }).without(span) == memory.without(span)
}
