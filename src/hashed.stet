// Iceberg memory, whose pages are found through a page table of packed choice numbers.
//
// Accesses are taken a run at a time. If a run stops early, the rest of it goes one by one.
import ./change { Change, Remap, Timed }
import ./excerpt { look_ahead }
import ./iceberg { Iceberg, Time }
import ./layout { Layout, Page, max_frames }
import ./mapping { map_newcomer, unmap }
import ./page_table { PageTable, PagesPerEntry }
import ./paging { Paging, fault_is_recorded }
import ./rules { Access, Event, Memory }
import ./runs { Runner, run_size }
import ./span { Span }
import ./stamps { Stamp }

// Fewer accesses than this, as between two changes, are quicker one by one than in a run.
const min_run_size = 6

pub type Hashed<S: Stamp> {
  pub readonly memory: Iceberg<S>,
  pub readonly pages: PageTable,
  now: Time,  // of the next use
  runner: Runner,
  pub readonly history: ProofOnly<List<Access>> = proof_only([]),
  pub readonly events: ProofOnly<List<Event>> = proof_only([]),
}
  // Every access, free and remap so far has kept the spec's rules.
  claim rules.empty(@memory.layout).allows_trace(@history, @events)

  // The frames hold what the trace has left, and the page table says where each page is.
  claim @memory.matches(@plain()) and @pages.is_table_of(@plain())

  claim @memory.layout.frame_count() <= min(max_frames, S.last - run_size - 1)
  claim @runner.fits(@memory.layout) and @memory.is_before(@now)

spec fn Hashed.plain(self) -> Memory { rules.empty(@memory.layout).after_trace(@history, @events) }

// How many pages all of the changes have freed.
pub spec fn Hashed.freed(self) -> Int { rules.empty(@memory.layout).freed_by(@history, @events) }

pub spec fn Hashed.evictions_by_remaps(self) -> Int { rules.evictions_in(@events) }

pub spec fn Hashed.latest(self, count: Int) -> [Access] {
  require 0 <= count <= @history.size

  @history[@history.size - count..]
}

pub fn Hashed.new<S: Stamp>(layout: Layout, pages_per_entry: PagesPerEntry) -> Hashed<S> {
  require layout.frame_count() <= max_frames, layout.frame_count() + run_size < S.last
  claim result.memory.layout == layout and result.history == [] and result.events == []

  Hashed {
    memory: Iceberg(layout),
    pages: PageTable(layout.choice_count(), pages_per_entry, layout.frame_count()),
    now: 1,
    runner: Runner(layout),
  }
}

pub fn Hashed.replay(edit self, pages: [Page], changes: [Timed<Change>], edit paging: Paging) {
  claim @memory.layout == old @memory.layout

  // Each page is accessed once, in order, and `paging` has the faults and evictions of that.
  claim @history.size == old @history.size + pages.size
  claim @history == old @history + @latest(pages.size)
  claim every at, access in @latest(pages.size) { access.page == pages[at] }
  claim paging.is_fault.size == pages.size and paging.records(@latest(pages.size))

  // Each change is made once, in its place among them, and `paging` counts the pages that it takes.
  claim @has_made(old self, changes) and paging.freed == @freed() - (old self).freed()
  claim paging.evictions_by_remaps == @evictions_by_remaps() - (old self).evictions_by_remaps()

  paging.reset(pages.size)
  var from: Size = 0
  for number, timed in changes {
    invariant from <= pages.size and @has_accessed(old self, pages[..from])
    invariant paging.is_fault.size == pages.size and paging.records(@latest(from))

    // The changes so far are in the history, and their pages are counted.
    invariant @has_made(old self, changes[..number])
      and paging.freed == @freed() - (old self).freed()
    invariant paging.evictions_by_remaps
      == @evictions_by_remaps() - (old self).evictions_by_remaps()

    look_ahead(pages, changes, number, page => @pages.prefetch(page))
    @access_all(pages[..timed.at], from, edit paging, proof_only(@latest(from)))
    match timed.change {
      :free(span) => @free(span, timed.at, edit paging)
      :remap(remap) => @remap(remap, timed.at, edit paging, proof_only(@latest(timed.at)))
    }

    from = timed.at
  }

  @access_all(pages, from, edit paging, proof_only(@latest(from)))
}

fn Hashed.free(edit self, span: Span, at: Size, edit paging: Paging) {
  claim @memory.layout == old @memory.layout and @history == old @history
  claim @events == old @events + [Event { at: @history.size, change: :free(span) }]
  claim paging.has_same_accesses(old paging)
  claim paging.freed == old paging.freed + @freed() - (old self).freed()

  // It takes out exactly the pages that it names. The others keep their choice numbers and frames.
  claim every page: Page {
    @pages.choice_of(page) == if span.has(page) { none } else { (old @pages).choice_of(page) }
  }

  spec plain = @plain()
  spec var current = plain
  found = @pages.pages_in(span)
  for done, page in found {
    invariant @memory.matches(current) and @pages.is_table_of(current) and @memory.is_before(@now)
    invariant paging.freed == old paging.freed + plain.resident() - current.resident()
    invariant current.without(span) == plain.without(span)
    invariant every other: Page {
      @pages.choice_of(other)
        == if found[..done].has(other) { none } else { (old @pages).choice_of(other) }
    }

    was_overflow = take_out(edit @memory, edit @pages, page, at, edit paging, proof_only(current))
    paging.record_freeing(was_overflow)
    proof rules.freeing_a_part_first_changes_nothing(current, span, page)
    spec current = current.without(rules.just(page))
  }

  spec freeing = Event { at: @history.size, change: :free(span) }
  prove every occupant in current.pages { not rules.is_in(span, occupant) }
  prove current.without(span).pages == current.pages
  prove @memory.matches(current.without(span)) and @pages.is_table_of(current.without(span))

  // Memory has shrunk by just the named pages that it had.
  proof rules.free_loses_no_page(plain, span)
  proof rules.event_extends_trace(rules.empty(@memory.layout), @history, @events, freeing)
  @events = proof_only(@events + [freeing])
}

// A page's permitted frames depend on its address, so it leaves its frame and is placed afresh.
fn Hashed.remap(
  edit self,
  remap: Remap,
  at: Size,
  edit paging: Paging,
  earlier: ProofOnly<List<Access>>,
) {
  proved require paging.records(earlier)
  claim @memory.layout == old @memory.layout and @history == old @history
  claim @events.last() is some(event)
    and @events == old @events + [event]
    and event.at == @history.size
    and event.change == :remap(remap)
  claim paging.records(earlier) and paging.is_fault == old paging.is_fault
  claim paging.freed == old paging.freed + @freed() - (old self).freed()
  claim paging.evictions_by_remaps
    == old paging.evictions_by_remaps + @evictions_by_remaps() - (old self).evictions_by_remaps()

  // A page that was in memory is now at its new address, and is no longer at its old one.
  claim (@pages.choice_of(remap.to) is none) == ((old @pages).choice_of(remap.from) is none)
  claim @pages.choice_of(remap.from) is none

  Remap { from, to } = remap
  spec plain = @plain()
  spec freed = plain.without(rules.just(to))
  if @pages.get(to) is not none {
    was_overflow = take_out(edit @memory, edit @pages, to, at, edit paging, proof_only(plain))
    paging.record_freeing(was_overflow)
  } else {
    prove freed.pages == plain.pages
  }

  prove @memory.matches(freed) and @pages.is_table_of(freed)
  proof rules.free_loses_no_page(plain, rules.just(to))
  spec vacated = plain.vacated_by(remap)
  spec var event = Event { at: @history.size, change: :remap(remap) }
  if @pages.get(from) is not none {
    was_overflow = take_out(edit @memory, edit @pages, from, at, edit paging, proof_only(freed))
    paging.record_vacating(was_overflow)
    if @now > S.last { @now = @memory.renumber() + 1 }
    move_in(edit @memory, edit @pages, to, @now, at, edit paging, proof_only(vacated), earlier)
    @now += 1
    spec event = Event { ..event, arrival: arrival_of(@pages, vacated, to) }
  } else {
    prove vacated.pages == freed.pages
  }

  prove @memory.matches(plain.after_event(event)) and @pages.is_table_of(plain.after_event(event))
  proof rules.event_extends_trace(rules.empty(@memory.layout), @history, @events, event)
  @events = proof_only(@events + [event])
}

// Gives a remapped page a frame as a newcomer, though it has made no fault.
inline fn move_in<S: Stamp>(
  edit memory: Iceberg<S>,
  edit table: PageTable,
  page: Page,
  now: Time,
  at: Size,
  edit paging: Paging,
  plain: ProofOnly<Memory>,
  earlier: ProofOnly<List<Access>>,
) {
  proved require memory.matches(plain) and table.is_table_of(plain) and not plain.pages.has(page)
  proved require now <= S.last and memory.is_before(now) and paging.records(earlier)
  claim memory.is_before(now + 1) and paging.records(earlier)
  claim paging.is_fault == old paging.is_fault and paging.freed == old paging.freed
  claim arrival_of(table, plain, page) is some(arrival)
    and plain.allows(arrival)
    and memory.matches(plain.after(arrival))
    and table.is_table_of(plain.after(arrival))
    and paging.evictions_by_remaps == old paging.evictions_by_remaps + Int(arrival.evicts)

  admission = memory.admit(page, now)
  map_newcomer(edit table, memory.layout, page, admission, :remap, at, edit paging)
  proof {
    iceberg.right_choice_is_allowed(old memory, plain, page, admission.choice)
    if arrival_of(table, plain, page) is some(arrival) {
      page_table.fault_is_mapped(old table, table, plain, arrival)
    }
  }
}

// How the page came into the plain memory, to have the choice number that it has.
spec fn arrival_of(table: PageTable, plain: Memory, page: Page) -> Access? {
  choice = try table.choice_of(page)
  if choice >= plain.layout.choice_count() { return none }
  frame = plain.layout.frame_of(page, choice)
  Access { page, frame, is_fault: true, choice, evicts: plain.pages[frame] is not none }
}

// Returns whether the page was in overflow.
inline fn take_out<S: Stamp>(
  edit memory: Iceberg<S>,
  edit table: PageTable,
  page: Page,
  at: Size,
  edit paging: Paging,
  plain: ProofOnly<Memory>,
) -> Bool {
  proved require memory.matches(plain) and table.is_table_of(plain)

  spec after = plain.without(rules.just(page))
  claim memory.matches(after)
    and table.is_table_of(after)
    and after.resident() == plain.resident() - 1
  claim every frame in 0..plain.pages.size { memory.time_at(frame) <= (old memory).time_at(frame) }
  claim table.is_same_but_for(old table, page, none)
  claim paging.has_same_accesses(old paging) and paging.freed == old paging.freed

  choice = table.get(page) else panic("the page is in memory")
  frame = memory.layout.frame_of(page, choice)
  prove after.pages == plain.pages.with_item_at(frame, none)
  memory.vacate(frame)
  unmap(edit table, page, at, edit paging)
  choice >= memory.layout.main_frames
}

// Accesses the pages from `from` on. The `earlier` accesses of the batch come before them.
fn Hashed.access_all(
  edit self,
  pages: [Page],
  from: Size,
  edit paging: Paging,
  earlier: ProofOnly<List<Access>>,
) {
  proved require paging.records(earlier) and earlier.size == from
  proved require pages.size <= paging.is_fault.size
  require from <= pages.size
  claim @has_accessed(old self, pages[from..])
  claim @events == old @events
    and @freed() == (old self).freed()
    and paging.freed == old paging.freed
  claim paging.evictions_by_remaps == old paging.evictions_by_remaps
  claim paging.records(earlier + @latest(pages.size - from))
    and paging.is_fault.size == old paging.is_fault.size

  spec var batch: [Access] = []
  for first in from..pages.size by run_size {
    invariant @memory.layout == old @memory.layout and @history == old @history + batch
    invariant from + batch.size == min(first, pages.size)
      and every at, access in batch { access.page == pages[from + at] }
    invariant paging.is_fault.size == old paging.is_fault.size and paging.records(earlier + batch)

    if @now + run_size > S.last { @now = @memory.renumber() + 1 }
    run = pages[first..].first_items(run_size)
    done = if run.size < min_run_size {
      0
    } else {
      @replay_run(run, first, edit paging, proof_only(earlier + batch))
    }

    spec batch = batch + @latest(done)
    for at in done..run.size {
      invariant @memory.layout == old @memory.layout and @history == old @history + batch
      invariant from + batch.size == first + at
        and every i, access in batch { access.page == pages[from + i] }
      invariant @events == old @events
        and @freed() == (old self).freed()
        and paging.freed == old paging.freed
      invariant @now + run.size - at <= S.last

      @replay_one(run[at], first + at, edit paging, proof_only(earlier + batch))
      spec batch = batch + @latest(1)
    }
  }
}

// Returns how many of the accesses it took. The `earlier` ones of the batch come before `first`.
inline fn Hashed.replay_run(
  edit self,
  run: [Page],
  first: Size,
  edit paging: Paging,
  earlier: ProofOnly<List<Access>>,
) -> Size {
  proved require run.size <= run_size and @now + run_size <= S.last
  proved require paging.records(earlier) and earlier.size == first
  proved require first + run.size <= paging.is_fault.size
  claim result <= run.size and @has_taken(old self, run[..result])
  claim paging.records(earlier + @latest(result))
    and paging.is_fault.size == old paging.is_fault.size
  claim paging.evictions_by_remaps == old paging.evictions_by_remaps

  done = @runner.replay(
    edit @memory,
    edit @pages,
    run,
    @now,
    first,
    edit paging,
    proof_only(@plain()),
    earlier,
  )
  proof rules.accesses_extend_trace(rules.empty(@memory.layout), @history, @events, @runner.placed)
  @history = proof_only(@history + @runner.placed)
  @now += done
  done
}

fn Hashed.replay_one(
  edit self,
  page: Page,
  at: Size,
  edit paging: Paging,
  earlier: ProofOnly<List<Access>>,
) {
  proved require @now <= S.last
  proved require paging.records(earlier) and earlier.size == at < paging.is_fault.size
  claim @has_taken(old self, [page])
  claim paging.records(earlier + @latest(1)) and paging.is_fault.size == old paging.is_fault.size
  claim paging.evictions_by_remaps == old paging.evictions_by_remaps

  spec plain = @plain()
  (layout, now) = (@memory.layout, @now)
  @now += 1
  if @pages.get(page) is some(choice) {
    frame = layout.frame_of(page, choice)
    if @memory.occupant(frame) != page {
      panic("a translation led to a frame that doesn't hold its page")
    }

    @memory.touch(frame, now)
    spec hit = Access { page, frame }
    proof rules.access_extends_trace(rules.empty(layout), @history, @events, hit)
    @history = proof_only(@history + [hit])
    return
  }

  admission = @memory.admit(page, now)
  map_newcomer(edit @pages, layout, page, admission, :fault, at, edit paging)

  spec fault = Access {
    page,
    frame: layout.frame_of(page, admission.choice),
    is_fault: true,
    choice: admission.choice,
    evicts: admission.evicted is not none,
  }

  proof {
    iceberg.right_choice_is_allowed(old @memory, plain, page, admission.choice)
    rules.access_extends_trace(rules.empty(layout), @history, @events, fault)
    page_table.fault_is_mapped(old @pages, @pages, plain, fault)
    fault_is_recorded(old paging, paging, earlier, fault)
  }

  @history = proof_only(@history + [fault])
}

// These pages have been accessed since `before`.
spec fn Hashed.has_accessed(self, before: Hashed<S>, pages: [Page]) -> Bool {
  @memory.layout == before.memory.layout
    and @history.size == before.history.size + pages.size
    and @history == before.history + @latest(pages.size)
    and every at, access in @latest(pages.size) { access.page == pages[at] }
}

// That's all that has happened, and the clock has counted them.
spec fn Hashed.has_taken(self, before: Hashed<S>, pages: [Page]) -> Bool {
  @has_accessed(before, pages)
    and @now == before.now + pages.size
    and @events == before.events
    and @freed() == before.freed()
}

// These changes have been made since `before`, which is where their places are counted from.
pub spec fn Hashed.has_made(self, before: Hashed<S>, changes: [Timed<Change>]) -> Bool {
  known = before.events.size
  @events.size == known + changes.size
    and @events[..known] == before.events
    and every number, timed in changes {
      event = @events[known + number]
      event.at == before.history.size + timed.at and event.change == timed.change
    }
}
