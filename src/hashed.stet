// Iceberg memory, whose pages are found through a page table of packed choice numbers.
//
// Accesses are taken a run at a time. If a run stops early, the rest of it goes one by one.
import ./excerpt { Free, look_ahead }
import ./iceberg { Iceberg, Time }
import ./layout { Layout, Page, max_frames }
import ./page_table { PageTable, PagesPerEntry }
import ./paging { Blanked, Paging, fault_is_recorded, hits_need_no_record }
import ./rules { Access, Memory }
import ./runs { Scratch, run_size, unmap }
import ./stamps { Stamp }

// Fewer accesses than this, as between two frees, are quicker one by one than in a run.
const min_run_size = 6

pub type Hashed<S: Stamp> {
  pub readonly memory: Iceberg<S>,
  pub readonly pages: PageTable,
  now: Time,  // of the next access
  scratch: Scratch,
  pub readonly history: ProofOnly<List<Access>> = proof_only([]),
}
  // Every access so far has kept the spec's rules.
  claim rules.empty(@memory.layout).allows_all(@history)

  // The frames hold what those accesses left, and the page table says where each page is.
  claim @memory.matches(@plain()) and @pages.is_table_of(@plain())

  claim @memory.layout.frame_count() <= min(max_frames, S.last - run_size - 1)
  claim @scratch.fits(@memory.layout) and @memory.is_before(@now)

spec fn Hashed.plain(self) -> Memory { rules.empty(@memory.layout).after_all(@history) }

pub spec fn Hashed.latest(self, count: Int) -> [Access] {
  require 0 <= count <= @history.size

  @history[@history.size - count..]
}

pub fn Hashed.new<S: Stamp>(layout: Layout, pages_per_entry: PagesPerEntry) -> Hashed<S> {
  require layout.frame_count() <= max_frames, layout.frame_count() + run_size < S.last
  claim result.memory.layout == layout and result.history == []

  Hashed {
    memory: Iceberg(layout),
    pages: PageTable(layout.choice_count(), pages_per_entry, layout.frame_count()),
    now: 1,
    scratch: Scratch(layout),
  }
}

pub fn Hashed.replay(edit self, pages: [Page], frees: [Free], edit paging: Paging) {
  claim @memory.layout == old @memory.layout

  // Each page is accessed once, in order, and `paging` has just the faults and evictions of that.
  claim @history.size == old @history.size + pages.size
  claim @history == old @history + @latest(pages.size)
  claim every at, access in @latest(pages.size) { access.page == pages[at] }
  claim paging.is_fault.size == pages.size and paging.records(@latest(pages.size))

  paging.reset(pages.size)
  var from: Size = 0
  for number, free in frees {
    look_ahead(pages, frees, number, page => @pages.prefetch(page))
    @access_all(pages[..free.at], from, edit paging, proof_only(@latest(from)))
    @free(free, edit paging)
    from = free.at
  }

  @access_all(pages, from, edit paging, proof_only(@latest(from)))
}

fn Hashed.free(edit self, free: Free, edit paging: Paging) {
  layout = @memory.layout
  for page in @pages.pages_in(free.pages) {
    choice = @pages.get(page) else panic("a page was listed twice")
    @memory.vacate(layout.frame_of(page, choice))
    paging.record_freeing(is_overflow: choice >= layout.main_frames)
    if @pages.remove(page) {
      paging.blanked.push(Blanked { at: free.at, entry: @pages.entry_of(page) })
    }
  }
}

// Accesses the pages from `from` on. The `earlier` accesses of the batch come before them.
fn Hashed.access_all(
  edit self,
  pages: [Page],
  from: Size,
  edit paging: Paging,
  earlier: ProofOnly<List<Access>>,
) {
  spec var batch: [Access] = earlier
  for first in from..pages.size by run_size {
    invariant @memory.layout == old @memory.layout and @history == old @history + batch[from..]
    invariant batch.size == min(first, pages.size)
      and every at, access in batch { access.page == pages[at] }
    invariant paging.is_fault.size == pages.size and paging.records(batch)

    if @now + run_size > S.last { @now = @memory.renumber() + 1 }
    run = pages[first..].first_items(run_size)
    done = if run.size < min_run_size {
      0
    } else {
      @replay_run(run, first, edit paging, proof_only(batch))
    }

    spec batch = batch + @latest(done)
    for at in done..run.size {
      invariant @memory.layout == old @memory.layout and @history == old @history + batch[from..]
      invariant batch.size == first + at and every i, access in batch { access.page == pages[i] }
      invariant paging.is_fault.size == pages.size and paging.records(batch)
      invariant @now + run.size - at <= S.last

      @replay_one(run[at], first + at, edit paging, proof_only(batch))
      spec batch = batch + @latest(1)
    }
  }
}

// Returns how many of the accesses it took. The `earlier` ones of the batch come before `first`.
inline fn Hashed.replay_run(
  edit self,
  run: [Page],
  first: Size,
  edit paging: Paging,
  earlier: ProofOnly<List<Access>>,
) -> Size {
  proved require run.size <= run_size and @now + run_size <= S.last
  proved require paging.records(earlier) and earlier.size == first
  proved require first + run.size <= paging.is_fault.size
  claim result <= run.size and @has_taken(old self, run[..result])
  claim paging.records(earlier + @latest(result))
    and paging.is_fault.size == old paging.is_fault.size

  done = @scratch.replay(
    edit @memory,
    edit @pages,
    run,
    @now,
    first,
    edit paging,
    proof_only(@plain()),
    earlier,
  )
  proof rules.joined_are_allowed(rules.empty(@memory.layout), @history, @scratch.placed)
  @history = proof_only(@history + @scratch.placed)
  @now += done
  done
}

fn Hashed.replay_one(
  edit self,
  page: Page,
  at: Size,
  edit paging: Paging,
  earlier: ProofOnly<List<Access>>,
) {
  proved require @now <= S.last
  proved require paging.records(earlier) and earlier.size == at < paging.is_fault.size
  claim @has_taken(old self, [page])
  claim paging.records(earlier + @latest(1)) and paging.is_fault.size == old paging.is_fault.size

  spec plain = @plain()
  (layout, now) = (@memory.layout, @now)
  @now += 1
  if @pages.get(page) is some(choice) {
    frame = layout.frame_of(page, choice)
    if @memory.occupant(frame) != page {
      panic("a translation led to a frame that doesn't hold its page")
    }

    @memory.touch(frame, now)
    spec hit = Access { page, frame }
    proof rules.one_more_is_allowed(rules.empty(layout), @history, hit)
    proof hits_need_no_record(paging, earlier, [hit])
    @history = proof_only(@history + [hit])
    prove @latest(1) == [hit]
    return
  }

  admission = @memory.admit(page, now)
  if admission.evicted is some(victim) {
    unmap(edit @pages, victim, at, edit paging)
  } else {
    paging.record_filling(admission.choice >= layout.main_frames)
  }

  @pages.set(page, admission.choice)
  paging.is_fault[at] = true

  spec fault = Access {
    page,
    frame: layout.frame_of(page, admission.choice),
    is_fault: true,
    choice: admission.choice,
    evicts: admission.evicted is not none,
  }

  proof {
    iceberg.right_choice_is_allowed(old @memory, plain, page, admission.choice)
    rules.one_more_is_allowed(rules.empty(layout), @history, fault)
    page_table.fault_is_mapped(old @pages, @pages, plain, fault)
    fault_is_recorded(old paging, paging, earlier, fault)
  }

  @history = proof_only(@history + [fault])
  prove @latest(1) == [fault]
}

// These pages have been accessed since `before`.
spec fn Hashed.has_taken(self, before: Hashed<S>, pages: [Page]) -> Bool {
  @memory.layout == before.memory.layout
    and @now == before.now + pages.size
    and @history.size == before.history.size + pages.size
    and @history == before.history + @latest(pages.size)
    and every at, access in @latest(pages.size) { access.page == pages[at] }
}
