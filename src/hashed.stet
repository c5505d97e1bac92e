// Iceberg memory, whose pages are found through a page table of packed choice numbers.
//
// Accesses are taken a run at a time. If a run stops early, the rest of it goes one by one.
import ./iceberg { Iceberg, Time }
import ./layout { Layout, Page }
import ./page_table { PageTable, PagesPerEntry }
import ./paging { Paging }
import ./runs { Scratch, run_size, unmap }
import ./stamps { Stamp }

pub type Hashed<S: Stamp> {
  pub readonly memory: Iceberg<S>,
  pub readonly pages: PageTable,
  now: Time,  // of the next access
  scratch: Scratch,
}
  claim @memory.layout.frame_count() + run_size < S.last
  claim @scratch.fits(@memory.layout)
  claim @memory.is_before(@now)

pub fn Hashed.new<S: Stamp>(layout: Layout, pages_per_entry: PagesPerEntry) -> Hashed<S> {
  require layout.frame_count() + run_size < S.last

  Hashed {
    memory: Iceberg(layout),
    pages: PageTable(layout.choice_count(), pages_per_entry, layout.frame_count()),
    now: 1,
    scratch: Scratch(layout),
  }
}

pub fn Hashed.replay(edit self, pages: [Page], edit paging: Paging) {
  paging.reset(pages.size)
  for first in 0..pages.size by run_size {
    if @now + run_size > S.last { @now = @memory.renumber() + 1 }
    run = pages[first..].first_items(run_size)
    done = @scratch.replay(edit @memory, edit @pages, run, @now, first, edit paging)
    @now += done
    for at in done..run.size {
      invariant @now + run.size - at <= S.last

      @replay_one(run[at], first + at, edit paging)
    }
  }
}

fn Hashed.replay_one(edit self, page: Page, at: Size, edit paging: Paging) {
  proved require @now <= S.last
  claim @now == old @now + 1

  (layout, now) = (@memory.layout, @now)
  @now += 1
  if @pages.get(page) is some(choice) {
    frame = layout.frame_of(page, choice)
    if @memory.occupant(frame) != page {
      panic("a translation led to a frame that doesn't hold its page")
    }

    return @memory.touch(frame, now)
  }

  admission = @memory.admit(page, now)
  if admission.evicted is some(victim) { unmap(edit @pages, victim, at, edit paging) }
  @pages.set(page, admission.choice)
  paging.is_fault[at] = true
}
