// A translation buffer, a page table and a memory, which count what each access costs.
import ./buffer { Buffer }
import ./frames { Memory }
import ./layout { Page }
import ./page_table { PageTable, PagesPerEntry }

// How many accesses ahead a page's frame is fetched into the host's cache. Finding the frame takes
// the page's entry, so that's fetched twice as far ahead.
const lookahead = 8

// Only a miss or a fault needs the page table. A fault's page wasn't in memory.
pub type Outcome = hit | miss | fault

pub data Event { outcome: Outcome, choice: Size, evicted: Page? = none }

// `resident` is how many pages were in memory.
pub data FirstEviction { access: Size, resident: Size }

pub data Counts {
  accesses: Size = 0,
  misses: Size = 0,  // including faults
  faults: Size = 0,
  evictions: Size = 0,
  first_eviction: FirstEviction? = none,
}

pub fn Counts.resident(self) -> Size { @faults - @evictions }

fn Counts.record(edit self, event: Event) {
  @accesses += 1
  if event.outcome is not :hit { @misses += 1 }
  if event.outcome is :fault { @faults += 1 }
  if event.evicted is none { return }
  @evictions += 1
  if @evictions == 1 {
    @first_eviction = FirstEviction { access: @accesses, resident: @resident() }
  }
}

pub type Machine<M: Memory> {
  pub readonly memory: M,
  pub readonly pages: PageTable,
  pub readonly counts: Counts,
  buffer: Buffer,
}

pub fn Machine.new<M: Memory>(
  take memory: M,
  take buffer: Buffer,
  pages_per_entry: PagesPerEntry,
) -> Machine<M> {
  pages = PageTable(memory.choice_count(), pages_per_entry, memory.frame_count())
  Machine { memory, pages, counts: Counts {}, buffer }
}

pub fn Machine.replay(edit self, pages: [Page]) {
  for at, page in pages {
    if pages.get(at + 2 * lookahead) is some(later) { @pages.prefetch(later) }
    if pages.get(at + lookahead) is some(soon) { @memory.prefetch(soon, @pages.get(soon)) }
    _ = @access(page)
  }
}

pub fn Machine.access(edit self, page: Page) -> Event {
  event = if @pages.get(page) is some(choice) { @translate(page, choice) } else { @fault(page) }
  @counts.record(event)
  event
}

fn Machine.translate(edit self, page: Page, choice: Size) -> Event {
  @memory.touch(page, choice, @counts.accesses + 1)
  was_buffered = @buffer.touch(@pages.entry_of(page))
  Event { outcome: if was_buffered { :hit } else { :miss }, choice }
}

fn Machine.fault(edit self, page: Page) -> Event {
  admission = @memory.admit(page, @counts.accesses + 1)
  if admission.evicted is some(victim) { @unmap(victim) }
  @pages.set(page, admission.choice)
  _ = @buffer.touch(@pages.entry_of(page))
  Event { outcome: :fault, choice: admission.choice, evicted: admission.evicted }
}

// An entry stays in the buffer for as long as it maps some other page.
fn Machine.unmap(edit self, page: Page) {
  @pages.set(page, none)
  entry = @pages.entry_of(page)
  if @pages.is_blank(entry) { @buffer.invalidate(entry) }
}
