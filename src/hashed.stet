// Iceberg memory, whose pages are found through a page table of packed choice numbers.
import ./iceberg { Iceberg }
import ./layout { Layout, Page }
import ./page_table { PageTable, PagesPerEntry }
import ./paging { Blanked, Pager, Paging }

// How many accesses ahead a page's frame is fetched into the host's cache. Finding the frame takes
// the page's entry, so that's fetched twice as far ahead.
const lookahead = 8

pub type Hashed { memory: Iceberg, pub readonly pages: PageTable, now: Size }

pub fn Hashed.new(layout: Layout, pages_per_entry: PagesPerEntry) -> Hashed {
  pages = PageTable(layout.choice_count(), pages_per_entry, layout.frame_count())
  Hashed { memory: Iceberg(layout), pages, now: 0 }
}

pub Hashed is Pager {
  fn frame_count(self) -> Size { @memory.layout.frame_count() }

  fn width(self) -> Size { @pages.width }

  fn pages_per_entry(self) -> Size { @pages.pages_per_entry() }

  fn replay(edit self, pages: [Page], edit paging: Paging) {
    paging.reset(pages.size)
    for at, page in pages {
      if pages.get(at + 2 * lookahead) is some(later) { @pages.prefetch(later) }
      if pages.get(at + lookahead) is some(soon) { @memory.prefetch(soon, @pages.get(soon)) }
      @now += 1
      if @pages.get(page) is some(choice) {
        @memory.touch(page, choice, @now)
      } else {
        @fault(page, at, edit paging)
      }
    }
  }
}

fn Hashed.fault(edit self, page: Page, at: Size, edit paging: Paging) {
  paging.is_fault[at] = true
  admission = @memory.admit(page, @now)
  if admission.evicted is some(victim) {
    paging.record_eviction(at)
    @pages.set(victim, none)
    entry = @pages.entry_of(victim)
    if @pages.is_blank(entry) { paging.blanked.push(Blanked { at, entry }) }
  }

  @pages.set(page, admission.choice)
}
