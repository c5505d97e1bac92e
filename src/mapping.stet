// Keeps the hashed memory's page table, and its record of the batch, in step with its frames.
import ./iceberg { Admission }
import ./layout { Layout, Page }
import ./page_table { PageTable }
import ./paging { Cause, Paging }

// Maps a page that has just been given a frame, in place of any victim, and records its arrival.
pub inline fn map_newcomer(
  edit table: PageTable,
  layout: Layout,
  page: Page,
  admission: Admission,
  cause: Cause,
  at: Size,
  edit paging: Paging,
) {
  if admission.evicted is some(victim) {
    paging.record_eviction(at, cause)
    unmap(edit table, victim, at, edit paging, successor: page)
  } else {
    paging.record_filling(admission.choice >= layout.main_frames)
  }

  table.set(page, admission.choice)
  if cause is :fault { paging.is_fault[at] = true }
}

// The page's entry stays in the buffer if it maps some other page, or is about to map `successor`.
pub inline fn unmap(
  edit table: PageTable,
  page: Page,
  at: Size,
  edit paging: Paging,
  successor: Page? = none,
) {
  if not table.remove(page) { return }
  entry = table.entry_of(page)
  if successor is some(next) and table.entry_of(next) == entry { return }
  paging.record_blanking(at, entry)
}
