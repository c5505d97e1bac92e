// Conventional memory, in which any page may use any frame. Once it's full, it evicts the least
// recently used page of all.
//
// No count depends on which frame a page has, so it only records which pages are in memory. Nor
// does it tell the buffer of an eviction. The victim's entry is older than any other in its set, so
// it's replaced first, just as if its way were free.
import ./layout { Page }
import ./paging { Paging }
import ./recency { Recency }
import ./stamps { Stamp }

pub type Unrestricted<S: Stamp> { frame_count: Size, resident: Recency<S> }

pub fn Unrestricted.new<S: Stamp>(frame_count: Size) -> Unrestricted<S> {
  Unrestricted { frame_count, resident: Recency(frame_count, 2 * frame_count) }
}

pub fn Unrestricted.replay(edit self, pages: [Page], edit paging: Paging) {
  free = @frame_count - @resident.size()
  paging.reset(pages.size)
  @resident.touch_all(pages, 0, edit paging.is_fault)
  faults = paging.fault_count()
  paging.resident.add(min(faults, free))
  paging.evictions = max(faults - free, 0)
  if paging.evictions > 0 { paging.first_eviction = paging.place_of_fault(free) }
}
