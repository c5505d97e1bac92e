// Conventional memory, in which any page may use any frame. Once it's full, it evicts the least
// recently used page of all.
//
// No count depends on which frame a page has, so it only records which pages are in memory. Nor
// does it tell the buffer of an eviction. The victim's entry is older than any other in its set, so
// it's replaced first, just as if its way were free. A freed page's entry may be of any age.
import ./excerpt { Free, look_ahead }
import ./layout { Page }
import ./paging { Blanked, Paging }
import ./recency { Recency }
import ./stamps { Stamp }

pub type Unrestricted<S: Stamp> { frame_count: Size, resident: Recency<S> }

pub fn Unrestricted.new<S: Stamp>(frame_count: Size) -> Unrestricted<S> {
  Unrestricted { frame_count, resident: Recency(frame_count, 2 * frame_count) }
}

pub fn Unrestricted.replay(edit self, pages: [Page], frees: [Free], edit paging: Paging) {
  paging.reset(pages.size)
  var from: Size = 0
  for number, free in frees {
    look_ahead(pages, frees, number, page => @resident.prefetch(page))
    @access_all(pages[..free.at], from, edit paging)
    @free(free, edit paging)
    from = free.at
  }

  @access_all(pages, from, edit paging)
}

// Accesses the pages from `from` on.
fn Unrestricted.access_all(edit self, pages: [Page], from: Size, edit paging: Paging) {
  room = @frame_count - @resident.size()
  @resident.touch_all(pages[from..], 0, edit paging.is_fault[from..pages.size])
  faults = paging.faults_in(from, pages.size)
  paging.resident.add(min(faults, room))
  if faults <= room { return }
  if paging.evictions == 0 { paging.first_eviction = paging.place_of_fault(from, room) }
  paging.evictions += faults - room
}

fn Unrestricted.free(edit self, free: Free, edit paging: Paging) {
  @resident.remove_all(free.pages, page => {
    paging.record_freeing(is_overflow: false)
    paging.blanked.push(Blanked { at: free.at, entry: page })
  })
}
