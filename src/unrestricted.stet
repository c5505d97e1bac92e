// Conventional memory, in which any page may use any frame. Once it's full, it evicts the least
// recently used page of all.
//
// No count depends on which frame a page has, so it only records which pages are in memory. Nor
// does it tell the buffer of an eviction. The victim's entry is older than any other in its set, so
// it's replaced first, just as if its way were free. A freed page's entry may be of any age.
import ./change { Change, Remap, Timed }
import ./excerpt { look_ahead }
import ./layout { Page }
import ./paging { Paging }
import ./recency { Recency }
import ./span { Span }
import ./stamps { Stamp }

pub type Unrestricted<S: Stamp> { frame_count: Size, resident: Recency<S> }

pub fn Unrestricted.new<S: Stamp>(frame_count: Size) -> Unrestricted<S> {
  Unrestricted { frame_count, resident: Recency(frame_count, 2 * frame_count) }
}

pub fn Unrestricted.replay(
  edit self,
  pages: [Page],
  changes: [Timed<Change>],
  edit paging: Paging,
) {
  paging.reset(pages.size)
  var from: Size = 0
  for number, timed in changes {
    look_ahead(pages, changes, number, page => @resident.prefetch(page))
    @access_all(pages[..timed.at], from, edit paging)
    match timed.change {
      :free(span) => @free(span, timed.at, edit paging)
      :remap(remap) => @remap(remap, timed.at, edit paging)
    }

    from = timed.at
  }

  @access_all(pages, from, edit paging)
}

// Accesses the pages from `from` on.
fn Unrestricted.access_all(edit self, pages: [Page], from: Size, edit paging: Paging) {
  room = @frame_count - @resident.size()
  @resident.touch_all(pages[from..], 0, edit paging.is_fault[from..pages.size])
  paging.record_faults(from, pages.size, room)
}

fn Unrestricted.free(edit self, span: Span, at: Size, edit paging: Paging) {
  @resident.remove_all(span, page => {
    paging.record_freeing(is_overflow: false)
    paging.record_blanking(at, page)
  })
}

// The page keeps its frame, so this never evicts.
fn Unrestricted.remap(edit self, remap: Remap, at: Size, edit paging: Paging) {
  if @resident.remove(remap.to) { paging.record_freeing(is_overflow: false) }

  // An evicted page may have left its entry behind, which mustn't map the page that moves in.
  paging.record_blanking(at, remap.to)
  if not @resident.remove(remap.from) { return }
  paging.record_blanking(at, remap.from)
  _ = @resident.touch(remap.to)
}
