// A memory and a translation buffer, which count what each access costs.
import ./buffer { Buffer, EntryCount }
import ./layout { Page }
import ./paging { Pager, Paging }

// `resident` is how many pages were in memory.
pub data FirstEviction { access: Size, resident: Size }

pub data Counts {
  accesses: Size = 0,
  misses: Size = 0,  // including faults
  faults: Size = 0,
  evictions: Size = 0,
  first_eviction: FirstEviction? = none,
}

pub fn Counts.resident(self) -> Size { @faults - @evictions }

fn Counts.record(edit self, paging: Paging, misses: Size) {
  if @evictions == 0 and paging.first_eviction is some(at) {
    resident = @faults + paging.faults_before(at)
    @first_eviction = FirstEviction { access: @accesses + at + 1, resident }
  }

  @accesses += paging.is_fault.size
  @misses += misses
  @faults += paging.fault_count()
  @evictions += paging.evictions
}

pub type Machine<M: Pager> {
  pub readonly memory: M,
  pub readonly counts: Counts,
  buffer: Buffer,
  paging: Paging,
}

pub fn Machine.new<M: Pager>(take memory: M, entries: EntryCount, ways: EntryCount) -> Machine<M> {
  buffer = Buffer(entries, ways, memory.pages_per_entry(), memory.frame_count())
  Machine { memory, counts: Counts {}, buffer, paging: Paging {} }
}

pub fn Machine.replay(edit self, pages: [Page]) {
  @memory.replay(pages, edit @paging)
  misses = @buffer.replay(pages, @paging)
  @counts.record(@paging, misses)
}
