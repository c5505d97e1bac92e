// Counts what each access costs a machine, once it has been through memory.
import ./buffer { Buffer }
import ./excerpt { Excerpt }
import ./paging { Paging }

// `access` is how many accesses had begun, and `resident` how many pages were in memory.
pub data FirstEviction { access: Size, resident: Size }

pub data Counts {
  accesses: Size = 0,
  misses: Size = 0,  // including faults
  faults: Size = 0,
  evictions: Size = 0,
  freed: Size = 0,
  peak_resident: Size = 0,
  peak_overflow: Size? = none,  // if the machine has overflow frames
  first_eviction: FirstEviction? = none,
}

pub fn Counts.resident(self) -> Size { @faults - @evictions - @freed }

fn Counts.record(edit self, excerpt: Excerpt, paging: Paging, misses: Size) {
  if @evictions == 0 and paging.first_eviction is some(first) {
    @first_eviction = FirstEviction {
      access: @accesses + excerpt.access_of(first.at) + Int(first.cause is :fault),
      resident: @resident() + first.gain,
    }
  }

  @peak_resident = max(@peak_resident, @resident() + paging.resident.peak)
  @accesses += excerpt.access_count
  @misses += misses
  @faults += paging.fault_count()
  @evictions += paging.evictions
  @freed += paging.freed
}

pub type Meter { buffer: Buffer, in_overflow: Size = 0, pub readonly counts: Counts }

pub fn Meter.new(take buffer: Buffer, has_overflow: Bool) -> Meter {
  Meter { buffer, counts: Counts { peak_overflow: if has_overflow { 0 } else { none } } }
}

pub fn Meter.replay(edit self, excerpt: Excerpt, paging: Paging) {
  claim @counts.accesses == old @counts.accesses + excerpt.access_count
  claim @counts.faults == old @counts.faults + paging.is_fault.count(is_fault => is_fault)
  claim @counts.evictions == old @counts.evictions + paging.evictions
  claim @counts.freed == old @counts.freed + paging.freed

  misses = @buffer.replay(excerpt.pages, paging)
  @counts.record(excerpt, paging, misses)
  if edit @counts.peak_overflow is some(peak) {
    peak = max(peak, @in_overflow + paging.overflow.peak)
  }

  @in_overflow += paging.overflow.change
}
