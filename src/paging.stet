// What memory did with a batch of accesses.
//
// Memory never depends on the translation buffer. So it takes a whole batch first, and the buffer
// follows with this record.

// The access at `at` evicted the last page that `entry` mapped.
pub data Blanked { at: Size, entry: u64 }

pub data Paging {
  is_fault: List<Bool> = [],  // for each access
  evictions: Size = 0,
  first_eviction: Size? = none,  // its place in the batch
  blanked: List<Blanked> = [],
}

// Starts a new batch, in which no access has faulted yet.
pub fn Paging.reset(edit self, access_count: Size) {
  @is_fault.clear()
  @is_fault.grow_to(access_count, false)
  (@evictions, @first_eviction) = (0, none)
  @blanked.clear()
}

pub fn Paging.record_eviction(edit self, at: Size) {
  if @evictions == 0 { @first_eviction = at }
  @evictions += 1
}

pub fn Paging.fault_count(self) -> Size { count_true(@is_fault) }

pub fn Paging.faults_before(self, at: Size) -> Size { count_true(@is_fault[..at]) }

// Finds the fault that has so many before it.
pub fn Paging.place_of_fault(self, earlier: Size) -> Size? {
  var seen = 0
  for at, is_fault in @is_fault {
    seen += Int(is_fault)
    if seen > earlier { return at }
  }

  none
}

simd fn count_true(flags: [Bool]) -> Size { flags.count(flag => flag) }
