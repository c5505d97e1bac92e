// What memory did with a batch of accesses and changes.
//
// Memory never depends on the translation buffer. So it takes a whole batch first, and the buffer
// follows with this record.
import ./rules { Access }

// The last page that `entry` mapped left at the access at `at`, or at a change just before it.
pub data Blanked { at: Size, entry: u64 }

// How a number of occupied frames has changed since the batch began, and the most that it has
// risen.
pub data Level { change: Int = 0, peak: Size = 0 }

pub inline fn Level.add(edit self, frames: Int) {
  @change += frames
  @peak = max(@peak, @change)
}

// A page comes in by the fault at a place in the batch, or by a remap just before that place.
pub type Cause = fault | remap

// `gain` is how many more pages were in memory than as the batch began, counting one that's moving.
pub data Eviction { at: Size, cause: Cause, gain: Int }

pub data Paging {
  is_fault: List<Bool> = [],  // for each access
  evictions: Size = 0,
  evictions_by_remaps: Size = 0,  // of those
  first_eviction: Eviction? = none,
  freed: Size = 0,
  blanked: List<Blanked> = [],
  resident: Level = Level {},
  overflow: Level = Level {},
}

// It has the faults and evictions of these accesses, with which the batch begins, and no others
// but its remaps'.
pub spec fn Paging.records(self, accesses: [Access]) -> Bool {
  accesses.size <= @is_fault.size
    and (every at, is_fault in @is_fault {
      is_fault == (at < accesses.size and accesses[at].is_fault)
    })
    and @evictions == accesses.count(access => access.evicts) + @evictions_by_remaps
    and (@first_eviction is none) == (@evictions == 0)
    and if @first_eviction is some(first) {
      match first.cause {
        :fault => accesses.find_where(access => access.evicts) == first.at
        :remap => @evictions_by_remaps >= 1
      }
    }
}

pub spec fn Paging.has_same_accesses(self, other: Paging) -> Bool {
  @is_fault == other.is_fault
    and @evictions == other.evictions
    and @first_eviction == other.first_eviction
    and @evictions_by_remaps == other.evictions_by_remaps
}

pub spec fn Paging.adds(self, before: Paging, at: Int, fault: Access) -> Bool {
  0 <= at < before.is_fault.size
    and @is_fault == before.is_fault.with_item_at(at, true)
    and @evictions == before.evictions + Int(fault.evicts)
    and @evictions_by_remaps == before.evictions_by_remaps
    and if fault.evicts and before.evictions == 0 {
      @first_eviction is some(first) and first.at == at and first.cause is :fault
    } else {
      @first_eviction == before.first_eviction
    }
}

pub proof fn fault_is_recorded(before: Paging, after: Paging, accesses: [Access], fault: Access) {
  require before.records(accesses), fault.is_fault, after.adds(before, accesses.size, fault)
  claim after.records(accesses + [fault])
}

pub proof fn hits_need_no_record(paging: Paging, accesses: [Access], hits: [Access]) {
  require paging.records(accesses), accesses.size + hits.size <= paging.is_fault.size
  require every hit in hits { not hit.is_fault and not hit.evicts }
  claim paging.records(accesses + hits)
}

// Starts a new batch, in which no access has faulted yet.
pub fn Paging.reset(edit self, access_count: Size) {
  claim @is_fault.size == access_count
    and @records([])
    and @freed == 0
    and @evictions_by_remaps == 0

  // One free can blank as many entries as memory has frames, which is too many to keep room for.
  if @blanked.size > @is_fault.size { @blanked = [] } else { @blanked.clear() }
  @is_fault.clear()
  @is_fault.grow_to(access_count, false)
  (@evictions, @evictions_by_remaps, @first_eviction, @freed) = (0, 0, none, 0)
  (@resident, @overflow) = (Level {}, Level {})
}

// A fault or a remap has taken a free frame.
pub inline fn Paging.record_filling(edit self, is_overflow: Bool) {
  @resident.add(1)
  @overflow.add(Int(is_overflow))
}

// A fault or a remap has taken another page's frame.
pub inline fn Paging.record_eviction(edit self, at: Size, cause: Cause) {
  if @evictions == 0 { @record_first_eviction(at, cause) }
  @evictions += 1
  @evictions_by_remaps += Int(cause is :remap)
}

// The faults that are marked in `from..to` have filled up to `room` frames, and the rest evicted.
pub fn Paging.record_faults(edit self, from: Size, to: Size, room: Size) {
  faults = count_true(@is_fault[from..to])
  @resident.add(min(faults, room))
  if faults <= room { return }
  if @evictions == 0 { @record_first_eviction(@place_of_fault(from, room), :fault) }
  @evictions += faults - room
}

inline fn Paging.record_first_eviction(edit self, at: Size, cause: Cause) {
  // A page that's moving has left its old frame, but it's still in memory.
  @first_eviction = Eviction { at, cause, gain: @resident.change + Int(cause is :remap) }
}

// A free has taken a page out of its frame.
pub fn Paging.record_freeing(edit self, is_overflow: Bool) {
  @freed += 1
  @record_vacating(is_overflow)
}

pub inline fn Paging.record_vacating(edit self, is_overflow: Bool) {
  @resident.add(-1)
  @overflow.add(-Int(is_overflow))
}

pub inline fn Paging.record_blanking(edit self, at: Size, entry: u64) {
  @blanked.push(Blanked { at, entry })
}

pub fn Paging.fault_count(self) -> Size { count_true(@is_fault) }

// Finds the fault that has so many between `from` and itself.
fn Paging.place_of_fault(self, from: Size, earlier: Size) -> Size {
  var seen = 0
  for at in from..@is_fault.size {
    seen += Int(@is_fault[at])
    if seen > earlier { return at }
  }

  panic("there are more faults than that")
}

simd fn count_true(flags: [Bool]) -> Size { flags.count(flag => flag) }
