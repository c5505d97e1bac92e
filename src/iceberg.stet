// Memory in which each page may only live in the frames that its hashes permit.
import ./layout { Layout, Page, row_size }
import ./occupants { Occupants }
import ./rules { Access, Memory }
import ./stamps { Stamp }

part proofs/iceberg

// A frame is free if its stamp is zero. A row of padding follows the stamps, since a bucket's are
// read in whole rows.
pub type Iceberg<S: Stamp> {
  pub readonly layout: Layout,
  pages: Occupants,
  last_used: List<S>,
  starts: List<Int>,  // scratch space
}
  claim @pages.size() == @layout.frame_count()
  claim @last_used.size == @layout.frame_count() + row_size
  claim @starts.size == @layout.start_count()
  claim every stamp in @last_used { stamp <= S.of_time(S.last) }

pub type Time = Int where it >= 1

// Where a newcomer is to go, and the time of that frame's last use.
pub data Place { choice: Size, frame: Size, last_used: Size }

// Where a newcomer went, and which page had to leave for it.
pub data Admission { choice: Size, evicted: Page? }

pub fn Iceberg.new<S: Stamp>(layout: Layout) -> Iceberg<S> {
  claim result.layout == layout and result.is_before(1)

  last_used = List<S>.filled(layout.frame_count() + row_size, 0)
  Iceberg {
    layout,
    pages: Occupants(layout.frame_count()),
    last_used,
    starts: List.filled(layout.start_count(), 0),
  }
}

// Brings in a page that isn't in memory.
pub simd fn Iceberg.admit(edit self, page: Page, now: Time) -> Admission {
  require now <= S.last
  claim @layout == old @layout
  claim result.choice < @layout.choice_count()
  claim if (old self).is_before(now) { @is_before(now + 1) }

  // It takes a free frame or else the least recently used. Overflow is used only when the main
  // bucket is full, and goes to the emptiest candidate.
  claim (old self).is_right_choice(page, result.choice)

  // The page is in the frame that its choice number names, and no other frame changes.
  claim every at in 0..@layout.frame_count() {
    if at == @layout.frame_of(page, result.choice) {
      @occupant(at) == page and @last_used[at].time() == now
    } else {
      @occupant(at) == (old self).occupant(at) and @last_used[at] == (old @last_used)[at]
    }
  }

  // No page is lost: unless it's reported as evicted, its choice number still finds it.
  claim every at in 0..@layout.frame_count() {
    if (old self).occupant(at) is some(other) and result.evicted != other { @occupant(at) == other }
  }

  // The page that's reported is the one that was overwritten.
  claim result.evicted == (old self).permitted(page, result.choice)

  // A page is evicted only when every permitted frame is occupied.
  claim if result.evicted is not none {
    every choice in 0..@layout.choice_count() { (old self).permitted(page, choice) is not none }
  }

  @layout.hashes().find_starts(page, edit @starts)
  least = @least_key(@layout, proof_only(page), @starts)
  place = @place_for(@layout, proof_only(page), @starts, least)

  // Reading a free frame's old page would only wait for the host's memory.
  evicted: Page? = if place.last_used == 0 { none } else { @pages.get(place.frame) }
  @pages.set(place.frame, page)
  @touch(place.frame, now)
  Admission { choice: place.choice, evicted }
}

// A frame's *key* is its stamp, bucket and slot in one word. So the least key of a page's frames is
// that of the first free one, or else of the least recently used.
pub type Key = u64

const slot_bits = 16
const place_bits = slot_bits + 9

inline fn stamp_in(key: Key) -> Size { Int(key >> place_bits) }

inline fn bucket_in(key: Key) -> Size { Int(key >> slot_bits) % (1 << 9) }

inline fn slot_in(key: Key) -> Size { Int(key % (1 << slot_bits)) }

// `starts` has the first frame of each of a page's buckets. This and the functions like it take a
// copy of the layout, so that a caller that knows its sizes gets code for just those.
pub inline fn Iceberg.least_key(self, layout: Layout, page: ProofOnly<Page>, starts: [Int]) -> Key {
  proved require layout == @layout and layout.are_starts(page, starts)
  claim @is_floor(page, result) and @is_current(page, result)

  var lanes = [u64.max_value(); row_size]
  keep_least(edit lanes, @last_used, starts[0], layout.main_frames, 0)
  for candidate in 0..layout.candidates {
    invariant every k in 0..row_size { lanes[k] == u64.max_value() or @is_current(page, lanes[k]) }
    invariant every bucket in 0..candidate + 1 {
      every slot in 0..layout.bucket_size(bucket) { least_of(lanes) <= @key(page, bucket, slot) }
    }

    bucket = 1 + candidate
    keep_least(edit lanes, @last_used, starts[bucket], layout.overflow_frames, bucket)
  }

  var least = u64.max_value()
  for k in 0..row_size { least = min(least, lanes[k]) }
  prove least == least_of(lanes)
  prove least <= @key(page, 0, 0) < u64.max_value()
  least
}

// Chooses a newcomer's frame, given what its least key was a little earlier. Keys only grow, so
// that one is still the least unless its own frame has been used.
pub inline fn Iceberg.choose(
  self,
  layout: Layout,
  page: ProofOnly<Page>,
  starts: [Int],
  earlier: Key,
) -> Place {
  proved require layout == @layout and layout.are_starts(page, starts)
  proved require @is_floor(page, earlier)
  claim @is_right_place(page, result)

  // So it's the frame that `admit` would take.
  claim result == @place_for(layout, page, starts, @least_key(layout, page, starts))

  frame = starts[bucket_in(earlier)] + slot_in(earlier)
  is_current = @last_used[frame].time() == stamp_in(earlier)
  least = if is_current { earlier } else { @least_key(layout, page, starts) }
  @place_for(layout, page, starts, least)
}

inline fn Iceberg.place_for(
  self,
  layout: Layout,
  page: ProofOnly<Page>,
  starts: [Int],
  least: Key,
) -> Place {
  proved require layout == @layout and layout.are_starts(page, starts)
  proved require @is_floor(page, least) and @is_current(page, least)
  claim @is_right_place(page, result)

  (last_used, bucket, slot) = (stamp_in(least), bucket_in(least), slot_in(least))
  proof least_is_oldest(self, page, least)
  if (last_used == 0) & (bucket != 0) {
    prove @room_at(starts[1 + (bucket - 1)]) > 0
    return @free_in_overflow(starts)
  }

  proof if last_used != 0 { full_means_no_room(self, page) }
  proof choice_names_slot(layout, page, bucket, slot)

  first_choice = Int(bucket != 0) * (layout.main_frames + (bucket - 1) * layout.overflow_frames)
  Place { choice: first_choice + slot, frame: starts[bucket] + slot, last_used }
}

// Lowers each lane to the least of the bucket's keys that fall in it.
inline fn keep_least<S: Stamp>(
  edit lanes: [u64; row_size],
  stamps: [S],
  start: Int,
  size: Size,
  bucket: Size,
) {
  proved require 0 <= start and start + size + row_size <= stamps.size
  proved require size <= 1 << slot_bits and bucket <= 256
  proved require every stamp in stamps { stamp <= S.of_time(S.last) }
  claim least_of(lanes) <= least_of(old lanes)
  claim every slot in 0..size {
    least_of(lanes) <= key_of(stamps[start + slot].time(), bucket, slot)
  }

  claim every k in 0..row_size {
    lanes[k] == (old lanes)[k] or is_key_in(stamps, start, size, bucket, lanes[k])
  }

  rows = stamps[start..start + size.round_up(row_size)]
  for row in 0..size.ceil_div(row_size) {
    invariant least_of(lanes) <= least_of(old lanes)
    invariant every slot in 0..min(row_size * row, size) {
      least_of(lanes) <= key_of(stamps[start + slot].time(), bucket, slot)
    }

    for k in 0..row_size {
      invariant every slot in 0..min(row_size * row + k, size) {
        least_of(lanes) <= key_of(stamps[start + slot].time(), bucket, slot)
      }

      slot = row_size * row + k
      key = (u64(rows[slot].time()) <<% place_bits) | u64((bucket << slot_bits) + slot)
      proof if slot < size { key_has_its_parts(rows[slot].time(), bucket, slot) }
      lanes[k] = if slot < size { min(lanes[k], key) } else { lanes[k] }
    }
  }
}

// Of several candidates that are equally empty, this takes the first.
simd fn Iceberg.free_in_overflow(self, starts: [Int]) -> Place {
  require starts.size > @layout.candidates
  proved require every candidate in 0..@layout.candidates {
    0 <= starts[1 + candidate] <= @layout.frame_count() - @layout.overflow_frames
  }

  proved require any candidate in 0..@layout.candidates { @room_at(starts[1 + candidate]) > 0 }
  claim never panics
  claim @layout.main_frames <= result.choice < @layout.choice_count()
  claim @last_used[result.frame] == 0 and result.last_used == 0
  claim result.frame
    == starts[1 + (result.choice - @layout.main_frames) / @layout.overflow_frames]
      + (result.choice - @layout.main_frames) % @layout.overflow_frames
  claim every other in 0..@layout.candidates {
    chosen = (result.choice - @layout.main_frames) / @layout.overflow_frames
    @room_at(starts[1 + other]) <= @room_at(starts[1 + chosen])
  }

  var emptiest: Size = 0, most_free = 0
  for candidate in 0..@layout.candidates {
    invariant emptiest < @layout.candidates and most_free <= @room_at(starts[1 + emptiest])
    invariant every earlier in 0..candidate { @room_at(starts[1 + earlier]) <= most_free }

    free = @overflow_bucket(starts[1 + candidate]).count(stamp => stamp == 0)
    if free > most_free { (emptiest, most_free) = (candidate, free) }
  }

  slot = @overflow_bucket(starts[1 + emptiest]).find_where(stamp => stamp == 0)
    else panic("a candidate has a free frame")
  frame = starts[1 + emptiest] + slot
  Place { choice: @layout.overflow_choice(emptiest, slot), frame, last_used: 0 }
}

inline fn Iceberg.overflow_bucket(self, start: Int) -> [S] {
  @last_used[start..start + @layout.overflow_frames]
}

pub fn Iceberg.occupant(self, frame: Size) -> Page? {
  require frame < @layout.frame_count()

  if @last_used[frame] == 0 { none } else { @pages.get(frame) }
}

// Returns the page that the frame held, which means nothing if it was free.
pub inline fn Iceberg.replace_page(edit self, frame: Size, page: Page) -> Page {
  claim @layout == old @layout and @last_used == old @last_used
  claim frame < @layout.frame_count() and result == (old self).page_at(frame)
  claim every at in 0..@layout.frame_count() {
    @page_at(at) == if at == frame { page } else { (old self).page_at(at) }
  }

  before = @pages.get(frame)
  @pages.set(frame, page)
  before
}

pub inline fn Iceberg.touch(edit self, frame: Size, now: Size) {
  proved require now <= S.last
  claim @has_same_pages(old self)
  claim every at in 0..@layout.frame_count() {
    @time_at(at) == if at == frame { now } else { (old self).time_at(at) }
  }

  @last_used[frame] = S.of_time(now)
}

pub inline fn Iceberg.vacate(edit self, frame: Size) { @touch(frame, 0) }

// Records a use of each frame in turn, the first of them at `now`.
pub fn Iceberg.touch_all(edit self, frames: [u32], now: Size) {
  require now + frames.size <= S.last
  proved require now >= 1 and every frame in frames { @time_at(Int(frame)) != 0 }
  claim @has_same_pages(old self) and @has_same_free_frames(old self)
  claim @has_touched(old self, frames, now)

  for at, frame in frames { @last_used[frame] = S.of_time(now + at) }
}

// Gives the occupied frames the times from 1 on, in the same order, and returns how many they are.
pub fn Iceberg.renumber(edit self) -> Size {
  proved require @layout.frame_count() <= S.last
  claim @has_same_pages(old self) and @has_same_free_frames(old self)
  claim result <= @layout.frame_count() and @is_before(result + 1)
  claim every a in 0..@layout.frame_count() {
    every b in 0..@layout.frame_count() {
      if @time_at(a) <= @time_at(b) { (old self).time_at(a) <= (old self).time_at(b) }
    }
  }

  var occupied = List<u32>()
  for frame, stamp in @last_used[..@layout.frame_count()] {
    invariant every other in occupied { @time_at(Int(other)) != 0 }
    invariant every other in 0..frame {
      @time_at(other) == 0 or occupied.has(u32.wrap(other)) and other < 1 << 32
    }

    if stamp != 0 { occupied.push(u32(frame)) }
  }

  occupied.sort_by_int(frame => @last_used[frame].time())
  prove every b in 0..occupied.size {
    every a in 0..b + 1 { @time_at(Int(occupied[a])) <= @time_at(Int(occupied[b])) }
  }

  for rank, frame in occupied {
    invariant every other in 0..@last_used.size {
      (@last_used[other] == 0) == ((old @last_used)[other] == 0)
    }

    invariant every other in 0..@layout.frame_count() {
      @time_at(other) == 0
        or @time_at(other) <= rank and occupied[@time_at(other) - 1] == other
        or any later in rank..occupied.size { occupied[later] == other }
    }

    @last_used[frame] = S.of_time(rank + 1)
  }

  occupied.size
}

// These start to fetch what a later call will read into the host's cache.
pub inline fn Iceberg.prefetch_touch(self, frame: Size) { @last_used.prefetch(frame) }

pub inline fn Iceberg.prefetch_replace(self, frame: Size) { @pages.prefetch(frame) }

pub inline fn Iceberg.prefetch_choose(self, layout: Layout, starts: [Int]) {
  // Sixteen narrow stamps share a cache line.
  for line in 0..layout.main_frames.ceil_div(16) { @last_used.prefetch(starts[0] +% 16 * line) }
  for candidate in 0..layout.candidates { @last_used.prefetch(starts[1 + candidate]) }
}

// What the rules ask of a newcomer's choice number. A free frame's last use is at time 0.
pub spec fn Iceberg.is_right_choice(self, page: Page, choice: Size) -> Bool {
  if choice >= @layout.choice_count() { return false }

  // So the frame is free if any permitted one is, and otherwise the least recently used.
  is_oldest = every other in 0..@layout.choice_count() {
    @time_at(@layout.frame_of(page, choice)) <= @time_at(@layout.frame_of(page, other))
  }

  is_oldest
    and (choice < @layout.main_frames or @is_main_full(page) and @is_in_emptiest(page, choice))
}

pub spec fn Iceberg.is_right_place(self, page: Page, place: Place) -> Bool {
  @is_right_choice(page, place.choice)
    and place.frame == @layout.frame_of(page, place.choice)
    and place.last_used == @time_at(place.frame)
}

// Each frame holds the same page here as in the plain memory, or is free in both, and the frames
// were last used in the same order.
pub spec fn Iceberg.matches(self, plain: Memory) -> Bool {
  @is_as_full_as(plain) and @has_pages_of(plain) and @is_ordered_as(plain)
}

pub spec fn Iceberg.is_ordered_as(self, plain: Memory) -> Bool {
  every a, a_time in plain.last_uses {
    every b, b_time in plain.last_uses {
      if @time_at(a) <= @time_at(b) { a_time <= b_time }
    }
  }
}

pub spec fn Iceberg.has_pages_of(self, plain: Memory) -> Bool {
  plain.layout == @layout and every frame, occupant in plain.pages {
    if occupant is some(page) { @page_at(frame) == page }
  }
}

// The same frames are free here as in the plain memory.
pub spec fn Iceberg.is_as_full_as(self, plain: Memory) -> Bool {
  plain.layout == @layout and every frame in 0..plain.pages.size {
    (plain.pages[frame] is none) == (@time_at(frame) == 0)
  }
}

// A fault that takes such a choice keeps the spec's rules.
pub proof fn right_choice_is_allowed<S: Stamp>(
  memory: Iceberg<S>,
  plain: Memory,
  page: Page,
  choice: Size,
) {
  require memory.is_as_full_as(plain),
    not plain.pages.has(page),
    memory.is_right_choice(page, choice)

  spec frame = memory.layout.frame_of(page, choice)

  require plain.is_least_recent(page, frame)

  claim plain.allows(Access {
    page,
    frame,
    is_fault: true,
    choice,
    evicts: memory.time_at(frame) != 0,
  })

  prove every candidate in 0..memory.layout.candidates {
    plain.room(page, candidate) == memory.room(page, candidate)
  }
}

pub spec fn Iceberg.has_same_pages(self, other: Iceberg<S>) -> Bool {
  @layout == other.layout and @pages == other.pages
}

pub spec fn Iceberg.has_same_free_frames(self, other: Iceberg<S>) -> Bool {
  every frame in 0..@layout.frame_count() { (@time_at(frame) == 0) == (other.time_at(frame) == 0) }
}

// Each of these frames has the time of its last place among them, and the others keep theirs.
pub spec fn Iceberg.has_touched(self, before: Iceberg<S>, frames: [u32], now: Int) -> Bool {
  (every at, frame in frames { @time_at(Int(frame)) >= now + at })
    and every frame in 0..@layout.frame_count() {
      @time_at(frame) == before.time_at(frame)
        or 0 <= @time_at(frame) - now < frames.size and frames[@time_at(frame) - now] == frame
    }
}

// It means nothing if the frame is free.
pub spec fn Iceberg.page_at(self, frame: Int) -> Page {
  if 0 <= frame < @pages.size() { @pages.get(frame) } else { 0 }
}

pub spec fn Iceberg.time_at(self, frame: Int) -> Int {
  if 0 <= frame < @last_used.size { @last_used[frame].time() } else { 0 }
}

// No frame has been used at this time or later.
pub spec fn Iceberg.is_before(self, time: Int) -> Bool {
  every frame in 0..@layout.frame_count() { @time_at(frame) < time }
}

// While no frame's time goes back, a page's least key stays a floor for its others.
pub proof fn keys_only_grow<S: Stamp>(before: Iceberg<S>, after: Iceberg<S>) {
  require after.layout == before.layout
  require every frame in 0..before.layout.frame_count() {
    before.time_at(frame) <= after.time_at(frame)
  }

  claim every page: Page {
    every key: Key {
      if before.is_floor(page, key) { after.is_floor(page, key) }
    }
  }
}

// The key names one of the page's frames, and none of them has a lower key.
pub spec fn Iceberg.is_floor(self, page: Page, key: Key) -> Bool {
  bucket_in(key) <= @layout.candidates
    and slot_in(key) < @layout.bucket_size(bucket_in(key))
    and every bucket in 0..@layout.candidates + 1 {
      every slot in 0..@layout.bucket_size(bucket) { key <= @key(page, bucket, slot) }
    }
}

// It's the key that one of the page's frames has now.
pub spec fn Iceberg.is_current(self, page: Page, key: Key) -> Bool {
  bucket = bucket_in(key)
  bucket <= @layout.candidates
    and is_key_in(
      @last_used,
      @layout.bucket_start(page, bucket),
      @layout.bucket_size(bucket),
      bucket,
      key,
    )
}

spec fn is_key_in<S: Stamp>(stamps: [S], start: Int, size: Int, bucket: Int, key: Key) -> Bool {
  bucket_in(key) == bucket
    and slot_in(key) < size
    and 0 <= start <= stamps.size - size
    and stamp_in(key) == stamps[start + slot_in(key)].time()
}

spec fn Iceberg.key(self, page: Page, bucket: Size, slot: Int) -> Int {
  require bucket <= @layout.candidates

  key_of(@time_at(@layout.bucket_start(page, bucket) + slot), bucket, slot)
}

spec fn key_of(time: Int, bucket: Int, slot: Int) -> Int {
  time * (1 << place_bits) + bucket * (1 << slot_bits) + slot
}

spec fn Iceberg.permitted(self, page: Page, choice: Size) -> Page? {
  require choice < @layout.choice_count()

  @occupant(@layout.frame_of(page, choice))
}

spec fn Iceberg.is_main_full(self, page: Page) -> Bool {
  every choice in 0..@layout.main_frames { @permitted(page, choice) is not none }
}

spec fn Iceberg.is_in_emptiest(self, page: Page, choice: Size) -> Bool {
  require @layout.main_frames <= choice < @layout.choice_count()

  chosen = (choice - @layout.main_frames) / @layout.overflow_frames
  every other in 0..@layout.candidates { @room(page, other) <= @room(page, chosen) }
}

spec fn Iceberg.room(self, page: Page, candidate: Size) -> Int {
  require candidate < @layout.candidates

  @room_at(@layout.candidate_start(page, candidate))
}

spec fn Iceberg.room_at(self, start: Int) -> Int {
  if not (0 <= start <= @last_used.size - @layout.overflow_frames) { return 0 }
  @last_used[start..start + @layout.overflow_frames].count(stamp => stamp == 0)
}
