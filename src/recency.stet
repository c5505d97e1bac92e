// A set of the keys that were used most recently, which drops the oldest when it's full.
//
// No list of the keys is kept. Each key has the time of its last use, and a bitmap marks the times
// that are still some key's last. A key is in the set if fewer than `capacity` marks follow its
// own. Counting them is seldom needed, because the bitmap is divided in three:
//
//     dropped | doubtful | safe
//
// The boundaries move once for each *step* of up to 64 uses, which adds a word to the bitmap. They
// keep the doubtful part so small that nearly every use is decided by comparing two numbers.
import masks
import ./shift { Shift }
import ./span { Span }
import ./sparse_array { SparseArray }
import ./stamps { Stamp }

// The stamps of this many uses are exchanged together, so that the host overlaps their reads.
const run_size = 1024

// Fewer uses than this, as between two frees, are quicker one by one than in a step.
const min_step_size = 6

// The bitmap always has this many words, for a step to spread its idle writes over.
const min_words = 8

pub type Recency<S: Stamp> {
  capacity: Size,
  stamps: SparseArray<S>,
  marks: List<u64> = List.filled(min_words, 0),
  first_time: Size = 1,  // the time of the first bit of `marks`

  // The words of `marks` at which each part begins, and how many marks it has.
  doubtful_from: Size = 0,
  safe_from: Size = 0,
  doubtful_count: Size = 0,
  safe_count: Size = 0,
}

// It's quickest if the keys lie within runs that add up to `key_span`.
pub fn Recency.new<S: Stamp>(capacity: Size, key_span: Size) -> Recency<S> {
  require 1 <= capacity <= S.last - 2 * run_size

  Recency { capacity, stamps: SparseArray(key_span) }
}

pub fn Recency.size(self) -> Size { min(@doubtful_count + @safe_count, @capacity) }

pub inline fn Recency.prefetch(self, key: u64) { @stamps.prefetch(key) }

// Uses each `page >> shift` in turn, and notes whether it had to be added.
pub fn Recency.touch_all(edit self, pages: [u64], shift: Shift, edit was_absent: [Bool]) {
  require was_absent.size == pages.size

  if pages.size >= min_step_size { return @touch_in_steps(pages, shift, edit was_absent) }
  for at, page in pages { was_absent[at] = not @touch(page >> shift) }
}

// Returns whether the key was already in the set.
pub fn Recency.touch(edit self, key: u64) -> Bool {
  @make_room()

  // The times after the last mark are nobody's if their word is safe, so it can be filled up.
  has_room = @safe_from < @marks.size and @marks[@marks.size - 1].bit_width() < 64
  word = @marks.size - Int(has_room)
  bit = if has_room { @marks[word].bit_width() } else { 0 }
  was_present = @unmark(@stamps.replace(key, S.of_time(@time_of(word) + bit)))
  earlier = if has_room { @marks.remove(word) } else { 0 }
  @safe_count -= earlier.count_ones()
  @add_marks(earlier | (u64(1) << bit))
  was_present
}

simd fn Recency.touch_in_steps(edit self, pages: [u64], shift: Shift, edit was_absent: [Bool]) {
  require was_absent.size == pages.size

  var previous: [S; run_size] = [0; run_size]
  for from in 0..pages.size by run_size {
    @make_room()
    count = min(run_size, pages.size - from)
    now = @time_of(@marks.size)
    for at, edit stamp in previous[..count] { stamp = S.of_time(now + at) }
    @stamps.exchange_all(pages[from..], shift, edit previous[..count])
    for at in 0..count by 64 {
      @step(previous[at..at + 64], edit was_absent[from + at..from + min(at + 64, count)])
    }
  }
}

// `previous` has the stamp that each use replaced, followed by padding.
inline fn Recency.step(edit self, previous: [S], edit was_absent: [Bool]) {
  require previous.size == 64, 1 <= was_absent.size <= 64

  count = was_absent.size
  uses = u64.max_value() >> (64 - count)
  @add_marks(uses)

  (oldest, first_safe) = (S.of_time(@time_of(@doubtful_from)), S.of_time(@time_of(@safe_from)))
  for at, edit flag in was_absent { flag = previous[at] < oldest }
  safe = masks.bitmask_x64(at => previous[at] >= first_safe) & uses
  var doubtful = masks.bitmask_x64(at => previous[at] >= oldest) & uses & ~safe
  while doubtful != 0 {
    at = masks.first_set_bit(doubtful)
    doubtful = masks.clear_first_set_bit(doubtful)

    // The marks of this use and the later ones were added early, and no safe one is cleared yet.
    safe_count = @safe_count - (count - at) - (safe & ((u64(1) << at) - 1)).count_ones()
    was_absent[at] = not @unmark_doubtful(previous[at].time() - @first_time, safe_count)
  }

  // So that this needs no branch, the other uses write to a word without changing it.
  var words = [u64(0); 64], kept = [u64(0); 64]
  for at in 0..64 {
    bit = u64(previous[at].time()) -% u64(@first_time)
    is_safe = (safe >> at) & 1 != 0
    words[at] = if is_safe { bit >> 6 } else { u64(at % min_words) }
    kept[at] = if is_safe { ~(u64(1) << Int(bit & 63)) } else { u64.max_value() }
  }

  edit marks = @marks[..]
  for at in 0..64 { marks[words[at]] &= kept[at] }
  @safe_count -= safe.count_ones()
}

// Adds a step's word, and moves the boundaries so that they hold throughout the step.
inline fn Recency.add_marks(edit self, uses: u64) {
  while @doubtful_from < @safe_from {
    oldest = @marks[@doubtful_from].count_ones()
    if @doubtful_count - oldest + @safe_count < @capacity { break }
    @doubtful_count -= oldest
    @doubtful_from += 1
  }

  @marks.push(uses)
  @safe_count += uses.count_ones()
  while @safe_count > @capacity {
    oldest = @marks[@safe_from].count_ones()
    @safe_count -= oldest
    @doubtful_count += oldest
    @safe_from += 1
  }
}

// Returns whether the mark's key was still in the set.
inline fn Recency.unmark_doubtful(edit self, bit: Size, safe_count: Int) -> Bool {
  if not @is_marked(bit) { return false }
  @marks[bit >> 6] &= ~(u64(1) << (bit & 63))
  @doubtful_count -= 1

  var newer = safe_count + (@marks[bit >> 6] >> (bit & 63)).count_ones()
  for word in @marks[(bit >> 6) + 1..@safe_from] { newer += word.count_ones() }
  newer < @capacity
}

// Takes a key out, and returns whether it was in the set. That brings back none that was dropped.
pub fn Recency.remove(edit self, key: u64) -> Bool {
  @stamps.get(key) != 0 and @unmark(@stamps.replace(key, 0))
}

// Takes out the span's keys, and passes on each that was in the set.
pub fn Recency.remove_all(edit self, span: Span, on_removal: fn(u64)) {
  for key in @stamps.keys_in(span) {
    if @remove(key) { on_removal(key) }
  }
}

// Clears the mark of a stamp that has been replaced, and returns whether its key was in the set.
fn Recency.unmark(edit self, stamp: S) -> Bool {
  bit = stamp.time() - @first_time
  if bit < 64 * @doubtful_from { return false }
  @unmark_dropped()
  if not @is_marked(bit) { return false }
  @marks[bit >> 6] &= ~(u64(1) << (bit & 63))
  if bit < 64 * @safe_from { @doubtful_count -= 1 } else { @safe_count -= 1 }
  true
}

// Afterward, a key whose time isn't in the dropped part is in the set exactly if it's marked.
fn Recency.unmark_dropped(edit self) {
  while @doubtful_count + @safe_count > @capacity {
    edit word = @marks[@doubtful_from]
    if word == 0 {
      @doubtful_from += 1
    } else {
      word &= word - 1
      @doubtful_count -= 1
    }
  }
}

// Keeps the host's memory in proportion to the capacity, however long the trace is. Each chore
// waits until enough uses have gone by to pay for it.
fn Recency.make_room(edit self) {
  if @doubtful_from > 256 + @marks.size / 4 {
    removed = @doubtful_from - min_words
    @marks.remove_range(0, removed)
    @first_time = @time_of(removed)
    (@doubtful_from, @safe_from) = (min_words, @safe_from - removed)
  }

  if @stamps.spilled_count() > run_size + @capacity + @capacity / 2 {
    oldest = S.of_time(@time_of(@doubtful_from))
    @stamps.retain_spilled(stamp => stamp >= oldest)
  }

  is_sparse = @marks.size > max(@stamps.cell_count(), @capacity) / 4
  if is_sparse or @time_of(@marks.size) + run_size > S.last { @renumber() }
}

// Closes up the gaps between the marks, and starts the clock again.
fn Recency.renumber(edit self) {
  @unmark_dropped()
  @marks[..@doubtful_from].fill(0)
  var ranks = List<S>(), size: Size = 0
  for word in @marks {
    ranks.push(S.of_time(size))
    size += word.count_ones()
  }

  (marks, first_time) = (replace(edit @marks, List.filled(size / 64, u64.max_value())), @first_time)
  @stamps.update_all(stamp => {
    bit = stamp.time() - first_time
    if bit < 0 or (marks[bit >> 6] >> (bit & 63)) & 1 == 0 { return 0 }
    S.of_time(ranks[bit >> 6].time() + (marks[bit >> 6] <<% (63 - (bit & 63))).count_ones())
  })

  @marks.push((u64(1) << (size % 64)) - 1)
  @marks.grow_to(min_words, 0)
  (@first_time, @doubtful_from, @safe_from, @doubtful_count, @safe_count) = (1, 0, 0, 0, size)
}

inline fn Recency.time_of(self, word: Size) -> Size { @first_time + 64 * word }

inline fn Recency.is_marked(self, bit: Size) -> Bool { (@marks[bit >> 6] >> (bit & 63)) & 1 != 0 }
