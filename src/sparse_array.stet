// An array with a cell for every 64-bit key, all of which start as zero.
//
// Programs use long runs of neighboring pages, so most keys need no hashing. A key's low bits pick
// its cell in a dense list. That list is divided into leaves, each of which belongs to the first
// run of keys that's written to it. Keys whose leaf was taken by another run go in a hash table.
import ./key_order { KeyOrder }
import ./shift { Shift }
import ./span { Span }
import ./spill { Spill, max_lookups }

part sparse_search, used_rows, proofs/sparse_array

const leaf_bits = 10
const leaf_size = 1 << leaf_bits

// So that the regions of a small trace seldom compete for a leaf.
const min_cells = 16 * leaf_size

// Scattered keys each take a whole leaf. With no more cells than this, that can't cost the host
// much.
const max_cells = 1 << 26

// How far ahead things are fetched into the host's cache. The keys come from another core's.
const slots_ahead = 32
const cells_ahead = 96
const keys_ahead = 768

// Keys are fetched a *group* at a time, which is one of the host's cache lines.
const group_size = 8

pub type SparseArray<T: Addable> {
  cells: List<T>,     // a power of two of them
  owners: List<u64>,  // for each leaf, or zero if it has none yet
  rows: UsedRows,
  spilled: Spill<T>,

  // The longest stretch of keys that all have cells.
  stretch_start: u64 = 0,
  stretch_size: u64 = 0,
}
  claim have_right_sizes(@cells.size, @owners.size)
  claim is_stretch(@owners, @stretch_start, @stretch_size)

  // Nothing has been written to a leaf that has no owner, or has spilled from it.
  claim are_unused(@cells, @owners)
  claim every key: u64 { owner_at(@owners, key) != 0 or @spilled.value_of(key) == 0 }

  // A search that only visits the used rows misses no cell.
  claim @rows.fits(@owners) and @rows.covers(@cells)

  // A spilled key has no cell.
  claim every key: u64 { @spilled.value_of(key) == 0 or not is_owned(@owners, key) }

pub spec fn SparseArray.value_of(self, key: u64) -> T {
  if is_owned(@owners, key) { @cells[key % @cells.size] } else { @spilled.value_of(key) }
}

// It has room for `cell_count` neighboring keys before it spills. The host provides no memory for
// cells until they're used.
pub fn SparseArray.new<T: Addable>(cell_count: Size) -> SparseArray<T> {
  claim every key: u64 { result.value_of(key) == 0 }

  size = 1 << u64(cell_count.clamp(min_cells, max_cells) - 1).bit_width()
  SparseArray {
    cells: List<T>.filled(size, 0),
    owners: List.filled(size / leaf_size, u64(0)),
    rows: UsedRows(size / leaf_size),
    spilled: Spill(),
  }
}

pub inline fn SparseArray.prefetch(self, key: u64) {
  if @is_dense(key) { @cells.prefetch(@cell_of(key)) } else { @spilled.prefetch(key) }
}

pub inline fn SparseArray.get(self, key: u64) -> T {
  claim result == @value_of(key)

  if @is_dense(key) { @cells[@cell_of(key)] } else { @spilled.get(key) }
}

// Returns the key's old value.
pub inline fn SparseArray.replace(edit self, key: u64, value: T) -> T {
  claim result == (old self).value_of(key) and @is_same_but_for(old self, key, value)

  if not @is_dense(key) { return @replace_elsewhere(key, value) }
  proof owned_keys_have_their_own_cells(@owners, @cells.size, key)
  @rows.mark(@cell_of(key), key, proof_only(@owners))
  replace(edit @cells[@cell_of(key)], value)
}

// Returns the key's new value.
pub inline fn SparseArray.update(edit self, key: u64, change: fn(T) -> T) -> T {
  claim result == change((old self).value_of(key)) and @is_same_but_for(old self, key, result)

  if @is_dense(key) {
    proof owned_keys_have_their_own_cells(@owners, @cells.size, key)
    @rows.mark(@cell_of(key), key, proof_only(@owners))
    edit cell = @cells[@cell_of(key)]
    cell = change(cell)
    return cell
  }

  value = change(@spilled.get(key))
  _ = @replace_elsewhere(key, value)
  value
}

// Reads the value of each `keys[i] >> shift`.
pub inline fn SparseArray.get_all(self, keys: [u64], shift: Shift, edit values: [T]) {
  require values.size == keys.size
  claim every at in 0..keys.size { values[at] == @value_of(keys[at] >> shift) }

  if @are_in_stretch(keys, shift) { return gather(@cells, keys, shift, edit values) }
  for at, key in keys {
    if keys.get(at + slots_ahead) is some(later) { @prefetch(later >> shift) }
    values[at] = @get(key >> shift)
  }
}

// Swaps each value with that of `keys[i] >> shift`, in order. Any further keys are those to come.
pub inline fn SparseArray.exchange_all(edit self, keys: [u64], shift: Shift, edit values: [T]) {
  require values.size <= keys.size

  if @are_in_stretch(keys[..values.size], shift) {
    return exchange(edit @cells, edit @rows, proof_only(@owners), keys, shift, edit values)
  }

  for at, key in keys[..values.size] {
    if keys.get(at + slots_ahead) is some(later) { @prefetch(later >> shift) }
    values[at] = @replace(key >> shift, values[at])
  }
}

// One test for many keys, in place of one for each.
inline fn SparseArray.are_in_stretch(self, keys: [u64], shift: Shift) -> Bool {
  claim if result {
    every key in keys { is_owned(@owners, key >> shift) }
  }

  var farthest: u64 = 0
  for key in keys { farthest = max(farthest, (key >> shift) -% @stretch_start) }

  farthest < @stretch_size
}

simd fn gather<T: Addable>(cells: [T], keys: [u64], shift: Shift, edit values: [T]) {
  require values.size == keys.size, cells.size > 0
  proved require u64(cells.size).is_power_of_two()
  claim every at in 0..keys.size { values[at] == cells[(keys[at] >> shift) % cells.size] }

  last = u64(cells.size - 1)
  whole = keys.size.round_down(group_size)
  for first in 0..whole by group_size {
    invariant every at in 0..min(first, whole) { values[at] == cells[(keys[at] >> shift) & last] }

    keys.prefetch(first + keys_ahead)
    for k in 0..group_size { values[first + k] = cells[(keys[first + k] >> shift) & last] }
  }

  for at in whole..keys.size { values[at] = cells[(keys[at] >> shift) & last] }
}

simd fn exchange<T: Addable>(
  edit cells: [T],
  edit rows: UsedRows,
  owners: ProofOnly<List<u64>>,
  keys: [u64],
  shift: Shift,
  edit values: [T],
) {
  require values.size <= keys.size, cells.size > 0
  proved require have_right_sizes(cells.size, owners.size) and are_unused(cells, owners)
  proved require every at in 0..values.size { is_owned(owners, keys[at] >> shift) }
  proved require rows.fits(owners) and rows.covers(cells)
  claim are_unused(cells, owners) and rows.fits(owners) and rows.covers(cells)

  last = u64(cells.size - 1)
  var first: Size = 0
  while first + group_size <= values.size and first + group_size + cells_ahead <= keys.size {
    keys.prefetch(first + 2 * keys_ahead)
    for k in 0..group_size {
      cells.prefetch(Int((keys[first + k + cells_ahead] >> shift) & last))
      exchange_one(edit cells, edit rows, owners, keys[first + k] >> shift, edit values[first + k])
    }

    first += group_size
  }

  for at in first..values.size {
    exchange_one(edit cells, edit rows, owners, keys[at] >> shift, edit values[at])
  }
}

inline fn exchange_one<T: Addable>(
  edit cells: [T],
  edit rows: UsedRows,
  owners: ProofOnly<List<u64>>,
  key: u64,
  edit value: T,
) {
  proved require have_right_sizes(cells.size, owners.size) and is_owned(owners, key)
  proved require are_unused(cells, owners) and rows.fits(owners) and rows.covers(cells)
  claim are_unused(cells, owners) and rows.fits(owners) and rows.covers(cells)

  cell = Int(key & u64(cells.size - 1))
  swap(edit value, edit cells[cell])

  // A cell that wasn't zero is in a row that's already marked, so most exchanges skip the marks.
  if value == 0 { rows.mark(cell, key, owners) }
}

pub fn SparseArray.cell_count(self) -> Size { @cells.size }

pub fn SparseArray.spilled_count(self) -> Size { @spilled.size() }

// Sets the spilled values that fail the test to zero, which frees their slots.
pub fn SparseArray.retain_spilled(edit self, keep: fn(T) -> Bool) { @spilled.retain(keep) }

// Changes each value that isn't zero.
pub fn SparseArray.update_all(edit self, change: fn(T) -> T) {
  for leaf, owner in @owners {
    if owner == 0 { continue }
    for edit cell in @cells.chunk(leaf, leaf_size) {
      if cell != 0 { cell = change(cell) }
    }
  }

  @spilled.update_all(change)
}

fn SparseArray.replace_elsewhere(edit self, key: u64, value: T) -> T {
  proved require not is_owned(@owners, key)
  claim result == (old self).value_of(key) and @is_same_but_for(old self, key, value)

  cell = @cell_of(key)
  proof leaf_has_the_cell(@owners, @cells.size, key)
  edit owner = @owners[cell >> leaf_bits]
  if owner != 0 { return @spilled.replace(key, value) }

  owner = run_of(key)
  proof owning_a_leaf_changes_no_value(old self, key)
  @measure_stretch(key & ~u64(leaf_size - 1))
  @rows.mark(cell, key, proof_only(@owners))
  replace(edit @cells[cell], value)
}

// Measures the stretch that a new leaf is in, and skips over the longest so far if it meets that.
// A stretch may wrap round the largest key.
fn SparseArray.measure_stretch(edit self, leaf_start: u64) {
  proved require leaf_start % leaf_size == 0
  claim @cells == old @cells and @owners == old @owners and identical(@spilled, old @spilled)

  var start = leaf_start, end = leaf_start
  while @is_dense(start -% 1) {
    invariant is_stretch(@owners, start, end -% start)

    proof {
      if start == @stretch_start +% @stretch_size {
        stretches_join(@owners, @stretch_start, start, end)
      }
    }

    start -%= if start == @stretch_start +% @stretch_size {
      max(@stretch_size, leaf_size)
    } else {
      leaf_size
    }
  }

  while @is_dense(end) {
    invariant is_stretch(@owners, start, end -% start)

    proof {
      leaf_is_a_stretch(@owners, end)
      if end == @stretch_start { stretches_join(@owners, start, end, end +% @stretch_size) }
      stretches_join(@owners, start, end, end +% leaf_size)
    }

    end +%= if end == @stretch_start { max(@stretch_size, leaf_size) } else { leaf_size }
  }

  if end -% start > @stretch_size { (@stretch_start, @stretch_size) = (start, end -% start) }
}

inline fn SparseArray.cell_of(self, key: u64) -> Int {
  claim result == key % @cells.size

  Int(key & u64(@cells.size - 1))
}

inline fn SparseArray.is_dense(self, key: u64) -> Bool {
  claim result == is_owned(@owners, key)

  key -% @stretch_start < @stretch_size or @owners[@cell_of(key) >> leaf_bits] == run_of(key)
}

inline fn run_of(key: u64) -> u64 { (key >> leaf_bits) + 1 }

// The key has this value, and every other has the one that it had.
pub spec fn SparseArray.is_same_but_for(self, before: SparseArray<T>, key: u64, value: T) -> Bool {
  every other: u64 {
    @value_of(other) == if other == key { value } else { before.value_of(other) }
  }
}
