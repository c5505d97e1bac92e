// An array with a cell for every 64-bit key, all of which start as zero.
//
// Programs use long runs of neighboring pages, so most keys need no hashing. A key's low bits pick
// its cell in a dense list. That list is divided into leaves, each of which belongs to the first
// run of keys that's written to it. Keys whose leaf was taken by another run go in a hash table.
import ./page_table { Shift }
import ./word_map { WordMap }

const leaf_bits = 10
const leaf_size = 1 << leaf_bits

// So that the regions of a small trace seldom compete for a leaf.
const min_cells = 16 * leaf_size

// How many keys ahead a slot of the hash table is fetched into the host's cache.
const lookahead = 16

pub type SparseArray<T: Addable> {
  cells: List<T>,     // a power of two of them
  owners: List<u64>,  // for each leaf, or zero if it has none yet
  spilled: WordMap<T>,
}

// It has room for `cell_count` neighboring keys before it spills. The host provides no memory for
// cells until they're used.
pub fn SparseArray.new<T: Addable>(cell_count: Size) -> SparseArray<T> {
  size = 1 << u64(max(cell_count, min_cells) - 1).bit_width()
  SparseArray {
    cells: List<T>.filled(size, 0),
    owners: List.filled(size / leaf_size, u64(0)),
    spilled: WordMap(),
  }
}

pub inline fn SparseArray.prefetch(self, key: u64) {
  if @is_dense(key) { @cells.prefetch(@cell_of(key)) } else { @spilled.prefetch(key) }
}

pub inline fn SparseArray.get(self, key: u64) -> T {
  if @is_dense(key) { @cells[@cell_of(key)] } else { @spilled.get(key) }
}

// Returns the key's old value.
pub inline fn SparseArray.replace(edit self, key: u64, value: T) -> T {
  if not @is_dense(key) { return @replace_elsewhere(key, value) }
  replace(edit @cells[@cell_of(key)], value)
}

// Reads the value of each `keys[i] >> shift`.
pub inline fn SparseArray.get_all(self, keys: [u64], shift: Shift, edit values: [T]) {
  require values.size == keys.size

  for at, key in keys {
    if not @is_dense(key >> shift) and keys.get(at + lookahead) is some(later) {
      @spilled.prefetch(later >> shift)
    }

    values[at] = @get(key >> shift)
  }
}

// Swaps each value with that of `keys[i] >> shift`, in order.
pub inline fn SparseArray.exchange_all(edit self, keys: [u64], shift: Shift, edit values: [T]) {
  require values.size == keys.size

  for at, key in keys {
    if keys.get(at + 64) is some(later) { @cells.prefetch(@cell_of(later >> shift)) }
    values[at] = @replace(key >> shift, values[at])
  }
}

pub fn SparseArray.cell_count(self) -> Size { @cells.size }

pub fn SparseArray.spilled_count(self) -> Size { @spilled.used }

// Sets the spilled values that fail the test to zero, which frees their slots.
pub fn SparseArray.retain_spilled(edit self, keep: fn(T) -> Bool) { @spilled.retain(keep) }

// Changes each value that isn't zero.
pub fn SparseArray.update_all(edit self, change: fn(T) -> T) {
  for leaf, owner in @owners {
    if owner == 0 { continue }
    for edit cell in @cells.chunk(leaf, leaf_size) {
      if cell != 0 { cell = change(cell) }
    }
  }

  @spilled.retain(value => change(value) != 0)
  @spilled.update_all(change)
}

fn SparseArray.replace_elsewhere(edit self, key: u64, value: T) -> T {
  cell = @cell_of(key)
  edit owner = @owners[cell >> leaf_bits]
  if owner != 0 { return @spilled.replace(key, value) }
  owner = run_of(key)
  replace(edit @cells[cell], value)
}

inline fn SparseArray.cell_of(self, key: u64) -> Int { Int(key & u64(@cells.size - 1)) }

inline fn SparseArray.is_dense(self, key: u64) -> Bool {
  @owners[@cell_of(key) >> leaf_bits] == run_of(key)
}

inline fn run_of(key: u64) -> u64 { (key >> leaf_bits) + 1 }
