// Why no two keys share a cell.
part of sparse_array

spec fn have_right_sizes(cell_count: Size, leaf_count: Int) -> Bool {
  leaf_count > 0 and cell_count == leaf_count * leaf_size and u64(cell_count).is_power_of_two()
}

// The owner of the leaf that the key falls in.
spec fn owner_at(owners: [u64], key: u64) -> u64 {
  if owners.size == 0 { 0 } else { owners[key / leaf_size % owners.size] }
}

spec fn is_owned(owners: [u64], key: u64) -> Bool { owner_at(owners, key) == key / leaf_size + 1 }

spec fn is_stretch(owners: [u64], start: u64, size: u64) -> Bool {
  start % leaf_size == 0 and size % leaf_size == 0 and every key: u64 {
    if key -% start < size { is_owned(owners, key) }
  }
}

spec fn are_unused<T: Addable>(cells: [T], owners: [u64]) -> Bool {
  cells.size == owners.size * leaf_size
    and every at in 0..cells.size { owners[at / leaf_size] != 0 or cells[at] == 0 }
}

proof fn leaf_has_the_cell(owners: [u64], cell_count: Size, key: u64) {
  require have_right_sizes(cell_count, owners.size)
  claim key & u64(cell_count - 1) == key % cell_count
  claim key % cell_count == key / leaf_size % owners.size * leaf_size + key % leaf_size
  claim owners[key % cell_count / leaf_size] == owner_at(owners, key)
}

proof fn owned_keys_have_their_own_cells(owners: [u64], cell_count: Size, key: u64) {
  require have_right_sizes(cell_count, owners.size), is_owned(owners, key)
  claim owners[key % cell_count / leaf_size] != 0 by { leaf_has_the_cell(owners, cell_count, key) }
  claim every other: u64 {
    if is_owned(owners, other) and other % cell_count == key % cell_count { other == key }
  }
}

proof fn owning_a_leaf_changes_no_value<T: Addable>(array: SparseArray<T>, key: u64) {
  require owner_at(array.owners, key) == 0

  spec owners = array.owners.with_item_at(key / leaf_size % array.owners.size, run_of(key))
  claim every other: u64 {
    if owner_at(array.owners, other) != 0 {
      owner_at(owners, other) == owner_at(array.owners, other)
    }
  }

  claim every other: u64 {
    if owner_at(array.owners, other) == 0 { array.cells[other % array.cells.size] == 0 }
  }

  claim is_owned(owners, key) and is_stretch(owners, array.stretch_start, array.stretch_size)
}

proof fn leaf_is_a_stretch(owners: [u64], key: u64) {
  require is_owned(owners, key)
  claim is_stretch(owners, key - key % leaf_size, leaf_size)
}

proof fn stretches_join(owners: [u64], start: u64, middle: u64, end: u64) {
  require is_stretch(owners, start, middle -% start), is_stretch(owners, middle, end -% middle)
  claim is_stretch(owners, start, end -% start)
}
