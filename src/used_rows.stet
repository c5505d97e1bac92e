// Where a sparse array's cells may be other than zero, so that a search can pass over the rest.
//
// A leaf has 64 *rows* of cells. A row is marked when it's written to, and stays so until a search
// finds it empty. So each write pays for at most one visit to an empty row.
part of sparse_array

const row_size = leaf_size / 64

type UsedRows {
  marks: List<u64>,  // for each leaf, a bit for each row
  runs: KeyOrder,    // the owners of the leaves that have a mark
}

spec fn UsedRows.has(self, cell: Int) -> Bool {
  0 <= cell < @marks.size * leaf_size
    and has_bit(@marks[cell / leaf_size], cell % leaf_size / row_size)
}

spec fn UsedRows.has_key(self, key: u64) -> Bool {
  @runs.has(run_of(key))
    and @marks.size > 0
    and has_bit(@marks[key / leaf_size % @marks.size], key % leaf_size / row_size)
}

spec fn UsedRows.fits(self, owners: [u64]) -> Bool {
  @marks.size == owners.size and every leaf in 0..owners.size {
    @marks[leaf] == 0
      or owners[leaf] != 0 and @runs.has(owners[leaf]) and (owners[leaf] - 1) % owners.size == leaf
  }
}

spec fn UsedRows.covers<T: Addable>(self, cells: [T]) -> Bool {
  every at in 0..cells.size { cells[at] == 0 or @has(at) }
}

fn UsedRows.new(leaf_count: Size) -> UsedRows {
  UsedRows { marks: List.filled(leaf_count, u64(0)), runs: KeyOrder([]) }
}

// Marks the row of the key's cell.
inline fn UsedRows.mark(edit self, cell: Size, key: u64, owners: ProofOnly<List<u64>>) {
  proved require @fits(owners)
    and is_owned(owners, key)
    and cell / leaf_size == key / leaf_size % owners.size
  claim @fits(owners) and @has(cell)
  claim every at: Int { @has(at) or not (old self).has(at) }

  edit marks = @marks[cell / leaf_size]
  if marks == 0 { @runs.add(run_of(key)) }
  marks |= row_bit(cell)
}

fn UsedRows.unmark(edit self, cell: Size, key: u64, owners: ProofOnly<List<u64>>) {
  proved require @fits(owners)
    and is_owned(owners, key)
    and cell / leaf_size == key / leaf_size % owners.size
  claim @fits(owners)
  claim every at: Int {
    @has(at) or not (old self).has(at) or at / row_size == cell / row_size
  }

  edit marks = @marks[cell / leaf_size]
  marks &= ~row_bit(cell)
  if marks == 0 { @runs.remove(run_of(key)) }
}

// Lists the first key of each marked row that has any of the span.
fn UsedRows.starts_in(self, span: Span) -> List<u64> {
  claim every start in result { start % row_size == 0 }
  claim every key: u64 {
    if span.has(key) and @has_key(key) { result.has(key - key % row_size) }
  }

  var starts = List<u64>()
  runs = @runs.keys_in(Span { first: run_of(span.first), last: run_of(span.last) })
  for done, run in runs {
    invariant every start in starts { start % row_size == 0 }

    marks = @marks[(run - 1) % u64(@marks.size)]
    for row in 0..64 {
      invariant every key: u64 {
        if span.has(key)
            and @has_key(key)
            and (runs[..done].has(run_of(key))
              or run_of(key) == run and key % leaf_size / row_size < row) {
          starts.has(key - key % row_size)
        }
      }

      if not has_bit(marks, row) { continue }
      start = (run - 1) * leaf_size + u64(row * row_size)
      if start <= span.last and span.first <= start + (row_size - 1) { starts.push(start) }
    }
  }

  starts
}

inline fn row_bit(cell: Size) -> u64 { u64(1) << (cell % leaf_size / row_size) }

inline fn has_bit(word: u64, place: Shift) -> Bool { (word >> place) & 1 != 0 }
