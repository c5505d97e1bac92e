// Finds the keys of a span whose values aren't zero, without visiting each key of a wide one.
//
// The cells are searched by the rows that are in use, and the spilled keys by their own order.
part of sparse_array

// A span of up to this many keys is quickest to search by looking up each, wherever they are.
const max_tiny_span = 32

pub fn SparseArray.keys_in(edit self, span: Span) -> List<u64> {
  claim every key: u64 { result.has(key) == (span.has(key) and @value_of(key) != 0) }
  claim every key: u64 { @value_of(key) == (old self).value_of(key) }

  width = span.last - span.first
  is_narrow_and_dense = width < max_lookups and @is_dense(span.first) and @is_dense(span.last)
  if width < max_tiny_span or is_narrow_and_dense { return @look_up_each(span) }

  var keys = @spilled.keys_in(span)
  starts = @rows.starts_in(span)
  for done, start in starts {
    invariant every key in keys { span.has(key) and @value_of(key) != 0 }
    invariant every key: u64 {
      if span.has(key) and @value_of(key) != 0 {
        keys.has(key) or starts[done..].has(key - key % row_size)
      }
    }

    @search_row(start, span, edit keys)
  }

  keys
}

fn SparseArray.look_up_each(self, span: Span) -> List<u64> {
  claim every key: u64 { result.has(key) == (span.has(key) and @value_of(key) != 0) }

  var keys = List<u64>()
  for key in span.first..=span.last {
    if @get(key) != 0 { keys.push(key) }
  }

  keys
}

// Adds the row's keys that are in the span and aren't zero. An empty row loses its mark.
fn SparseArray.search_row(edit self, start: u64, span: Span, edit keys: List<u64>) {
  proved require start % row_size == 0
  require @is_dense(start)
  claim every key: u64 { @value_of(key) == (old self).value_of(key) }
  claim every key: u64 {
    keys.has(key)
      == ((old keys).has(key)
        or start <= key < start + row_size and span.has(key) and @value_of(key) != 0)
  }

  first = @cell_of(start)
  var is_empty = true
  for at in 0..row_size {
    invariant not is_empty or every cell in first..first + at { @cells[cell] == 0 }
    invariant every key: u64 {
      keys.has(key)
        == ((old keys).has(key)
          or start <= key < start + at and span.has(key) and @value_of(key) != 0)
    }

    if @cells[first + at] == 0 { continue }
    is_empty = false
    if span.has(start + u64(at)) { keys.push(start + u64(at)) }
  }

  if is_empty { @rows.unmark(first, start, proof_only(@owners)) }
}
