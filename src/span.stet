// A run of consecutive pages or keys. It names its last one, so that it can include the highest.
pub data Span { first: u64, last: u64 } where first <= last

pub inline fn Span.has(self, key: u64) -> Bool {
  claim result == (@first <= key <= @last)

  // With one comparison, keys on both sides of the span take the same branch.
  key -% @first <= @last - @first
}

// Tests every key, so it's only for a narrow span.
pub inline fn Span.keys_where(self, is_wanted: fn(u64) -> Bool) -> List<u64> {
  claim every key: u64 { result.has(key) == (@has(key) and is_wanted(key)) }

  var keys = List<u64>()
  for key in @first..=@last {
    if is_wanted(key) { keys.push(key) }
  }

  keys
}
