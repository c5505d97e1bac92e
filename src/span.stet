// A run of consecutive pages or keys. It names its last one, so that it can include the highest.
pub data Span { first: u64, last: u64 } where first <= last

pub inline fn Span.has(self, key: u64) -> Bool {
  claim result == (@first <= key <= @last)

  // With one comparison, keys on both sides of the span take the same branch.
  key -% @first <= @last - @first
}
