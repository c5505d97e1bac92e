// A set of keys that can be searched by span, as a hash table can't.
import sorted { SortedMap }
import ./span { Span }

pub type KeyOrder { keys: SortedMap<u64, ()> }
  claim @keys.is_valid()

pub spec fn KeyOrder.has(self, key: u64) -> Bool { @keys.has(key) }

pub fn KeyOrder.new(keys: [u64]) -> KeyOrder {
  claim every key in keys { result.has(key) }

  var order = KeyOrder { keys: SortedMap.new() }
  for key in keys { order.add(key) }
  order
}

pub fn KeyOrder.size(self) -> Size { @keys.size }

pub fn KeyOrder.add(edit self, key: u64) {
  claim every other: u64 { @has(other) == (other == key or (old self).has(other)) }

  _ = @keys.put(key, ())
}

// Lists the span's keys that pass the test, and removes those that fail it.
pub fn KeyOrder.retain_in(edit self, span: Span, keep: fn(u64) -> Bool) -> List<u64> {
  claim every key: u64 {
    result.has(key) == ((old self).has(key) and span.has(key) and keep(key))
  }

  claim every key: u64 {
    if (old self).has(key) and keep(key) { @has(key) }
  }

  var kept = List<u64>()
  for key in @keys_in(span) {
    if keep(key) { kept.push(key) } else { _ = @keys.remove(key) }
  }

  kept
}

fn KeyOrder.keys_in(self, span: Span) -> List<u64> {
  claim every key: u64 { result.has(key) == (@has(key) and span.has(key)) }

  @keys.iter().at_least(span.first).at_most(span.last).map((key, _) => key)
}
