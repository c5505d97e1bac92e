// A set of keys that can be searched by span, as a hash table can't.
import sorted { SortedMap }
import ./span { Span }

pub type KeyOrder { keys: SortedMap<u64, ()> }
  claim @keys.is_valid()

pub spec fn KeyOrder.has(self, key: u64) -> Bool { @keys.has(key) }

pub fn KeyOrder.new(keys: [u64]) -> KeyOrder {
  claim every key in keys { result.has(key) }

  var order = KeyOrder { keys: SortedMap.new() }
  for key in keys { order.add(key) }
  order
}

pub fn KeyOrder.size(self) -> Size { @keys.size }

pub fn KeyOrder.add(edit self, key: u64) {
  claim every other: u64 { @has(other) == (other == key or (old self).has(other)) }

  _ = @keys.put(key, ())
}

pub fn KeyOrder.remove(edit self, key: u64) {
  claim every other: u64 { @has(other) == (other != key and (old self).has(other)) }

  _ = @keys.remove(key)
}

pub fn KeyOrder.keys_in(self, span: Span) -> List<u64> {
  claim every key: u64 { result.has(key) == (@has(key) and span.has(key)) }

  @keys.iter().at_least(span.first).at_most(span.last).map((key, _) => key)
}
