// The keys of a sparse array that have no cell, and their values.
//
// They're in a hash table, which can only be searched for a span by looking up each of its keys. So
// they may be kept in order too. That slows every insertion, so the order is only made when
// searches need it, and is dropped once they've stopped.
import ./key_order { KeyOrder }
import ./span { Span }
import ./word_map { WordMap }

// A span of more keys than this is always searched through the order.
pub const max_lookups = 256

// Keeping a key in order costs about as much as this many lookups.
const order_cost = 32

pub type Spill<T: Addable> {
  values: WordMap<T>,

  // The keys whose values aren't zero, and some *stale* ones that have since become zero.
  order: KeyOrder? = none,

  // How much more the latest searches' lookups have cost than keeping the order would have.
  excess_lookups: Size = 0,
}
  claim every key: u64 { @values.word_of(key) == 0 or (@order?.has(key) else true) }

pub spec fn Spill.value_of(self, key: u64) -> T { @values.word_of(key) }

pub fn Spill.new<T: Addable>() -> Spill<T> {
  claim every key: u64 { result.value_of(key) == 0 }

  Spill { values: WordMap() }
}

pub fn Spill.size(self) -> Size { @values.used }

pub inline fn Spill.prefetch(self, key: u64) { @values.prefetch(key) }

pub inline fn Spill.get(self, key: u64) -> T {
  claim result == @value_of(key)

  @values.get(key)
}

// Returns the key's old value.
pub inline fn Spill.replace(edit self, key: u64, value: T) -> T {
  claim result == (old self).value_of(key)
  claim every other: u64 {
    @value_of(other) == if other == key { value } else { (old self).value_of(other) }
  }

  before = @values.replace(key, value)
  if before != 0 or value == 0 { return before }
  @excess_lookups = max(@excess_lookups - order_cost, 0)
  if edit @order is some(order) {
    order.add(key)

    // Most of its keys are then stale. Dropping it limits its memory, and its cost to a trace that
    // has no more wide spans.
    if order.size() > @values.slot_count() { @order = none }
  }

  before
}

// Lists the span's keys whose values aren't zero.
pub fn Spill.keys_in(edit self, span: Span) -> List<u64> {
  claim every key: u64 { result.has(key) == (span.has(key) and @value_of(key) != 0) }
  claim every key: u64 { @value_of(key) == (old self).value_of(key) }

  width = span.last - span.first
  if width >= max_lookups or @is_worth_ordering() { return @search_order(span) }
  @excess_lookups += Int(width)
  @look_up_each(span)
}

// Narrow spans only get an order made for them once it would have paid for itself. A table is
// a quarter full when it has just grown.
fn Spill.is_worth_ordering(self) -> Bool {
  @order is not none or @excess_lookups > order_cost * @values.slot_count() / 4
}

fn Spill.look_up_each(self, span: Span) -> List<u64> {
  claim every key: u64 { result.has(key) == (span.has(key) and @value_of(key) != 0) }

  var keys = List<u64>()
  for key in span.first..=span.last {
    if @get(key) != 0 { keys.push(key) }
  }

  keys
}

// Makes the order if there's none, and takes the span's stale keys out of it.
fn Spill.search_order(edit self, span: Span) -> List<u64> {
  claim every key: u64 { result.has(key) == (span.has(key) and @value_of(key) != 0) }
  claim every key: u64 { @value_of(key) == (old self).value_of(key) }

  var order = @order.take() else KeyOrder(@values.keys())
  var keys = List<u64>()
  listed = order.keys_in(span)
  for done, key in listed {
    invariant every other in listed[..done] { @value_of(other) == 0 or keys.has(other) }

    if @values.get(key) == 0 { order.remove(key) } else { keys.push(key) }
  }

  @order = order
  keys
}

// Sets the values that fail the test to zero, which frees their slots.
pub fn Spill.retain(edit self, keep: fn(T) -> Bool) { @values.retain(keep) }

// Changes each value that isn't zero.
pub fn Spill.update_all(edit self, change: fn(T) -> T) {
  @values.retain(value => change(value) != 0)
  @values.update_all(change)
}
