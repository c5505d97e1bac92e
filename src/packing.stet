// Packs several choice numbers into one 64-bit word.
//
// Each field holds its choice number plus one, or zero if its page isn't in memory.

// The widest field is a conventional one, which tells apart 2^32 frames and "absent".
pub type Width = Int where 1 <= it <= 33

// The bits of a word that belong to one page.
pub data Field { start: Int where 0 <= it < 64, width: Width } where start + width <= 64

// The fewest bits that can hold any one of so many choices, or none.
pub fn width_for(choice_count: Size) -> Width {
  require 1 <= choice_count <= 1 << 32
  claim 1 << (result - 1) <= choice_count < 1 << result

  u64(choice_count).bit_width()
}

pub fn Field.get(self, word: u64) -> Size? {
  code = @code(word)
  if code == 0 { none } else { Int(code) - 1 }
}

pub inline fn Field.set(self, word: u64, choice: Size?) -> u64 {
  require if choice is some(number) { number < @max_code() }
  claim @get(result) == choice

  @with_code(word, code_for(choice))
}

fn code_for(choice: Size?) -> u64 {
  if choice is some(number) { u64(number + 1) } else { 0 }
}

fn Field.code(self, word: u64) -> u64 { (word & @mask()) >> @start }

fn Field.with_code(self, word: u64, code: u64) -> u64 { (word & ~@mask()) | (code << @start) }

fn Field.max_code(self) -> u64 { (u64(1) << @width) - 1 }

fn Field.mask(self) -> u64 { @max_code() << @start }

spec fn are_apart(a: Field, b: Field) -> Bool {
  a.start + a.width <= b.start or b.start + b.width <= a.start
}

// Changing one page's choice number never changes those that are packed beside it.
pub proof fn neighbors_are_kept(word: u64, field: Field, choice: Size?, neighbor: Field) {
  require are_apart(field, neighbor)
  require if choice is some(number) { number < field.max_code() }
  claim neighbor.get(field.set(word, choice)) == neighbor.get(word)

  code_is_within_mask(field, code_for(choice))
  other_bits_are_kept(word, field.mask(), code_for(choice) << field.start, neighbor.mask())
}

// This is how vector code reads a field.
pub proof fn shifting_first_reads_the_same(word: u64, field: Field) {
  claim (word >> field.start) & ((u64(1) << field.width) - 1) == (field.get(word) else -1) + 1

  prove (word >> field.start) & field.max_code() == field.code(word) by bits
}

proof fn code_is_within_mask(field: Field, code: u64) {
  require code <= field.max_code()
  claim (code << field.start) & ~field.mask() == 0 by bits
}

proof fn other_bits_are_kept(word: u64, mask: u64, bits: u64, others: u64) {
  require mask & others == 0, bits & ~mask == 0
  claim ((word & ~mask) | bits) & others == word & others by bits
}

expect width_for(1) == 1 and width_for(104) == 7 and width_for(127) == 7 and width_for(128) == 8

test "fields, worked by hand" {
  (first, second) = (Field { start: 0, width: 7 }, Field { start: 7, width: 7 })
  word = second.set(first.set(0, 0), 103)
  expect word == 0b1101000_0000001
  expect first.get(word) == 0 and second.get(word) == 103
  expect second.set(word, none) == 1 and second.get(1) is none
}
