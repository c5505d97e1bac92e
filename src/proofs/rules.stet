// How sequences of accesses are taken apart and put together.
part of rules

pub proof fn prefix_is_allowed(memory: Memory, accesses: [Access], count: Int) {
  require memory.allows_all(accesses), 0 <= count <= accesses.size
  claim memory.allows_all(accesses[..count])
}

pub proof fn one_more_is_allowed(memory: Memory, accesses: [Access], access: Access) {
  require memory.allows_all(accesses), memory.after_all(accesses).allows(access)
  claim memory.allows_all(accesses + [access])
  claim memory.after_all(accesses + [access]) == memory.after_all(accesses).after(access)
}

pub proof fn joined_are_allowed(memory: Memory, first: [Access], second: [Access]) {
  require memory.allows_all(first), memory.after_all(first).allows_all(second)
  claim memory.allows_all(first + second)
  claim memory.after_all(first + second) == memory.after_all(first).after_all(second)

  if second.last() is some(last) {
    others = second[..second.size - 1]
    prefix_is_allowed(memory.after_all(first), second, others.size)
    joined_are_allowed(memory, first, others)
    one_more_is_allowed(memory, first + others, last)
    prove first + second == first + others + [last]
  }
}

pub proof fn hits_move_nothing(memory: Memory, accesses: [Access], from: Int, to: Int) {
  require memory.allows_all(accesses), 0 <= from <= to <= accesses.size
  require every at in from..to { not accesses[at].is_fault }
  claim memory.after_all(accesses[..to]).pages == memory.after_all(accesses[..from]).pages

  if from < to {
    hits_move_nothing(memory, accesses, from, to - 1)
    prove memory.after_all(accesses[..to])
      == memory.after_all(accesses[..to - 1]).after(accesses[to - 1])
  }
}
