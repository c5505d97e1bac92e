// How sequences of accesses are taken apart and put together.
part of rules

pub proof fn prefix_is_allowed(memory: Memory, accesses: [Access], count: Int) {
  require memory.allows_all(accesses), 0 <= count <= accesses.size
  claim memory.allows_all(accesses[..count])
}

pub proof fn one_more_is_allowed(memory: Memory, accesses: [Access], access: Access) {
  require memory.allows_all(accesses), memory.after_all(accesses).allows(access)
  claim memory.allows_all(accesses + [access])
  claim memory.after_all(accesses + [access]) == memory.after_all(accesses).after(access)
}

pub proof fn joined_are_allowed(memory: Memory, first: [Access], second: [Access]) {
  require memory.allows_all(first), memory.after_all(first).allows_all(second)
  claim memory.allows_all(first + second)
  claim memory.after_all(first + second) == memory.after_all(first).after_all(second)

  if second.last() is some(last) {
    others = second[..second.size - 1]
    joined_are_allowed(memory, first, others)
  }
}

pub proof fn hits_move_nothing(memory: Memory, accesses: [Access], from: Int, to: Int) {
  require memory.allows_all(accesses), 0 <= from <= to <= accesses.size
  require every at in from..to { not accesses[at].is_fault }
  claim memory.after_all(accesses[..to]).pages == memory.after_all(accesses[..from]).pages

  if from < to { hits_move_nothing(memory, accesses, from, to - 1) }
}

// A frame's last use is the last of the accesses that went to it, if any did.
pub proof fn last_uses_follow(memory: Memory, accesses: [Access]) {
  require memory.allows_all(accesses)

  spec times = memory.after_all(accesses).last_uses
  claim memory.after_all(accesses).clock == memory.clock + accesses.size
  claim every at, access in accesses {
    0 <= access.frame < times.size and times[access.frame] > memory.clock + at
  }

  claim every frame, time in times {
    time == memory.last_uses[frame]
      or time > memory.clock and accesses[time - memory.clock - 1].frame == frame
  }

  if accesses.size > 0 { last_uses_follow(memory, accesses[..accesses.size - 1]) }
}
