// The time of a last use, in as few bytes as will do. Zero stands for "never".
//
// Only the order of stamps matters. So when a clock reaches `last`, its owner numbers the stamps
// afresh from the start, and a trace can be of any length.

pub trait Stamp: Addable + Ordered {
  const last: Int
  of_time(time: Size) -> Self
  time(self) -> Size
}

// Narrow stamps are for up to this many frames, which leaves half of their times to count with.
pub const max_narrow_frames = 1 << 31

u32 is Stamp {
  last = (1 << 32) - 1
  inline fn of_time(time: Size) -> u32 { u32(time) }
  inline fn time(self) -> Size { Int(self) }
}

u64 is Stamp {
  last = (1 << 38) - 1
  inline fn of_time(time: Size) -> u64 { u64(time) }
  inline fn time(self) -> Size { Int(self) }
}

// Only tests use these, since their clock soon runs out.
u16 is Stamp {
  last = (1 << 16) - 1
  inline fn of_time(time: Size) -> u16 { u16(time) }
  inline fn time(self) -> Size { Int(self) }
}
