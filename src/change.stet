// What a trace does to its pages between two accesses.
import ./layout { Page }
import ./span { Span }

pub type Change = free(Span) | remap(Remap)

// The page `from` gets the address of the page `to`, which is freed first.
pub data Remap { from: Page, to: Page } where from != to

// It comes after `at` of the accesses that it's kept with.
pub data Timed<T> { at: Size, change: T }
