// Why the vector code's arithmetic is exact.
part of layout

proof fn reciprocal_divides(n: u64, divisor: u64, reciprocal: u64) {
  require 1 <= divisor <= 65_536, n < 256 * divisor
  require is_reciprocal(reciprocal, divisor)
  claim (n *% reciprocal) >> 40 == n / divisor
  claim n -% (n / divisor) *% divisor == n % divisor

  // Rounding the reciprocal up adds too little to carry into the quotient.
  excess = reciprocal * divisor - (1 << 40)
  prove 0 <= n * excess < 1 << 40
}

proof fn halves_multiply(hash: u64, count: u64) {
  require count <= 1 << 32
  claim ((hash >> 32) *% count +% (((hash & 0xffff_ffff) *% count) >> 32)) >> 32
    == hash.mul_high(count)
}
