// Why the vector code's arithmetic is exact.
part of layout

proof fn reciprocal_divides(n: u64, divisor: u64, reciprocal: u64) {
  require 1 <= divisor <= 65_536, n < 256 * divisor
  require is_reciprocal(reciprocal, divisor)
  claim (n *% reciprocal) >> 40 == n / divisor
  claim n -% (n / divisor) *% divisor == n % divisor

  excess = reciprocal * divisor - (1 << 40)
  prove 0 <= n * excess < 1 << 40
  prove n * reciprocal * divisor == n * (1 << 40) + n * excess
  prove (n / divisor) * (1 << 40) <= n * reciprocal
  prove n * reciprocal < (n / divisor + 1) * (1 << 40)
  prove n / divisor < 256
  prove n *% reciprocal == n * reciprocal
}

proof fn halves_multiply(hash: u64, count: u64) {
  require count <= 1 << 32
  claim ((hash >> 32) *% count +% (((hash & 0xffff_ffff) *% count) >> 32)) >> 32
    == hash.mul_high(count)

  (high, low) = (hash >> 32, hash & 0xffff_ffff)
  prove hash == high * (1 << 32) + low
  prove hash * count == high * count * (1 << 32) + low * count
  prove high * count <= ((1 << 32) - 1) * (1 << 32) and low * count <= ((1 << 32) - 1) * (1 << 32)
}
