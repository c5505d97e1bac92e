// A checksum of the pieces of a file that have been read, in whatever order.
import crc
import splitmix

pub data Fingerprint { piece_count: Size = 0, sum: u64 = 0 }

// CRCs are linear, so unless they're mixed, like changes to two pieces could cancel out.
pub fn Fingerprint.of_piece(offset: Size, bytes: [u8]) -> Fingerprint {
  Fingerprint { piece_count: 1, sum: splitmix.mix(crc.crc64(u64(offset), bytes)) }
}

pub fn Fingerprint.add(edit self, other: Fingerprint) {
  @piece_count += other.piece_count
  @sum +%= other.sum
}

test "a fingerprint depends on where each piece is, but not on when it's read" {
  (first, second) = (Fingerprint.of_piece(0, "1\n"), Fingerprint.of_piece(2, "2\n"))
  var forward = copy first, backward = copy second, swapped = Fingerprint.of_piece(0, "2\n")
  forward.add(second)
  backward.add(first)
  swapped.add(Fingerprint.of_piece(2, "1\n"))
  expect forward == backward and forward != swapped
}
