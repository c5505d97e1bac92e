// A positive number of bytes, as people write it: 4096, 4K or 1.5G. The units are powers of 1,024.
import settings

pub data ByteSize { bytes: Int where it > 0 }

ByteSize is Shown {
  // It's exact, so that the text reads back as the same size.
  fn text(self) -> Text {
    for (shift, unit) in [(40, "T"), (30, "G"), (20, "M"), (10, "K")] {
      if @bytes % (1 << shift) == 0 { return "{@bytes >> shift}{unit}" }
    }

    "{@bytes}"
  }
}

pub ByteSize is FromText {
  misfit = "must be a positive size, such as 4096, 64K or 2G"

  fn read(text: Str) -> ByteSize? {
    bytes = try settings.SizeBase.binary.parse_size(text)
    if bytes > 0 { ByteSize { bytes } } else { none }
  }
}

test "a size is shown in the largest unit that divides it" {
  expect "{ByteSize { bytes: 3 << 29 }} {ByteSize { bytes: 1025 }}" == "1536M 1025"
}
