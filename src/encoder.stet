// Writes a trace.
must not panic

import ./traces { Format }

pub fn encode(format: Format, address: u64, edit out: List<u8>) {
  match format {
    :text => out.extend("{address.hex(1)}\n")
    :binary => out.put_le64(address)
  }
}

// Only text has frees.
pub fn encode_free(address: u64, size: u64, edit out: List<u8>) {
  out.extend("F {address.hex(1)},{size}\n")
}
