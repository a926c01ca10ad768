// Writes text in one code.

import ./code { Code }

// A spelling of up to this size is written by one store, whose excess the next store covers.
pub const slot_size = 16

// How far past the end of its output a store may reach.
const slack = slot_size

pub type Writer { pub readonly code: Code, sizes: [Size; 256], slots: [[u8; slot_size]; 256] }

pub fn Writer.new(take code: Code) -> Writer {
  var sizes: [Size; 256] = [0; 256], slots = [[u8(0); slot_size]; 256]
  for byte, spelling in code.spellings {
    sizes[byte] = spelling.size
    if spelling.size <= slot_size { slots[byte][..spelling.size].copy_from(spelling) }
  }

  Writer { code, sizes, slots }
}

// Appends the escaped text, which the caller has found to be at most `max_size` bytes.
pub fn Writer.append(self, edit out: List<u8>, text: [u8], max_size: Size) {
  start = out.size
  out.grow_by(max_size + slack, 0)
  written = @write(text, edit out[start..])
  out.truncate(start + written)
}

// Returns the number of bytes written.
fn Writer.write(self, text: [u8], edit out: [u8]) -> Size {
  var to: Size = 0
  for byte in text { to = @put(byte, edit out, to) }
  to
}

// Writes one byte's spelling at `to`, and returns where it ends.
inline fn Writer.put(self, byte: u8, edit out: [u8], to: Size) -> Size {
  size = @sizes[byte]
  if size <= slot_size {
    out[to..to + slot_size].copy_from(@slots[byte])
  } else {
    out[to..to + size].copy_from(@code.spelling(byte))
  }

  to + size
}
