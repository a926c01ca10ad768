// Writes text in one code, a row of 32 bytes at a time.
//
// A row with nothing reserved is copied, and one whose spellings are all short is expanded by
// shuffles. Any other is written piece by piece.

import masks
import ./code { Code }
import ./expand { Expander, max_reach }
import ./vectors { load, nonzero_bits, row_size, store }

// A spelling of up to this size is written by one store, whose excess the next store covers.
pub const slot_size = 16

// If a row has more reserved bytes than this, it's quicker to write every byte from its slot.
const max_runs = 8

// How far past the end of its output a store may reach.
const slack = max_reach

pub type Writer {
  pub readonly code: Code,
  sizes: [Size; 256],
  slots: [[u8; slot_size]; 256],
  expander: Expander,
}

pub fn Writer.new(take code: Code) -> Writer {
  var sizes: [Size; 256] = [0; 256], slots = [[u8(0); slot_size]; 256]
  for byte, spelling in code.spellings {
    sizes[byte] = spelling.size
    if spelling.size <= slot_size { slots[byte][..spelling.size].copy_from(spelling) }
  }

  Writer { expander: Expander(code), code, sizes, slots }
}

// Appends the escaped text, which the caller has found to be at most `max_size` bytes.
pub fn Writer.append(self, edit out: List<u8>, text: [u8], max_size: Size) {
  start = out.size
  out.grow_by(max_size + slack, 0)
  written = @write(text, edit out[start..])
  out.truncate(start + written)
}

// Returns the number of bytes written.
simd fn Writer.write(self, text: [u8], edit out: [u8]) -> Size {
  var from: Size = 0, to: Size = 0
  while from + 2 * row_size <= text.size {
    row = load(text, from)
    is_reserved = @expander.reserved.test(row)
    reserved = nonzero_bits(is_reserved)
    if reserved == 0 {
      store(edit out, to, row)
      to += row_size
    } else if @expander.unfit.bits(row) != 0 {
      to = @copy_runs(text[from..from + 2 * row_size], reserved, edit out, to)
    } else if @expander.are_pairs {
      to += @expander.expand_pairs(row, is_reserved, edit out[to..to + max_reach])
    } else {
      to += @expander.expand_quads(row, is_reserved, edit out[to..to + max_reach])
    }

    from += row_size
  }

  for byte in text[from..] { to = @put(byte, edit out, to) }
  to
}

// Escapes the first of two rows, whatever its spellings are, and returns where the output ends.
// Each run of unreserved bytes is copied as a whole row, whose excess the next store covers.
inline fn Writer.copy_runs(self, rows: [u8], reserved: u32, edit out: [u8], start: Size) -> Size {
  require rows.size == 2 * row_size

  var left = u64(reserved), from = 0, to = start
  if reserved.count_ones() > max_runs {
    for byte in rows[..row_size] { to = @put(byte, edit out, to) }
    return to
  }

  store(edit out, to, load(rows, 0))
  while left != 0 {
    at = masks.first_set_bit(left)
    left = masks.clear_first_set_bit(left)
    to = @put(rows[at], edit out, to + at - from)
    from = at + 1
    store(edit out, to, load(rows, from))
  }

  to + row_size - from
}

// Writes one byte's spelling at `to`, and returns where it ends.
inline fn Writer.put(self, byte: u8, edit out: [u8], to: Size) -> Size {
  size = @sizes[byte]
  if size <= slot_size {
    out[to..to + slot_size].copy_from(@slots[byte])
  } else {
    out[to..to + size].copy_from(@code.spelling(byte))
  }

  to + size
}
