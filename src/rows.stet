// Moves text in and out of rows of 64 bytes. A row is one vector with AVX-512, and two with AVX2.

pub const row_size = 64
pub type Row = [u8; row_size]

pub inline fn load(text: [u8], at: Size) -> Row {
  require at + row_size <= text.size

  var row = [u8(0); row_size]
  for k in 0..row_size { row[k] = text[at + k] }
  row
}

// Fills the lanes past the text's end with zeros. With AVX-512 this is one load, and has no branch.
pub inline fn load_short(text: [u8]) -> Row {
  require text.size <= row_size

  var row = [u8(0); row_size]
  row[..text.size].copy_from(text)
  row
}

// Returns a bit for each of a row's first `count` lanes.
pub inline fn first_lanes(count: Size) -> u64 {
  require count <= row_size

  if count == row_size { u64.max_value() } else { (u64(1) << count) - 1 }
}

// Takes a lane from `set` if it has a bit in the mask, and otherwise from `clear`.
pub inline fn choose(mask: u64, set: Row, clear: Row) -> Row {
  var row = [u8(0); row_size]
  for k in 0..row_size {
    row[k] = if (mask >> k) & 1 == 1 { set[k] } else { clear[k] }
  }

  row
}
