// Moves text in and out of rows of 64 bytes. A row is one vector with AVX-512, and two with AVX2.

pub const row_size = 64
pub type Row = [u8; row_size]

pub inline fn load(text: [u8], at: Size) -> Row {
  require at + row_size <= text.size
  claim every k in 0..row_size { result[k] == text[at + k] }

  var row = [u8(0); row_size]
  for k in 0..row_size { row[k] = text[at + k] }
  row
}

// Fills the lanes past the text's end with zeros. With AVX-512 this is one load, and has no branch.
pub inline fn load_short(text: [u8]) -> Row {
  require text.size <= row_size
  claim every k in 0..row_size { result[k] == (text.get(k) else 0) }

  var row = [u8(0); row_size]
  row[..text.size].copy_from(text)
  row
}

// Loads a whole text of up to a row. A caller's short texts often lie one after another, and the
// processor doesn't fetch ahead by itself for partial loads.
pub inline fn load_field(text: [u8]) -> Row {
  require text.size <= row_size

  text.prefetch(1024)
  load_short(text)
}

// Loads the row at `at`, with zeros for any lanes past the end of the text if that's near. Code
// that's written with this is inlined twice: once for whole rows, and once for the last ones.
pub inline fn load_from(text: [u8], at: Size, is_near_end: Bool) -> Row {
  proved require is_near_end or at + row_size <= text.size

  if is_near_end {
    load_short(text[min(at, text.size)..].first_items(row_size))
  } else {
    load(text, at)
  }
}

pub inline fn store<n>(edit out: [u8], to: Size, bytes: [u8; n]) {
  require to + n <= out.size
  claim out.size == old out.size
  claim every k in 0..out.size {
    out[k] == if to <= k < to + n { bytes[k - to] } else { (old out)[k] }
  }

  for k in 0..n { out[to + k] = bytes[k] }
}

// Returns a bit for each of a row's first `count` lanes.
pub inline fn first_lanes(count: Size) -> u64 {
  require count <= row_size
  claim every k in 0..row_size { has_bit(result, k) == (k < count) }

  if count == row_size { u64.max_value() } else { (u64(1) << count) - 1 }
}

// Returns the mask's bits for one group of eight lanes.
pub inline fn key_of(mask: u64, group: Int) -> u8 {
  require 0 <= group < 8
  claim every k in 0..8 { has_bit(result, k) == has_bit(mask, 8 * group + k) }

  u8.wrap(mask >> (8 * group))
}

// Drops the first `count` lanes. Those that come in at the end mean nothing.
pub inline fn shift_down(row: Row, count: Size) -> Row {
  var shifted = [u8(0); row_size]
  for k in 0..row_size { shifted[k] = row[(k + count) % row_size] }
  shifted
}

// Takes a lane from `set` if it has a bit in the mask, and otherwise from `clear`.
pub inline fn choose(mask: u64, set: Row, clear: Row) -> Row {
  claim every k in 0..row_size {
    result[k] == if has_bit(mask, k) { set[k] } else { clear[k] }
  }

  var row = [u8(0); row_size]
  for k in 0..row_size {
    row[k] = if (mask >> k) & 1 == 1 { set[k] } else { clear[k] }
  }

  row
}

// Up to a row of text.
pub data Short { row: Row, size: Int where 0 <= it <= row_size }

pub spec fn Short.bytes(self) -> [u8] { @row[..@size] }

// One whole store is quicker than a partial one, and the list then drops the excess.
pub inline fn Short.append_to(self, edit out: List<u8>) {
  claim out == old out + @bytes()

  end = out.size + @size
  out.extend(@row)
  out.truncate(end)
}

pub inline fn Short.list(self) -> List<u8> {
  claim result == @bytes()

  var out = List<u8>()
  @append_to(edit out)
  out
}

// A running average of how many lanes in a row need work. Choosing how to handle a row by this, and
// not by the row alone, makes the choice one that the processor can predict.
pub type Density { level: u64 }

pub fn Density.new() -> Density { Density { level: 0 } }

// The level settles at 64 times the average.
pub inline fn Density.add(edit self, lanes: u64) {
  @level = @level - (@level >> 3) + 8 * u64(lanes.count_ones())
}

// Whether shuffles would be quicker than copying each run. They are from about 0.6 lanes a row,
// since the processor guesses wrong at most runs.
pub inline fn Density.is_high(self) -> Bool { @level > 40 }

// The rest of this file is only for the proofs.

// `left` is the mask's bits from lane `from` on.
pub spec fn is_left(left: u64, mask: u64, from: Int) -> Bool {
  every k in 0..row_size { has_bit(left, k) == (k >= from and has_bit(mask, k)) }
}

// How many of the first `count` lanes have a bit in the mask.
pub spec fn ones_below(mask: u64, count: Int) -> Int {
  claim 0 <= result <= max(count, 0)

  if count <= 0 { 0 } else { ones_below(mask, count - 1) + Int(has_bit(mask, count - 1)) }
}

pub proof fn key_has_ones(key: u8) { claim key.count_ones() == ones_below(key, 8) }
