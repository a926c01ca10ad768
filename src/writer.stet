// Writes text in one code, a row of 64 bytes at a time.
//
// Where reserved bytes are common, and have spellings of the usual size, a row is expanded by
// shuffles. Any other is written piece by piece.

import masks
import ./code { Code }
import ./expand { Expander, reach }
import ./rows {
  Density, Row, Short, choose, first_lanes, load, load_from, load_short, row_size, store,
}
import ./tables { table_of }
import ./vectors { shuffle }

// A spelling of up to this size is written by one store, whose excess the next store covers.
pub const slot_size = 16
type SlotSize = Int where 1 <= it <= slot_size

const slots_size = 2 * row_size + 256 * slot_size

fn slot_of(byte: u8) -> Size { row_size + slot_size * Int(byte) }

// If a row has more reserved bytes than this, it's quicker to write every byte from its slot.
const max_runs = 24

// If a short text has more than this, it's quicker to write it as a long one.
const max_short_runs = 12

// The output for the first `input_size` bytes of a text.
pub data Written { output: Short, input_size: Size }

pub type Writer {
  pub readonly code: Code,
  // The size of the longest spelling.
  longest: Size,
  // How far past the end of its output a store may reach.
  slack: Size,
  // These and the slots are only used if every spelling fits its slot.
  sizes: [SlotSize; 256],
  // A row of padding, each byte's slot, and then another row, so that a row can be loaded with a
  // slot in any lane.
  slots: [u8; slots_size],
  expander: Expander,
}

pub fn Writer.new(take code: Code) -> Writer {
  claim identical(result.code, code)

  var sizes: [SlotSize; 256] = [1; 256], slots = [u8(0); slots_size]
  for byte, spelling in code.spellings {
    if spelling.size > slot_size { continue }
    sizes[byte] = spelling.size
    slots[slot_of(u8(byte))..][..spelling.size].copy_from(spelling)
  }

  expander = Expander(code)
  slack = max(reach(expander.width), slot_size + row_size)
  Writer { longest: code.longest_size(), slack, expander, code, sizes, slots }
}

// Appends the escaped text, which the caller has found to be at most `max_size` bytes.
pub fn Writer.append(self, edit out: List<u8>, text: [u8], max_size: Size) {
  start = out.size
  out.grow_by(max_size + @slack, 0)
  written = @write(text, edit out[start..])
  out.truncate(start + written)
}

// Escapes as much of a text as fits in `room` bytes, without storing anything. `row` holds the
// text, and `reserved` has a bit for at least each of its reserved bytes. Returns none if there are
// many of those, or the code's spellings don't all fit their slots.
pub inline fn Writer.write_short(
  self,
  text: [u8],
  row: Row,
  reserved: u64,
  room: Size,
) -> Written? {
  require text.size <= room <= row_size

  if @longest > slot_size or reserved.count_ones() > max_short_runs { return none }

  // One shuffle opens all the gaps, and the lanes in `spelled` then come from `spellings`.
  var order = lane_numbers, spellings = row, spelled: u64 = 0
  var left = reserved, growth = 0, end = Int(text.size)
  while left != 0 {
    at = masks.first_set_bit(left)
    left = masks.clear_first_set_bit(left)
    byte = text[at]
    size = @sizes[byte]
    to = at + growth
    if to + size > room {
      end = at
      break
    }

    growth += size - 1
    onward = u64.max_value() <<% to
    spelled |= ((u64(1) << size) - 1) <<% to
    spellings = choose(onward, load(@slots, slot_of(byte) - to), spellings)
    var moved = [u8(0); row_size]
    for k in 0..row_size { moved[k] = lane_numbers[k] -% u8(growth) }
    order = choose(onward, moved, order)
  }

  input_size = min(end, room - growth)
  output = Short { row: choose(spelled, spellings, shuffle(row, order)), size: input_size + growth }
  Written { output, input_size }
}

const lane_numbers: Row = table_of(k => u8(k))

// Guesses from its start whether a long text has many bytes that shuffles can't write. This only
// affects speed.
pub inline fn Writer.looks_mixed(self, text: [u8]) -> Bool {
  text.size >= 512 and @expander.unfit.count_in(text[..512]) > 12
}

// Needs room for the output and the slack. Returns the size of the output.
fn Writer.write(self, text: [u8], edit out: [u8]) -> Size {
  if @longest > slot_size { return @write_long_spellings(text, edit out) }
  match @expander.width {
    1 => @write_rows<1>(text, edit out)
    2 => @write_rows<2>(text, edit out)
    3 => @write_rows<3>(text, edit out)
    4 => @write_rows<4>(text, edit out)
    else => @write_rows<0>(text, edit out)
  }
}

simd fn Writer.write_rows<width>(self, text: [u8], edit out: [u8]) -> Size {
  var from: Size = 0, to: Size = 0, density = Density()

  // A row's reserved bytes are found one row early, so that a wrong guess at a branch on them is
  // noticed sooner.
  var next = if text.size >= 2 * row_size { @expander.reserved.bits(load(text, 0)) } else { 0 }
  while from <= text.size - 2 * row_size {
    rows = text[from..from + 2 * row_size]
    reserved = replace(edit next, @expander.reserved.bits(load(rows, row_size)))
    to = @write_row<width>(rows, false, reserved, edit density, edit out, to)
    from += row_size
  }

  while from < text.size {
    short = text[from..].first_items(row_size)
    reserved = @expander.reserved.bits(load_short(short)) & first_lanes(short.size)
    to = @write_row<width>(short, true, reserved, edit density, edit out, to)
    from += short.size
  }

  to
}

// Escapes the row that the text begins with, and returns where the output ends.
inline fn Writer.write_row<width>(
  self,
  text: [u8],
  is_short: Bool,
  reserved: u64,
  edit density: Density,
  edit out: [u8],
  start: Size,
) -> Size {
  require if is_short { text.size <= row_size } else { text.size == 2 * row_size }

  count = min(text.size, row_size)
  row = load_from(text, 0, is_short)
  density.add(reserved)
  if width > 0 and density.is_high() and @expander.unfit.bits(row) & reserved == 0 {
    growth = @expander.expand<width>(row, reserved, edit out[start..start + reach(width)])
    return start + count + growth
  }

  // Each run of unreserved bytes is copied as a whole row, whose excess the next store covers.
  store(edit out, start, row)
  if reserved.count_ones() > max_runs { return @put_each(text[..count], edit out, start) }

  // Lane k is written at `shift + k`.
  var left = reserved, shift = Int(start)
  while left != 0 {
    at = masks.first_set_bit(left)
    left = masks.clear_first_set_bit(left)
    byte = text[at]
    size = @sizes[byte]
    edit piece = out[shift + at..shift + at + slot_size + row_size]
    @put(byte, edit piece, 0)
    store(edit piece, size, load_from(text, at + 1, is_short))
    shift += size - 1
  }

  shift + count
}

inline fn Writer.put(self, byte: u8, edit out: [u8], to: Size) {
  out[to..to + slot_size].copy_from(@slots[slot_of(byte)..][..slot_size])
}

inline fn Writer.put_each(self, text: [u8], edit out: [u8], start: Size) -> Size {
  var to = Int(start)
  for byte in text {
    @put(byte, edit out, to)
    to += @sizes[byte]
  }

  to
}

// For a code with a spelling that's too long for its slot.
simd fn Writer.write_long_spellings(self, text: [u8], edit out: [u8]) -> Size {
  var to: Size = 0
  for short in text.chunks(row_size) {
    var left = @expander.reserved.bits(load_short(short)) & first_lanes(short.size), from = 0
    loop {
      store(edit out, to, load_short(short[from..]))
      if left == 0 { break }
      at = masks.first_set_bit(left)
      left = masks.clear_first_set_bit(left)
      spelling = @code.spelling(short[at])
      to += at - from
      out[to..to + spelling.size].copy_from(spelling)
      to += spelling.size
      from = at + 1
    }

    to += short.size - from
  }

  to
}
