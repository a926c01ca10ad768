// Writes text in one code, a row of 64 bytes at a time.
//
// Where reserved bytes are common, and have spellings of the usual size, a row is expanded by
// shuffles. Any other is written piece by piece.

import masks
import ./code { Code, written_run, written_splits }
import ./expand { Expander, expanded_is_written, reach }
import ./rows {
  Density, Row, Short, choose, first_lanes, is_left, load, load_from, load_short, row_size, store,
}
import ./tables { table_of }
import ./vectors { shuffle }

// A spelling of up to this size is written by one store, whose excess the next store covers.
pub const slot_size = 16
type SlotSize = Int where 1 <= it <= slot_size

const slots_size = 2 * row_size + 256 * slot_size

fn slot_of(byte: u8) -> Size { row_size + slot_size * Int(byte) }

// If a row has more reserved bytes than this, it's quicker to write every byte from its slot.
const max_runs = 24

// If a short text has more than this, it's quicker to write it as a long one.
const max_short_runs = 12

// The output for the first `input_size` bytes of a text.
pub data Written { output: Short, input_size: Size }

pub type Writer {
  pub readonly code: Code,
  // The size of the longest spelling.
  longest: Size,
  // How far past the end of its output a store may reach.
  slack: Int where slot_size + row_size <= it <= 256,
  // These and the slots are only used if every spelling fits its slot.
  sizes: [SlotSize; 256],
  // A row of padding, each byte's slot, and then another row, so that a row can be loaded with a
  // slot in any lane.
  slots: [u8; slots_size],
  expander: Expander,
}
  claim @expander.is_for(@code), reach(@expander.width) <= @slack
  claim every spelling in @code.spellings { 0 < spelling.size <= @longest }
  claim every byte: u8 { is_slotted(@code, @sizes, @slots, byte) }

pub fn Writer.new(take code: Code) -> Writer {
  proved require every spelling in code.spellings { spelling.size > 0 }
  claim identical(result.code, code)

  var sizes: [SlotSize; 256] = [1; 256], slots = [u8(0); slots_size]
  for byte, spelling in code.spellings {
    if spelling.size > slot_size { continue }
    sizes[byte] = spelling.size
    slots[slot_of(u8(byte))..][..spelling.size].copy_from(spelling)
  }

  expander = Expander(code)
  slack = max(reach(expander.width), slot_size + row_size)
  Writer { longest: code.longest_size(), slack, expander, code, sizes, slots }
}

// Appends the escaped text, which the caller has found to be at most `size_bound` bytes.
pub fn Writer.append(self, edit out: List<u8>, text: [u8], size_bound: Size) {
  proved require @code.written(text).size <= size_bound <= 1 << 48
  claim out == old out + @code.written(text)

  start = out.size
  out.grow_by(size_bound + @slack, 0)
  written = @write(text, edit out[start..])
  out.truncate(start + written)
}

// Escapes as much of a text as fits in `room` bytes, without storing anything. `row` holds the
// text, and `reserved` has a bit for at least each of its reserved bytes. Returns none if there are
// many of those, or the code's spellings don't all fit their slots.
pub inline fn Writer.write_short(
  self,
  text: [u8],
  row: Row,
  reserved: u64,
  room: Size,
) -> Written? {
  require text.size <= room <= row_size
  proved require text.is_prefix_of(row), marks_reserved(@code, text, reserved)
  claim if result is some(written) { written.is_cut(@code, text, room) }

  if @longest > slot_size or reserved.count_ones() > max_short_runs { return none }

  // One shuffle opens all the gaps, and the lanes in `spelled` then come from `spellings`.
  var order = lane_numbers, spellings = row, spelled: u64 = 0
  var left = reserved, growth = 0, end = Int(text.size)
  spec var from = 0
  while left != 0 {
    invariant 0 <= from <= text.size, end == text.size, 0 <= growth, from + growth <= room
    invariant is_left(left, reserved, from), @code.written(text[..from]).size == from + growth
    invariant shows(@code.written(text[..from]), row, order, spellings, spelled, growth)

    at = masks.first_set_bit(left)
    left = masks.clear_first_set_bit(left)
    byte = text[at]
    size = @sizes[byte]
    to = at + growth
    proof written_run(@code, text, from, at)
    prove is_slotted(@code, @sizes, @slots, byte)
    if to + size > room {
      end = at
      break
    }

    spec before = (order, spellings, spelled, growth)
    growth += size - 1
    onward = u64.max_value() <<% to
    spelled |= ((u64(1) << size) - 1) <<% to
    prove every k in 0..row_size { has_bit(onward, k) == (k >= to) }
    prove every k in 0..row_size {
      has_bit(spelled, k) == (has_bit(before.2, k) or to <= k < to + size)
    }

    spellings = choose(onward, load(@slots, slot_of(byte) - to), spellings)
    var moved = [u8(0); row_size]
    for k in 0..row_size { moved[k] = lane_numbers[k] -% u8(growth) }
    order = choose(onward, moved, order)
    prove every k in to..to + size { spellings[k] == @code.spellings[byte][k - to] }
    prove every k in to + size..row_size { order[k] == k - growth }
    spec from = at + 1
  }

  input_size = min(end, room - growth)
  proof written_run(@code, text, from, input_size)
  output = Short { row: choose(spelled, spellings, shuffle(row, order)), size: input_size + growth }
  prove output.bytes() == @code.written(text[..input_size])
  Written { output, input_size }
}

const lane_numbers: Row = table_of(k => u8(k))

// Guesses from its start whether a long text has many bytes that shuffles can't write. This only
// affects speed.
pub inline fn Writer.looks_mixed(self, text: [u8]) -> Bool {
  text.size >= 512 and @expander.unfit.count_in(text[..512]) > 12
}

// Needs room for the output and the slack. Returns the size of the output.
fn Writer.write(self, text: [u8], edit out: [u8]) -> Size {
  proved require @has_room(text, out, 0)
  claim out.size == old out.size,
    result == @code.written(text).size,
    @code.written(text).is_prefix_of(out)

  if @longest > slot_size { return @write_long_spellings(text, edit out) }
  match @expander.width {
    1 => @write_rows<1>(text, edit out)
    2 => @write_rows<2>(text, edit out)
    3 => @write_rows<3>(text, edit out)
    4 => @write_rows<4>(text, edit out)
    else => @write_rows<0>(text, edit out)
  }
}

simd fn Writer.write_rows<width>(self, text: [u8], edit out: [u8]) -> Size {
  proved require @longest <= slot_size, width == @expander.width
  proved require @has_room(text, out, 0)
  claim out.size == old out.size,
    result == @code.written(text).size,
    @code.written(text).is_prefix_of(out)

  var from: Size = 0, to: Size = 0, density = Density()

  // A row's reserved bytes are found one row early, so that a wrong guess at a branch on them is
  // noticed sooner.
  var next = if text.size >= 2 * row_size { @expander.reserved.bits(load(text, 0)) } else { 0 }
  while from <= text.size - 2 * row_size {
    invariant to == @code.written(text[..from]).size, @code.written(text[..from]).is_prefix_of(out)
    invariant if from <= text.size - 2 * row_size { @is_marked(text[from..from + row_size], next) }

    rows = text[from..from + 2 * row_size]
    reserved = replace(edit next, @expander.reserved.bits(load(rows, row_size)))
    proof written_splits(@code, text, from, from + row_size)
    proof written_splits(@code, text, from + row_size, text.size)
    to = @write_row<width>(rows, false, reserved, edit density, edit out, to)
    from += row_size
  }

  while from < text.size {
    invariant to == @code.written(text[..from]).size, @code.written(text[..from]).is_prefix_of(out)

    short = text[from..].first_items(row_size)
    reserved = @expander.reserved.bits(load_short(short)) & first_lanes(short.size)
    proof written_splits(@code, text, from, from + short.size)
    proof written_splits(@code, text, from + short.size, text.size)
    to = @write_row<width>(short, true, reserved, edit density, edit out, to)
    from += short.size
  }

  to
}

// Escapes the row that the text begins with, and returns where the output ends.
inline fn Writer.write_row<width>(
  self,
  text: [u8],
  is_short: Bool,
  reserved: u64,
  edit density: Density,
  edit out: [u8],
  start: Size,
) -> Size {
  spec part = text.first_items(row_size)

  require if is_short { text.size <= row_size } else { text.size == 2 * row_size }
  proved require @longest <= slot_size, width == @expander.width
  proved require @is_marked(part, reserved), @has_room(part, out, start)
  claim out.size == old out.size, result == start + @code.written(part).size
  claim out[..result] == (old out)[..start] + @code.written(part)

  count = min(text.size, row_size)
  row = load_from(text, 0, is_short)
  density.add(reserved)
  if width > 0 and density.is_high() and @expander.unfit.bits(row) & reserved == 0 {
    proof expanded_is_written(@expander, @code, part, row, reserved, row_size)
    growth = @expander.expand<width>(row, reserved, edit out[start..start + reach(width)])
    return start + count + growth
  }

  // Each run of unreserved bytes is copied as a whole row, whose excess the next store covers.
  store(edit out, start, row)
  if reserved.count_ones() > max_runs { return @put_each(text[..count], edit out, start) }

  // Lane k is written at `shift + k`.
  var left = reserved, shift = Int(start)
  spec var from = 0
  while left != 0 {
    invariant out.size == old out.size, 0 <= from <= count, is_left(left, reserved, from)
    invariant shift + from == start + @code.written(part[..from]).size, shift + count <= out.size
    invariant out[..shift + count]
      == (old out)[..start] + @code.written(part[..from]) + part[from..]

    at = masks.first_set_bit(left)
    left = masks.clear_first_set_bit(left)
    byte = text[at]
    size = @sizes[byte]
    proof written_run(@code, part, from, at)
    spec before = out[..shift + at]
    prove before == (old out)[..start] + @code.written(part[..at])
    edit piece = out[shift + at..shift + at + slot_size + row_size]
    @put(byte, edit piece, 0)
    store(edit piece, size, load_from(text, at + 1, is_short))
    shift += size - 1
    spec from = at + 1
  }

  proof written_run(@code, part, from, count)
  shift + count
}

inline fn Writer.put(self, byte: u8, edit out: [u8], to: Size) {
  proved require @longest <= slot_size, to + slot_size <= out.size
  claim out.size == old out.size
  claim out[..to + @sizes[byte]] == (old out)[..to] + @code.spellings[byte]

  out[to..to + slot_size].copy_from(@slots[slot_of(byte)..][..slot_size])
}

inline fn Writer.put_each(self, text: [u8], edit out: [u8], start: Size) -> Size {
  proved require @longest <= slot_size, @has_room(text, out, start)
  claim out.size == old out.size, result == start + @code.written(text).size
  claim out[..result] == (old out)[..start] + @code.written(text)

  var to = Int(start)
  for at, byte in text {
    invariant out.size == old out.size, to == start + @code.written(text[..at]).size, to <= out.size

    proof written_run(@code, text, at, at)
    @put(byte, edit out, to)
    to += @sizes[byte]
  }

  to
}

// For a code with a spelling that's too long for its slot.
simd fn Writer.write_long_spellings(self, text: [u8], edit out: [u8]) -> Size {
  proved require @has_room(text, out, 0)
  claim out.size == old out.size,
    result == @code.written(text).size,
    @code.written(text).is_prefix_of(out)

  var from: Size = 0, to: Size = 0
  while from < text.size {
    invariant to == @code.written(text[..from]).size, @code.written(text[..from]).is_prefix_of(out)

    short = text[from..].first_items(row_size)
    proof written_splits(@code, text, from, from + short.size)
    proof written_splits(@code, text, from + short.size, text.size)
    to = @write_long_row(short, edit out, to)
    from += short.size
  }

  to
}

inline fn Writer.write_long_row(self, text: [u8], edit out: [u8], start: Size) -> Size {
  require text.size <= row_size
  proved require @has_room(text, out, start)
  claim out.size == old out.size, result == start + @code.written(text).size
  claim out[..result] == (old out)[..start] + @code.written(text)

  reserved = @expander.reserved.bits(load_short(text)) & first_lanes(text.size)
  prove @is_marked(text, reserved)
  var left = reserved, from = 0, to: Size = start
  loop {
    invariant out.size == old out.size, 0 <= from <= text.size, is_left(left, reserved, from)
    invariant out[..to] == (old out)[..start] + @code.written(text[..from])

    store(edit out, to, load_short(text[from..]))
    if left == 0 { break }
    at = masks.first_set_bit(left)
    left = masks.clear_first_set_bit(left)
    spelling = @code.spelling(text[at])
    proof written_run(@code, text, from, at)
    to += at - from
    prove out[..to] == (old out)[..start] + @code.written(text[..at])
    out[to..to + spelling.size].copy_from(spelling)
    to += spelling.size
    from = at + 1
  }

  proof written_run(@code, text, from, text.size)
  to + text.size - from
}

// The rest of this file is only for the proofs.

// The output is that of a start of the text, it's within the room, and one more byte's wouldn't be.
pub spec fn Written.is_cut(self, code: Code, text: [u8], room: Int) -> Bool {
  @input_size <= text.size
    and @output.bytes() == code.written(text[..@input_size])
    and @output.size <= room
    and (@input_size == text.size or code.written(text[..@input_size + 1]).size > room)
}

// If the byte's spelling fits a slot, the tables have it.
spec fn is_slotted(code: Code, sizes: [SlotSize; 256], slots: [u8; slots_size], byte: u8) -> Bool {
  spelling = code.spellings[byte]
  spelling.size > slot_size
    or sizes[byte] == spelling.size and appears_at(slots, spelling, slot_of(byte))
}

// There's room from `start` on for the text's output, and for the stores that reach past it.
spec fn Writer.has_room(self, text: [u8], out: [u8], start: Int) -> Bool {
  start + @code.written(text).size + @slack <= out.size
}

// The mask has a bit for just those of the text's bytes that the filter has.
spec fn Writer.is_marked(self, text: [u8], mask: u64) -> Bool {
  every k in 0..row_size {
    has_bit(mask, k) == (k < text.size and @expander.reserved.holds(text[k]))
  }
}

// The mask has a bit for each of the text's reserved bytes, and none past its end.
pub spec fn marks_reserved(code: Code, text: [u8], mask: u64) -> Bool {
  every k in 0..row_size {
    if has_bit(mask, k) {
      k < text.size
    } else {
      k >= text.size or code.spellings[text[k]] == [text[k]]
    }
  }
}

// The state of `write_short` gives this output so far, and after it the rest of the row, moved up.
spec fn shows(
  output: [u8],
  row: Row,
  order: Row,
  spellings: Row,
  spelled: u64,
  growth: Int,
) -> Bool {
  every k in 0..row_size {
    if k < output.size {
      output[k] == if has_bit(spelled, k) { spellings[k] } else { row[order[k] % row_size] }
    } else {
      not has_bit(spelled, k) and order[k] == k - growth
    }
  }
}
