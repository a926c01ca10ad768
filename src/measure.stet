// Works out the size of escaped text without writing it.

import masks
import parallel
import ./code { Code }
import ./pieces { min_parallel_size, piece_size }
import ./rows { Row, choose, first_lanes, load, load_field, row_size }
import ./tables { table_of }

// The most bytes that a List can hold.
const max_size = 1 << 48
type Room = Int where 0 <= it <= max_size

// `too_large` stands for every size above `max_size`.
const too_large = max_size + 1
type CappedSize = Int where 1 <= it <= too_large

// Sizes are added up this many bytes at a time, before the total is compared with a limit.
const span_size = 2048

// The most growth that a lane can hold.
const max_growth = 255

pub type Measure {
  // How many bytes of output each byte becomes.
  sizes: [CappedSize; 256],
  // How much each byte grows by, up to `max_growth`, for ASCII and then for the rest.
  growth: [[u8; 128]; 2],
  // Whether every growth is below `max_growth`, and all the bytes above ASCII have the same one.
  // That's so for most formats, and halves the work.
  is_regular: Bool,
}

// Returns the measure of leaving text as it is.
pub fn Measure.new() -> Measure { measure_of([1; 256]) }

fn measure_of(sizes: [CappedSize; 256]) -> Measure {
  Measure {
    sizes,
    growth: table_of(half => table_of(k => u8(min(sizes[128 * half + k] - 1, max_growth)))),
    is_regular: sizes.all(size => size <= max_growth)
      and sizes[128..].all(size => size == sizes[128]),
  }
}

// Returns the measure of writing text in `code` first, and then doing what this one measures.
pub fn Measure.after(self, code: Code) -> Measure {
  var sizes: [CappedSize; 256] = [1; 256]
  for byte, spelling in code.spellings { sizes[byte] = @size_of(spelling) else too_large }
  measure_of(sizes)
}

// Returns none if the output would be more than a List can hold.
pub inline fn Measure.size_of(self, text: [u8]) -> Size? {
  if text.size < row_size and @is_regular { return @size_of_short(text, true) }
  fit = @fit(text, max_size)
  if fit.input_size == text.size { fit.output_size } else { none }
}

// The size of a start of the text, before and after it's escaped.
pub data Fit { input_size: Size, output_size: Size }

// Finds the longest start of the text whose output is within the limit, and can be held in a List.
pub inline fn Measure.fit(self, text: [u8], limit: Size) -> Fit {
  // No byte's output is empty, so no more of the text than this can fit.
  room = min(limit, max_size)
  start = text.first_items(room)
  if start.size >= min_parallel_size {
    @fit_in_pieces(start, room, piece_size)
  } else {
    @fit_whole(start, room)
  }
}

fn Measure.fit_in_pieces(self, text: [u8], room: Room, step: Size) -> Fit {
  require step > 0

  fits = parallel.filled_by(
    text.size.ceil_div(step),
    index => @fit_whole(text.chunk_up_to(index, step), room),
  )
  var end: Size = 0, total: Room = 0
  for fit in fits {
    if fit.input_size < step or total + fit.output_size > room { break }
    end += step
    total += fit.output_size
  }

  last = @fit_whole(text[end..].first_items(step), room - total)
  Fit { input_size: end + last.input_size, output_size: total + last.output_size }
}

inline fn Measure.fit_whole(self, text: [u8], room: Room) -> Fit {
  if @is_regular { @fit_regular(text, room) } else { @fit_irregular(text, room) }
}

// Each of these gets a copy of the loops to itself.
simd fn Measure.fit_regular(self, text: [u8], room: Room) -> Fit { @fit_within(text, room, true) }

simd fn Measure.fit_irregular(self, text: [u8], room: Room) -> Fit {
  @fit_within(text, room, false)
}

// Goes forward by spans and then by rows until the output is too large, and then back by bytes.
inline fn Measure.fit_within(self, text: [u8], room: Room, is_regular: Bool) -> Fit {
  var end: Size = 0, total = 0
  while end + row_size <= text.size {
    span = text[end..end + min(span_size, (text.size - end) / row_size * row_size)]
    size = @size_of_rows(span, is_regular)
    if total + size > room { break }
    total += size
    end += span.size
  }

  while total <= room and end < text.size {
    short = text[end..].first_items(row_size)
    total += @size_of_short(short, is_regular)
    end += short.size
  }

  while total > room {
    end -= 1
    total -= @sizes[text[end]]
  }

  Fit { input_size: end, output_size: total }
}

inline fn Measure.size_of_rows(self, span: [u8], is_regular: Bool) -> Int {
  require span.size <= span_size, span.size % row_size == 0

  var grown: u64 = 0, excess = 0, at: Size = 0
  while at <= span.size - row_size {
    // This loop is quicker than memory, and is often first to read the text.
    span.prefetch(at + 8192)
    growth = @growth_of(load(span, at), is_regular)
    for k in 0..row_size { grown += u64(growth[k]) }
    if not is_regular { excess += @excess_of(span[at..], growth) }
    at += row_size
  }

  span.size + Int(grown) + excess
}

inline fn Measure.size_of_short(self, text: [u8], is_regular: Bool) -> Size {
  require text.size <= row_size

  all_growth = @growth_of(load_field(text), is_regular)
  growth = choose(first_lanes(text.size), all_growth, [0; row_size])
  var grown: u64 = 0
  for k in 0..row_size { grown += u64(growth[k]) }
  text.size + Int(grown) + if is_regular { 0 } else { @excess_of(text, growth) }
}

inline fn Measure.growth_of(self, row: Row, is_regular: Bool) -> Row {
  ascii = look_up(@growth[0], row)
  rest = if is_regular { [@growth[1][0]; row_size] } else { look_up(@growth[1], row) }
  var growth = [u8(0); row_size]
  for k in 0..row_size {
    growth[k] = if row[k] < 128 { ascii[k] } else { rest[k] }
  }

  growth
}

// Returns the growth that didn't fit in the lanes, for the row that the text begins with.
inline fn Measure.excess_of(self, text: [u8], growth: Row) -> Int {
  var full = masks.bitmask_x64(k => growth[k] == max_growth), excess = 0
  while full != 0 {
    excess += @sizes[text[masks.first_set_bit(full)]] - 1 - max_growth
    full = masks.clear_first_set_bit(full)
  }

  excess
}

// Looks up each lane by its low seven bits.
inline fn look_up(entries: [u8; 128], row: Row) -> Row {
  var vector = [u8(0); 128], values = [u8(0); row_size]
  for k in 0..128 { vector[k] = entries[k] }
  for k in 0..row_size { values[k] = vector[Int(row[k] & 127)] }
  values
}
