// Works out the size of escaped text without writing it.

import masks
import parallel
import ./code { Code }
import ./pieces { min_parallel_size, piece_size }
import ./rows { Row, choose, first_lanes, load, load_field, row_size }
import ./tables { table_of }

// The most bytes that a List can hold.
pub const max_size = 1 << 48
type Room = Int where 0 <= it <= max_size

// `too_large` stands for every size above `max_size`.
pub const too_large = max_size + 1
type CappedSize = Int where 1 <= it <= too_large

// Sizes are added up this many bytes at a time, before the total is compared with a limit.
const span_size = 2048

// The most growth that a lane can hold.
const max_growth = 255

pub type Measure {
  // How many bytes of output each byte becomes.
  pub readonly sizes: [CappedSize; 256],
  // How much each byte grows by, up to `max_growth`, for ASCII and then for the rest.
  growth: [[u8; 128]; 2],
  // Whether every growth is below `max_growth`, and all the bytes above ASCII have the same one.
  // That's so for most formats, and halves the work.
  is_regular: Bool,
}
  claim every byte: u8 {
    @growth[byte / 128][byte % 128] == min(@sizes[byte] - 1, max_growth)
  }
  claim if @is_regular {
    every byte: u8 {
      @sizes[byte] <= max_growth and (byte < 128 or @sizes[byte] == @sizes[128])
    }
  }

// Returns the measure of leaving text as it is.
pub fn Measure.new() -> Measure {
  claim every size in result.sizes { size == 1 }

  measure_of([1; 256])
}

fn measure_of(sizes: [CappedSize; 256]) -> Measure {
  claim result.sizes == sizes

  Measure {
    sizes,
    growth: table_of(half => table_of(k => u8(min(sizes[128 * half + k] - 1, max_growth)))),
    is_regular: sizes.all(size => size <= max_growth)
      and sizes[128..].all(size => size == sizes[128]),
  }
}

// Returns the measure of writing text in `code` first, and then doing what this one measures.
pub fn Measure.after(self, code: Code) -> Measure {
  proved require every spelling in code.spellings { spelling.size > 0 }
  claim every byte: u8 {
    result.sizes[byte] == min(@total(code.spellings[byte]), too_large)
  }

  var sizes: [CappedSize; 256] = [1; 256]
  for byte, spelling in code.spellings {
    sizes[byte] = if spelling is [only] { @sizes[only] } else { @size_of(spelling) else too_large }
  }

  measure_of(sizes)
}

// Returns none if the output would be more than a List can hold.
pub inline fn Measure.size_of(self, text: [u8]) -> Size? {
  claim (result is none) == (@total(text) > max_size)
  claim if result is some(size) { size == @total(text) }

  if text.size < row_size and @is_regular { return @size_of_short(text, true) }
  fit = @fit(text, max_size)
  if fit.input_size == text.size { fit.output_size } else { none }
}

// The size of a start of the text, before and after it's escaped.
pub data Fit { input_size: Size, output_size: Size }

// Finds the longest start of the text whose output is within the limit, and can be held in a List.
pub inline fn Measure.fit(self, text: [u8], limit: Size) -> Fit {
  claim @is_fit(text, min(limit, max_size), result)

  // No byte's output is empty, so no more of the text than this can fit.
  room = min(limit, max_size)
  start = text.first_items(room)
  if start.size >= min_parallel_size {
    @fit_in_pieces(start, room, piece_size)
  } else {
    @fit_whole(start, room)
  }
}

fn Measure.fit_in_pieces(self, text: [u8], room: Room, step: Size) -> Fit {
  require step > 0
  claim @is_fit(text, room, result)

  fits = parallel.filled_by(
    text.size.ceil_div(step),
    index => @fit_whole(text.chunk_up_to(index, step), room),
  )
  var end: Size = 0, total: Room = 0
  for index, fit in fits {
    invariant end == index * step, end <= text.size, total == @total(text[..end]), total <= room

    if fit.input_size < step or total + fit.output_size > room { break }
    end += step
    total += fit.output_size
  }

  last = @fit_whole(text[end..].first_items(step), room - total)
  proof total_splits(self, text, end, end + last.input_size)
  Fit { input_size: end + last.input_size, output_size: total + last.output_size }
}

inline fn Measure.fit_whole(self, text: [u8], room: Room) -> Fit {
  claim @is_fit(text, room, result)

  if @is_regular { @fit_regular(text, room) } else { @fit_irregular(text, room) }
}

// Each of these gets a copy of the loops to itself.
simd fn Measure.fit_regular(self, text: [u8], room: Room) -> Fit {
  proved require @is_regular
  claim @is_fit(text, room, result)

  @fit_within(text, room, true)
}

simd fn Measure.fit_irregular(self, text: [u8], room: Room) -> Fit {
  claim @is_fit(text, room, result)

  @fit_within(text, room, false)
}

// Goes forward by spans and then by rows until the output is too large, and then back by bytes.
inline fn Measure.fit_within(self, text: [u8], room: Room, is_regular: Bool) -> Fit {
  proved require @is_regular or not is_regular
  claim @is_fit(text, room, result)

  var end: Size = 0, total = 0
  while end + row_size <= text.size {
    // In all three loops, `total` is the size of the output for the text up to `end`.
    invariant end <= text.size, total == @total(text[..end]), total <= room

    span = text[end..end + min(span_size, (text.size - end) / row_size * row_size)]
    size = @size_of_rows(span, is_regular)
    if total + size > room { break }
    total += size
    end += span.size
  }

  while total <= room and end < text.size {
    invariant end <= text.size, total == @total(text[..end])

    short = text[end..].first_items(row_size)
    total += @size_of_short(short, is_regular)
    end += short.size
  }

  while total > room {
    invariant end <= text.size, total == @total(text[..end])

    end -= 1
    total -= @sizes[text[end]]
  }

  Fit { input_size: end, output_size: total }
}

inline fn Measure.size_of_rows(self, span: [u8], is_regular: Bool) -> Int {
  require span.size <= span_size, span.size % row_size == 0
  proved require @is_regular or not is_regular
  claim result == @total(span)

  var grown: u64 = 0, excess = 0, at: Size = 0
  while at <= span.size - row_size {
    invariant at <= span.size, at % row_size == 0, at + grown + excess == @total(span[..at])

    // This loop is quicker than memory, and is often first to read the text.
    span.prefetch(at + 8192)
    growth = @growth_of(load(span, at), is_regular)
    spec before = grown
    for k in 0..row_size {
      invariant grown == before + growth[..k].sum(), grown <= before + max_growth * k

      grown += u64(growth[k])
    }

    proof row_adds_up(self, span[at..at + row_size], growth, row_size)
    proof total_splits(self, span, at, at + row_size)
    if not is_regular { excess += @excess_of(span[at..at + row_size], growth) }
    at += row_size
  }

  span.size + Int(grown) + excess
}

inline fn Measure.size_of_short(self, text: [u8], is_regular: Bool) -> Size {
  require text.size <= row_size
  proved require @is_regular or not is_regular
  claim result == @total(text)

  all_growth = @growth_of(load_field(text), is_regular)
  growth = choose(first_lanes(text.size), all_growth, [0; row_size])
  var grown: u64 = 0
  for k in 0..row_size { grown += u64(growth[k]) }

  proof row_adds_up(self, text, growth, row_size)
  text.size + Int(grown) + if is_regular { 0 } else { @excess_of(text, growth) }
}

inline fn Measure.growth_of(self, row: Row, is_regular: Bool) -> Row {
  proved require @is_regular or not is_regular
  claim every k in 0..row_size { result[k] == min(@sizes[row[k]] - 1, max_growth) }

  ascii = look_up(@growth[0], row)
  rest = if is_regular { [@growth[1][0]; row_size] } else { look_up(@growth[1], row) }
  var growth = [u8(0); row_size]
  for k in 0..row_size {
    growth[k] = if row[k] < 128 { ascii[k] } else { rest[k] }
  }

  growth
}

// Returns the growth that didn't fit in the lanes, for a text of up to a row.
inline fn Measure.excess_of(self, text: [u8], growth: Row) -> Int {
  proved require @is_growth(text, growth)
  claim result == @excess(text, row_size)

  var full = masks.bitmask_x64(k => growth[k] == max_growth), excess = 0
  spec var from = 0
  while full != 0 {
    invariant 0 <= from <= row_size, excess == @excess(text, from)
    invariant every k in 0..row_size { has_bit(full, k) == (k >= from and growth[k] == max_growth) }

    at = masks.first_set_bit(full)
    prove every k in from..at + 1 { @excess(text, k) == excess }
    excess += @sizes[text[at]] - 1 - max_growth
    full = masks.clear_first_set_bit(full)
    spec from = at + 1
  }

  excess
}

// Looks up each lane by its low seven bits.
inline fn look_up(entries: [u8; 128], row: Row) -> Row {
  claim every k in 0..row_size { result[k] == entries[row[k] % 128] }

  var vector = [u8(0); 128], values = [u8(0); row_size]
  for k in 0..128 { vector[k] = entries[k] }
  for k in 0..row_size { values[k] = vector[Int(row[k] & 127)] }
  values
}

// The rest of this file is only for the proofs.

// The sum of the sizes of a text's bytes.
pub spec fn Measure.total(self, text: [u8]) -> Int {
  claim text.size <= result <= too_large * text.size

  last = text.last() else return 0
  @total(text[..text.size - 1]) + @sizes[last]
}

// This start of the text is within the room, and the next byte wouldn't be.
pub spec fn Measure.is_fit(self, text: [u8], room: Int, fit: Fit) -> Bool {
  fit.input_size <= text.size
    and fit.output_size == @total(text[..fit.input_size])
    and fit.output_size <= room
    and (fit.input_size == text.size or fit.output_size + @sizes[text[fit.input_size]] > room)
}

// Each lane has as much of its byte's growth as it can hold, and those past the text have none.
spec fn Measure.is_growth(self, text: [u8], growth: Row) -> Bool {
  text.size <= row_size and every k in 0..row_size {
    growth[k] == if k < text.size { min(@sizes[text[k]] - 1, max_growth) } else { 0 }
  }
}

// The growth that the first `count` lanes can't hold.
spec fn Measure.excess(self, text: [u8], count: Int) -> Int {
  claim 0 <= result <= too_large * max(count, 0)
  claim if @is_regular { result == 0 }

  if count <= 0 { return 0 }
  before = @excess(text, count - 1)
  if count > text.size { before } else { before + max(@sizes[text[count - 1]] - 1 - max_growth, 0) }
}

pub proof fn total_splits(measure: Measure, text: [u8], middle: Int, end: Int) {
  require 0 <= middle <= end <= text.size
  decreases end
  claim measure.total(text[..end])
    == measure.total(text[..middle]) + measure.total(text[middle..end])

  if end > middle { total_splits(measure, text, middle, end - 1) }
}

proof fn row_adds_up(measure: Measure, text: [u8], growth: Row, count: Int) {
  spec size = min(count, text.size)

  require measure.is_growth(text, growth), 0 <= count <= row_size

  claim size + growth[..count].sum() + measure.excess(text, count) == measure.total(text[..size])

  if count > 0 { row_adds_up(measure, text, growth, count - 1) }
}
