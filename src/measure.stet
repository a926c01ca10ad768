// Works out the size of escaped text without writing it.

import masks
import ./code { Code }
import ./vectors { Filter, SumTable, load, row_size }

// The most bytes that a List can hold.
const max_size = 1 << 48

// `too_large` stands for every size above `max_size`.
const too_large = max_size + 1
type CappedSize = Int where 1 <= it <= too_large

// Sizes are added up this many bytes at a time, before the total is compared with a limit.
const span_size = 1024

pub type Measure {
  // How many bytes of output each byte becomes.
  sizes: [CappedSize; 256],
  // The vector code takes a byte in `growing` to grow by `growth`, and any other to stay as it is.
  growing: Filter,
  growth: SumTable,
  // The bytes for which that's wrong, and what to add for each.
  irregular: Filter,
  corrections: [Int; 256],
}

// Returns the measure of leaving text as it is.
pub fn Measure.new() -> Measure { measure_of([1; 256]) }

fn measure_of(sizes: [CappedSize; 256]) -> Measure {
  growing = Filter(byte => sizes[byte] > 1)
  growth = SumTable(byte => if growing.has(byte) { u8.of(sizes[byte] - 1) } else { none })

  var corrections = [0; 256]
  for byte in 0..256 {
    counted = if growing.has(u8(byte)) { growth.get(u8(byte)) } else { 0 }
    corrections[byte] = sizes[byte] - 1 - counted
  }

  Measure { sizes, growing, growth, irregular: Filter(byte => corrections[byte] != 0), corrections }
}

// Returns the measure of writing text in `code` first, and then doing what this one measures.
pub fn Measure.after(self, code: Code) -> Measure {
  var sizes: [CappedSize; 256] = [1; 256]
  for byte, spelling in code.spellings { sizes[byte] = @size_of(spelling) else too_large }
  measure_of(sizes)
}

// Returns none if the output would be more than a List can hold.
pub fn Measure.size_of(self, text: [u8]) -> Size? {
  fit = @fit(text, max_size)
  if fit.input_size == text.size { fit.output_size } else { none }
}

// The size of a start of the text, before and after it's escaped.
pub data Fit { input_size: Size, output_size: Size }

// Finds the longest start of the text whose output is within the limit, and can be held in a List.
pub fn Measure.fit(self, text: [u8], limit: Size) -> Fit {
  room = min(limit, max_size)
  var from: Size = 0, total = 0
  while from + row_size <= text.size {
    end = from + min(span_size, (text.size - from) / row_size * row_size)
    size = @size_of_rows(text[from..end])
    if total + size > room { break }
    total += size
    from = end
  }

  for at in from..text.size {
    size = @sizes[text[at]]
    if total + size > room { return Fit { input_size: at, output_size: total } }
    total += size
  }

  Fit { input_size: text.size, output_size: total }
}

// Returns the sum of the bytes' sizes.
simd fn Measure.size_of_rows(self, span: [u8]) -> Int {
  require span.size <= span_size, span.size % row_size == 0

  var total = span.size, sums = [u16(0); row_size], at: Size = 0
  while at + row_size <= span.size {
    row = load(span, at)
    is_growing = @growing.test(row)
    growth = @growth.look_up(row)
    var counted = [u8(0); row_size]
    for k in 0..row_size {
      counted[k] = if is_growing[k] == 0 { 0 } else { growth[k] }
    }

    // A span has 32 rows, so this can't wrap.
    for k in 0..row_size { sums[k] +%= u16(counted[k]) }

    var others = u64(@irregular.bits(row))
    while others != 0 {
      total += @corrections[span[at + masks.first_set_bit(others)]]
      others = masks.clear_first_set_bit(others)
    }

    at += row_size
  }

  var grown: u32 = 0
  for k in 0..row_size { grown +%= u32(sums[k]) }
  total + grown
}
