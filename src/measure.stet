// Works out the size of escaped text without writing it.

import ./code { Code }

// The most bytes that a List can hold.
const max_size = 1 << 48

// `too_large` stands for every size above `max_size`.
const too_large = max_size + 1
type CappedSize = Int where 0 <= it <= too_large

// How many bytes of output each byte becomes.
pub type Measure { sizes: [CappedSize; 256] }

// Returns the measure of leaving text as it is.
pub fn Measure.new() -> Measure { Measure { sizes: [1; 256] } }

// Returns the measure of writing text in `code` first, and then doing what this one measures.
pub fn Measure.after(self, code: Code) -> Measure {
  var sizes: [CappedSize; 256] = [0; 256]
  for byte, spelling in code.spellings { sizes[byte] = @size_of(spelling) else too_large }
  Measure { sizes }
}

// Returns none if the output would be more than a List can hold.
pub fn Measure.size_of(self, text: [u8]) -> Size? {
  fit = @fit(text, max_size)
  if fit.input_size == text.size { fit.output_size } else { none }
}

// The size of a start of the text, before and after it's escaped.
pub data Fit { input_size: Size, output_size: Size }

// Finds the longest start of the text whose output is within the limit, and can be held in a List.
pub fn Measure.fit(self, text: [u8], limit: Size) -> Fit {
  room = min(limit, max_size)
  var total = 0
  for at, byte in text {
    if total + @sizes[byte] > room { return Fit { input_size: at, output_size: total } }
    total += @sizes[byte]
  }

  Fit { input_size: text.size, output_size: total }
}
