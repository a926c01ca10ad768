// Works out the size of escaped text without writing it.

import ./code { Code }

// The most bytes that a List can hold.
const max_size = 1 << 48

// `too_large` stands for every size above `max_size`.
const too_large = max_size + 1
type CappedSize = Int where 0 <= it <= too_large

// How many bytes of output each byte becomes.
pub type Measure { sizes: [CappedSize; 256] }

// Returns the measure of leaving text as it is.
pub fn Measure.new() -> Measure { Measure { sizes: [1; 256] } }

// Returns the measure of writing text in `code` first, and then doing what this one measures.
pub fn Measure.after(self, code: Code) -> Measure {
  var sizes: [CappedSize; 256] = [0; 256]
  for byte, spelling in code.spellings { sizes[byte] = @size_of(spelling) else too_large }
  Measure { sizes }
}

// Returns none if the output would be more than a List can hold.
pub fn Measure.size_of(self, text: [u8]) -> Size? {
  var total = 0
  for byte in text {
    total += @sizes[byte]
    if total > max_size { return none }
  }

  total
}
