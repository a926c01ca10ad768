// Finds places where escaped text can be split without reading it from its start.
//
// If no spelling has one byte straight after another, then wherever well-formed text has those two
// together, one spelling has ended and the next begins.

import ./code { Code }

// `followers[byte]` has a bit for the low six bits of each byte that comes after it in a spelling.
pub type Seams { followers: [u64; 256] }

pub fn Seams.new(code: Code) -> Seams {
  var followers = [u64(0); 256]
  for spelling in code.spellings {
    for at in 1..spelling.size { followers[spelling[at - 1]] |= bit_of(spelling[at]) }
  }

  Seams { followers }
}

fn bit_of(byte: u8) -> u64 { u64(1) << (byte & 63) }

// How far a search goes before it moves on by a whole step.
const search_size = 256

// Returns where each piece of the text begins, and then where the last ends. All but the last are
// at least `step` bytes, and they're longer where the text has no seam.
pub fn Seams.split(self, text: [u8], step: Size) -> List<Int> {
  require step > 0
  claim are_bounds(result, text.size)

  var bounds: List<Int> = [0], from = step
  while from < text.size {
    end = min(from + search_size, text.size)
    while from < end and @followers[text[from - 1]] & bit_of(text[from]) != 0 { from += 1 }
    if from < end { bounds.push(from) }
    from += step
  }

  bounds.push(text.size)
  bounds
}

// The bounds go up from 0 to `size`.
pub spec fn are_bounds(bounds: [Int], size: Int) -> Bool {
  bounds.size >= 2
    and bounds[0] == 0
    and bounds[bounds.size - 1] == size
    and every k in 1..bounds.size { 0 <= bounds[k - 1] <= bounds[k] <= size }
}
