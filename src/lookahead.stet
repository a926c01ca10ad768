// Works out how far a reader may have to look ahead before the bytes that it has read are settled.
//
// A well-formed start of a text needn't be part of the longest one. But two such starts can only
// differ within that distance of the shorter one's end, so a search needn't go back any further.

part proofs/lookahead

import ./code { AnyText, Code, input_is_unique, no_spelling_is_empty, written_joins }
import ./matcher { Matcher }
import ./proofs/stack { has_no_longer_start, through }

// Returns that distance for one code, which is the size of its longest spelling. Returns none if
// taking the longest one that matches can be a mistake, since there may then be no limit.
pub fn of_code(code: Code, matcher: Matcher) -> Size? {
  proved require identical(matcher.code, code)
  claim if result is some(distance) { is_greedy(code, distance) }

  for byte, spelling in code.spellings {
    if matcher.prefix_of(u8(byte)) is not none and can_be_mistaken(code, spelling) { return none }
  }

  code.longest_size()
}

// Returns whether the spelling's bytes can also come of writing shorter spellings, and then all or
// part of another.
fn can_be_mistaken(code: Code, spelling: [u8]) -> Bool {
  proved require code.is_reversible()
  claim result or is_unmistakable(code, spelling)

  var is_reached = List.filled_by(spelling.size, at => at == 0)
  proof no_spelling_is_empty(code)
  for at in 0..spelling.size {
    if not is_reached[at] { continue }
    rest = spelling[at..]
    for index, next in code.spellings {
      invariant every from in 0..=at, byte: u8 {
        if from < at or byte < index { is_followed(code, spelling, is_reached, from, byte) }
      }

      if next.size < rest.size {
        if rest.starts_with(next) { is_reached[at + next.size] = true }
      } else if at > 0 and next.starts_with(rest) {
        return true
      }
    }
  }

  proof dead_ends_are_unmistakable(code, spelling, is_reached)
  false
}
