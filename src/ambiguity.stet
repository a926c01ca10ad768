// Decides whether a code can be reversed, by the test of Sardinas and Patterson.
//
// It tries to build two inputs that start with different bytes and come out as the same text. While
// their texts agree, one is longer than the other by an overhang, which is the end of some
// spelling. The search adds a byte to the shorter side in every way that keeps them in agreement,
// and the code is ambiguous exactly if that can leave no overhang.

import ./code { Code }

// Two different inputs that a code writes as the same text.
pub data Collision { first: List<u8>, second: List<u8> }

// The overhang is `byte`'s spelling, from `start` on. It was reached by adding the byte `added` to
// the search's earlier step `parent`.
type Step { byte: u8, start: Size, added: u8, parent: Size? }

// Returns none if the code can be reversed.
pub fn find_collision(code: Code) -> Collision? {
  claim if result is none { code.is_reversible() }

  if code.spellings.find_where(spelling => spelling.is_empty()) is some(byte) {
    return Collision { first: [u8(byte)], second: [] }
  }

  var steps =
    List.filled_by(256, byte => Step { byte: u8(byte), start: 0, added: u8(byte), parent: none })
  var seen = Set<(u8, Size)>(), next: Size = 0
  while next < steps.size {
    // Every overhang that's been seen is queued, and those before `next` have been followed up.
    invariant every key in seen { is_reached(steps, key.0, key.1) }
    invariant every i in 0..next {
      every added: u8 {
        is_followed(code, steps, steps[i].byte, steps[i].start, added)
      }
    }

    step = steps[next]
    overhang = code.spelling(step.byte)[step.start..]
    for index, spelling in code.spellings {
      invariant every each in steps { each.start < code.spellings[each.byte].size }

      invariant every added: u8 {
        if added < index { is_followed(code, steps, step.byte, step.start, added) }
      }

      added = u8(index)
      if step.start == 0 and added == step.byte { continue }
      if spelling == overhang { return retrace(code, steps, next, added) }

      (byte, start) = if overhang.starts_with(spelling) {
        (step.byte, step.start + spelling.size)
      } else if spelling.starts_with(overhang) {
        (added, overhang.size)
      } else {
        continue
      }

      if seen.add((byte, start)) { steps.push(Step { byte, start, added, parent: next }) }
    }

    next += 1
  }

  proof complete_search_shows_reversible(code, steps)
  none
}

// Rebuilds the two inputs, given the last step and the byte that used up its overhang.
fn retrace(code: Code, steps: [Step], last: Size, closing: u8) -> Collision {
  var added: List<u8> = [closing], at: Size? = last
  while at is some(index) {
    added.push(steps[index].added)
    at = steps[index].parent
  }

  var collision = Collision { first: [], second: [] }, lead = 0
  for byte in reverse added {
    if lead <= 0 {
      collision.first.push(byte)
      lead += code.spelling(byte).size
    } else {
      collision.second.push(byte)
      lead -= code.spelling(byte).size
    }
  }

  collision
}

// The rest of this file is only for the proof.

spec fn is_reached(steps: [Step], byte: u8, start: Int) -> Bool {
  any step in steps { step.byte == byte and step.start == start }
}

// Adding this byte to the shorter side doesn't end in a collision, and if the sides still agree,
// the search has the overhang that's left.
spec fn is_followed(code: Code, steps: [Step], byte: u8, start: Int, added: u8) -> Bool {
  if not 0 <= start < code.spellings[byte].size { return false }
  overhang = code.spellings[byte][start..]
  spelling = code.spellings[added]
  if start == 0 and added == byte { return true }
  if spelling == overhang { return false }
  if overhang.starts_with(spelling) { return is_reached(steps, byte, start + spelling.size) }
  if spelling.starts_with(overhang) { return is_reached(steps, added, overhang.size) }
  true
}

spec fn is_complete(code: Code, steps: [Step]) -> Bool {
  (every byte: u8 { code.spellings[byte].size > 0 and is_reached(steps, byte, 0) })
    and every step in steps {
      every added: u8 { is_followed(code, steps, step.byte, step.start, added) }
    }
}

// Whatever is added to either side of an overhang that the search reached, they never come out
// even.
proof fn never_evens_out(
  code: Code,
  steps: [Step],
  byte: u8,
  start: Int,
  ahead: [u8],
  behind: [u8],
) {
  require is_complete(code, steps), is_reached(steps, byte, start)
  require 0 <= start < code.spellings[byte].size
  require start > 0 or behind.size == 0 or behind[0] != byte
  decreases ahead.size + behind.size
  claim code.spellings[byte][start..] + code.written(ahead) != code.written(behind)

  if behind.size > 0 {
    added = behind[0]
    overhang = code.spellings[byte][start..]
    spelling = code.spellings[added]
    if overhang + code.written(ahead) == spelling + code.written(behind[1..]) {
      // If they did, the shorter of the two would begin the longer, and leave a smaller such case.
      if spelling.size < overhang.size {
        never_evens_out(code, steps, byte, start + spelling.size, ahead, behind[1..])
      } else {
        never_evens_out(code, steps, added, overhang.size, behind[1..], ahead)
      }
    }
  }
}

proof fn same_text_has_same_input(code: Code, steps: [Step], a: [u8], b: [u8]) {
  require is_complete(code, steps)
  decreases a.size
  claim if code.written(a) == code.written(b) { a == b }

  if a.size > 0 and b.size > 0 {
    if a[0] == b[0] {
      same_text_has_same_input(code, steps, a[1..], b[1..])
    } else {
      never_evens_out(code, steps, a[0], 0, a[1..], b)
    }
  }
}

proof fn complete_search_shows_reversible(code: Code, steps: [Step]) {
  require is_complete(code, steps)
  claim code.is_reversible()

  prove every a: List<u8>, b: List<u8> {
    if code.written(a) == code.written(b) { a == b }
  } by {
    same_text_has_same_input(code, steps, a, b)
  }
}
