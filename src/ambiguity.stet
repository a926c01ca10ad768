// Decides whether a code can be reversed, by the test of Sardinas and Patterson.
//
// It tries to build two inputs that start with different bytes and come out as the same text. While
// their texts agree, one is longer than the other by an overhang, which is the end of some
// spelling. The search adds a byte to the shorter side in every way that keeps them in agreement,
// and the code is ambiguous exactly if that can leave no overhang.

import ./code { Code }

// Two different inputs that a code writes as the same text.
pub data Collision { first: List<u8>, second: List<u8> }

// The overhang is `byte`'s spelling, from `start` on. It was reached by adding the byte `added` to
// the search's earlier step `parent`.
type Step { byte: u8, start: Size, added: u8, parent: Size? }

// Returns none if the code can be reversed.
pub fn find_collision(code: Code) -> Collision? {
  if code.spellings.find_where(spelling => spelling.is_empty()) is some(byte) {
    return Collision { first: [u8(byte)], second: [] }
  }

  var steps =
    List.filled_by(256, byte => Step { byte: u8(byte), start: 0, added: u8(byte), parent: none })
  var seen = Set<(u8, Size)>(), next: Size = 0
  while next < steps.size {
    step = steps[next]
    overhang = code.spelling(step.byte)[step.start..]
    for index, spelling in code.spellings {
      added = u8(index)
      if step.start == 0 and added == step.byte { continue }
      if spelling == overhang { return retrace(code, steps, next, added) }

      (byte, start) = if overhang.starts_with(spelling) {
        (step.byte, step.start + spelling.size)
      } else if spelling.starts_with(overhang) {
        (added, overhang.size)
      } else {
        continue
      }

      if seen.add((byte, start)) { steps.push(Step { byte, start, added, parent: next }) }
    }

    next += 1
  }

  none
}

// Rebuilds the two inputs, given the last step and the byte that used up its overhang.
fn retrace(code: Code, steps: [Step], last: Size, closing: u8) -> Collision {
  var added: List<u8> = [closing], at: Size? = last
  while at is some(index) {
    added.push(steps[index].added)
    at = steps[index].parent
  }

  var collision = Collision { first: [], second: [] }, lead = 0
  for byte in reverse added {
    if lead <= 0 {
      collision.first.push(byte)
      lead += code.spelling(byte).size
    } else {
      collision.second.push(byte)
      lead -= code.spelling(byte).size
    }
  }

  collision
}
