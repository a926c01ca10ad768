// Decides whether a code can be reversed, by the test of Sardinas and Patterson.
//
// It tries to build two inputs that start with different bytes and come out as the same text. While
// their texts agree, one is longer than the other by an overhang, which is the end of some
// spelling. The search adds a byte to the shorter side in every way that keeps them in agreement,
// and the code is ambiguous exactly if that can leave no overhang.

import ./code { AnyText, Code, written_grows }

// Two different inputs that a code writes as the same text.
pub data Collision { first: List<u8>, second: List<u8> }

// The overhang is `byte`'s spelling, from `start` on. It was reached by adding the byte `added` to
// the search's earlier step `parent`, and `trail` is all the bytes that were added on the way.
type Step { byte: u8, start: Size, added: u8, parent: Size?, trail: ProofOnly<List<u8>> }

// The step at which one side is just this byte, and the other is empty.
fn Step.new(byte: u8) -> Step {
  Step { byte, start: 0, added: byte, parent: none, trail: proof_only([byte]) }
}

// Returns none if the code can be reversed.
pub fn find_collision(code: Code) -> Collision? {
  claim if result is none { code.is_reversible() }
  claim if result is some(pair) { collides(code, pair.first, pair.second) }

  if code.spellings.find_where(spelling => spelling.is_empty()) is some(byte) {
    return Collision { first: [u8(byte)], second: [] }
  }

  var steps = List.filled_by(256, byte => Step(u8(byte)))
  prove every step in steps { is_real(code, step.trail, step.byte, step.start) } by {
    first_step_is_real(code, step.byte)
  }

  var seen = Set<(u8, Size)>(), next: Size = 0
  spec longest = code.longest_size()
  while next < steps.size {
    // Every overhang that's been seen is queued, and those before `next` have been followed up.
    invariant every key in seen { is_reached(steps, key.0, key.1) }
    invariant every i in 0..next {
      every added: u8 {
        is_followed(code, steps, steps[i].byte, steps[i].start, added)
      }
    }

    invariant is_linked(steps)
    invariant every each in steps { is_real(code, each.trail, each.byte, each.start) }

    invariant steps.size == 256 + seen.size, next <= steps.size
    decreases 256 + 256 * longest - next

    proof pigeonhole_in_range(seen.keys(), key => 256 * key.1 + key.0, 0, 256 * longest)
    step = steps[next]
    overhang = code.spelling(step.byte)[step.start..]
    for index, spelling in code.spellings {
      invariant every each in steps { each.start < code.spellings[each.byte].size }
      invariant steps.size == 256 + seen.size
      invariant is_linked(steps), identical(steps[next], step)
      invariant every each in steps { is_real(code, each.trail, each.byte, each.start) }

      invariant every added: u8 {
        if added < index { is_followed(code, steps, step.byte, step.start, added) }
      }

      added = u8(index)
      if step.start == 0 and added == step.byte { continue }
      proof next_step_is_real(code, step.trail, step.byte, step.start, added)
      if spelling == overhang { return retrace(code, steps, next, added) }

      (byte, start) = if overhang.starts_with(spelling) {
        (step.byte, step.start + spelling.size)
      } else if spelling.starts_with(overhang) {
        (added, overhang.size)
      } else {
        continue
      }

      if seen.add((byte, start)) {
        steps.push(Step {
          byte,
          start,
          added,
          parent: next,
          trail: proof_only(step.trail + [added]),
        })
      }
    }

    next += 1
  }

  proof complete_search_shows_reversible(code, steps)
  none
}

// Rebuilds the two inputs, given the last step and the byte that used up its overhang.
fn retrace(code: Code, steps: [Step], last: Size, closing: u8) -> Collision {
  spec trail = steps[last].trail + [closing]

  proved require last < steps.size, is_linked(steps)
  claim result.first == dealt(code, trail).first, result.second == dealt(code, trail).second

  var added: List<u8> = [closing], at: Size? = last
  while at is some(index) {
    invariant match at {
      some(i) => i < steps.size and steps[i].trail + added.reversed() == trail
      none => added.reversed() == trail
    }

    decreases if at is some(i) { i + 1 } else { 0 }

    added.push(steps[index].added)
    at = steps[index].parent
  }

  var collision = Collision { first: [], second: [] }, lead = 0
  for index, byte in reverse added {
    spec sides = dealt(code, trail[..added.size - index])

    invariant collision.first == sides.first, collision.second == sides.second
    invariant lead == code.written(collision.first).size - code.written(collision.second).size

    proof written_grows(code, collision.first, byte)
    proof written_grows(code, collision.second, byte)
    if lead <= 0 {
      collision.first.push(byte)
      lead += code.spelling(byte).size
    } else {
      collision.second.push(byte)
      lead -= code.spelling(byte).size
    }
  }

  collision
}

// The rest of this file is only for the proof.

pub spec fn collides(code: Code, first: [u8], second: [u8]) -> Bool {
  first != second and code.written(first) == code.written(second)
}

spec data Sides { first: List<u8>, second: List<u8> }

// The two inputs that come of adding each byte of a trail to the side whose text is shorter.
spec fn dealt(code: Code, trail: [u8]) -> Sides {
  last = trail.last() else return Sides { first: [], second: [] }
  sides = dealt(code, trail[..trail.size - 1])
  if code.written(sides.first).size <= code.written(sides.second).size {
    Sides { ..sides, first: sides.first + [last] }
  } else {
    Sides { ..sides, second: sides.second + [last] }
  }
}

// Each step's trail is its parent's, and one more byte.
spec fn is_linked(steps: [Step]) -> Bool {
  every i, step in steps {
    match step.parent {
      some(parent) => parent < i and step.trail == steps[parent].trail + [step.added]
      none => step.trail == [step.added]
    }
  }
}

// The trail does leave this overhang, and its two sides don't start with the same byte.
spec fn is_real(code: Code, trail: [u8], byte: u8, start: Int) -> Bool {
  opaque

  if not 0 <= start < code.spellings[byte].size { return false }
  Sides { first, second } = dealt(code, trail)
  overhang = code.spellings[byte][start..]
  if start == 0 { return first == [byte] and second == [] }
  first.size > 0
    and second.size > 0
    and first[0] != second[0]
    and (code.written(first) == code.written(second) + overhang
      or code.written(second) == code.written(first) + overhang)
}

proof fn first_step_is_real(code: Code, byte: u8) {
  require code.spellings[byte].size > 0
  claim is_real(code, [byte], byte, 0)
}

proof fn next_step_is_real(code: Code, trail: [u8], byte: u8, start: Int, added: u8) {
  spec overhang = code.spellings[byte][start..]
  spec spelling = code.spellings[added]
  spec next = trail + [added]

  require 0 <= start < code.spellings[byte].size, is_real(code, trail, byte, start)
  require spelling.size > 0, start > 0 or added != byte

  claim if spelling == overhang {
    collides(code, dealt(code, next).first, dealt(code, next).second)
  }

  claim if spelling != overhang and spelling.is_prefix_of(overhang) {
    is_real(code, next, byte, start + spelling.size)
  }

  claim if spelling != overhang and overhang.is_prefix_of(spelling) {
    is_real(code, next, added, overhang.size)
  }

  unfold is_real(code, trail, byte, start)
  prove next[..next.size - 1] == trail
  written_grows(code, dealt(code, trail).first, added)
  written_grows(code, dealt(code, trail).second, added)
}

spec fn is_reached(steps: [Step], byte: u8, start: Int) -> Bool {
  any step in steps { step.byte == byte and step.start == start }
}

// Adding this byte to the shorter side doesn't end in a collision, and if the sides still agree,
// the search has the overhang that's left.
spec fn is_followed(code: Code, steps: [Step], byte: u8, start: Int, added: u8) -> Bool {
  if not 0 <= start < code.spellings[byte].size { return false }
  overhang = code.spellings[byte][start..]
  spelling = code.spellings[added]
  if start == 0 and added == byte { return true }
  if spelling == overhang { return false }
  if overhang.starts_with(spelling) { return is_reached(steps, byte, start + spelling.size) }
  if spelling.starts_with(overhang) { return is_reached(steps, added, overhang.size) }
  true
}

spec fn is_complete(code: Code, steps: [Step]) -> Bool {
  (every byte: u8 { code.spellings[byte].size > 0 and is_reached(steps, byte, 0) })
    and every step in steps {
      every added: u8 { is_followed(code, steps, step.byte, step.start, added) }
    }
}

// Whatever is added to either side of an overhang that the search reached, they never come out
// even.
proof fn never_evens_out(
  code: Code,
  steps: [Step],
  byte: u8,
  start: Int,
  ahead: [u8],
  behind: [u8],
) {
  require is_complete(code, steps), is_reached(steps, byte, start)
  require 0 <= start < code.spellings[byte].size
  require start > 0 or behind.size == 0 or behind[0] != byte
  decreases ahead.size + behind.size
  claim code.spellings[byte][start..] + code.written(ahead) != code.written(behind)

  if behind.size > 0 {
    added = behind[0]
    overhang = code.spellings[byte][start..]
    spelling = code.spellings[added]
    if overhang + code.written(ahead) == spelling + code.written(behind[1..]) {
      // If they did, the shorter of the two would begin the longer, and leave a smaller such case.
      if spelling.size < overhang.size {
        never_evens_out(code, steps, byte, start + spelling.size, ahead, behind[1..])
      } else {
        never_evens_out(code, steps, added, overhang.size, behind[1..], ahead)
      }
    }
  }
}

proof fn same_text_has_same_input(code: Code, steps: [Step], a: [u8], b: [u8]) {
  require is_complete(code, steps)
  decreases a.size
  claim if code.written(a) == code.written(b) { a == b }

  if a.size > 0 and b.size > 0 {
    if a[0] == b[0] {
      same_text_has_same_input(code, steps, a[1..], b[1..])
    } else {
      never_evens_out(code, steps, a[0], 0, a[1..], b)
    }
  }
}

proof fn complete_search_shows_reversible(code: Code, steps: [Step]) {
  require is_complete(code, steps)
  claim code.is_reversible()

  prove every a: AnyText, b: AnyText {
    if code.written(a.bytes) == code.written(b.bytes) { a.bytes == b.bytes }
  } by {
    same_text_has_same_input(code, steps, a.bytes, b.bytes)
  }
}
