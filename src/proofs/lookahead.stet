// The terms and lemmas for the proofs in lookahead.stet.

part of lookahead

// A text that begins with this spelling is never written for an input whose first byte has a
// shorter one.
spec fn is_unmistakable(code: Code, spelling: [u8]) -> Bool {
  opaque

  every input: AnyText {
    if input.bytes.size > 0 and spelling.is_prefix_of(code.written(input.bytes)) {
      spelling.size <= code.spellings[input.bytes[0]].size
    }
  }
}

// If the search reached `from`, then this byte's spelling leads from there to another place that it
// reached, or nowhere.
spec fn is_followed(code: Code, spelling: [u8], is_reached: [Bool], from: Int, byte: u8) -> Bool {
  if not (0 <= from < spelling.size == is_reached.size and is_reached[from]) { return true }
  next = code.spellings[byte]
  if from + next.size < spelling.size {
    not next.is_prefix_of(spelling[from..]) or is_reached[from + next.size]
  } else {
    from == 0 or not spelling[from..].is_prefix_of(next)
  }
}

spec fn are_dead_ends(code: Code, spelling: [u8], is_reached: [Bool]) -> Bool {
  is_reached.size == spelling.size and every from in 0..spelling.size, byte: u8 {
    is_followed(code, spelling, is_reached, from, byte)
  }
}

proof fn never_gets_past(code: Code, spelling: [u8], is_reached: [Bool], from: Int, input: [u8]) {
  require are_dead_ends(code, spelling, is_reached), 0 < from < spelling.size, is_reached[from]
  decreases input.size
  claim not spelling[from..].is_prefix_of(code.written(input))

  if input.size > 0 and spelling[from..].is_prefix_of(code.written(input)) {
    next = code.spellings[input[0]]
    never_gets_past(code, spelling, is_reached, from + next.size, input[1..])
  }
}

proof fn dead_ends_are_unmistakable(code: Code, spelling: [u8], is_reached: [Bool]) {
  require code.is_reversible(), are_dead_ends(code, spelling, is_reached)
  require spelling.size == 0 or is_reached[0]
  claim is_unmistakable(code, spelling)

  prove every input: AnyText {
    if input.bytes.size > 0 and spelling.is_prefix_of(code.written(input.bytes)) {
      spelling.size <= code.spellings[input.bytes[0]].size
    }
  } by {
    first = code.spellings[input.bytes[0]]
    if first.size < spelling.size {
      never_gets_past(code, spelling, is_reached, first.size, input.bytes[1..])
    }
  }
}

// Taking the longest spelling is never a mistake, and none is longer than `longest`.
pub spec fn is_greedy(code: Code, longest: Int) -> Bool {
  opaque

  code.is_reversible() and every byte: u8 {
    code.spellings[byte].size <= longest and is_unmistakable(code, code.spellings[byte])
  }
}

// Where two inputs first differed, each one's spelling would be in the text, and neither could be
// the shorter.
proof fn greedy_start_is_settled(code: Code, longest: Int, start: [u8], more: [u8], input: [u8]) {
  require is_greedy(code, longest), longest <= code.written(more).size
  require (code.written(start) + code.written(more)).is_prefix_of(code.written(input))
  decreases start.size
  claim start.is_prefix_of(input)

  if start.size > 0 {
    written_joins(code, start, more)
    prove code.spellings[start[0]].is_prefix_of(code.written(input))
    prove code.spellings[input[0]].is_prefix_of(code.written(start) + code.written(more))
    input_is_unique(code, [start[0]], [input[0]])
    greedy_start_is_settled(code, longest, start[1..], more, input[1..])
  }
}

// Take any other input whose output begins with this one's. What the first `depth` codes make of it
// begins with what they make of this one's first `count` bytes. At depth 0, those bytes are
// settled.
pub spec fn is_settled(codes: [Code], depth: Int, input: [u8], count: Int) -> Bool {
  opaque

  0 <= depth <= codes.size and 0 <= count <= input.size and every other: AnyText {
    if through(codes, input).is_prefix_of(through(codes, other.bytes)) {
      through(codes[..depth], input[..count]).is_prefix_of(through(codes[..depth], other.bytes))
    }
  }
}

// Leaving out enough bytes from `count` back to `kept` settles what one more code was given.
pub proof fn settling_goes_in(
  codes: [Code],
  at: Int,
  longest: Int,
  input: [u8],
  count: Int,
  kept: Int,
) {
  require 0 <= at < codes.size, is_greedy(codes[at], longest), 0 <= kept <= count <= input.size
  require is_settled(codes, at + 1, input, count)
  require longest <= through(codes[..at + 1], input[kept..count]).size
  claim is_settled(codes, at, input, kept)

  inner = codes[..at]
  stack.through_splits(codes[..at + 1], input, kept, count)
  prove every other: AnyText {
    if through(codes, input).is_prefix_of(through(codes, other.bytes)) {
      through(inner, input[..kept]).is_prefix_of(through(inner, other.bytes))
    }
  } by {
    greedy_start_is_settled(
      codes[at],
      longest,
      through(inner, input[..kept]),
      through(inner, input[kept..count]),
      through(inner, other.bytes),
    )
  }
}

// The longest well-formed start of a text is found by reading on from any settled bytes.
pub proof fn longest_start_goes_on(codes: [Code], text: [u8], input: [u8], count: Int, size: Int) {
  spec from = through(codes, input[..count]).size

  require 0 <= count <= input.size, is_settled(codes, 0, input, count)
  require through(codes, input).is_prefix_of(text), from <= text.size
  require has_no_longer_start(codes, text[from..], size)

  claim has_no_longer_start(codes, text, from + size)

  stack.through_splits(codes, input, count, input.size)
  prove every other: AnyText {
    if through(codes, other.bytes).is_prefix_of(text) {
      through(codes, other.bytes).size <= from + size
    }
  } by {
    if through(codes, other.bytes).size > from + size {
      rest = AnyText { bytes: other.bytes[count..] }
      stack.through_joins(codes, input[..count], rest.bytes)
    }
  }
}
