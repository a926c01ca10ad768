// The terms and lemmas for the proofs in lookahead.stet.

part of lookahead

// If a text begins with the output for `start`, and then `distance` bytes of the output for some
// more, then any input that's written as that text begins with `start`.
pub spec fn settles(codes: [Code], distance: Int) -> Bool {
  opaque

  every start: AnyText, more: AnyText, input: AnyText {
    if is_shared(codes, start.bytes, more.bytes, distance, input.bytes) {
      start.bytes.is_prefix_of(input.bytes)
    }
  }
}

// The distance settles the code's bytes, and no spelling is longer.
pub spec fn is_lookahead(code: Code, distance: Int) -> Bool {
  settles([code], distance) and every spelling in code.spellings { spelling.size <= distance }
}

spec fn is_shared(codes: [Code], start: [u8], more: [u8], distance: Int, input: [u8]) -> Bool {
  0 <= distance <= through(codes, more).size
    and (through(codes, start) + through(codes, more)[..distance]).is_prefix_of(
      through(codes, input)
    )
}

proof fn start_is_settled(codes: [Code], distance: Int, start: [u8], more: [u8], input: [u8]) {
  require settles(codes, distance), is_shared(codes, start, more, distance, input)
  claim start.is_prefix_of(input)

  unfold settles(codes, distance)
  prove is_shared(
    codes,
    AnyText { bytes: start }.bytes,
    AnyText { bytes: more }.bytes,
    distance,
    AnyText { bytes: input }.bytes,
  )
}

// A text that begins with this spelling is never written for an input whose first byte has a
// shorter one.
spec fn is_unmistakable(code: Code, spelling: [u8]) -> Bool {
  opaque

  every input: AnyText {
    if input.bytes.size > 0 and spelling.is_prefix_of(code.written(input.bytes)) {
      spelling.size <= code.spellings[input.bytes[0]].size
    }
  }
}

proof fn first_is_no_shorter(code: Code, spelling: [u8], input: [u8]) {
  require is_unmistakable(code, spelling),
    input.size > 0,
    spelling.is_prefix_of(code.written(input))
  claim spelling.size <= code.spellings[input[0]].size

  unfold is_unmistakable(code, spelling)
  prove spelling.is_prefix_of(code.written(AnyText { bytes: input }.bytes))
}

proof fn nothing_begins(code: Code, byte: u8) {
  require every other: u8 { not code.begins(other, byte) }
  claim is_unmistakable(code, code.spellings[byte])

  prove every input: AnyText {
    if input.bytes.size > 0 and code.spellings[byte].is_prefix_of(code.written(input.bytes)) {
      code.spellings[byte].size <= code.spellings[input.bytes[0]].size
    }
  } by {
    prove not code.begins(input.bytes[0], byte)
  }
}

// If the search reached `from`, then this byte's spelling leads from there to another place that it
// reached, or nowhere.
spec fn is_followed(code: Code, spelling: [u8], is_reached: [Bool], from: Int, byte: u8) -> Bool {
  if not (0 <= from < spelling.size == is_reached.size and is_reached[from]) { return true }
  next = code.spellings[byte]
  if from + next.size < spelling.size {
    not next.is_prefix_of(spelling[from..]) or is_reached[from + next.size]
  } else {
    from == 0 or not spelling[from..].is_prefix_of(next)
  }
}

spec fn are_dead_ends(code: Code, spelling: [u8], is_reached: [Bool]) -> Bool {
  is_reached.size == spelling.size and every from in 0..spelling.size, byte: u8 {
    is_followed(code, spelling, is_reached, from, byte)
  }
}

proof fn never_gets_past(code: Code, spelling: [u8], is_reached: [Bool], from: Int, input: [u8]) {
  require are_dead_ends(code, spelling, is_reached), 0 < from < spelling.size, is_reached[from]
  decreases input.size
  claim not spelling[from..].is_prefix_of(code.written(input))

  if input.size > 0 and spelling[from..].is_prefix_of(code.written(input)) {
    prove is_followed(code, spelling, is_reached, from, input[0])
    next = code.spellings[input[0]]
    prove from + next.size < spelling.size, next.is_prefix_of(spelling[from..])
    never_gets_past(code, spelling, is_reached, from + next.size, input[1..])
  }
}

proof fn dead_ends_are_unmistakable(code: Code, spelling: [u8], is_reached: [Bool]) {
  require code.is_reversible(), are_dead_ends(code, spelling, is_reached)
  require spelling.size == 0 or is_reached[0]
  claim is_unmistakable(code, spelling)

  no_spelling_is_empty(code)
  prove every input: AnyText {
    if input.bytes.size > 0 and spelling.is_prefix_of(code.written(input.bytes)) {
      spelling.size <= code.spellings[input.bytes[0]].size
    }
  } by {
    first = code.spellings[input.bytes[0]]
    if first.size < spelling.size {
      prove is_followed(code, spelling, is_reached, 0, input.bytes[0]), first.is_prefix_of(spelling)
      never_gets_past(code, spelling, is_reached, first.size, input.bytes[1..])
    }
  }
}

spec fn is_greedy(code: Code, longest: Int) -> Bool {
  code.is_reversible() and every byte: u8 {
    code.spellings[byte].size <= longest and is_unmistakable(code, code.spellings[byte])
  }
}

// Where two inputs first differed, each one's spelling would be in the text, and neither could be
// the shorter.
proof fn greedy_start_is_settled(code: Code, longest: Int, start: [u8], more: [u8], input: [u8]) {
  require is_greedy(code, longest), 0 <= longest <= code.written(more).size
  require (code.written(start) + code.written(more)[..longest]).is_prefix_of(code.written(input))
  decreases start.size
  claim start.is_prefix_of(input)

  if start.size > 0 {
    no_spelling_is_empty(code)
    written_joins(code, start, more)
    prove input.size > 0
    prove code.spellings[start[0]].is_prefix_of(code.written(input))
    prove code.spellings[input[0]].is_prefix_of(code.written(start) + code.written(more)[..longest])
    first_is_no_shorter(code, code.spellings[start[0]], input)
    first_is_no_shorter(code, code.spellings[input[0]], start + more)
    prove code.spellings[start[0]] == code.spellings[input[0]]
    input_is_unique(code, [start[0]], [input[0]])
    prove start[0] == input[0]
    greedy_start_is_settled(code, longest, start[1..], more, input[1..])
  }
}

proof fn longest_settles(code: Code, longest: Int) {
  require is_greedy(code, longest)
  claim settles([code], longest)

  prove every start: AnyText, more: AnyText, input: AnyText {
    if is_shared([code], start.bytes, more.bytes, longest, input.bytes) {
      start.bytes.is_prefix_of(input.bytes)
    }
  } by {
    stack.through_one(code, start.bytes)
    stack.through_one(code, more.bytes)
    stack.through_one(code, input.bytes)
    greedy_start_is_settled(code, longest, start.bytes, more.bytes, input.bytes)
  }
}

pub proof fn no_codes_settle(codes: [Code]) {
  require codes.size == 0
  claim settles(codes, 0)

  unfold settles(codes, 0)
}

proof fn written_is_bounded(code: Code, longest: Int, text: [u8]) {
  require every spelling in code.spellings { spelling.size <= longest }
  decreases text.size
  claim code.written(text).size <= text.size * longest

  if text.size > 0 { written_is_bounded(code, longest, text[1..]) }
}

// The outermost code has to settle enough of its own input for those inside it to settle theirs.
proof fn outer_start_is_settled(
  codes: [Code],
  inside: Int,
  own: Int,
  start: [u8],
  more: [u8],
  input: [u8],
) {
  spec inner = codes[..codes.size - 1]
  spec outer = codes[codes.size - 1]

  require codes.size > 0, inside >= 0, own > 0, settles(inner, inside), is_lookahead(outer, own)
  require is_shared(codes, start, more, inside * own + own, input)

  claim start.is_prefix_of(input)

  middle = through(inner, more)
  written_is_bounded(outer, own, middle)
  prove inside <= middle.size
  near = middle[..inside]
  far = middle[inside..]
  written_is_bounded(outer, own, near)
  prove middle == near + far
  written_joins(outer, near, far)
  prove outer.written(near).size + own <= inside * own + own

  settled = through(inner, start) + near
  written_joins(outer, through(inner, start), near)
  stack.through_one(outer, settled)
  stack.through_one(outer, far)
  stack.through_one(outer, through(inner, input))
  prove (outer.written(settled) + outer.written(far)[..own]).is_prefix_of(through(codes, input))
  start_is_settled([outer], own, settled, far, through(inner, input))
  start_is_settled(inner, inside, start, more, input)
}

pub proof fn outer_code_settles(codes: [Code], inside: Int, own: Int) {
  require codes.size > 0, inside >= 0, own > 0, settles(codes[..codes.size - 1], inside)
  require is_lookahead(codes[codes.size - 1], own)
  claim settles(codes, inside * own + own)

  prove every start: AnyText, more: AnyText, input: AnyText {
    if is_shared(codes, start.bytes, more.bytes, inside * own + own, input.bytes) {
      start.bytes.is_prefix_of(input.bytes)
    }
  } by {
    outer_start_is_settled(codes, inside, own, start.bytes, more.bytes, input.bytes)
  }
}

// The output for `start` is in the text, and so is enough of that for some more to settle it.
pub spec fn is_settled(codes: [Code], text: [u8], start: [u8], more: [u8], distance: Int?) -> Bool {
  (through(codes, start) + through(codes, more)).is_prefix_of(text)
    and (start.size == 0
      or distance is some(size) and 0 <= size <= through(codes, more).size and settles(codes, size))
}

// The longest well-formed start of the text is then found by reading on from there.
pub proof fn longest_start_goes_on(
  codes: [Code],
  text: [u8],
  start: [u8],
  more: [u8],
  distance: Int?,
  size: Int,
) {
  spec from = through(codes, start).size

  require is_settled(codes, text, start, more, distance)
  require has_no_longer_start(codes, text[from..], size)

  claim has_no_longer_start(codes, text, from + size)

  prove through(codes, AnyText { bytes: more }.bytes).is_prefix_of(text[from..])
  prove through(codes, more).size <= size
  stack.through_nothing(codes)
  prove every input: AnyText {
    if through(codes, input.bytes).is_prefix_of(text) {
      through(codes, input.bytes).size <= from + size
    }
  } by {
    if through(codes, input.bytes).size > from + size {
      if start.size > 0 and distance is some(enough) {
        start_is_settled(codes, enough, start, more, input.bytes)
      }

      rest = AnyText { bytes: input.bytes[start.size..] }
      prove input.bytes == start + rest.bytes
      stack.through_joins(codes, start, rest.bytes)
      prove through(codes, rest.bytes).is_prefix_of(text[from..])
    }
  }
}
