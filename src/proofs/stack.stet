// Says what a stack of codes does to a text.

import ../code {
  AnyText, Code, prefix_free_keeps_order, shared_pass_is_both, written_joins, written_never_shrinks,
}

// What the codes make of a text, innermost first.
pub spec fn through(codes: [Code], text: [u8]) -> [u8] {
  outer = codes.last() else return text
  outer.written(through(codes[..codes.size - 1], text))
}

pub spec fn are_reversible(codes: [Code]) -> Bool {
  every code in codes { code.is_reversible() }
}

pub spec fn are_prefix_free(codes: [Code]) -> Bool {
  every code in codes { code.is_prefix_free() }
}

// No input comes out as a start of the text that's longer than `size`.
pub spec fn has_no_longer_start(codes: [Code], text: [u8], size: Int) -> Bool {
  every input: AnyText {
    if through(codes, input.bytes).is_prefix_of(text) { through(codes, input.bytes).size <= size }
  }
}

// The input comes out as a start of the text. That's all of it if any input comes out so, and
// `is_whole` says whether it is.
pub spec fn is_reading(codes: [Code], text: [u8], input: [u8], is_whole: Bool) -> Bool {
  through(codes, input).is_prefix_of(text)
    and is_whole == (through(codes, input).size == text.size)
    and (is_whole or every other: AnyText { through(codes, other.bytes) != text })
}

// It's also the longest such start, unless a code outside the innermost needs lookahead.
pub spec fn is_best_reading(codes: [Code], text: [u8], input: [u8], is_whole: Bool) -> Bool {
  opaque

  is_reading(codes, text, input, is_whole)
    and (not are_prefix_free(codes[min(1, codes.size)..])
      or has_no_longer_start(codes, text, through(codes, input).size))
}

// The two stacks write each byte in the same way.
pub spec fn agree(a: [Code], b: [Code]) -> Bool {
  every byte: u8 { through(a, [byte]) == through(b, [byte]) }
}

pub proof fn through_one(code: Code, text: [u8]) {
  claim through([code], text) == code.written(text)
}

pub proof fn through_both(inner: [Code], outer: [Code], text: [u8]) {
  decreases outer.size
  claim through(inner + outer, text) == through(outer, through(inner, text))

  if outer.size > 0 { through_both(inner, outer[..outer.size - 1], text) }
}

pub proof fn through_joins(codes: [Code], a: [u8], b: [u8]) {
  decreases codes.size
  claim through(codes, a + b) == through(codes, a) + through(codes, b)

  if codes.size > 0 {
    inner = codes[..codes.size - 1]
    through_joins(inner, a, b)
    written_joins(codes[codes.size - 1], through(inner, a), through(inner, b))
  }
}

pub proof fn through_nothing(codes: [Code]) { claim through(codes, []) == [] }

// A text's output is that of its last byte, after that of the rest.
pub proof fn through_last(codes: [Code], text: [u8]) {
  claim through(codes, text)
    == if text.last() is some(last) {
      through(codes, text[..text.size - 1]) + through(codes, [last])
    } else {
      []
    }

  if text.last() is some(last) { through_joins(codes, text[..text.size - 1], [last]) }
}

pub proof fn through_never_shrinks(codes: [Code], text: [u8]) {
  require are_reversible(codes)
  decreases codes.size
  claim through(codes, text).size >= text.size

  if codes.size > 0 {
    inner = codes[..codes.size - 1]
    through_never_shrinks(inner, text)
    written_never_shrinks(codes[codes.size - 1], through(inner, text))
  }
}

pub proof fn through_splits(codes: [Code], text: [u8], middle: Int, end: Int) {
  require 0 <= middle <= end <= text.size
  claim through(codes, text[..end])
    == through(codes, text[..middle]) + through(codes, text[middle..end])
  claim through(codes, text[..end]).size <= through(codes, text).size

  through_joins(codes, text[..middle], text[middle..end])
  through_joins(codes, text[..end], text[end..])
}

// What one more of the codes makes of a text, which is no larger than what they all do.
pub proof fn through_step(codes: [Code], text: [u8], at: Int) {
  require are_reversible(codes), 0 <= at < codes.size
  claim through(codes[..at + 1], text) == codes[at].written(through(codes[..at], text))
  claim through(codes[..at + 1], text).size <= through(codes, text).size

  through_never_shrinks(codes[at + 1..], through(codes[..at + 1], text))
}

pub proof fn agree_on_texts(a: [Code], b: [Code], text: [u8]) {
  require agree(a, b)
  decreases text.size
  claim through(a, text) == through(b, text)

  through_last(a, text)
  through_last(b, text)
  if text.size > 0 { agree_on_texts(a, b, text[..text.size - 1]) }
}

// Two codes that meet where the stacks join can give way to one that does the work of both.
pub proof fn through_merged(inner: [Code], outer: [Code], both: Code, text: [u8]) {
  spec last = inner.size - 1

  require inner.size > 0, outer.size > 0, both.does_both(inner[last], outer[0])

  claim through(inner[..last] + [both] + outer[1..], text) == through(outer, through(inner, text))

  start = through(inner[..last], text)
  shared_pass_is_both(inner[last], outer[0], both, start)
}

pub proof fn through_is_unique(codes: [Code], a: [u8], b: [u8]) {
  require are_reversible(codes)
  decreases codes.size
  claim if through(codes, a) == through(codes, b) { a == b }

  if codes.size > 0 {
    inner = codes[..codes.size - 1]
    through_is_unique(inner, a, b)
  }
}

proof fn through_keeps_order(codes: [Code], a: [u8], b: [u8]) {
  require are_reversible(codes),
    are_prefix_free(codes),
    through(codes, a).is_prefix_of(through(codes, b))
  decreases codes.size
  claim a.is_prefix_of(b)

  if codes.size > 0 {
    inner = codes[..codes.size - 1]
    prefix_free_keeps_order(codes[codes.size - 1], through(inner, a), through(inner, b))
    through_keeps_order(inner, a, b)
  }
}

proof fn through_keeps_prefix(codes: [Code], a: [u8], b: [u8]) {
  require are_reversible(codes), a.is_prefix_of(b)
  claim through(codes, a).is_prefix_of(through(codes, b))
  claim (through(codes, a).size == through(codes, b).size) == (a.size == b.size)

  through_splits(codes, b, a.size, b.size)
  through_never_shrinks(codes, b[a.size..])
}

proof fn through_first(codes: [Code], at: Int, text: [u8]) {
  require 0 <= at < codes.size
  claim through(codes[at..], text) == through(codes[at + 1..], codes[at].written(text))
}

// What the codes outside this one have read is read in turn.
pub proof fn reading_goes_in(
  codes: [Code],
  at: Int,
  text: [u8],
  current: [u8],
  was_whole: Bool,
  next: [u8],
) {
  spec code = codes[at]
  spec outer = codes[at + 1..]
  spec is_whole = was_whole and code.written(next).size == current.size
  spec size = through(codes[at..], next).size

  require 0 <= at < codes.size, are_reversible(codes)
  require is_best_reading(outer, text, current, was_whole), code.reads_as(current, next)

  claim is_best_reading(codes[at..], text, next, is_whole)

  through_first(codes, at, next)
  through_keeps_prefix(outer, code.written(next), current)
  prove every other: AnyText { is_whole or through(codes[at..], other.bytes) != text } by {
    written = AnyText { bytes: code.written(other.bytes) }
    through_is_unique(outer, written.bytes, current)
  }

  if are_prefix_free(outer) {
    prove every other: AnyText {
      if through(codes[at..], other.bytes).is_prefix_of(text) {
        through(codes[at..], other.bytes).size <= size
      }
    } by {
      written = AnyText { bytes: code.written(other.bytes) }
      through_keeps_order(outer, written.bytes, current)
      through_keeps_prefix(outer, written.bytes, code.written(next))
    }
  }
}
