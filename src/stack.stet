// Says what a stack of codes does to a text. It's only for the proofs.

import ./code { Code, shared_pass_is_both, written_joins, written_never_shrinks }

// What the codes make of a text, innermost first.
pub spec fn through(codes: [Code], text: [u8]) -> [u8] {
  outer = codes.last() else return text
  outer.written(through(codes[..codes.size - 1], text))
}

pub spec fn are_reversible(codes: [Code]) -> Bool {
  every code in codes { code.is_reversible() }
}

// The two stacks write each byte in the same way.
pub spec fn agree(a: [Code], b: [Code]) -> Bool {
  every byte: u8 { through(a, [byte]) == through(b, [byte]) }
}

pub proof fn through_one(code: Code, text: [u8]) {
  claim through([code], text) == code.written(text)

  unfold through([code], text) 2
}

pub proof fn through_both(inner: [Code], outer: [Code], text: [u8]) {
  decreases outer.size
  claim through(inner + outer, text) == through(outer, through(inner, text))

  if outer.size > 0 {
    through_both(inner, outer[..outer.size - 1], text)
    prove identical((inner + outer)[..inner.size + outer.size - 1], inner + outer[..outer.size - 1])
  }
}

pub proof fn through_joins(codes: [Code], a: [u8], b: [u8]) {
  decreases codes.size
  claim through(codes, a + b) == through(codes, a) + through(codes, b)

  if codes.size > 0 {
    inner = codes[..codes.size - 1]
    through_joins(inner, a, b)
    written_joins(codes[codes.size - 1], through(inner, a), through(inner, b))
  }
}

pub proof fn through_nothing(codes: [Code]) { claim through(codes, []) == [] }

// A text's output is that of its last byte, after that of the rest.
pub proof fn through_last(codes: [Code], text: [u8]) {
  claim through(codes, text)
    == if text.last() is some(last) {
      through(codes, text[..text.size - 1]) + through(codes, [last])
    } else {
      []
    }

  through_nothing(codes)
  if text.last() is some(last) {
    through_joins(codes, text[..text.size - 1], [last])
    prove text[..text.size - 1] + [last] == text
  }
}

pub proof fn through_never_shrinks(codes: [Code], text: [u8]) {
  require are_reversible(codes)
  decreases codes.size
  claim through(codes, text).size >= text.size

  if codes.size > 0 {
    inner = codes[..codes.size - 1]
    through_never_shrinks(inner, text)
    written_never_shrinks(codes[codes.size - 1], through(inner, text))
  }
}

pub proof fn through_splits(codes: [Code], text: [u8], middle: Int, end: Int) {
  require 0 <= middle <= end <= text.size
  claim through(codes, text[..end])
    == through(codes, text[..middle]) + through(codes, text[middle..end])
  claim through(codes, text[..end]).size <= through(codes, text).size

  through_joins(codes, text[..middle], text[middle..end])
  prove text[..end] == text[..middle] + text[middle..end]
  through_joins(codes, text[..end], text[end..])
  prove text == text[..end] + text[end..]
}

// What one more of the codes makes of a text, which is no larger than what they all do.
pub proof fn through_step(codes: [Code], text: [u8], at: Int) {
  require are_reversible(codes), 0 <= at < codes.size
  claim through(codes[..at + 1], text) == codes[at].written(through(codes[..at], text))
  claim through(codes[..at + 1], text).size <= through(codes, text).size

  through_both(codes[..at + 1], codes[at + 1..], text)
  through_never_shrinks(codes[at + 1..], through(codes[..at + 1], text))
  prove identical(codes, codes[..at + 1] + codes[at + 1..])
}

pub proof fn agree_on_texts(a: [Code], b: [Code], text: [u8]) {
  require agree(a, b)
  decreases text.size
  claim through(a, text) == through(b, text)

  through_last(a, text)
  through_last(b, text)
  if text.size > 0 { agree_on_texts(a, b, text[..text.size - 1]) }
}

// Two codes that meet where the stacks join can give way to one that does the work of both.
pub proof fn through_merged(inner: [Code], outer: [Code], both: Code, text: [u8]) {
  spec last = inner.size - 1

  require inner.size > 0, outer.size > 0, both.does_both(inner[last], outer[0])

  claim through(inner[..last] + [both] + outer[1..], text) == through(outer, through(inner, text))

  start = through(inner[..last], text)
  through_both(inner[..last] + [both], outer[1..], text)
  through_both(inner[..last], [both], text)
  through_one(both, start)
  shared_pass_is_both(inner[last], outer[0], both, start)
  through_both([outer[0]], outer[1..], through(inner, text))
  through_one(outer[0], through(inner, text))
  prove identical([outer[0]] + outer[1..], outer)
}
