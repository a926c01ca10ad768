// The terms and lemmas for the proofs in passes.stet.

part of passes

spec fn codes_written(writers: [Writer]) -> [Code] { writers.map(writer => writer.code) }

spec fn codes_read(readers: [Reader]) -> [Code] { readers.map(reader => reader.code) }

// The measure has the size of each byte's output.
pub spec fn measures(measure: Measure, codes: [Code]) -> Bool {
  every byte: u8 {
    measure.sizes[byte] == min(through(codes, [byte]).size, too_large)
  }
}

// The filter has every byte that isn't written as itself.
spec fn covers(filter: Filter, codes: [Code]) -> Bool {
  every byte: u8 { filter.has(byte) or through(codes, [byte]) == [byte] }
}

proof fn unmarked_text_is_kept(filter: Filter, codes: [Code], text: [u8]) {
  require covers(filter, codes)
  decreases text.size
  claim if every byte in text { not filter.has(byte) } { through(codes, text) == text }

  stack.through_last(codes, text)
  if text.size > 0 { unmarked_text_is_kept(filter, codes, text[..text.size - 1]) }
}

proof fn one_pass_is_all(codes: [Code]) {
  require codes.size == 1
  claim every byte: u8 { through(codes, [byte]) == codes[0].spellings[byte] }

  claim every text: List<u8> { through(codes, text) == codes[0].written(text) }
}

pub proof fn escaped_splits(passes: Passes, text: [u8], middle: Int) {
  require 0 <= middle <= text.size
  claim passes.escaped(text) == passes.escaped(text[..middle]) + passes.escaped(text[middle..])

  stack.through_splits(codes_written(passes.writers), text, middle, text.size)
}

pub proof fn escaped_joins(passes: Passes, a: [u8], b: [u8]) {
  claim passes.escaped(a + b) == passes.escaped(a) + passes.escaped(b)

  stack.through_joins(codes_written(passes.writers), a, b)
}

pub proof fn escaped_never_shrinks(passes: Passes, text: [u8]) {
  claim passes.escaped(text).size >= text.size

  stack.through_never_shrinks(codes_written(passes.writers), text)
}

pub proof fn nothing_is_escaped(passes: Passes) {
  claim passes.escaped([]) == []

  stack.through_nothing(codes_written(passes.writers))
}

pub proof fn layers_are_the_stack(passes: Passes, text: [u8]) {
  claim through(passes.layers(), text) == passes.escaped(text)

  stack.agree_on_texts(codes_written(passes.writers), passes.layers(), text)
}

// What all but the outermost layer make of a text.
pub spec fn Passes.inner_escaped(self, text: [u8]) -> [u8] {
  through(@layers()[..@layer_writers.size - 1], text)
}

pub proof fn outermost_comes_off(passes: Passes, text: [u8]) {
  claim passes.escaped(text) == passes.outer_code().written(passes.inner_escaped(text))
  claim passes.outer_code().is_reversible()

  layers_are_the_stack(passes, text)
}

pub proof fn total_is_size(measure: Measure, codes: [Code], text: [u8]) {
  require measures(measure, codes)
  decreases text.size
  claim min(measure.total(text), too_large) == min(through(codes, text).size, too_large)

  stack.through_last(codes, text)
  if text.size > 0 { total_is_size(measure, codes, text[..text.size - 1]) }
}

pub proof fn measure_takes_layer(before: Measure, codes: [Code], code: Code, after: Measure) {
  require measures(before, codes)
  require every byte: u8 {
    after.sizes[byte] == min(before.total(code.spellings[byte]), too_large)
  }

  claim measures(after, [code] + codes)

  prove every byte: u8 {
    after.sizes[byte] == min(through([code] + codes, [byte]).size, too_large)
  } by {
    stack.through_both([code], codes, [byte])
    total_is_size(before, codes, code.spellings[byte])
  }
}

proof fn merging_keeps_stack(inner: [Code], outer: [Code], both: Code) {
  spec last = inner.size - 1
  spec merged = inner[..last] + [both] + outer[1..]

  require inner.size > 0, outer.size > 0, both.does_both(inner[last], outer[0])
  require are_reversible(inner), are_reversible(outer)

  claim are_reversible(merged), agree(merged, inner + outer)
  claim if are_prefix_free(inner) and are_prefix_free(outer) { are_prefix_free(merged) } by {
    shared_pass_is_prefix_free(inner[last], outer[0], both)
  }

  shared_pass_is_reversible(inner[last], outer[0], both)
  prove every byte: u8 { through(merged, [byte]) == through(inner + outer, [byte]) } by {
    stack.through_merged(inner, outer, both, [byte])
    stack.through_both(inner, outer, [byte])
  }
}

// The codes do the work of `inner` and then `outer`, in no more passes. Two lone passes only stay
// apart if one code for both would have a spelling that's too long.
spec fn are_joined(codes: [Code], inner: [Code], outer: [Code]) -> Bool {
  0 < codes.size <= inner.size + outer.size
    and are_reversible(codes)
    and agree(codes, inner + outer)
    and (not (are_prefix_free(inner) and are_prefix_free(outer)) or are_prefix_free(codes))
    and (codes.size == 1
      or inner.size > 1
      or outer.size > 1
      or any byte: u8 { outer[0].written(inner[0].spellings[byte]).size > slot_size })
}

proof fn stacks_join(codes: [Code], both: Openers, inner: Passes, outer: Passes) {
  spec inner_codes = codes_written(inner.writers)
  spec outer_codes = codes_written(outer.writers)

  require are_joined(codes, inner_codes, outer_codes), both.joins(inner.openers, outer.openers)

  claim every text: List<u8> { through(codes, text) == outer.escaped(inner.escaped(text)) } by {
    stack.agree_on_texts(codes, inner_codes + outer_codes, text)
    stack.through_both(inner_codes, outer_codes, text)
  }

  claim every byte: u8 {
    through(codes, [byte]) == outer.escaped(inner.escaped([byte]))
  }

  claim agree(codes, inner.layers() + outer.layers())
  claim are_prefix_free(inner.layers() + outer.layers())
    == (are_prefix_free(inner.layers()) and are_prefix_free(outer.layers()))
  claim every byte: u8 { both.has(codes, byte) } by {
    openers_join(both, inner.openers, outer.openers, inner_codes, outer_codes, byte)
  }

  claim if inner.is_one_pass() and outer.is_one_pass() {
    every byte: u8 {
      through(codes, [byte]) == outer_codes[0].written(inner_codes[0].spellings[byte])
    }
  } by {
    one_pass_is_all(inner_codes)
    one_pass_is_all(outer_codes)
  }
}

pub proof fn escaped_is_unique(passes: Passes, a: [u8]) {
  claim every b: List<u8> {
    if passes.escaped(a) == passes.escaped(b) { a == b }
  } by {
    stack.through_is_unique(codes_written(passes.writers), a, b)
  }
}

// Whether a text is well formed doesn't depend on whether it's read by passes or by layers.
proof fn reading_serves(passes: Passes, text: [u8], input: [u8], is_whole: Bool) {
  require is_best_reading(passes.layers(), text, input, is_whole)
  claim is_reading(codes_written(passes.writers), text, input, is_whole)

  layers_are_the_stack(passes, input)
}

// Any input whose output begins with this one's has the same first `count` bytes.
spec fn Passes.is_settled(self, input: [u8], count: Int) -> Bool {
  0 <= count <= input.size and lookahead.is_settled(codes_written(@writers), 0, input, count)
}

// No well-formed start of the text is longer than `size`.
pub spec fn Passes.has_no_longer_start(self, text: [u8], size: Int) -> Bool {
  has_no_longer_start(codes_written(@writers), text, size)
}

proof fn longest_start_goes_on(passes: Passes, text: [u8], input: [u8], count: Int, size: Int) {
  spec from = passes.escaped(input[..count]).size

  require passes.is_settled(input, count), passes.escaped(input).is_prefix_of(text)
  require from <= text.size, passes.has_no_longer_start(text[from..], size)

  claim passes.has_no_longer_start(text, from + size)

  lookahead.longest_start_goes_on(codes_written(passes.writers), text, input, count, size)
}
