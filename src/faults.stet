// Finds where the longest well-formed start of a text ends.
//
// Each pass gives the next just its own longest reading. If it needs lookahead, a reading that it
// dropped may be the one that the passes inside it could have gone further with. Only what the
// whole stack writes for each byte can show that.

part of passes

// `input` is what `read` made of the text.
pub simd fn Passes.well_formed_size(self, text: [u8], input: [u8]) -> Size {
  proved require @reads_as(text, input, @escaped(input).size == text.size)
  claim @is_longest_start(text, result)

  size = @size_of(input) else never
  if size == text.size or @readers[1..].all(reader => reader.is_prefix_free()) { return size }

  settled = @settled_part(input)
  rest = @search(text[settled.output_size..])
  proof search_goes_on(self, text, input, settled.input_size, rest)
  settled.output_size + rest
}

// Follows each byte whose output is in the text, from each place that such bytes lead to.
fn Passes.search(self, text: [u8]) -> Size {
  claim @is_longest_start(text, result)

  // A byte's output can be far larger than the text, so it's only written once it might match.
  var outputs = List.filled(256, List<u8>())
  var is_reached: List<Bool> = [true]
  proof nothing_can_be_written(self, text)
  for at, first in text {
    // Each place that's been reached is well formed, and those before `at` have been followed up.
    invariant @are_outputs(outputs), @are_starts(text, is_reached)
    invariant every from in 0..at, byte: u8 { @is_followed(text, is_reached, from, byte) }

    if at >= is_reached.size { break }
    if not is_reached[at] { continue }
    for index, byte in @openers[first] {
      invariant @are_outputs(outputs), @are_starts(text, is_reached)
      invariant at < is_reached.size, is_reached[at]
      invariant every from in 0..at, other: u8 { @is_followed(text, is_reached, from, other) }
      invariant every k in 0..index { @is_followed(text, is_reached, at, @openers[first][k]) }

      size = @measure.sizes[byte]
      if size > text.size - at { continue }
      prove size == @escaped([byte]).size
      if outputs[byte].is_empty() { @write_whole(edit outputs[byte], [byte], size) }
      prove outputs[byte] == @escaped([byte])
      if not text[at..].starts_with(outputs[byte]) { continue }

      proof start_grows(self, text, at, byte)
      is_reached.grow_to(at + size + 1, false)
      is_reached[at + size] = true
    }

    prove every byte: u8 { @is_followed(text, is_reached, at, byte) } by {
      prove opens(@openers, codes_written(@writers), byte)
    }
  }

  proof search_misses_nothing(self, text, is_reached)
  is_reached.size - 1
}

// The rest of this file is only for the proofs.

// The stack could have written the text up to `size`, and no more of it.
pub spec fn Passes.is_longest_start(self, text: [u8], size: Int) -> Bool {
  0 <= size <= text.size and @could_write(text[..size]) and @has_no_longer_start(text, size)
}

pub spec fn Passes.could_write(self, text: [u8]) -> Bool {
  opaque

  any input: AnyText { @escaped(input.bytes) == text }
}

proof fn nothing_can_be_written(passes: Passes, text: [u8]) {
  claim passes.could_write(text[..0])

  nothing_is_escaped(passes)
}

proof fn written_parts_join(passes: Passes, before: [u8], after: [u8]) {
  require passes.could_write(before), passes.could_write(after)
  claim passes.could_write(before + after)

  prove every a: AnyText, b: AnyText {
    if passes.escaped(a.bytes) == before and passes.escaped(b.bytes) == after {
      passes.could_write(before + after)
    }
  } by {
    escaped_joins(passes, a.bytes, b.bytes)
  }
}

proof fn start_grows(passes: Passes, text: [u8], at: Int, byte: u8) {
  spec output = passes.escaped([byte])

  require 0 <= at <= text.size, passes.could_write(text[..at]), output.is_prefix_of(text[at..])

  claim passes.could_write(text[..at + output.size])

  written_parts_join(passes, text[..at], output)
}

pub proof fn search_goes_on(passes: Passes, text: [u8], input: [u8], count: Int, size: Int) {
  spec from = passes.escaped(input[..count]).size

  require passes.is_settled(input, count), passes.escaped(input).is_prefix_of(text)
  require from <= text.size, passes.is_longest_start(text[from..], size)

  claim passes.is_longest_start(text, from + size)

  longest_start_goes_on(passes, text, input, count, size)
  escaped_splits(passes, input, count)
  written_parts_join(passes, passes.escaped(input[..count]), text[from..][..size])
}

// Each is its byte's output, or is empty until that's needed.
spec fn Passes.are_outputs(self, outputs: [List<u8>]) -> Bool {
  outputs.size == 256
    and every byte: u8 { outputs[byte].size == 0 or outputs[byte] == @escaped([byte]) }
}

// The text is well formed up to each place that's been reached, which the first and the last have.
spec fn Passes.are_starts(self, text: [u8], is_reached: [Bool]) -> Bool {
  0 < is_reached.size <= text.size + 1
    and is_reached[0]
    and is_reached[is_reached.size - 1]
    and every end in 0..is_reached.size {
      if is_reached[end] { @could_write(text[..end]) }
    }
}

// If `from` has been reached, and the byte's output is there, then so has the end of that output.
spec fn Passes.is_followed(self, text: [u8], is_reached: [Bool], from: Int, byte: u8) -> Bool {
  if not (0 <= from < min(is_reached.size, text.size) and is_reached[from]) { return true }
  end = from + @escaped([byte]).size
  not @escaped([byte]).is_prefix_of(text[from..]) or end < is_reached.size and is_reached[end]
}

spec fn Passes.is_searched(self, text: [u8], is_reached: [Bool]) -> Bool {
  is_reached.size > 0
    and is_reached[0]
    and every from in 0..text.size, byte: u8 { @is_followed(text, is_reached, from, byte) }
}

proof fn search_reaches(passes: Passes, text: [u8], is_reached: [Bool], input: [u8]) {
  spec end = passes.escaped(input).size

  require passes.is_searched(text, is_reached), passes.escaped(input).is_prefix_of(text)
  decreases input.size

  claim end < is_reached.size and is_reached[end]

  stack.through_last(codes_written(passes.writers), input)
  if input.last() is some(last) {
    before = input[..input.size - 1]
    from = passes.escaped(before).size
    search_reaches(passes, text, is_reached, before)
    prove passes.is_followed(text, is_reached, from, last)
  }
}

proof fn search_misses_nothing(passes: Passes, text: [u8], is_reached: [Bool]) {
  require passes.is_searched(text, is_reached)
  claim passes.has_no_longer_start(text, is_reached.size - 1)

  prove every input: AnyText {
    if passes.escaped(input.bytes).is_prefix_of(text) {
      passes.escaped(input.bytes).size < is_reached.size
    }
  } by {
    search_reaches(passes, text, is_reached, input.bytes)
  }
}
