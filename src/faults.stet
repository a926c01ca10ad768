// Finds a text's fault, which is where its longest well-formed start ends.
//
// Reading is tuned for good text, and may stop short of the fault. So a refusal takes these steps,
// and most texts need only the first.
//
// 1. `Passes.read` reads as far as it can, and its `Outcome` says how it got there.
// 2. If it was only given part of the text, as when the closings were taken off, it reads on.
// 3. If it read a layer at a time, it reads on by passes.
// 4. If a pass outside the innermost needs lookahead, `search` tries what the whole stack writes.
//
// Each step after the first goes back only to what's settled, which is what no longer start could
// read differently. For ordinary rules that's a few bytes, so the text isn't read again.
//
// There are two searches. The one in backtrack.stet is part of reading, since good text can need it
// too. But it knows only one pass's code, and hands the next pass just its longest reading, though
// that pass might have gone further with another. Step 4 misses no reading, but is too slow to use
// on every text.

part of passes

// How a reading ended. Each case is one step further from the answer than the case before it.
pub type Outcome = whole | failed_by_passes | failed_by_layers | unfinished

// Returns the size of the text's longest well-formed start. `known` is what some start stands for.
pub simd fn Passes.find_fault(self, text: [u8], known: [u8], outcome: Outcome) -> Size {
  proved require @reads_as(text, known, outcome)
  decreases Int(outcome)
  claim @is_longest_start(text, result)

  if outcome == :whole { return text.size }
  if outcome == :failed_by_passes and @readers[1..].all(reader => reader.is_prefix_free) {
    return @size_of(known) else never
  }

  count = @settled_count(known)
  proof escaped_splits(self, known, count)
  from = @size_of(known[..count]) else never
  rest = text[from..]
  var input = List<u8>()
  size = match outcome {
    :unfinished => {
      next = @read(edit input, rest)
      @find_fault(rest, input, next)
    }
    // A layer that's read alone may look ahead to a fault, and so misread the text just before it.
    :failed_by_layers => {
      next = @read_by_passes(edit input, rest)
      @find_fault(rest, input, next)
    }
    :failed_by_passes => @search(rest)
    :whole => never
  }

  proof search_goes_on(self, text, known, count, size)
  from + size
}

// Given what a well-formed start of a text stands for, returns how many of those bytes any longer
// start must have too.
fn Passes.settled_count(self, input: [u8]) -> Size {
  claim @is_settled(input, result)

  // Each input byte is at least one byte to every pass, so the passes' lookaheads just add up.
  var count = input.size
  spec codes = codes_read(@readers)
  for at, reader in reverse @readers {
    // What the passes inside `at` make of the first `count` bytes is settled.
    invariant 0 <= count <= input.size, lookahead.is_settled(codes, at, input, count)

    distance = reader.lookahead else count
    if distance >= count { return 0 }
    proof stack.through_never_shrinks(codes[..at + 1], input[count - distance..count])
    proof lookahead.settling_goes_in(codes, at, distance, input, count, count - distance)
    count -= distance
  }

  count
}

// Follows each byte whose output is in the text, from each place that such bytes lead to.
fn Passes.search(self, text: [u8]) -> Size {
  claim @is_longest_start(text, result)

  // A byte's output can be far larger than the text, so it's only written once it might match.
  var outputs = List.filled(256, List<u8>())
  var is_reached: List<Bool> = [true]
  proof nothing_can_be_written(self, text)
  for at, first in text {
    // Each place that's been reached is well formed, and those before `at` have been followed up.
    invariant @are_outputs(outputs), @are_starts(text, is_reached)
    invariant every from in 0..at, byte: u8 { @is_followed(text, is_reached, from, byte) }

    if at >= is_reached.size { break }
    if not is_reached[at] { continue }
    candidates = @openers.starting_with(first)
    for index, byte in candidates {
      invariant @are_outputs(outputs), @are_starts(text, is_reached)
      invariant at < is_reached.size, is_reached[at]
      invariant every from in 0..at, other: u8 { @is_followed(text, is_reached, from, other) }
      invariant every k in 0..index { @is_followed(text, is_reached, at, candidates[k]) }

      size = @measure.sizes[byte]
      if size > text.size - at { continue }
      prove size == @escaped([byte]).size
      if outputs[byte].is_empty() { @write_whole(edit outputs[byte], [byte], size) }
      prove outputs[byte] == @escaped([byte])
      if not text[at..].starts_with(outputs[byte]) { continue }

      proof start_grows(self, text, at, byte)
      is_reached.grow_to(at + size + 1, false)
      is_reached[at + size] = true
    }

    prove every byte: u8 { @is_followed(text, is_reached, at, byte) } by {
      prove @openers.has(codes_written(@writers), byte)
    }
  }

  proof search_misses_nothing(self, text, is_reached)
  is_reached.size - 1
}

// The rest of this file is only for the proofs.

// The input is escaped to a start of the text. A reading only fails if no input gives all of the
// text. One by passes is then the longest, if no pass outside the innermost needs lookahead.
pub spec fn Passes.reads_as(self, text: [u8], input: [u8], outcome: Outcome) -> Bool {
  if outcome == :unfinished { return @escaped(input).is_prefix_of(text) }
  codes = codes_written(@writers)
  is_longest = outcome == :failed_by_passes and are_prefix_free(codes[1..])
  is_reading(codes, text, input, outcome == :whole)
    and (not is_longest or @has_no_longer_start(text, @escaped(input).size))
}

// The stack could have written the text up to `size`, and no more of it.
pub spec fn Passes.is_longest_start(self, text: [u8], size: Int) -> Bool {
  0 <= size <= text.size and @could_write(text[..size]) and @has_no_longer_start(text, size)
}

pub spec fn Passes.could_write(self, text: [u8]) -> Bool {
  opaque

  any input: AnyText { @escaped(input.bytes) == text }
}

proof fn nothing_can_be_written(passes: Passes, text: [u8]) {
  claim passes.could_write(text[..0])

  nothing_is_escaped(passes)
}

proof fn written_parts_join(passes: Passes, before: [u8], after: [u8]) {
  require passes.could_write(before), passes.could_write(after)
  claim passes.could_write(before + after)

  prove every a: AnyText, b: AnyText {
    if passes.escaped(a.bytes) == before and passes.escaped(b.bytes) == after {
      passes.could_write(before + after)
    }
  } by {
    escaped_joins(passes, a.bytes, b.bytes)
  }
}

proof fn start_grows(passes: Passes, text: [u8], at: Int, byte: u8) {
  spec output = passes.escaped([byte])

  require 0 <= at <= text.size, passes.could_write(text[..at]), output.is_prefix_of(text[at..])

  claim passes.could_write(text[..at + output.size])

  written_parts_join(passes, text[..at], output)
}

proof fn search_goes_on(passes: Passes, text: [u8], input: [u8], count: Int, size: Int) {
  spec from = passes.escaped(input[..count]).size

  require passes.is_settled(input, count), passes.escaped(input).is_prefix_of(text)
  require from <= text.size, passes.is_longest_start(text[from..], size)

  claim passes.is_longest_start(text, from + size)

  longest_start_goes_on(passes, text, input, count, size)
  escaped_splits(passes, input, count)
  written_parts_join(passes, passes.escaped(input[..count]), text[from..][..size])
}

// Each is its byte's output, or is empty until that's needed.
spec fn Passes.are_outputs(self, outputs: [List<u8>]) -> Bool {
  outputs.size == 256
    and every byte: u8 { outputs[byte].size == 0 or outputs[byte] == @escaped([byte]) }
}

// The text is well formed up to each place that's been reached, which the first and the last have.
spec fn Passes.are_starts(self, text: [u8], is_reached: [Bool]) -> Bool {
  0 < is_reached.size <= text.size + 1
    and is_reached[0]
    and is_reached[is_reached.size - 1]
    and every end in 0..is_reached.size {
      if is_reached[end] { @could_write(text[..end]) }
    }
}

// If `from` has been reached, and the byte's output is there, then so has the end of that output.
spec fn Passes.is_followed(self, text: [u8], is_reached: [Bool], from: Int, byte: u8) -> Bool {
  if not (0 <= from < min(is_reached.size, text.size) and is_reached[from]) { return true }
  end = from + @escaped([byte]).size
  not @escaped([byte]).is_prefix_of(text[from..]) or end < is_reached.size and is_reached[end]
}

spec fn Passes.is_searched(self, text: [u8], is_reached: [Bool]) -> Bool {
  is_reached.size > 0
    and is_reached[0]
    and every from in 0..text.size, byte: u8 { @is_followed(text, is_reached, from, byte) }
}

proof fn search_reaches(passes: Passes, text: [u8], is_reached: [Bool], input: [u8]) {
  spec end = passes.escaped(input).size

  require passes.is_searched(text, is_reached), passes.escaped(input).is_prefix_of(text)
  decreases input.size

  claim end < is_reached.size and is_reached[end]

  stack.through_last(codes_written(passes.writers), input)
  if input.last() is some(last) {
    before = input[..input.size - 1]
    from = passes.escaped(before).size
    search_reaches(passes, text, is_reached, before)
    prove passes.is_followed(text, is_reached, from, last)
  }
}

proof fn search_misses_nothing(passes: Passes, text: [u8], is_reached: [Bool]) {
  require passes.is_searched(text, is_reached)
  claim passes.has_no_longer_start(text, is_reached.size - 1)

  prove every input: AnyText {
    if passes.escaped(input.bytes).is_prefix_of(text) {
      passes.escaped(input.bytes).size < is_reached.size
    }
  } by {
    search_reaches(passes, text, is_reached, input.bytes)
  }
}
