// The terms and lemmas for the proofs in reader.stet.

part of reader

// The word stands for the byte's spelling, unless it matches nothing.
spec fn Word.is_for(self, code: Code, byte: u8) -> Bool {
  spelling = code.spellings[byte]
  self == never_matches
    or @byte == byte
      and @size == spelling.size
      and 1 <= @size <= 8
      and @mask == u64.max_value() >> (64 - 8 * @size)
      and every k in 0..spelling.size { u8.wrap(@bits >> (8 * k)) == spelling[k] }
}

// Where the word matches, no longer spelling can.
spec fn Word.is_final(self, code: Code) -> Bool {
  @is_for(code, @byte)
    and (self == never_matches or every other: u8 { not code.begins(@byte, other) })
}

// The byte with the longest spelling at `at`, and that spelling's size.
spec fn is_next(code: Code, text: [u8], at: Int, found: (u8, Size)?) -> Bool {
  (byte, size) = found else return is_longest_at(code, text, at, none)
  is_longest_at(code, text, at, byte) and size == code.spellings[byte].size and size > 0
}

// Each of the row's bytes that has no bit in the mask is spelled as itself.
pub spec fn marks_special(code: Code, text: [u8], mask: u64) -> Bool {
  every k in 0..min(text.size, row_size) {
    has_bit(mask, k) or code.spellings[text[k]] == [text[k]]
  }
}

// The first `to` bytes of the output stand for the first `from` of the text.
spec fn is_read(code: Code, text: [u8], out: [u8], from: Int, to: Int) -> Bool {
  0 <= to <= from <= text.size and to <= out.size and code.written(out[..to]) == text[..from]
}

spec fn Progress.is_true(self, code: Code, text: [u8], out: [u8]) -> Bool {
  is_read(code, text, out, @from, @to)
}

spec fn Cursor.is_true(self, code: Code, text: [u8], out: [u8]) -> Bool {
  is_read(code, text, out, @start + @skipped, @to)
}

// No spelling matches where the stop is.
pub spec fn Stop.is_true(self, code: Code, text: [u8]) -> Bool {
  @size <= text.size
    and code.written(@input) == text[..@size]
    and is_longest_at(code, text[@size..], 0, none)
}

proof fn reading_goes_on(
  code: Code,
  text: [u8],
  before: [u8],
  out: [u8],
  from: Int,
  to: Int,
  next_from: Int,
  next_to: Int,
) {
  require code.is_reversible(), is_read(code, text, before, from, to)
  require from <= next_from <= text.size, to <= next_to <= out.size, out[..to] == before[..to]
  require code.written(out[to..next_to]) == text[from..next_from]
  claim is_read(code, text, out, next_from, next_to)

  written_never_shrinks(code, out[..next_to])
}

proof fn run_is_read(
  code: Code,
  text: [u8],
  before: [u8],
  out: [u8],
  from: Int,
  to: Int,
  size: Int,
) {
  require code.is_reversible(), is_read(code, text, before, from, to)
  require 0 <= size, from + size <= text.size, to + size <= out.size, out[..to] == before[..to]
  require out[to..to + size] == text[from..from + size]
  require every k in from..from + size { code.spellings[text[k]] == [text[k]] }
  claim is_read(code, text, out, from + size, to + size)

  written_run(code, text[from..], 0, size)
  reading_goes_on(code, text, before, out, from, to, from + size, to + size)
}

proof fn nothing_is_at(code: Code, text: [u8], start: Int, at: Int) {
  require 0 <= start <= text.size, 0 <= at, is_longest_at(code, text[start..], at, none)
  claim is_longest_at(code, text, start + at, none)
}

proof fn word_matches(code: Code, word: Word, text: [u8], at: Size, bits: u64) {
  require word.is_for(code, word.byte), text.le64(at) == bits
  claim if bits & word.mask == word.bits {
    word != never_matches and code.is_at(text, at, word.byte)
  }

  if bits & word.mask == word.bits {
    prove every k in 0..8 {
      if k < word.size { u8.wrap(word.bits >> (8 * k)) == u8.wrap(bits >> (8 * k)) }
    }
  }
}

// A spelling that begins another is the longest to begin the shortest of those.
proof fn beginning_is_a_prefix(matcher: Matcher, is_prefix: [Bool; 256], first: u8, second: u8) {
  spec code = matcher.code

  require every byte: u8 {
    if matcher.prefixes[byte] is some(prefix) { is_prefix[prefix] }
  }

  decreases code.spellings[second].size

  claim if code.begins(first, second) { is_prefix[first] }

  beginnings_are_shorter(code)
  if code.begins(first, second) and matcher.prefixes[second] is some(prefix) and prefix != first {
    beginning_is_a_prefix(matcher, is_prefix, first, prefix)
  }
}

// If no spelling begins another, there's no way to read past a place at which none matches.
proof fn greedy_reading_is_longest(code: Code, text: [u8], input: [u8]) {
  spec size = code.written(input).size

  require code.is_reversible(), code.is_prefix_free(), code.written(input).is_prefix_of(text)
  require is_longest_at(code, text, size, none)

  claim code.has_no_longer_start(text, size)

  prove every other: AnyText {
    if code.written(other.bytes).is_prefix_of(text) { code.written(other.bytes).size <= size }
  } by {
    if code.written(other.bytes).size > size {
      prefix_free_keeps_order(code, input, other.bytes)
      written_run(code, other.bytes, input.size, input.size)
      written_splits(code, other.bytes, input.size + 1, other.bytes.size)
    }
  }
}

pub proof fn stop_is_furthest(code: Code, text: [u8], input: [u8], other: [u8]) {
  spec size = code.written(input).size

  require code.is_reversible(), code.is_prefix_free(), code.written(input).is_prefix_of(text)
  require is_longest_at(code, text[size..], 0, none), code.written(other).is_prefix_of(text)

  claim code.written(other).size <= size

  greedy_reading_is_longest(code, text, input)
}
