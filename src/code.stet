// A code says how each byte is written. It's what a scheme's rules come down to.

// The longest spelling that shuffles handle.
pub const max_width = 4

// `spellings[byte]` is the byte's replacement if it's reserved, and otherwise the byte itself.
pub data Code { spellings: List<List<u8>> } where spellings.size == 256

// Returns the code that reserves nothing.
pub fn Code.new() -> Code { Code { spellings: List.filled_by(256, byte => [u8(byte)]) } }

pub fn Code.spelling(self, byte: u8) -> [u8] { @spellings[byte] }

pub fn Code.is_reserved(self, byte: u8) -> Bool { @spelling(byte) != [byte] }

pub fn Code.longest_size(self) -> Size {
  claim every spelling in @spellings { spelling.size <= result }

  @spellings.map(spelling => spelling.size).max() else never
}

// Returns the most common size of a replacement, of those up to `max_width`.
pub fn Code.usual_width(self) -> Int {
  claim 1 <= result <= max_width

  var counts = [0; max_width + 1], width = 1
  for byte, spelling in @spellings {
    if @is_reserved(u8(byte)) and spelling.size <= max_width { counts[spelling.size] += 1 }
  }

  for size in 2..=max_width {
    if counts[size] > counts[width] { width = size }
  }

  width
}

// A plain byte is written as itself and begins no other spelling, so a reader can just copy it.
pub fn Code.plain_bytes(self) -> [Bool; 256] {
  claim every byte: u8 { result[byte] == @is_plain(byte) }

  var is_plain = [false; 256]
  for byte, spelling in @spellings { is_plain[byte] = spelling == [u8(byte)] }
  for spelling in @spellings {
    if spelling.size > 1 { is_plain[spelling[0]] = false }
  }

  is_plain
}

// Returns the code that does this one's work and then `outer`'s, or none if it would have a
// spelling of over `max_spelling_size` bytes.
pub fn Code.then(self, outer: Code, max_spelling_size: u8) -> Code? {
  claim if result is some(both) {
    every text: List<u8> { both.written(text) == outer.written(@written(text)) }
  }

  claim if result is some(both) { both.does_both(self, outer) }
  claim if result is none and outer.is_reversible() {
    any byte: u8 { outer.written(@spellings[byte]).size > max_spelling_size }
  }

  var both = Code()
  for byte, spelling in @spellings {
    proof written_size_is_sum(outer, spelling)
    proof if outer.is_reversible() { written_never_shrinks(outer, spelling) }
    if spelling.size > max_spelling_size { return none }
    if spelling.sum(part => outer.spelling(part).size) > max_spelling_size { return none }
    both.spellings[byte] = spelling.flat_map(part => outer.spellings[part])
    proof written_is_flat_map(outer, spelling)
  }

  prove every text: List<u8> { both.written(text) == outer.written(@written(text)) } by {
    shared_pass_is_both(self, outer, both, text)
  }

  both
}

// The rest of this file is only for the proofs.

// What a code makes of an input.
pub spec fn Code.written(self, input: [u8]) -> [u8] {
  first = input.first() else return []
  @spellings[first] + @written(input[1..])
}

// A text of any size. The layers of a deep stack can make one that no List could hold.
pub spec data AnyText { bytes: List<u8> }

// No two inputs come out as the same text.
pub spec fn Code.is_reversible(self) -> Bool {
  opaque

  every a: AnyText, b: AnyText {
    if @written(a.bytes) == @written(b.bytes) { a.bytes == b.bytes }
  }
}

pub spec fn Code.is_plain(self, byte: u8) -> Bool {
  @spellings[byte] == [byte]
    and every spelling in @spellings { spelling.size <= 1 or spelling[0] != byte }
}

// The byte's spelling is in the text at `at`.
pub spec fn Code.is_at(self, text: [u8], at: Int, byte: u8) -> Bool {
  appears_at(text, @spellings[byte], at)
}

// The first byte's spelling begins the second's, and they're different bytes.
pub spec fn Code.begins(self, first: u8, second: u8) -> Bool {
  first != second and @spellings[first].is_prefix_of(@spellings[second])
}

pub spec fn Code.is_prefix_free(self) -> Bool {
  every first: u8, second: u8 { not @begins(first, second) }
}

// No input is written as a start of the text that's longer than `size`.
pub spec fn Code.has_no_longer_start(self, text: [u8], size: Int) -> Bool {
  every input: AnyText {
    if @written(input.bytes).is_prefix_of(text) { @written(input.bytes).size <= size }
  }
}

// The input is written as the longest well-formed start of the text.
pub spec fn Code.reads_as(self, text: [u8], input: [u8]) -> Bool {
  @written(input).is_prefix_of(text) and @has_no_longer_start(text, @written(input).size)
}

pub spec fn Code.does_both(self, inner: Code, outer: Code) -> Bool {
  every byte: u8 { @spellings[byte] == outer.written(inner.spellings[byte]) }
}

pub proof fn input_is_unique(code: Code, a: [u8], b: [u8]) {
  require code.is_reversible()
  claim if code.written(a) == code.written(b) { a == b }
}

pub proof fn written_one(code: Code, byte: u8) {
  claim code.written([byte]) == code.spellings[byte]
}

pub proof fn written_splits(code: Code, text: [u8], middle: Int, end: Int) {
  require 0 <= middle <= end <= text.size
  claim code.written(text[..end]) == code.written(text[..middle]) + code.written(text[middle..end])
}

// The text is written as it is from `start` to `end`, and then comes the spelling of any next byte.
pub proof fn written_run(code: Code, text: [u8], start: Int, end: Int) {
  require 0 <= start <= end <= text.size
  require every k in start..end { code.spellings[text[k]] == [text[k]] }
  decreases end
  claim code.written(text[..end]) == code.written(text[..start]) + text[start..end]
  claim if end < text.size {
    code.written(text[..end + 1]) == code.written(text[..end]) + code.spellings[text[end]]
      and code.written(text[..end + 1]).size <= code.written(text).size
  }

  claim code.written(text[..end]).size <= code.written(text).size

  if end > start { written_run(code, text, start, end - 1) }
}

pub proof fn no_spelling_is_empty(code: Code) {
  require code.is_reversible()
  claim every spelling in code.spellings { spelling.size > 0 }

  prove every byte in 0..256 { code.spellings[byte].size > 0 } by {
    input_is_unique(code, [u8(byte)], [])
  }
}

pub proof fn beginnings_are_shorter(code: Code) {
  require code.is_reversible()
  claim every first: u8, second: u8 {
    if code.begins(first, second) {
      0 < code.spellings[first].size < code.spellings[second].size
        and not code.is_plain(first)
        and not code.is_plain(second)
    }
  } by {
    input_is_unique(code, [first], [second])
  }
}

// If no spelling begins another, then each byte of an input is settled as soon as it's been read.
pub proof fn prefix_free_keeps_order(code: Code, a: [u8], b: [u8]) {
  require code.is_reversible(), code.is_prefix_free(), code.written(a).is_prefix_of(code.written(b))
  decreases a.size
  claim a.is_prefix_of(b)

  if a.size > 0 { prefix_free_keeps_order(code, a[1..], b[1..]) }
}

pub proof fn written_never_shrinks(code: Code, text: [u8]) {
  require code.is_reversible()
  claim code.written(text).size >= text.size

  if text.size > 0 { written_never_shrinks(code, text[1..]) }
}

pub proof fn shared_pass_is_reversible(inner: Code, outer: Code, both: Code) {
  require inner.is_reversible(), outer.is_reversible(), both.does_both(inner, outer)
  claim both.is_reversible()

  prove every a: AnyText, b: AnyText {
    if both.written(a.bytes) == both.written(b.bytes) { a.bytes == b.bytes }
  } by {
    shared_pass_is_both(inner, outer, both, a.bytes)
  }
}

pub proof fn shared_pass_is_prefix_free(inner: Code, outer: Code, both: Code) {
  require inner.is_prefix_free(),
    outer.is_prefix_free(),
    outer.is_reversible(),
    both.does_both(inner, outer)
  claim both.is_prefix_free()

  prove every first: u8, second: u8 { not both.begins(first, second) } by {
    prefix_free_keeps_order(outer, inner.spellings[first], inner.spellings[second])
  }
}

proof fn written_is_flat_map(code: Code, text: [u8]) {
  claim code.written(text) == text.flat_map(byte => code.spellings[byte])
}

proof fn written_size_is_sum(code: Code, text: [u8]) {
  claim code.written(text).size == text.sum(byte => code.spelling(byte).size)
}

pub proof fn written_joins(code: Code, a: [u8], b: [u8]) {
  claim code.written(a + b) == code.written(a) + code.written(b)
}

pub proof fn written_grows(code: Code, text: [u8], byte: u8) {
  claim code.written(text + [byte]) == code.written(text) + code.spellings[byte]
}

pub proof fn shared_pass_is_both(inner: Code, outer: Code, both: Code, text: [u8]) {
  require both.does_both(inner, outer)
  claim both.written(text) == outer.written(inner.written(text))

  if text.size > 0 {
    shared_pass_is_both(inner, outer, both, text[1..])
    written_joins(outer, inner.spellings[text[0]], inner.written(text[1..]))
  }
}
