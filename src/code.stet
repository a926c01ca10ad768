// A code says how each byte is written. It's what a scheme's rules come down to.

// The longest spelling that shuffles handle.
pub const max_width = 4

// `spellings[byte]` is the byte's replacement if it's reserved, and otherwise the byte itself.
pub data Code { spellings: List<List<u8>> } where spellings.size == 256

// Returns the code that reserves nothing.
pub fn Code.new() -> Code { Code { spellings: List.filled_by(256, byte => [u8(byte)]) } }

pub fn Code.spelling(self, byte: u8) -> [u8] { @spellings[byte] }

pub fn Code.is_reserved(self, byte: u8) -> Bool { @spelling(byte) != [byte] }

pub fn Code.longest_size(self) -> Size {
  @spellings.map(spelling => spelling.size).max() else panic("there are 256 spellings")
}

// Returns the most common size of a replacement, of those up to `max_width`.
pub fn Code.usual_width(self) -> Int {
  var counts = [0; max_width + 1], width = 1
  for byte, spelling in @spellings {
    if @is_reserved(u8(byte)) and spelling.size <= max_width { counts[spelling.size] += 1 }
  }

  for size in 2..=max_width {
    if counts[size] > counts[width] { width = size }
  }

  width
}

// A plain byte is written as itself and begins no other spelling, so a reader can just copy it.
pub fn Code.plain_bytes(self) -> [Bool; 256] {
  var is_plain = [false; 256]
  for byte, spelling in @spellings { is_plain[byte] = spelling == [u8(byte)] }
  for spelling in @spellings {
    if spelling.size > 1 { is_plain[spelling[0]] = false }
  }

  is_plain
}

// Returns the code that does this one's work and then `outer`'s, or none if it would have a
// spelling of over `max_size` bytes.
pub fn Code.then(self, outer: Code, max_size: Size) -> Code? {
  claim if result is some(both) {
    every text: List<u8> { both.written(text) == outer.written(@written(text)) }
  }

  var both = Code()
  for byte, spelling in @spellings {
    if spelling.sum(part => outer.spelling(part).size) > max_size { return none }
    both.spellings[byte] = spelling.flat_map(part => outer.spellings[part])
    proof written_is_flat_map(outer, spelling)
  }

  prove every text: List<u8> { both.written(text) == outer.written(@written(text)) } by {
    shared_pass_is_both(self, outer, both, text)
  }

  both
}

// The rest of this file is only for the proofs.

// What a code makes of an input.
pub spec fn Code.written(self, input: [u8]) -> [u8] {
  first = input.first() else return []
  @spellings[first] + @written(input[1..])
}

// No two inputs come out as the same text.
pub spec fn Code.is_reversible(self) -> Bool {
  every a: List<u8>, b: List<u8> {
    if @written(a) == @written(b) { a == b }
  }
}

proof fn written_is_flat_map(code: Code, text: [u8]) {
  claim code.written(text) == text.flat_map(byte => code.spellings[byte])
}

pub proof fn written_joins(code: Code, a: [u8], b: [u8]) {
  claim code.written(a + b) == code.written(a) + code.written(b)
}

pub proof fn written_grows(code: Code, text: [u8], byte: u8) {
  claim code.written(text + [byte]) == code.written(text) + code.spellings[byte]

  written_joins(code, text, [byte])
}

proof fn shared_pass_is_both(inner: Code, outer: Code, both: Code, text: [u8]) {
  require every byte: u8 { both.spellings[byte] == outer.written(inner.spellings[byte]) }
  claim both.written(text) == outer.written(inner.written(text))

  if text.size > 0 {
    shared_pass_is_both(inner, outer, both, text[1..])
    written_joins(outer, inner.spellings[text[0]], inner.written(text[1..]))
  }
}
