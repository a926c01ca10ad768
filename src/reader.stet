// Reads text that's in one reversible code.
//
// Such a text splits into spellings in only one way. So if taking the longest spelling each time
// gets to the end, that's the answer. It always does unless one spelling begins with another, and
// only then is there a slower search to fall back on.

import ./code { Code }
import ./matcher { Matcher }

pub type Reader { code: Code, is_plain: [Bool; 256], matcher: Matcher }

// How many bytes have been read, and how many they stood for.
data Progress { from: Size, to: Size }

pub fn Reader.new(code: Code) -> Reader {
  Reader { code, is_plain: code.plain_bytes(), matcher: Matcher(code) }
}

// Appends what the longest well-formed start of the text stands for, and returns whether that was
// all of the text.
pub fn Reader.append(self, edit out: List<u8>, text: [u8]) -> Bool {
  start = out.size
  out.grow_by(text.size, 0)
  done = @read_greedily(text, edit out[start..])
  if done.from == text.size or @matcher.is_prefix_free() {
    out.truncate(start + done.to)
    return done.from == text.size
  }

  out.truncate(start)
  @append_by_search(edit out, text)
}

// Takes the longest spelling each time, until the text ends or none matches.
fn Reader.read_greedily(self, text: [u8], edit out: [u8]) -> Progress {
  var from: Size = 0, to: Size = 0
  while from < text.size {
    byte = @longest(text, from) else break
    out[to] = byte
    from += @code.spelling(byte).size
    to += 1
  }

  Progress { from, to }
}

inline fn Reader.longest(self, text: [u8], at: Size) -> u8? {
  if @is_plain[text[at]] { text[at] } else { @matcher.longest(@code, text, at) }
}

// Does what `append` does, by following every spelling that matches, in one pass over the text.
fn Reader.append_by_search(self, edit out: List<u8>, text: [u8]) -> Bool {
  // If text[..end] is well formed, last_bytes[end] is the last byte that it stands for.
  var last_bytes = List<u8?>.filled(text.size + 1, none), well_formed: Size = 0
  for at in 0..text.size {
    if at > 0 and last_bytes[at] is none { continue }
    var found = @longest(text, at)
    while found is some(byte) {
      end = at + @code.spelling(byte).size
      last_bytes[end] = byte
      well_formed = max(well_formed, end)
      found = @matcher.prefix_of(byte)
    }
  }

  start = out.size
  var end = well_formed
  while last_bytes[end] is some(byte) {
    out.push(byte)
    end -= @code.spelling(byte).size
  }

  out[start..].reverse()
  well_formed == text.size
}
