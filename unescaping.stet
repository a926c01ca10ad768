// Turns a Scheme's text back into its bytes. src/faults.stet says how a fault is found.

part of escaping

// The scheme couldn't have written this text. It could have written the part before offset `at`,
// followed by any closings. But if the text lacks an opening, `at` is 0.
pub data Malformed { at: Size }

Malformed is Shown {
  fn text(self) -> Text { "the escaped text is malformed at byte {@at}" }
}

// Returns the bytes that were escaped to give this text. It fails on anything that `escape` never
// returns, such as a bare reserved byte, or a sequence that's unknown or cut short.
pub simd fn Scheme.unescape(self, text: [u8]) -> List<u8> fails Malformed {
  claim succeeds == @could_write(text)
  claim if succeeds { @escaped(result) == text }
  claim if fails Malformed { at } { @is_fault(text, at) }

  var short = List<u8>()
  if @passes.read_short(edit short, text) { return short }
  var out = List<u8>()
  @unescape_long(edit out, text)
  out
}

// Appends `unescape(text)` to `out`, which is left as it was if the call fails.
pub simd fn Scheme.unescape_into(self, edit out: List<u8>, text: [u8]) fails Malformed {
  claim succeeds == @could_write(text)
  claim if succeeds {
    (old out).is_prefix_of(out) and @escaped(out[(old out).size..]) == text
  }

  claim if fails Malformed { at } { @is_fault(text, at) and out == old out }

  if not @passes.read_short(edit out, text) { @unescape_long(edit out, text) }
}

// Does the rest for a text that doesn't fit a row's shortcut. It's kept apart so that the two calls
// above stay small.
simd fn Scheme.unescape_long(self, edit out: List<u8>, text: [u8]) fails Malformed {
  claim succeeds == @could_write(text)
  claim if succeeds {
    (old out).is_prefix_of(out) and @escaped(out[(old out).size..]) == text
  }

  claim if fails Malformed { at } { @is_fault(text, at) and out == old out }

  start = out.size
  outcome = @passes.read_long(edit out, text)
  if outcome == :whole { return }

  at = @passes.find_fault(text, out[start..], outcome)
  proof longest_start_is_found(self, text, at)
  out.truncate(start)
  fail Malformed { at }
}
