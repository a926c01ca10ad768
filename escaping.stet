// # Bulk text escaping
// Replaces reserved bytes with escape sequences, by rules that you define, and turns them back.

pub module

// Text and rules may come from outside, and mustn't be able to stop the caller's program.
//
// A caller that says either of these proves them again, and can't if any `proved require` that it
// reaches calls ordinary code, even through a spec function. slow/strict.sh checks for that.
must not panic
must terminate

part enclosed
part src/proofs/enclosed
part src/proofs/escaping

import ./src/ambiguity
import ./src/code { AnyText, Code, written_joins }
import ./src/edge { Edge }
import ./src/matcher { is_longest_at }
import ./src/measure { Fit, max_size }
import ./src/passes { Passes }
import ./src/reader { Reader }
import ./src/rows { row_size }

// Reserves a byte, and says what's written in its place.
pub data Rule { byte: u8, replacement: List<u8> }

pub fn Rule.new(byte: u8, replacement: [u8]) -> Rule { Rule { byte, replacement } }

// Two different inputs that would be escaped to the same text.
pub type Collision = ambiguity.Collision

// Why a set of rules was refused.
pub type SchemeError = conflicting_rules(u8) | ambiguous(Collision)

SchemeError is Shown {
  fn text(self) -> Text {
    match self {
      :conflicting_rules(byte) => "two rules give {quoted([byte])} different replacements"
      :ambiguous(pair) =>
        "{quoted(pair.first)} and {quoted(pair.second)} would be escaped to the same text"
    }
  }
}

// The output would be over 2^48 bytes, which is more than a List can hold.
pub data TooLarge {}

TooLarge is Shown {
  fn text(self) -> Text { "the escaped text would be over 2^48 bytes" }
}

// The scheme couldn't have written this text. It could have written the part before offset `at`,
// followed by any closings. But if the text lacks an opening, `at` is 0.
pub data Malformed { at: Size }

Malformed is Shown {
  fn text(self) -> Text { "the escaped text is malformed at byte {@at}" }
}

// A way of escaping that's known to be reversible. Build one once, and use it for many texts.
pub type Scheme { passes: Passes }

// What the scheme makes of a text. `new` and `then` claim what that is, and each other method's
// claims are in terms of it.
pub spec fn Scheme.escaped(self, text: [u8]) -> [u8] { @passes.escaped(text) }

// A byte that has no rule is written as it is. If a replacement begins with an escape character,
// that character usually needs a rule too.
pub fn Scheme.new(rules: [Rule]) -> Scheme fails SchemeError {
  claim if succeeds {
    every text: List<u8> { result.escaped(text) == escaped_by(rules, text) }
  }

  claim if succeeds {
    result.is_one_pass() and result.needs_lookahead() == has_overlap(rules)
  }

  // If the rules are accepted, no two inputs come out as the same text.
  claim if succeeds {
    every a: List<u8>, b: List<u8> {
      if escaped_by(rules, a) == escaped_by(rules, b) { a == b }
    }
  }

  // They're only refused for a true reason.
  claim (fails :conflicting_rules(_)) == any byte: u8 { has_conflict(rules, byte) }
  claim if fails :conflicting_rules(byte) { has_conflict(rules, byte) }
  claim if fails :ambiguous(pair) {
    pair.first != pair.second and escaped_by(rules, pair.first) == escaped_by(rules, pair.second)
  }

  code = code_of(rules)
  prove every text: List<u8> { code.written(text) == escaped_by(rules, text) }

  if ambiguity.find_collision(code) is some(pair) { fail :ambiguous(pair) }
  Scheme { passes: Passes(code) }
}

fn code_of(rules: [Rule]) -> Code fails SchemeError {
  claim if succeeds {
    every byte: u8 { result.spellings[byte] == replacement_by(rules, byte) }
  }

  claim if succeeds {
    every byte: u8 { not has_conflict(rules, byte) }
  }

  claim if fails { fails :conflicting_rules(byte) and has_conflict(rules, byte) }

  var code = Code(), has_rule = [false; 256]
  for at, rule in rules {
    // The code follows the rules that have been read so far.
    invariant every byte: u8 { code.spellings[byte] == replacement_by(rules[..at], byte) }

    invariant every byte: u8 {
      if has_rule[byte] {
        any i in 0..at { rules[i].byte == byte }
      }
    }

    if has_rule[rule.byte] and code.spelling(rule.byte) != rule.replacement {
      fail :conflicting_rules(rule.byte)
    }

    code.spellings[rule.byte] = rule.replacement
    has_rule[rule.byte] = true
  }

  code
}

// Returns the scheme that escapes with this one, and then escapes the result with `outer`. For a
// CSV field inside a JSON string, that's `csv.then(json)`. Either may be a stack already.
pub fn Scheme.then(take self, outer: Scheme) -> Scheme {
  claim every text: List<u8> { result.escaped(text) == outer.escaped(@escaped(text)) }
  claim result.needs_lookahead() == (@needs_lookahead() or outer.needs_lookahead())
  claim if @is_one_pass() and outer.is_one_pass() {
    result.is_one_pass() or any byte: u8 { result.escaped([byte]).size > 16 }
  }

  Scheme { passes: @passes.then(outer.passes) }
}

// Returns the exact size of `escape(text)`, without building it.
pub simd fn Scheme.escaped_size(self, text: [u8]) -> Size fails TooLarge {
  claim fails == (@escaped(text).size > 1 << 48)
  claim if succeeds { result == @escaped(text).size }

  if @passes.is_short_and_unreserved(text) { return text.size }
  @passes.size_of(text) else fail TooLarge {}
}

// Returns the text with each reserved byte replaced.
pub simd fn Scheme.escape(self, text: [u8]) -> List<u8> fails TooLarge {
  claim fails == (@escaped(text).size > 1 << 48)
  claim if succeeds { result == @escaped(text) }

  if @passes.write_all_short(text) is some(short) { return short.list() }
  if @passes.is_short_and_unreserved(text) { return copy text }
  var out = List<u8>()
  @passes.write(edit out, text, @escaped_size(text))
  out
}

// Appends `escape(text)` to `out`, which is left as it was if the call fails.
pub simd fn Scheme.escape_into(self, edit out: List<u8>, text: [u8]) fails TooLarge {
  claim fails == (@escaped(text).size > 1 << 48)
  claim out == if succeeds { old out + @escaped(text) } else { old out }

  if @passes.write_all_short(text) is some(short) { return short.append_to(edit out) }
  if @passes.is_short_and_unreserved(text) { return out.extend(text) }
  @passes.write(edit out, text, @escaped_size(text))
}

// Escaped text that was kept within a limit. It stands for the first `input_size` bytes of the
// input, followed by any marker if those aren't all of it.
pub data Shortened { bytes: List<u8>, input_size: Size }

// What a cut keeps whole. With `:characters`, a cut that would fall inside a well-formed UTF-8
// character moves back to that character's start.
pub type CutUnit = bytes | characters

// Returns the start of the unit that an offset is inside, or the offset itself if it's inside none.
inline fn CutUnit.start_of(self, text: [u8], at: Size) -> Size {
  require at <= text.size
  claim @is_boundary(text, result), result == at or result < at < @end_of(text, result)

  if self == :bytes { return at }
  for start in max(at - 3, 0)..at {
    if text.decode_char(start) is some((_, size)) and start + size > at { return start }
  }

  at
}

// Escapes as much of the text as fits in `limit` bytes. Each input byte's output is kept whole or
// left out, so the result never ends inside a sequence of any layer, and it can be unescaped.
pub simd fn Scheme.escape_up_to(
  self,
  text: [u8],
  limit: Size,
  between: CutUnit = :bytes,
) -> Shortened {
  claim @is_cut_between(between, text, limit, result.input_size),
    result.bytes == @escaped(text[..result.input_size])

  // No byte's output is empty, so no more of the text than this can fit.
  start = text.first_items(limit)
  if start.size <= row_size
      and @passes.write_short(start, min(limit, row_size)) is some(written)
      and (limit <= row_size or written.input_size == start.size)
      and between.start_of(text, written.input_size) == written.input_size {
    proof escaped_never_shrinks(self, text.first_items(written.input_size + 1))
    proof cut_moves_back(self, between, text, limit, written.input_size, written.input_size)
    return Shortened { bytes: written.output.list(), input_size: written.input_size }
  }

  fit = @fit(text, limit, between)
  var bytes = List<u8>()
  @passes.write(edit bytes, text[..fit.input_size], fit.output_size)
  Shortened { bytes, input_size: fit.input_size }
}

// Returns how many of the text's bytes `escape_up_to` would keep, without escaping them.
pub fn Scheme.fitting_size(self, text: [u8], limit: Size, between: CutUnit = :bytes) -> Size {
  claim @is_cut_between(between, text, limit, result)

  @fit(text, limit, between).input_size
}

// Finds the longest start of the text that's whole units, and whose output is within the limit.
inline fn Scheme.fit(self, text: [u8], limit: Size, between: CutUnit) -> Fit {
  claim @is_cut_between(between, text, limit, result.input_size)
  claim result.output_size == @escaped(text[..result.input_size]).size

  fit = @passes.fit(text, limit)
  start = between.start_of(text, fit.input_size)
  proof cut_moves_back(self, between, text, limit, fit.input_size, start)
  if start == fit.input_size { return fit }

  proof escaped_splits(self, text[..fit.input_size], start)
  left_out = @escaped_size(text[start..fit.input_size]) catch _ { never }
  Fit { input_size: start, output_size: fit.output_size - left_out }
}

// The text has to be cut, and the marker wouldn't fit in the limit even with none of the text.
pub data NoRoomForMarker {}

NoRoomForMarker is Shown {
  fn text(self) -> Text {
    "the text has to be cut, and the limit is too small for the marker"
  }
}

// Escapes the whole text if that fits in `limit` bytes. Otherwise it escapes as much as leaves room
// for the marker, and then the marker, as if that were the rest of the text.
pub simd fn Scheme.escape_up_to_marked(
  self,
  text: [u8],
  limit: Size,
  marker: [u8],
  between: CutUnit = :bytes,
) -> Shortened fails NoRoomForMarker {
  claim fails == @lacks_room(text, limit, marker)
  claim if succeeds {
    @is_marked_cut_between(between, text, limit, marker, result.input_size)
      and result.bytes == @escaped(marked(text, result.input_size, marker))
  }

  fit = @fit_marked(text, limit, marker, between)
  var bytes = List<u8>()
  bytes.reserve(fit.output_size() + row_size)
  @write_marked(edit bytes, text, marker, fit)
  Shortened { bytes, input_size: fit.text.input_size }
}

// Returns how many of the text's bytes `escape_up_to_marked` would keep, without escaping them.
pub fn Scheme.fitting_size_marked(
  self,
  text: [u8],
  limit: Size,
  marker: [u8],
  between: CutUnit = :bytes,
) -> Size fails NoRoomForMarker {
  claim fails == @lacks_room(text, limit, marker)
  claim if succeeds { @is_marked_cut_between(between, text, limit, marker, result) }

  @fit_marked(text, limit, marker, between).text.input_size
}

// How much of each is written. That's all of the text and none of the marker, or else some of the
// text and all of the marker.
data MarkedFit { text: Fit, marker: Fit }

fn MarkedFit.output_size(self) -> Int { @text.output_size + @marker.output_size }

// `fit` never looks further than its limit, so this takes no time for the rest of a huge text, or
// of a huge marker.
fn Scheme.fit_marked(self, text: [u8], limit: Size, marker: [u8], between: CutUnit) -> MarkedFit
    fails NoRoomForMarker {
  claim fails == @lacks_room(text, limit, marker)
  claim if succeeds {
    @is_marked_cut_between(between, text, limit, marker, result.text.input_size)
      and @has_sizes(text, marker, result)
  }

  room = min(limit, max_size)
  unmarked = @passes.fit(text, room)
  proof escaped_splits(self, text, min(unmarked.input_size + 1, text.size))
  if unmarked.input_size == text.size {
    return MarkedFit { text: unmarked, marker: Fit { input_size: 0, output_size: 0 } }
  }

  mark = @passes.fit(marker, room)
  proof escaped_splits(self, marker, min(mark.input_size + 1, marker.size))
  if mark.input_size < marker.size { fail NoRoomForMarker {} }

  kept = @fit(text, room - mark.output_size, between)
  MarkedFit { text: kept, marker: mark }
}

inline fn Scheme.write_marked(self, edit out: List<u8>, text: [u8], marker: [u8], fit: MarkedFit) {
  proved require @has_sizes(text, marker, fit)
  claim out == old out + @escaped(marked(text, fit.text.input_size, marker))

  proof passes.escaped_joins(@passes, text[..fit.text.input_size], marker)
  @write(edit out, text[..fit.text.input_size], fit.text.output_size)
  if fit.marker.input_size > 0 { @write(edit out, marker, fit.marker.output_size) }
}

// Appends the escaped text, which the caller has found to be `size` bytes. A short text is stored
// as a whole row, so reserve that much more.
inline fn Scheme.write(self, edit out: List<u8>, text: [u8], size: Size) {
  proved require size == @escaped(text).size, size <= max_size
  claim out == old out + @escaped(text)

  if @passes.write_all_short(text) is some(short) {
    short.append_to(edit out)
  } else {
    @passes.write(edit out, text, size)
  }
}

// Returns the bytes that were escaped to give this text. It fails on anything that `escape` never
// returns, such as a bare reserved byte, or a sequence that's unknown or cut short.
pub simd fn Scheme.unescape(self, text: [u8]) -> List<u8> fails Malformed {
  claim succeeds == @could_write(text)
  claim if succeeds { @escaped(result) == text }
  claim if fails Malformed { at } { @is_fault(text, at) }

  var short = List<u8>()
  if @passes.read_short(edit short, text) { return short }
  var out = List<u8>()
  @unescape_long(edit out, text)
  out
}

// Appends `unescape(text)` to `out`, which is left as it was if the call fails.
pub simd fn Scheme.unescape_into(self, edit out: List<u8>, text: [u8]) fails Malformed {
  claim succeeds == @could_write(text)
  claim if succeeds {
    (old out).is_prefix_of(out) and @escaped(out[(old out).size..]) == text
  }

  claim if fails Malformed { at } { @is_fault(text, at) and out == old out }

  if not @passes.read_short(edit out, text) { @unescape_long(edit out, text) }
}

simd fn Scheme.unescape_long(self, edit out: List<u8>, text: [u8]) fails Malformed {
  claim succeeds == @could_write(text)
  claim if succeeds {
    (old out).is_prefix_of(out) and @escaped(out[(old out).size..]) == text
  }

  claim if fails Malformed { at } { @is_fault(text, at) and out == old out }

  start = out.size
  outcome = @passes.read_long(edit out, text)
  if outcome == :whole { return }

  at = @passes.find_fault(text, out[start..], outcome)
  proof longest_start_is_found(self, text, at)
  out.truncate(start)
  fail Malformed { at }
}

// Shows bytes in a message, with any that aren't plain ASCII in hex, as in <0a>. So that different
// bytes are never shown alike, a `<` is in hex too where the text itself looks like that.
fn quoted(bytes: [u8]) -> Text {
  var shown = "`"
  for at, byte in bytes {
    is_clear = byte is ' '..='~' and not starts_like_hex(bytes[at..])
    shown.add(if is_clear { "{Char(byte)}" } else { "<{Int(byte).hex(2)}>" })
  }

  shown + "`"
}

fn starts_like_hex(text: [u8]) -> Bool {
  text is ['<', _, _, '>', ..] and text[1..3].all(digit => digit.to_digit(16) is not none)
}
