// # Bulk text escaping
// Replaces reserved bytes with escape sequences, by rules that you define, and turns them back.
//
// This file builds a Scheme and escapes with it. Each other job is in one of the parts below.

pub module

// Text and rules may come from outside, and mustn't be able to stop the caller's program.
//
// A caller that says either of these proves them again, and can't if any `proved require` that it
// reaches calls ordinary code, even through a spec function. slow/strict.sh checks for that.
must not panic
must terminate

part cuts, markers, unescaping, enclosed, fields
part src/proofs/escaping, src/proofs/enclosed

import ./src/ambiguity
import ./src/code { AnyText, Code, written_joins }
import ./src/edge { Edge }
import ./src/matcher { is_longest_at }
import ./src/measure { Fit, max_size }
import ./src/messages { quoted }
import ./src/passes { Passes }
import ./src/reader { Reader }
import ./src/rows { row_size }
import ./src/writer { Written }

// Reserves a byte, and says what's written in its place.
pub data Rule { byte: u8, replacement: List<u8> }

pub fn Rule.new(byte: u8, replacement: [u8]) -> Rule { Rule { byte, replacement } }

// Two different inputs that would be escaped to the same text.
pub type Collision = ambiguity.Collision

// Why a set of rules was refused.
pub type SchemeError = conflicting_rules(u8) | ambiguous(Collision)

SchemeError is Shown {
  fn text(self) -> Text {
    match self {
      :conflicting_rules(byte) => "two rules give {quoted([byte])} different replacements"
      :ambiguous(pair) =>
        "{quoted(pair.first)} and {quoted(pair.second)} would be escaped to the same text"
    }
  }
}

// The output would be over 2^48 bytes, which is more than a List can hold.
pub data TooLarge {}

TooLarge is Shown {
  fn text(self) -> Text { "the escaped text would be over 2^48 bytes" }
}

// A way of escaping that's known to be reversible. Build one once, and use it for many texts.
pub type Scheme { passes: Passes }

// What the scheme makes of a text. `new` and `then` claim what that is, and each other method's
// claims are in terms of it.
pub spec fn Scheme.escaped(self, text: [u8]) -> [u8] { @passes.escaped(text) }

// A byte that has no rule is written as it is. If a replacement begins with an escape character,
// that character usually needs a rule too.
pub fn Scheme.new(rules: [Rule]) -> Scheme fails SchemeError {
  claim if succeeds {
    every text: List<u8> { result.escaped(text) == escaped_by(rules, text) }
  }

  // If the rules are accepted, no two inputs come out as the same text.
  claim if succeeds {
    every a: List<u8>, b: List<u8> {
      if escaped_by(rules, a) == escaped_by(rules, b) { a == b }
    }
  }

  // They're only refused for a true reason.
  claim (fails :conflicting_rules(_)) == any byte: u8 { has_conflict(rules, byte) }
  claim if fails :conflicting_rules(byte) { has_conflict(rules, byte) }
  claim if fails :ambiguous(pair) {
    pair.first != pair.second and escaped_by(rules, pair.first) == escaped_by(rules, pair.second)
  }

  code = code_of(rules)
  prove every text: List<u8> { code.written(text) == escaped_by(rules, text) }

  if ambiguity.find_collision(code) is some(pair) { fail :ambiguous(pair) }
  Scheme { passes: Passes(code) }
}

fn code_of(rules: [Rule]) -> Code fails SchemeError {
  claim if succeeds {
    every byte: u8 { result.spellings[byte] == replacement_by(rules, byte) }
  }

  claim if succeeds {
    every byte: u8 { not has_conflict(rules, byte) }
  }

  claim if fails { fails :conflicting_rules(byte) and has_conflict(rules, byte) }

  var code = Code(), has_rule = [false; 256]
  for at, rule in rules {
    // The code follows the rules that have been read so far.
    invariant every byte: u8 { code.spellings[byte] == replacement_by(rules[..at], byte) }

    invariant every byte: u8 {
      if has_rule[byte] {
        any i in 0..at { rules[i].byte == byte }
      }
    }

    if has_rule[rule.byte] and code.spelling(rule.byte) != rule.replacement {
      fail :conflicting_rules(rule.byte)
    }

    code.spellings[rule.byte] = rule.replacement
    has_rule[rule.byte] = true
  }

  code
}

// Returns the scheme that escapes with this one, and then escapes the result with `outer`. For a
// CSV field inside a JSON string, that's `csv.then(json)`. Either may be a stack already.
pub fn Scheme.then(take self, outer: Scheme) -> Scheme {
  claim every text: List<u8> { result.escaped(text) == outer.escaped(@escaped(text)) }

  Scheme { passes: @passes.then(outer.passes) }
}

// Returns the exact size of `escape(text)`, without building it.
pub simd fn Scheme.escaped_size(self, text: [u8]) -> Size fails TooLarge {
  claim fails == (@escaped(text).size > 1 << 48)
  claim if succeeds { result == @escaped(text).size }

  if @passes.is_short_and_unreserved(text) { return text.size }
  @passes.size_of(text) else fail TooLarge {}
}

// Returns the text with each reserved byte replaced.
pub simd fn Scheme.escape(self, text: [u8]) -> List<u8> fails TooLarge {
  claim fails == (@escaped(text).size > 1 << 48)
  claim if succeeds { result == @escaped(text) }

  if @passes.write_all_short(text) is some(short) { return short.list() }
  if @passes.is_short_and_unreserved(text) { return copy text }
  var out = List<u8>()
  @passes.write(edit out, text, @escaped_size(text))
  out
}

// Appends `escape(text)` to `out`, which is left as it was if the call fails.
pub simd fn Scheme.escape_into(self, edit out: List<u8>, text: [u8]) fails TooLarge {
  claim fails == (@escaped(text).size > 1 << 48)
  claim out == if succeeds { old out + @escaped(text) } else { old out }

  if @passes.write_all_short(text) is some(short) { return short.append_to(edit out) }
  if @passes.is_short_and_unreserved(text) { return out.extend(text) }
  @passes.write(edit out, text, @escaped_size(text))
}

// Appends the escaped text, which the caller has found to be `size` bytes. A short text is stored
// as a whole row, so reserve that much more.
inline fn Scheme.write(self, edit out: List<u8>, text: [u8], size: Size) {
  proved require size == @escaped(text).size, size <= max_size
  claim out == old out + @escaped(text)

  if @passes.write_all_short(text) is some(short) {
    short.append_to(edit out)
  } else {
    @passes.write(edit out, text, size)
  }
}
