// Runs large inputs through the built package, and compares it with a plain loop.

import escaping { Rule, Scheme }
import random

fn plain_escape(rules: [Rule], text: [u8]) -> List<u8> {
  var spellings = List.filled_by(256, byte => [u8(byte)].list()), out = List<u8>()
  for rule in rules { spellings[rule.byte] = rule.replacement }
  for byte in text { out.extend(spellings[byte]) }
  out
}

fn check(name: Str, layers: [List<Rule>], text: [u8]) {
  var scheme = Scheme([]), expected = copy text
  for rules in layers {
    scheme = scheme.then(Scheme(rules))
    expected = plain_escape(rules, expected)
  }

  if scheme.escaped_size(text) != expected.size { panic("{name}: wrong size") }
  if scheme.escape(text) != expected { panic("{name}: wrong output") }
  if scheme.unescape(expected) != text { panic("{name}: not restored") }

  cut = scheme.escape_up_to(text, expected.size / 2)
  if not expected.starts_with(cut.bytes) or scheme.unescape(cut.bytes) != text[..cut.input_size] {
    panic("{name}: wrong cut")
  }

  var out = copy "kept".bytes
  scheme.escape_into(edit out, text)
  scheme.unescape_into(edit out, expected)
  if out != concat(["kept", expected, text]) { panic("{name}: not appended") }
}

// A bare quote is put at the start, in the middle and at the end of a long text.
fn check_refusals(json: Scheme, text: [u8]) {
  for end in [0, text.size / 2, text.size] {
    before = json.escape(text[..end])
    var out = copy "kept".bytes, place: Size? = none
    broken = concat([before, `"`, json.escape(text[end..])])
    json.unescape_into(edit out, broken) catch e { place = e.at }
    if place != before.size or out != "kept".bytes { panic("wrong refusal at {end}") }
  }
}

fn hex_rules(prefix: Str, is_reserved: fn(u8) -> Bool) -> List<Rule> {
  List
    .filled_by(256, byte => u8(byte))
    .filter(is_reserved)
    .map(byte => Rule(byte, "{prefix}{Int(byte).hex(2)}"))
}

fn main() {
  // Stretches of plain letters, of prose with reserved bytes, of little else, and of any bytes.
  var rng = random.new(1)
  alphabets = ["abcdefgh", "abcdefghijklmnopqrstuvwxyz \"\n<", "\"\\\n<&a"]
  text = List.filled_by(8 << 20, at => {
    if alphabets.get(at / 1000 % 4) is some(bytes) {
      bytes[rng.below(bytes.size)]
    } else {
      u8(rng.below(256))
    }
  })

  csv: List<Rule> = [Rule('"', `""`)]
  html: List<Rule> = [Rule('<', "&lt;"), Rule('&', "&amp;"), Rule('"', "&quot;")]
  json =
    hex_rules(`\u00`, byte => byte < '\n') + [Rule('"', `\"`), Rule('\\', `\\`), Rule('\n', `\n`)]
  percent = hex_rules("%", byte => not byte.is_letter() and not byte.is_digit())
  check("csv", [csv], text)
  check("json", [json], text)
  check("html", [html], text)
  check("percent", [percent], text)
  check("hex", [hex_rules(`\x`, byte => byte > '~' or byte == '\\')], text)
  check("three layers", [csv, json, percent], text)
  check_refusals(Scheme(json), text)
  check("five layers", [csv, json, html, json, percent], text[..2 << 20])

  // Only the last byte says how to read the first, so this needs the slower search.
  check("lookahead", [[Rule('b', "ab"), Rule('c', "bb")]], "a" + "c".repeat(4 << 20))
  check("a long replacement", [[Rule('$', "$" + "ab".repeat(50_000))]], "a$$b$".repeat(20))
  check("a thousand layers", List.filled(1000, json), "no reserved bytes".repeat(100))
}
