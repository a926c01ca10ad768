// Runs large inputs through the built package, and compares it with a plain loop. test/large.sh
// builds it and runs it.

import escaping { Enclosed, Malformed, NoRoomForMarker, Rule, Scheme }
import random
import ./sample_rules { hex_rules, json_rules, quoted_stack_of, rules_of }

fn plain_escape(rules: [Rule], text: [u8]) -> List<u8> {
  var spellings = List.filled_by(256, byte => [u8(byte)].list()), out = List<u8>()
  for rule in rules { spellings[rule.byte] = rule.replacement }
  for byte in text { out.extend(spellings[byte]) }
  out
}

fn plain_layers(layers: [List<Rule>], text: [u8]) -> List<u8> {
  var out = copy text
  for rules in layers { out = plain_escape(rules, out) }
  out
}

// Unlike the one in sample_rules.stet, this begins with a layer that has no rules. So even a lone
// format is a stack.
fn stack_of(layers: [List<Rule>]) -> Scheme {
  var scheme = Scheme([])
  for rules in layers { scheme = scheme.then(Scheme(rules)) }
  scheme
}

fn check(name: Str, layers: [List<Rule>], text: [u8]) {
  scheme = stack_of(layers)
  expected = plain_layers(layers, text)
  if scheme.escaped_size(text) != expected.size { panic("{name}: wrong size") }
  if scheme.escape(text) != expected { panic("{name}: wrong output") }
  if scheme.unescape(expected) != text { panic("{name}: not restored") }

  // The limits lie where threads begin, where a piece of input ends, and where the text does.
  piece_end = plain_layers(layers, text.first_items(320 << 10)).size
  for limit in [256 << 10, piece_end - 1, piece_end, expected.size / 2, expected.size - 1] {
    cut = scheme.escape_up_to(text, limit)
    kept = text[..cut.input_size]
    if cut.bytes.size > limit { panic("{name}: a cut is over its limit of {limit}") }
    if not expected.starts_with(cut.bytes) or scheme.unescape(cut.bytes) != kept {
      panic("{name}: wrong cut at {limit}")
    }

    if text.get(kept.size) is some(next)
        and cut.bytes.size + plain_layers(layers, [next]).size <= limit {
      panic("{name}: another byte would have fitted in {limit}")
    }

    if scheme.fitting_size(text, limit) != kept.size { panic("{name}: wrong fit in {limit}") }
  }

  var out = copy "kept".bytes
  scheme.escape_into(edit out, text)
  scheme.unescape_into(edit out, expected)
  if out != concat(["kept", expected, text]) { panic("{name}: not appended") }
}

// Puts a fault at the start of a long text, in its middle, and at its end. The fault has to be one
// that no well-formed text begins with, even when more text follows it.
fn check_refusals(name: Str, layers: [List<Rule>], text: [u8], fault: [u8]) {
  scheme = stack_of(layers)
  for end in [0, text.size / 2, text.size] {
    before = plain_layers(layers, text[..end])
    after = if end == text.size { [] } else { plain_layers(layers, concat(["x", text[end..]])) }
    var out = copy "kept".bytes, place: Size? = none
    scheme.unescape_into(edit out, concat([before, fault, after])) catch e { place = e.at }
    if place != before.size or out != "kept".bytes { panic("{name}: wrong refusal at {end}") }
  }
}

// The last byte makes the outer layer read the text, or some of it, in a way that the inner can't.
fn check_misread(name: Str, layers: [List<Rule>], text: [u8], last: u8) {
  good = plain_layers(layers, text)
  var place: Size? = none
  var out = List<u8>()
  stack_of(layers).unescape_into(edit out, good + [last]) catch Malformed(e) { place = e.at }
  if place != good.size { panic("{name}: wrong refusal") }
}

// Each layer puts its text between quotes.
fn plain_quoted(layers: [List<Rule>], text: [u8]) -> List<u8> {
  var out = copy text
  for rules in layers { out = concat([`"`, plain_escape(rules, out), `"`]) }
  out
}

fn check_quoted(name: Str, layers: [List<Rule>], text: [u8]) {
  scheme = quoted_stack_of(layers)
  expected = plain_quoted(layers, text)
  if scheme.escaped_size(text) != expected.size { panic("{name}: wrong size") }
  if scheme.escape(text) != expected { panic("{name}: wrong output") }
  if scheme.unescape(expected) != text { panic("{name}: not restored") }

  half = text[..text.size / 2]
  cut = plain_quoted(layers, half)
  if scheme.escape_up_to(text, cut.size).bytes != cut { panic("{name}: wrong cut") }
  if scheme.fitting_size(text, cut.size - 1) != half.size - 1 { panic("{name}: wrong fit") }

  field = scheme.read_field(concat([expected, ",", cut]))
  if field.bytes != text or field.size != expected.size { panic("{name}: wrong field") }

  // The document ends before the field's last quote.
  unclosed = expected[..expected.size - 1]
  var out = copy "kept".bytes, fault: Size? = none, place: Size? = none
  scheme.unescape_into(edit out, unclosed) catch e { fault = e.at }
  _ = scheme.read_field_into(edit out, unclosed) catch Malformed(e) { place = e.at }
  if fault is none or place != fault or out != "kept".bytes { panic("{name}: wrong refusal") }
}

// Cuts a text to just the size of its first half and the marker, with and without quotes.
fn check_marked(name: Str, layers: [List<Rule>], text: [u8], marker: [u8]) {
  kept = text.size / 2
  marked = text[..kept] + marker
  scheme = stack_of(layers)
  expected = plain_layers(layers, marked)
  cut = scheme.escape_up_to_marked(text, expected.size, marker)
  if cut.bytes != expected or cut.input_size != kept { panic("{name}: wrong marked cut") }
  if scheme.fitting_size_marked(text, expected.size - 1, marker) != kept - 1 {
    panic("{name}: wrong marked fit")
  }

  quoted = quoted_stack_of(layers)
  for (input, size) in [(marked, kept), (copy text, text.size)] {
    field = plain_quoted(layers, input)
    if quoted.escape_up_to_marked(text, field.size, marker).bytes != field
        or quoted.fitting_size_marked(text, field.size, marker) != size {
      panic("{name}: wrong marked field of {size}")
    }
  }
}

// If a cut took time for all of a huge text or a huge marker, this would run for an hour.
fn check_small_limits(rules: [Rule]) {
  scheme = Scheme(rules)
  quoted = Enclosed(rules, `"`, `"`)
  huge = List.filled(256 << 20, u8('a'))
  for round in 0..500_000 {
    limit = 5 + round % 200
    if scheme.escape_up_to_marked(huge, limit, "...").input_size != limit - 3
        or scheme.fitting_size_marked(huge, limit, "...") != limit - 3
        or quoted.escape_up_to_marked(huge, limit, "...").input_size != limit - 5
        or quoted.fitting_size_marked(huge, limit, "...") != limit - 5 {
      panic("a huge text: wrong cut at {limit}")
    }

    _ = quoted.escape_up_to_marked(huge, limit, huge) catch NoRoomForMarker(_) { continue }
    panic("a huge marker: not refused at {limit}")
  }
}

// Nor may keeping characters whole, even among bytes that could only be the end of one.
fn check_small_limits_on_characters(rules: [Rule]) {
  quoted = Enclosed(rules, `"`, `"`)
  huge = "日".repeat(80 << 20)
  ends = List.filled(256 << 20, u8(0xa9))
  for round in 0..500_000 {
    limit = 5 + round % 200
    if quoted.escape_up_to(huge, limit, :characters).input_size != (limit - 2) / 3 * 3
        or quoted.fitting_size_marked(huge, limit, "...", :characters) != (limit - 5) / 3 * 3
        or quoted.fitting_size(ends, limit, :characters) != limit - 2 {
      panic("huge characters: wrong cut at {limit}")
    }
  }

  cut = quoted.escape_up_to_marked(huge, 100 << 20, "…", :characters)
  if cut.bytes != `"`.bytes + huge.first_bytes((100 << 20) - 5).bytes + `…"`.bytes {
    panic("huge characters: wrong large cut")
  }
}

// Reads a document of short fields, of which every other one is damaged. If either kind took time
// for what follows it, this would run for an hour.
fn check_document(name: Str, layers: [List<Rule>], text: [u8], damaged: [u8], fault: Size) {
  scheme = quoted_stack_of(layers)
  var document = List<u8>(), out = List<u8>(), at = 0
  for part in text.chunks(20) {
    scheme.escape_into(edit document, part)
    document.extend(concat([",", damaged]))
  }

  while at < document.size {
    at += scheme.read_field_into(edit out, document[at..]) + 1
    var place: Size? = none
    _ = scheme.read_field_into(edit out, document[at..]) catch Malformed(e) { place = e.at }
    if place != fault { panic("{name}: wrong refusal at {at}") }
    at += damaged.size
  }

  if out != text { panic("{name}: wrong fields") }
}

// This would take minutes if the openings were measured again as each layer was added.
fn check_deep_openings() {
  layer = Enclosed([], "<".repeat(20), "")
  var scheme = copy layer
  for _ in 1..5000 { scheme = scheme.then(layer) }
  expected = "<".repeat(100_000) + "a"
  if scheme.escape("a") != expected.bytes { panic("deep openings: wrong output") }
  if scheme.unescape(expected) != "a".bytes { panic("deep openings: not restored") }
}

fn main() {
  // Stretches of plain letters, of prose with reserved bytes, of little else, and of any bytes.
  var rng = random.new(1)
  alphabets = ["abcdefgh", "abcdefghijklmnopqrstuvwxyz \"\n<", "\"\\\n<&a"]
  text = List.filled_by(8 << 20, at => {
    if alphabets.get(at / 1000 % 4) is some(bytes) {
      bytes[rng.below(bytes.size)]
    } else {
      u8(rng.below(256))
    }
  })

  csv = rules_of(:csv)
  html: List<Rule> = [Rule('<', "&lt;"), Rule('&', "&amp;"), Rule('"', "&quot;")]
  json = json_rules(:low_controls)
  percent = rules_of(:percent)
  check("csv", [csv], text)
  check("json", [json], text)
  check("html", [html], text)
  check("percent", [percent], text)
  check("hex", [hex_rules(`\x`, byte => byte > '~' or byte == '\\')], text)
  check("three layers", [csv, json, percent], text)
  check("five layers", [csv, json, html, json, percent], text[..2 << 20])

  // Only the last byte says how to read the first, so this needs the slower search.
  check("lookahead", [rules_of(:lookahead)], "a" + "c".repeat(4 << 20))
  check("a long replacement", [[Rule('$', "$" + "ab".repeat(50_000))]], "a$$b$".repeat(20))
  check("a thousand layers", List.filled(1000, json), "no reserved bytes".repeat(100))

  check_refusals("a bare quote", [json], text, `"`)

  // This is long enough for several waves of pieces.
  long = text[..1200 << 10]
  crlf = rules_of(:crlf)
  check_refusals("a pair cut short", [csv], long, `"`)
  check_refusals("a sequence cut short", [json], long, `\u00`)
  check_refusals("an entity cut short", [html], long, "&quot")
  check_refusals("an inner layer's fault", [csv, json], long, `\"`)
  check_refusals("an outer layer's fault", [csv, json], long, `\"\`)
  check_refusals("several passes, inside", [csv, json, html, json, percent], long, "%26")
  check_refusals("several passes, outside", [csv, json, html, json, percent], long, "%2")
  check_refusals("lookahead", [rules_of(:lookahead)], "a" + "c".repeat(1 << 20), "c")
  check_refusals("lookahead in a stack", [crlf, json], long.replace("\r", " "), `\n`)

  padded: List<Rule> = [Rule('$', "$" + "x".repeat(20)), Rule('\n', "$n"), Rule('b', "$1")]
  check_misread("a misread end", [padded, crlf], long + ['\r'], '\n')
  check_misread("a misread text", [padded, rules_of(:lookahead)], "a" + "c".repeat(1 << 20), 'b')
  check_misread("a deep misreading", [padded, crlf] + List.filled(1000, csv), "a\r", '\n')

  check_quoted("quoted csv", [csv], text)
  check_quoted("quoted percent", [percent], text)
  check_quoted("three quoted layers", [csv, json, percent], text)
  check_quoted("five quoted layers", [csv, json, html, json, percent], long)
  check_quoted("a million quotes on each side", List.filled(20, csv), `a"b"`)
  check_quoted("300 quoted layers", List.filled(300, percent), `a"b%`)
  check_deep_openings()
  check_document("json fields", [json], text, `"a\qb"`, 2)
  check_document("csv in json fields", [csv, json], text, `"\"ab"`, 5)

  check_marked("a short marker", [json], text, `"...`)
  check_marked("a marker in pieces", [csv, json, percent], text, text[..1 << 20])
  check_marked("a marker in several passes", [csv, json, html, json, percent], long, `<"cut">`)
  check_small_limits(csv)
  check_small_limits_on_characters(csv)
}
