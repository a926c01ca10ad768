import codec
import escaping { Collision, Rule, Scheme }
import random
import ./model
import ./sample_rules { Format, all_bytes, rules_of }
import ./samples { any_rules, any_text, scheme_of }

test "familiar formats, worked by hand" {
  expect scheme_of(:csv).escape(`say "hi"`) == `say ""hi""`.bytes
  expect scheme_of(:json).escape("a\\b\n\u{1}") == `a\\b\n\u0001`.bytes
  expect scheme_of(:html).escape("<b>R&D</b>") == "&lt;b&gt;R&amp;D&lt;/b&gt;".bytes
  expect scheme_of(:percent).escape("é 1%") == "%c3%a9%201%25".bytes
  expect scheme_of(:shell).escape("it's") == `it'\''s`.bytes
  expect scheme_of(:csv).escape("").is_empty()
}

test "with no rules, nothing changes" { expect Scheme([]).escape(all_bytes()) == all_bytes() }

test "escape_into keeps what the list already holds" {
  var out = copy "name=".bytes
  scheme_of(:percent).escape_into(edit out, "a b")
  expect out == "name=a%20b".bytes
}

test "an ambiguous scheme is refused, with two inputs that show why" {
  _ = Scheme([Rule('\n', `\n`)]) catch e {
    expect e == :ambiguous(Collision { first: ['\n'], second: ['\\', 'n'] })
    expect "{e}" == "`<0a>` and `\\n` would be escaped to the same text"
    return
  }

  panic("the scheme was accepted")
}

test "a rule may be repeated, but not contradicted" {
  expect Scheme([Rule('"', `""`), Rule('"', `""`)]).escape(`"`) == `""`.bytes
  expect Scheme([Rule('"', `""`), Rule('"', `\"`)]) fails :conflicting_rules('"')
  expect Scheme([Rule('"', `"`), Rule('"', `""`)]) fails :conflicting_rules('"')
}

test "a rule may write a byte as itself" {
  scheme = Scheme([Rule('a', "a"), Rule('"', `""`)])
  expect scheme.escape(`a"a`) == `a""a`.bytes and scheme.unescape(`a""a`) == `a"a`.bytes
}

fn expect_escapes_as_model(rules: [Rule], seed: u64) {
  var rng = random.new(seed)
  scheme = Scheme(rules)
  for _ in 0..20 {
    text = any_text(edit rng, rules, 200)
    expected = model.escape(rules, text)
    expect scheme.escape(text) == expected
    expect scheme.escaped_size(text) == expected.size
  }
}

test "each format is escaped and measured as the model says" (format: Format, seed: u64) {
  expect_escapes_as_model(rules_of(format), seed)
}

test "so are generated schemes" (seed: u64) {
  var rng = random.new(seed)
  expect_escapes_as_model(any_rules(edit rng), seed)
}

test "every arrangement of eight reserved bytes is expanded, at each place in a row" {
  rules = rules_of(each(Format.json, :percent, :hex))
  scheme = Scheme(rules)
  reserved = rules[..3].map(rule => rule.byte)
  for key in 0..256 {
    text = List.filled_by(160, at => if (key >> (at % 8)) & 1 == 1 {
      reserved[at % 3]
    } else {
      u8('A' + at % 26)
    })

    expect scheme.escape(text) == model.escape(rules, text)
  }
}

test "so is every arrangement of four sizes" {
  rules = [Rule('a', "b"), Rule('b', "a"), Rule('c', "%1"), Rule('d', "%22"), Rule('%', "%345")]
  scheme = Scheme(rules)
  for key in 0..256 {
    text = List.filled_by(96, at => ["acd%", "xcd%"][at / 8 % 2].bytes[(key >> (2 * (at % 4))) & 3])
    expect scheme.escape(text) == model.escape(rules, text)
  }
}

test "failures explain themselves" {
  expect "{escaping.SchemeError.conflicting_rules('"')}"
    == "two rules give `\"` different replacements"
  expect "{escaping.TooLarge {}}" == "the escaped text would be over 2^48 bytes"
}

test "a message tells a byte that's shown in hex from text that looks like one" {
  expect Scheme([Rule('\n', "<0a>")]) fails e
    and "{e}" == "`<0a>` and `<3c>0a>` would be escaped to the same text"
  expect Scheme([Rule('\n', "<br>")]) fails e
    and "{e}" == "`<0a>` and `<br>` would be escaped to the same text"
}

// Takes each <hh> as one byte, as the reader of a message would.
fn bytes_meant_by(shown: [u8]) -> List<u8> {
  if shown.is_empty() { return [] }
  if shown is ['<', high, low, '>', ..] and codec.from_hex([high, low]) is some(byte) {
    return byte + bytes_meant_by(shown[4..])
  }

  shown[..1] + bytes_meant_by(shown[1..])
}

test "the bytes in a message can always be read back from it" (seed: u64) {
  var rng = random.new(seed)
  parts = ["<", ">", "0", "a", "0a", "3c", "<0a>", "<3c>", "<0A>", "<br>", "\n", "é", "`"]
  var first = List<u8>()
  for _ in 0..rng.below(8) {
    if rng.below(8) == 0 { first.push(u8(rng.below(256))) }
    first.extend(parts[rng.below(parts.size)])
  }

  message = "{escaping.SchemeError.ambiguous(Collision { first, second: [] })}"
  shown = message.strip_prefix("`")?.strip_suffix("` and `` would be escaped to the same text")
  expect shown is some(text) and bytes_meant_by(text) == first
}

test "a short text is escaped and cut at every size, as its output outgrows a row" {
  rules = rules_of(each(Format.all))
  scheme = Scheme(rules)
  step = each(1, 7, 63)
  text = List.filled_by(70, at => if at % step == 0 { rules[at % rules.size].byte } else { 'x' })
  for size in 0..text.size {
    expected = model.escape(rules, text[..size])
    expect scheme.escape(text[..size]) == expected

    var out = copy "kept".bytes
    scheme.escape_into(edit out, text[..size])
    expect out == "kept".bytes + expected

    cut = escaping.Shortened { bytes: expected, input_size: size }
    expect scheme.escape_up_to(text, expected.size) == cut
    expect scheme.escape_up_to(text, model.escape(rules, text[..size + 1]).size - 1) == cut
  }
}

test "one reserved byte is found wherever it lies in a text of about two rows" {
  csv = scheme_of(:csv)
  size = each(64, 65, 127, 128, 129)
  plain = List.filled(size, u8('x'))
  expect csv.escaped_size(plain) == size
  expect csv.escape(plain) == plain and csv.unescape(plain) == plain
  for at in 0..size {
    text = plain[..at] + ['"'] + plain[at + 1..]
    escaped = model.escape(rules_of(:csv), text)
    expect csv.escaped_size(text) == size + 1
    expect csv.escape(text) == escaped and csv.unescape(escaped) == text
    expect csv.unescape(text) fails escaping.Malformed { at: place } and place == at

    var out = copy plain
    csv.escape_into(edit out, plain)
    csv.escape_into(edit out, text)
    expect out == plain + plain + escaped
  }
}
