import escaping { Enclosed, Malformed, Rule, Scheme }
import random
import ./model { Layer }
import ./sample_rules { Format, all_bytes, rules_of }
import ./samples {
  any_enclosures, any_rules, any_text, enclosed_of, enclosed_stack, nested_csv, scheme_of,
}

test "familiar formats, worked by hand" {
  expect scheme_of(:csv).unescape(`say ""hi""`) == `say "hi"`.bytes
  expect scheme_of(:json).unescape(`a\\n\n\u0001`) == "a\\n\n\u{1}".bytes
  expect scheme_of(:html).unescape("&amp;lt;&gt;") == "&lt;>".bytes
  expect scheme_of(:percent).unescape("%c3%a9%201%25") == "é 1%".bytes
  expect scheme_of(:csv).unescape("").is_empty()
}

test "a spelling that begins with another is told apart by what follows" {
  expect scheme_of(:crlf).unescape("a\r\r\nb\r") == "a\r\nb\r".bytes
  expect scheme_of(:lookahead).unescape("a" + "b".repeat(100)) == ("a" + "c".repeat(50)).bytes
  expect scheme_of(:lookahead).unescape("a" + "b".repeat(101)) == ("b" + "c".repeat(50)).bytes
}

test "text that the scheme never writes is refused, with its place" {
  json = scheme_of(:json)
  expect json.unescape(`ab"`) fails Malformed { at: 2 }
  expect json.unescape(`\n\q`) fails Malformed { at: 2 }
  expect json.unescape(`abc\u00`) fails Malformed { at: 3 }
  expect json.unescape(`\`) fails Malformed { at: 0 }
  expect scheme_of(:percent).unescape("%20%41") fails Malformed { at: 3 }
  expect scheme_of(:crlf).unescape("a\r\n\n") fails Malformed { at: 3 }
  expect scheme_of(:lookahead).unescape("abbc") fails Malformed { at: 3 }
}

test "unescape_into keeps what the list already holds, and adds nothing if it fails" {
  var out = copy "name=".bytes
  scheme_of(:percent).unescape_into(edit out, "a%20b")
  expect scheme_of(:percent).unescape_into(edit out, "c%2") fails Malformed { at: 1 }
  scheme_of(:lookahead).unescape_into(edit out, "abb")
  expect out == "name=a bac".bytes
}

test "every byte comes back, in every format" {
  scheme = scheme_of(each(Format.all))
  expect scheme.unescape(scheme.escape(all_bytes())) == all_bytes()
}

fn expect_unescapes_as_model(rules: [Rule], seed: u64) {
  var rng = random.new(seed)
  scheme = Scheme(rules)
  for _ in 0..10 {
    original = any_text(edit rng, rules, 200)
    var text = model.escape(rules, original)
    expect scheme.unescape(text) == original

    samples.damage(edit rng, edit text)
    start = model.unescape_start(rules, text)
    well_formed = model.escape(rules, start).size
    if well_formed == text.size {
      expect scheme.unescape(text) == start
    } else {
      expect scheme.unescape(text) fails Malformed { at } and at == well_formed
    }
  }
}

test "each format's text is read as the model says, whole or damaged" (format: Format, seed: u64) {
  expect_unescapes_as_model(rules_of(format), seed)
}

test "so is the text of generated schemes" (seed: u64) {
  var rng = random.new(seed)
  expect_unescapes_as_model(any_rules(edit rng), seed)
}

test "a sequence is read, and a broken one refused, wherever it lies in a row" {
  set_time_limit(120s)
  rules = rules_of(each(Format.csv, :json, :percent, :hex, :html, :long))
  scheme = Scheme(rules)
  for rule in [rules[0], rules[rules.size - 1]] {
    for offset in 0..134 {
      before = "x".repeat(offset).bytes.list()
      after = "y".repeat(134).bytes.list()
      text = before + rule.replacement + rule.replacement + after
      expect scheme.unescape(text) == before + [rule.byte, rule.byte] + after

      broken = before + rule.replacement[..rule.replacement.size - 1] + after
      expect scheme.unescape(broken) fails Malformed { at } and at == offset
    }
  }
}

test "a text is read at every size around a row, and refused if it ends inside a sequence" {
  // A row is padded with zeros, which mustn't be taken for the end of this sequence.
  zeros: List<Rule> = [Rule('%', ['%', 0, 0]), Rule('&', ['%', 1, 0])]
  rules = each(zeros, rules_of(:csv), rules_of(:percent), rules_of(:hex), rules_of(:html))
  scheme = Scheme(rules)
  rule = rules[0]
  for size in 0..140 {
    before = List.filled_by(size, at => if at == 3 { rule.byte } else { 'x' })
    escaped = model.escape(rules, before)
    expect scheme.unescape(escaped) == before
    expect scheme.unescape(escaped + rule.replacement) == before + [rule.byte]
    for end in 1..rule.replacement.size {
      var out = copy "kept".bytes
      broken = escaped + rule.replacement[..end]
      expect scheme.unescape_into(edit out, broken) fails Malformed { at } and at == escaped.size
      expect out == "kept".bytes
    }
  }
}

test "openings and closings are taken off" {
  csv = enclosed_of(:csv)
  expect csv.unescape(`"2"" nails"`) == `2" nails`.bytes and csv.unescape(`""`).is_empty()
  expect csv.then(enclosed_of(:json)).unescape(`"\"2\"\" nails\""`) == `2" nails`.bytes
  expect csv.then(enclosed_of(:json)).unescape(`"\"\""`).is_empty()
  expect csv.then(enclosed_of(:query)).unescape("?q=%222%22%22%20nails%22") == `2" nails`.bytes
}

test "none may be missing, and nothing may follow" {
  (text, offset) = each((`"abc`, 4), (`abc"`, 0), (`"a\qb"`, 2), (`"`, 1), ("", 0), (`"a","b"`, 2))
  var out = copy "kept".bytes
  expect enclosed_of(:json).unescape_into(edit out, text) fails Malformed { at } and at == offset
  enclosed_of(:json).unescape_into(edit out, `"\n"`)
  expect out == "kept\n".bytes
}

test "a fault is at the last place where the closings could come" {
  csv = enclosed_of(:csv)
  expect csv.unescape(`"a""`) fails Malformed { at: 4 }
  expect csv.then(enclosed_of(:json)).unescape(`"\"a"`) fails Malformed { at: 4 }
  expect csv.then(enclosed_of(:json)).unescape(`"\"a\"`) fails Malformed { at: 4 }
  expect csv.then(enclosed_of(:json)).unescape(`"a\""`) fails Malformed { at: 0 }
  expect enclosed_of(:cell).unescape("<td>a</td") fails Malformed { at: 5 }
}

test "a deep stack refuses a short text without writing its openings or closings" {
  expect nested_csv(each(40, 47, 48)).unescape(`"a"`) fails Malformed { at: 0 }

  only_closing = Enclosed(rules_of(:csv), "", `"`)
  var stack = copy only_closing
  for _ in 1..60 { stack = stack.then(only_closing) }
  expect stack.unescape(`ab"""`) fails Malformed { at: 2 }
}

test "enclosed text is read as the model says, whole or damaged" (seed: u64) {
  var rng = random.new(seed)
  layers = any_enclosures(edit rng).first_items(3).list()
  stack = enclosed_stack(edit rng, layers)
  closings = model.enclose(layers.map(layer => Layer { ..layer, opening: [] }), [])
  for _ in 0..5 {
    original = any_text(edit rng, layers.flat_map(layer => layer.rules), [3, 60][rng.below(2)])
    var text = model.enclose(layers, original)
    expect stack.unescape(text) == original

    samples.damage(edit rng, edit text)
    read = stack.unescape(text) catch e {
      expected = model.fault(layers, text)
      expect e.at == expected
      if expected == 0 { continue }
      text = text[..e.at] + closings
      stack.unescape(text)
    }

    expect model.enclose(layers, read) == text
  }
}
