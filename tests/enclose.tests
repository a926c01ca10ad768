import escaping { ClosingError, Enclosed, Malformed, Overlap, Rule, SchemeError, TooLarge }
import random
import ./model { Layer }
import ./sample_rules { rules_of }
import ./samples {
  any_enclosures, any_mark, any_rules, any_text, built, enclosed_of, enclosed_stack, layer_of,
  nested_csv, scheme_of,
}

test "a layer writes its opening, the escaped text and its closing" {
  csv = enclosed_of(:csv)
  expect csv.escape(`2" nails`) == `"2"" nails"`.bytes and csv.escaped_size(`2" nails`) == 11
  expect csv.escape("") == `""`.bytes and csv.escaped_size("") == 2
  expect enclosed_of(:cell).escape("a</td>") == "<td>a&lt;/td></td>".bytes
  expect enclosed_of(:shell).escape("it's") == `'it'\''s'`.bytes
}

test "either may be empty" {
  expect Enclosed(rules_of(:csv), `"`, "").escape(`a"`) == `"a""`.bytes
  expect Enclosed(rules_of(:csv), "", `"`).escape(`a"`) == `a"""`.bytes
  expect Enclosed(rules_of(:csv), "", "").escape(`a"`) == `a""`.bytes
}

test "they're appended too" {
  var out = copy "1,".bytes
  enclosed_of(:csv).escape_into(edit out, `a"b`)
  expect out == `1,"a""b"`.bytes
}

test "a layer is refused if text could break out of it" {
  only_quote: List<Rule> = [Rule('"', `\"`)]
  only_backslash: List<Rule> = [Rule('\\', `\\`)]
  comment: List<Rule> = [Rule('>', "&gt;"), Rule('&', "&amp;")]
  expect Enclosed(only_quote, `"`, `"`) fails ClosingError.needs_lookahead(Overlap {
    shorter: '\\',
    longer: '"',
  })

  expect Enclosed(only_backslash, `"`, `"`) fails ClosingError.closing_reads_as('"')
  expect Enclosed(comment, "<!--", "-->") fails ClosingError.closing_reads_as('-')
  expect Enclosed(comment, "", each("&gt;", "&gt;>")) fails ClosingError.closing_reads_as('>')

  expect Enclosed(each(only_quote, only_backslash, comment), `"`, "").escape("a") == `"a`.bytes
  expect Enclosed(comment, "", "&gt").escape(">") == "&gt;&gt".bytes
}

test "conflicting and ambiguous rules are refused first, and lookahead next" {
  expect Enclosed([Rule('"', `""`), Rule('"', `\"`)], "", "x") fails SchemeError.conflicting_rules(
    '"'
  )
  expect Enclosed([Rule('\n', `\n`)], "", "x") fails SchemeError.ambiguous(_)
  expect Enclosed(rules_of(:crlf), "", "x") fails ClosingError.needs_lookahead(_)
}

test "a rule that writes nothing is ambiguous, even between quotes" {
  expect Enclosed([Rule('a', "")], `"`, `"`) fails SchemeError.ambiguous(pair)
    and pair.first == "a".bytes
    and pair.second.is_empty()
}

test "the refusals explain themselves" {
  expect "{ClosingError.needs_lookahead(Overlap { shorter: '\r', longer: '\n' })}"
    == "what's written for `<0d>` begins what's written for `<0a>`, so the layer can't have a closing"
  expect "{ClosingError.closing_reads_as('-')}" == "the closing begins with what's written for `-`"
}

test "a generated layer is refused, or writes its text, as the model says" (seed: u64) {
  var rng = random.new(seed)
  rules = any_rules(edit rng)
  spellings = model.spellings(rules)
  for _ in 0..4 {
    layer = Layer { rules, opening: any_mark(edit rng, rules), closing: any_mark(edit rng, rules) }
    if not layer.closing.is_empty() and model.needs_lookahead(rules) {
      expect built(layer) fails ClosingError.needs_lookahead(Overlap { shorter, longer })
        and shorter != longer
        and spellings[longer].starts_with(spellings[shorter])
    } else if spellings.find_where(spelling => layer.closing.starts_with(spelling)) is some(first) {
      expect built(layer) fails ClosingError.closing_reads_as(byte) and byte == first
    } else {
      text = any_text(edit rng, rules, 200)
      expect built(layer).escape(text) == model.enclose([layer], text)
      expect built(layer).escaped_size(text) == model.enclose([layer], text).size
    }
  }
}

test "the layers outside escape a layer's opening and closing" {
  in_json = enclosed_of(:csv).then(enclosed_of(:json))
  expect in_json.escape(`2" nails`) == `"\"2\"\" nails\""`.bytes
  expect in_json.escaped_size(`2" nails`) == 17
  expect in_json.escape("") == `"\"\""`.bytes and in_json.escaped_size("") == 6

  in_query = enclosed_of(:csv).then(enclosed_of(:query))
  expect in_query.escape(`2" nails`) == "?q=%222%22%22%20nails%22".bytes
  expect in_query.escaped_size(`2" nails`) == 24
}

test "a Scheme can go inside them or outside" {
  bare = Enclosed.of(scheme_of(:csv).then(scheme_of(:json)))
  expect bare.escape(`a"`) == `a\"\"`.bytes
  expect bare.then(enclosed_of(:cell)).escape(`<"`) == `<td>&lt;\"\"</td>`.bytes
  expect enclosed_of(:csv).then(bare).escape("a") == `\"\"a\"\"`.bytes
}

test "a deep stack is built and measured without writing its quotes" {
  expect nested_csv(40).escaped_size("") == 2_199_023_255_550
  expect nested_csv(47).escaped_size("") == 281_474_976_710_654
  expect nested_csv(47).escaped_size("ab") == 1 << 48
  expect nested_csv(47).escaped_size("abc") fails TooLarge {}
  expect nested_csv(20).then(nested_csv(20)).escaped_size("") == 2_199_023_255_550

  stack = nested_csv(each(48, 49, 100))
  var out = copy "kept".bytes
  expect stack.escaped_size("") fails TooLarge {}
  expect stack.escape_into(edit out, "") fails TooLarge {}
  expect out == "kept".bytes
}

test "openings and closings of over 64 KB are written and read in the right order" {
  // That's the most that four layers keep spelled out. The other layers take these over it.
  long = (`<"` + "a".repeat(65_530)).bytes.list()
  var layers = [layer_of(:cell), layer_of(:csv), layer_of(:json)].list()
  layers.insert(each(0, 2), Layer { rules: rules_of(:html), opening: long, closing: long })

  var rng = random.new(1)
  stack = enclosed_stack(edit rng, layers)
  expected = model.enclose(layers, `a"<`)
  expect stack.escaped_size(`a"<`) == expected.size
  expect stack.escape(`a"<`) == expected
  expect stack.unescape(expected) == `a"<`.bytes
  expect stack.unescape(expected[..1000] + ['b'] + expected[1001..]) fails Malformed { at: 0 }
}

test "a stack does what its layers do in turn, however it's put together" (seed: u64) {
  var rng = random.new(seed)
  layers = any_enclosures(edit rng)
  stack = enclosed_stack(edit rng, layers)
  for _ in 0..5 {
    text = any_text(edit rng, layers.flat_map(layer => layer.rules), [3, 200][rng.below(2)])
    expected = model.enclose(layers, text)
    expect stack.escape(text) == expected
    expect stack.escaped_size(text) == expected.size
  }
}
