import escaping { ClosingError, Enclosed, Overlap, Rule, SchemeError }
import random
import ./model { Layer }
import ./samples { any_mark, any_rules, any_text, built, enclosed_of, rules_of }

test "a layer writes its opening, the escaped text and its closing" {
  csv = enclosed_of(:csv)
  expect csv.escape(`2" nails`) == `"2"" nails"`.bytes and csv.escaped_size(`2" nails`) == 11
  expect csv.escape("") == `""`.bytes and csv.escaped_size("") == 2
  expect enclosed_of(:cell).escape("a</td>") == "<td>a&lt;/td></td>".bytes
  expect enclosed_of(:shell).escape("it's") == `'it'\''s'`.bytes
}

test "either may be empty" {
  expect Enclosed(rules_of(:csv), `"`, "").escape(`a"`) == `"a""`.bytes
  expect Enclosed(rules_of(:csv), "", `"`).escape(`a"`) == `a"""`.bytes
  expect Enclosed(rules_of(:csv), "", "").escape(`a"`) == `a""`.bytes
}

test "they're appended too" {
  var out = copy "1,".bytes
  enclosed_of(:csv).escape_into(edit out, `a"b`)
  expect out == `1,"a""b"`.bytes
}

test "a layer is refused if text could break out of it" {
  only_quote: List<Rule> = [Rule('"', `\"`)]
  only_backslash: List<Rule> = [Rule('\\', `\\`)]
  comment: List<Rule> = [Rule('>', "&gt;"), Rule('&', "&amp;")]
  expect Enclosed(only_quote, `"`, `"`) fails ClosingError.needs_lookahead(Overlap {
    shorter: '\\',
    longer: '"',
  })

  expect Enclosed(only_backslash, `"`, `"`) fails ClosingError.closing_reads_as('"')
  expect Enclosed(comment, "<!--", "-->") fails ClosingError.closing_reads_as('-')
  expect Enclosed(comment, "", each("&gt;", "&gt;>")) fails ClosingError.closing_reads_as('>')

  expect Enclosed(each(only_quote, only_backslash, comment), `"`, "").escape("a") == `"a`.bytes
  expect Enclosed(comment, "", "&gt").escape(">") == "&gt;&gt".bytes
}

test "conflicting and ambiguous rules are refused first, and lookahead next" {
  expect Enclosed([Rule('"', `""`), Rule('"', `\"`)], "", "x") fails SchemeError.conflicting_rules(
    '"'
  )
  expect Enclosed([Rule('\n', `\n`)], "", "x") fails SchemeError.ambiguous(_)
  expect Enclosed(rules_of(:crlf), "", "x") fails ClosingError.needs_lookahead(_)
}

test "the refusals explain themselves" {
  expect "{ClosingError.needs_lookahead(Overlap { shorter: '\r', longer: '\n' })}"
    == "what's written for `<0d>` begins what's written for `<0a>`, so the layer can't have a closing"
  expect "{ClosingError.closing_reads_as('-')}" == "the closing begins with what's written for `-`"
}

test "a generated layer is refused, or writes its text, as the model says" (seed: u64) {
  var rng = random.new(seed)
  rules = any_rules(edit rng)
  spellings = model.spellings(rules)
  for _ in 0..4 {
    layer = Layer { rules, opening: any_mark(edit rng, rules), closing: any_mark(edit rng, rules) }
    if not layer.closing.is_empty() and model.needs_lookahead(rules) {
      expect built(layer) fails ClosingError.needs_lookahead(Overlap { shorter, longer })
        and shorter != longer
        and spellings[longer].starts_with(spellings[shorter])
    } else if spellings.find_where(spelling => layer.closing.starts_with(spelling)) is some(first) {
      expect built(layer) fails ClosingError.closing_reads_as(byte) and byte == first
    } else {
      text = any_text(edit rng, rules, 200)
      expect built(layer).escape(text) == model.enclose([layer], text)
      expect built(layer).escaped_size(text) == model.enclose([layer], text).size
    }
  }
}
