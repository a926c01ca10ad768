// Faults in stacks that need lookahead, and whose replacements are too long to share a pass.

import escaping { Enclosed, Malformed, Rule, Scheme }
import ./samples { nested, scheme_of }

fn long_lines() -> Scheme {
  Scheme([Rule('$', "$" + "x".repeat(20)), Rule('\n', "$n")]).then(scheme_of(:crlf))
}

fn json_rules() -> List<Rule> {
  [Rule('"', `\"`), Rule('\\', `\\`), Rule('\n', `\n`), Rule('\r', `\u000d`)]
}

test "a CR is well formed, even if an outer layer would take it for half of a line end" {
  expect long_lines().then(Scheme(json_rules())).unescape(`abc\u000d\n`) fails Malformed { at: 9 }

  quoted = Enclosed.of(long_lines()).then(Enclosed(json_rules(), `"`, `"`))
  expect quoted.unescape(`"abc\u000d\n"`) fails Malformed { at: 10 }
  expect quoted.read_field(`"abc\u000d\n","d"`) fails Malformed { at: 10 }
}

test "a deep stack finds that without writing its replacements" {
  deep = long_lines().then(nested(:csv, 60))
  expect deep.unescape("abc\r\n") fails Malformed { at: 4 }
  expect deep.unescape("abc\r\"\"") fails Malformed { at: 4 }
}

test "a fault at the end doesn't lose the text, even if an outer layer would misread its start" {
  inner = Scheme([Rule('b', "%1"), Rule('%', "%2"), Rule('$', "%" + "x".repeat(20))])
  stack = inner.then(scheme_of(:lookahead))
  text = stack.escape("a" + "c".repeat(1000)) + ['b']
  expect stack.unescape(text) fails Malformed { at: 2001 }
}
