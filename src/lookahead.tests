// The claim would let every code have no limit, which is right but slow.

import escaping { Rule }
import /tests/sample_rules { Format, rules_of, unary_rules }

fn of_rules(rules: [Rule]) -> Size? {
  var code = Code()
  for rule in rules { code.spellings[rule.byte] = rule.replacement }
  of_code(code, Matcher(code))
}

test "ordinary rules settle within their longest replacement" {
  expect of_rules([]) == 1
  expect of_rules(rules_of(:json)) == 6
  expect of_rules(rules_of(:crlf)) == 2
  expect of_rules([Rule('\n', "\r\r\r\n")]) == 4
  expect of_rules([Rule('"', `\"`), Rule('\n', "\r\n")]) == 2
  expect of_rules(unary_rules()) == 256
}

test "there's no limit if the longest spelling can be the wrong one" {
  expect of_rules(rules_of(Format.lookahead)) is none

  // Here it takes two shorter spellings to get to the one that goes on.
  expect of_rules([Rule('b', "aab"), Rule('c', "bc")]) is none
}
