// The rules that the tests and the benchmarks share. This isn't a .tests file, since programs that
// are built need it too.

import escaping { Enclosed, Rule, Scheme }

pub type Format = csv | json | html | percent | hex | shell | slip | crlf | lookahead | swap | long

pub fn rules_of(format: Format) -> List<Rule> {
  match format {
    :csv => [Rule('"', `""`)]
    :json => json_rules(:usual)
    :html => [Rule('<', "&lt;"), Rule('>', "&gt;"), Rule('&', "&amp;"), Rule('"', "&quot;")]
    :percent => hex_rules("%", byte => not byte.is_letter() and not byte.is_digit())
    :hex => hex_rules(`\x`, byte => byte < ' ' or byte > '~' or byte == '\\')
    :shell => [Rule('\'', `'\''`)]
    :slip => [Rule(0xc0, [0xdb, 0xdc]), Rule(0xdb, [0xdb, 0xdd])]
    :crlf => [Rule('\n', "\r\n")]
    // Whether "abbb…" starts with a or with b depends on where the b's end.
    :lookahead => [Rule('b', "ab"), Rule('c', "bb")]
    :swap => [Rule('a', "b"), Rule('b', "a"), Rule(0, [0xff]), Rule(0xff, [0])]
    :long => [
      Rule('$', "$" + "-".repeat(15)),
      Rule('a', "$" + "a".repeat(16)),
      Rule('b', "$" + "b".repeat(300)),
    ]
  }
}

// JSON rules differ in what they do with the control characters. Each kind writes a quote, a
// backslash and an LF in two bytes.
pub type JsonKind =
  // Those three are all there is, as in README.md.
  | minimal
  // A CR takes six bytes too, so that line ends mix the sizes in a stack over CR LF.
  | long_cr
  // The bytes below LF take six, so binary text has some rows that shuffles can write.
  | low_controls
  // All the others take six, as in the demo.
  | all_controls
  // So do all but CR and tab, which take two.
  | usual
  // Backspace and form feed take two as well, and the hex digits are capitals.
  | full

pub fn json_rules(kind: JsonKind) -> List<Rule> {
  cr_and_tab: List<Rule> = [Rule('\r', `\r`), Rule('\t', `\t`)]
  var short: List<Rule> = [Rule('"', `\"`), Rule('\\', `\\`), Rule('\n', `\n`)]
  if kind is :usual | :full { short.extend(cr_and_tab) }
  if kind == :full { short.extend([Rule(8, `\b`), Rule(12, `\f`)]) }

  long = hex_rules(`\u00`, byte => kind.reserves(byte), if kind == :full { :upper } else { :lower })
  short + long.filter(rule => not short.any(other => other.byte == rule.byte))
}

fn JsonKind.reserves(self, control: u8) -> Bool {
  match self {
    :minimal => false
    :long_cr => control == '\r'
    :low_controls => control < '\n'
    :all_controls | :usual | :full => control < ' '
  }
}

pub type HexCase = lower | upper

// Writes each reserved byte as the prefix and two hex digits.
pub fn hex_rules(prefix: Str, is_reserved: fn(u8) -> Bool, case: HexCase = :lower) -> List<Rule> {
  all_bytes().filter(is_reserved).map(byte => {
    digits = Int(byte).hex(2)
    Rule(byte, "{prefix}{if case == :upper { digits.upper_ascii() } else { digits }}")
  })
}

// Each byte n is written as a 0 and n 1s.
pub fn unary_rules() -> List<Rule> { all_bytes().map(byte => Rule(byte, "0" + "1".repeat(byte))) }

pub fn all_bytes() -> List<u8> { List.filled_by(256, byte => u8(byte)) }

// The layers are innermost first.
pub fn stack_of(layers: [List<Rule>]) -> Scheme {
  var stack = Scheme(layers[0])
  for rules in layers[1..] { stack = stack.then(Scheme(rules)) }
  stack
}

// Each layer puts its text between quotes.
pub fn quoted_stack_of(layers: [List<Rule>]) -> Enclosed {
  var scheme = Enclosed(layers[0], `"`, `"`)
  for rules in layers[1..] { scheme = scheme.then(Enclosed(rules, `"`, `"`)) }
  scheme
}
