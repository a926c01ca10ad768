// The formats that the benchmarks time.

import escaping { Rule, Scheme }

// The layers are innermost first.
pub data Format { name: Text, layers: List<List<Rule>> }

pub fn Format.scheme(self) -> Scheme {
  var scheme = Scheme(@layers[0])
  for rules in @layers[1..] { scheme = scheme.then(Scheme(rules)) }
  scheme
}

pub fn all() -> List<Format> {
  csv: List<Rule> = [Rule('"', `""`)]
  html: List<Rule> = [
    Rule('<', "&lt;"),
    Rule('>', "&gt;"),
    Rule('&', "&amp;"),
    Rule('"', "&quot;"),
    Rule('\'', "&#39;"),
  ]
  percent = hex_rules("%", byte => not (byte.is_letter() or byte.is_digit() or "-._~".has(byte)))
  json = json_rules()
  [
    Format { name: "csv", layers: [csv] },
    Format { name: "json", layers: [json] },
    Format { name: "percent", layers: [percent] },
    Format { name: "html", layers: [html] },
    Format { name: "csv+json", layers: [csv, json] },
    Format { name: "csv+json+percent", layers: [csv, json, percent] },
  ]
}

fn json_rules() -> List<Rule> {
  short: List<Rule> = [
    Rule('"', `\"`),
    Rule('\\', `\\`),
    Rule(8, `\b`),
    Rule(12, `\f`),
    Rule('\n', `\n`),
    Rule('\r', `\r`),
    Rule('\t', `\t`),
  ]

  short + hex_rules(`\u00`, byte => byte < ' ' and not short.any(rule => rule.byte == byte))
}

fn hex_rules(prefix: Str, is_reserved: fn(u8) -> Bool) -> List<Rule> {
  List
    .filled_by(256, byte => u8(byte))
    .filter(is_reserved)
    .map(byte => Rule(byte, "{prefix}{Int(byte).hex(2).upper_ascii()}"))
}
