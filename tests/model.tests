// The plain version that the package is compared with. It's written from the spec's words, and
// calls nothing of the package's.

import escaping { Rule }

pub fn escape(rules: [Rule], text: [u8]) -> List<u8> {
  var out = List<u8>()
  for byte in text {
    if rules.first_where(rule => rule.byte == byte) is some(rule) {
      out.extend(rule.replacement)
    } else {
      out.push(byte)
    }
  }

  out
}
