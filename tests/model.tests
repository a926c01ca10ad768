// The plain version that the package is compared with. It's written from the spec's words, and
// calls nothing of the package's.

import escaping { Rule }

pub fn escape(rules: [Rule], text: [u8]) -> List<u8> {
  var out = List<u8>()
  for byte in text {
    if rules.first_where(rule => rule.byte == byte) is some(rule) {
      out.extend(rule.replacement)
    } else {
      out.push(byte)
    }
  }

  out
}

// Returns the input whose escaped form is the longest start of the text.
pub fn unescape_start(rules: [Rule], text: [u8]) -> List<u8> {
  // inputs[n] is the input that gives the first n bytes, if there is one.
  var inputs = List<List<u8>?>.filled(text.size + 1, none)
  inputs[0] = []
  for at, next in text {
    input = copy inputs[at] else continue
    if not rules.any(rule => rule.byte == next) { inputs[at + 1] = input + [next] }
    for rule in rules {
      if text[at..].starts_with(rule.replacement) {
        inputs[at + rule.replacement.size] = input + [rule.byte]
      }
    }
  }

  inputs.filter_map(input => input).last() else panic("the empty input is there")
}

// Escapes the text with each layer's rules in turn, innermost first.
pub fn escape_layers(layers: [List<Rule>], text: [u8]) -> List<u8> {
  var out = copy text
  for rules in layers { out = escape(rules, out) }
  out
}

pub data Layer { rules: List<Rule>, opening: List<u8>, closing: List<u8> }

// Returns layers that have no openings or closings.
pub fn bare_layers(layers: [List<Rule>]) -> List<Layer> {
  layers.map(rules => Layer { rules, opening: [], closing: [] })
}

// Each layer in turn writes its opening, the escaped text and its closing, innermost first.
pub fn enclose(layers: [Layer], text: [u8]) -> List<u8> {
  var out = copy text
  for layer in layers {
    out = layer.opening + escape(layer.rules, out) + layer.closing
  }

  out
}

// Returns how much of the text is kept by a cut with a marker, and the output, or none if there's
// no way to keep to the limit.
pub fn marked_cut(layers: [Layer], text: [u8], limit: Size, marker: [u8]) -> (Size, List<u8>)? {
  whole = enclose(layers, text)
  if whole.size <= limit { return (text.size, whole) }
  for kept in reverse 0..text.size {
    out = enclose(layers, text[..kept] + marker)
    if out.size <= limit { return (kept, out) }
  }

  none
}

// Moves a cut that's inside a well-formed UTF-8 character back to that character's start.
pub fn keep_characters_whole(text: [u8], cut: Size) -> Size {
  for start in max(cut - 3, 0)..cut {
    for end in cut + 1..=min(start + 4, text.size) {
      if text[start..end].utf8() is some(part) and part.char_count() == 1 { return start }
    }
  }

  cut
}

// Returns what's written for each of the 256 bytes.
pub fn spellings(rules: [Rule]) -> List<List<u8>> {
  List.filled_by(256, byte => escape(rules, [u8(byte)]))
}

pub fn needs_lookahead(rules: [Rule]) -> Bool {
  all = spellings(rules)
  rules.any(rule => all.count(other => rule.replacement.starts_with(other)) > 1)
}

// Returns the offset of an enclosed text's fault: 0 if it lacks an opening, and otherwise the last
// place at which the closings could come.
pub fn fault(layers: [Layer], text: [u8]) -> Size {
  openings = enclose(layers.map(layer => Layer { ..layer, closing: [] }), [])
  rest = text.strip_prefix(openings) else return 0
  rules = combined_rules(layers)
  openings.size + escape(rules, unescape_start(rules, rest)).size
}

// Returns one set of rules that does to a text what all the layers' rules do.
pub fn combined_rules(layers: [Layer]) -> List<Rule> {
  all = layers.map(layer => layer.rules)
  Set.of(all.flatten().map(rule => rule.byte))
    .keys()
    .map(byte => Rule(byte, escape_layers(all, [byte])))
}

// Returns the size of the stretch that a layer takes for the field at the start of the text.
pub fn field_size(layer: Layer, text: [u8]) -> Size? {
  all = spellings(layer.rules)
  var rest = try text.strip_prefix(layer.opening)
  while all.first_where(spelling => rest.starts_with(spelling)) is some(spelling) {
    rest = rest[spelling.size..]
  }

  text.size - (try rest.strip_prefix(layer.closing)).size
}
