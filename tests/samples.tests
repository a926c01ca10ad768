// Schemes and texts for the tests, which are fixed or drawn at random.

import escaping { Enclosed, Rule, Scheme }
import random { Rng }
import ./model { Layer }
import ./sample_rules { Format, all_bytes, json_rules, rules_of }

pub fn scheme_of(format: Format) -> Scheme { Scheme(rules_of(format)) }

// Returns reversible rules. They draw on few bytes, so that replacements share their beginnings and
// contain each other's reserved bytes.
pub fn any_rules(edit rng: Rng) -> List<Rule> {
  loop {
    var alphabet = all_bytes()
    rng.shuffle(edit alphabet)
    if rng.below(2) == 0 { alphabet.sort_by(byte => (byte & 0xcc) != 0) }
    alphabet.truncate(2 + rng.below([3, 8, 40][rng.below(3)]))

    longest = [2, 2, 3, 4, 6, 20][rng.below(6)]
    shortest = [1, 2, longest][rng.below(3)]
    lead_count = 1 + rng.below(2)
    var rules = List<Rule>()
    for byte in alphabet[..1 + rng.below(alphabet.size)] {
      size = shortest + rng.below(longest - shortest + 1)
      replacement = List.filled_by(
        size,
        at => alphabet[rng.below(if at == 0 { lead_count } else { alphabet.size })],
      )
      if not rules.any(rule => rule.replacement == replacement) {
        rules.push(Rule(byte, replacement))
      }
    }

    _ = Scheme(rules) catch _ { continue }
    return rules
  }
}

// Returns a text in which the bytes that the rules mention are anything from rare to all there is.
pub fn any_text(edit rng: Rng, rules: [Rule], longest: Size) -> List<u8> {
  var mentioned = List<u8>()
  for _ in 0..1 + rng.below(6) {
    rule = rng.choice(rules) else break
    mentioned.push(rule.byte)
    if rng.below(3) == 0 { mentioned.extend(rule.replacement) }
  }

  rarity = [1, 2, 5, 20, 100][rng.below(5)]
  is_binary = rng.below(3) == 0
  List.filled_by(rng.below(longest + 1), _ => {
    if rng.below(rarity) == 0 and rng.choice(mentioned) is some(byte) { return byte }
    if is_binary { u8(rng.below(256)) } else { u8('d' + rng.below(20)) }
  })
}

// Changes, adds or drops a byte, or cuts the text short.
pub fn damage(edit rng: Rng, edit text: List<u8>) {
  byte = if rng.below(2) == 0 and rng.choice(text) is some(used) {
    used
  } else {
    u8(rng.below(256))
  }

  if text.is_empty() { return text.push(byte) }
  at = rng.below(text.size)
  match rng.below(4) {
    0 => text[at] = byte
    1 => text.insert(at, byte)
    2 => text.remove(at)
    else => text.truncate(at)
  }
}

// Returns the rules of up to four layers, which are a mix of formats and generated ones.
pub fn any_layers(edit rng: Rng) -> List<List<Rule>> {
  List.filled_by(1 + rng.below(4), _ => {
    if rng.below(3) == 0 { return any_rules(edit rng) }
    format = Format.all[rng.below(Format.all.size)]

    // Stacked on itself, :long would give megabytes for each byte.
    rules_of(if format == :long { :json } else { format })
  })
}

// Returns the format stacked on itself.
pub fn nested(format: Format, depth: Size) -> Scheme {
  layer = scheme_of(format)
  var stack = copy layer
  for _ in 1..depth { stack = stack.then(layer) }
  stack
}

pub type Enclosure = csv | json | query | cell | shell

pub fn layer_of(enclosure: Enclosure) -> Layer {
  (rules, opening, closing): (List<Rule>, Str, Str) = match enclosure {
    :csv => (rules_of(:csv), `"`, `"`)
    :json => (json_rules(:minimal), `"`, `"`)
    :query => ([Rule('%', "%25"), Rule('"', "%22"), Rule(' ', "%20")], "?q=", "")
    :cell => ([Rule('<', "&lt;"), Rule('&', "&amp;")], "<td>", "</td>")
    :shell => (rules_of(:shell), "'", "'")
  }

  Layer { rules, opening: opening.bytes, closing: closing.bytes }
}

pub fn built(layer: Layer) -> Enclosed { Enclosed(layer.rules, layer.opening, layer.closing) }

pub fn enclosed_of(enclosure: Enclosure) -> Enclosed { built(layer_of(enclosure)) }

// Returns an opening or a closing, which is often a reserved byte or a start of a replacement.
pub fn any_mark(edit rng: Rng, rules: [Rule]) -> List<u8> {
  var mark = List<u8>()
  if rng.choice(rules) is some(rule) {
    match rng.below(3) {
      0 => mark.push(rule.byte)
      1 => mark.extend(rule.replacement.first_items(rng.below(4)))
      else => {}
    }
  }

  mark + any_text(edit rng, rules, rng.below(3))
}

// Returns up to four layers, each of which can be built. Some have no opening or no closing.
pub fn any_enclosures(edit rng: Rng) -> List<Layer> {
  any_layers(edit rng).map(rules => {
    if rng.below(4) == 0 {
      return layer_of(Enclosure.all[rng.below(Enclosure.all.size)])
    }

    opening = any_mark(edit rng, rules)
    layer = Layer { rules, opening, closing: any_mark(edit rng, rules) }
    _ = built(layer) catch _ { return Layer { rules, opening, closing: [] } }
    layer
  })
}

// Stacks the layers, with a choice of which ones are joined first.
pub fn enclosed_stack(edit rng: Rng, layers: [Layer]) -> Enclosed {
  if layers is [layer] { return built(layer) }
  middle = 1 + rng.below(layers.size - 1)
  inner = enclosed_stack(edit rng, layers[..middle])
  inner.then(enclosed_stack(edit rng, layers[middle..]))
}

// Returns quoted CSV, stacked on itself.
pub fn nested_csv(depth: Size) -> Enclosed {
  layer = enclosed_of(:csv)
  var stack = copy layer
  for _ in 1..depth { stack = stack.then(layer) }
  stack
}
