// Faults in stacks that need lookahead, and whose replacements are too long to share a pass.

import escaping { Enclosed, Malformed, Rule, Scheme }
import random { Rng }
import ./model { Layer }
import ./sample_rules { json_rules, rules_of }
import ./samples { enclosed_stack, layer_of, nested, scheme_of }

fn long_lines() -> Scheme {
  Scheme([Rule('$', "$" + "x".repeat(20)), Rule('\n', "$n")]).then(scheme_of(:crlf))
}

test "a CR is well formed, even if an outer layer would take it for half of a line end" {
  expect long_lines().then(Scheme(json_rules(:long_cr))).unescape(`abc\u000d\n`) fails Malformed {
    at: 9,
  }

  quoted = Enclosed.of(long_lines()).then(Enclosed(json_rules(:long_cr), `"`, `"`))
  expect quoted.unescape(`"abc\u000d\n"`) fails Malformed { at: 10 }
  expect quoted.read_field(`"abc\u000d\n","d"`) fails Malformed { at: 10 }
}

test "a deep stack finds that without writing its replacements" {
  deep = long_lines().then(nested(:csv, 60))
  expect deep.unescape("abc\r\n") fails Malformed { at: 4 }
  expect deep.unescape("abc\r\"\"") fails Malformed { at: 4 }
}

test "a fault at the end doesn't lose the text, even if an outer layer would misread its start" {
  inner = Scheme([Rule('b', "%1"), Rule('%', "%2"), Rule('$', "%" + "x".repeat(20))])
  stack = inner.then(scheme_of(:lookahead))
  text = stack.escape("a" + "c".repeat(1000)) + ['b']
  expect stack.unescape(text) fails Malformed { at: 2001 }
}

// Returns reversible rules for a few of the bytes a to e. They often need lookahead, and some have
// a long replacement.
fn crowded_rules(edit rng: Rng) -> List<Rule> {
  loop {
    var rules = List<Rule>()
    for byte in "abcde".bytes {
      if rng.below(2) == 0 { continue }
      var replacement = List.filled_by(1 + rng.below(3), _ => u8('a' + rng.below(5)))
      if rng.below(8) == 0 { replacement.grow_by(16, 'x') }
      rules.push(Rule(byte, replacement))
    }

    _ = Scheme(rules) catch _ { continue }
    return rules
  }
}

test "the offset is the end of the longest well-formed start, in any such stack" (seed: u64) {
  var rng = random.new(seed)
  var layers = List.filled_by(2 + rng.below(2), _ => {
    rules = if rng.below(4) == 0 { rules_of(:lookahead) } else { crowded_rules(edit rng) }
    Layer { rules, opening: [], closing: [] }
  })

  layers[0].rules.push(Rule('$', "$" + "-".repeat(20)))
  is_quoted = rng.below(2) == 0
  if is_quoted { layers.push(layer_of(:json)) }
  stack = enclosed_stack(edit rng, layers)
  for _ in 0..10 {
    // What only the outer layers have written is well formed to them, and seldom to the rest.
    first = rng.below(layers.size)
    start = List.filled_by(rng.below([4, 150][rng.below(2)]), _ => "abcde$".bytes[rng.below(6)])
    more = List.filled_by(rng.below(5), _ => u8('a' + rng.below(5)))
    var text = model.enclose(layers[first..], model.enclose(layers[..first], start) + more)
    if rng.below(3) == 0 { samples.damage(edit rng, edit text) }

    expected = model.fault(layers, text)
    read = stack.unescape(text) catch e {
      expect e.at == expected
      _ = stack.read_field(text) catch problem {
        if problem is Malformed(fault) { expect fault.at == expected }
        continue
      }

      continue
    }

    expect model.enclose(layers, read) == text
  }
}
