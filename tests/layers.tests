import escaping { Malformed, Rule, Scheme, TooLarge }
import random
import ./model
import ./sample_rules { rules_of, stack_of }
import ./samples { any_layers, any_text, nested, scheme_of }

test "a CSV field, in a JSON string, in a URL" {
  stack = scheme_of(:csv).then(scheme_of(:json)).then(scheme_of(:percent))
  expect stack.escape("5\" nail\n") == "5%5c%22%5c%22%20nail%5cn".bytes
  expect stack.escaped_size("5\" nail\n") == 24
  expect stack.unescape("5%5c%22%5c%22%20nail%5cn") == "5\" nail\n".bytes
}

test "a fault in an inner layer is reported at its place in the outer text" {
  // The first is one pass, and the second is two.
  expect scheme_of(:csv).then(scheme_of(:percent)).unescape("%20%22x") fails Malformed { at: 3 }
  expect scheme_of(:long).then(scheme_of(:percent)).unescape("%20%24x %") fails Malformed { at: 3 }
}

test "a long text that's thick with sequences is read as a short one is" {
  stack = scheme_of(:csv).then(scheme_of(:json))
  count = each(10, 1000)
  text = `a\"\"\n`.repeat(count)
  expect stack.unescape(text) == "a\"\n".repeat(count).bytes
  expect stack.unescape(text + `\"b"`) fails Malformed { at } and at == text.size
}

test "its fault is found at the same place too, when the outer layer needs lookahead" {
  count = each(10, 1000, 300_000)

  // The inner layer writes a CR as it is, but never an LF.
  lines = Scheme([Rule('\n', `\n`), Rule('\\', `\\`)]).then(scheme_of(:crlf))
  start = `\n`.repeat(count) + "\r"
  expect lines.unescape(start + "\n") fails Malformed { at } and at == start.size

  // With one more b, the outer layer reads the text as starting with a bare b.
  letters = Scheme([Rule('b', "%1"), Rule('%', "%2")]).then(scheme_of(:lookahead))
  whole = letters.escape("a" + "c".repeat(count))
  expect letters.unescape(whole + ['b']) fails Malformed { at } and at == whole.size
}

test "a stack of several passes that needs lookahead finds a bare reserved byte where it is" {
  stack = scheme_of(:long).then(scheme_of(:csv)).then(scheme_of(:crlf))
  start = stack.escape("$ \"a\"\r\n".repeat(each(1, 100)))
  expect stack.unescape(start + [each('b', '"', '\n'), 'x']) fails Malformed { at }
    and at == start.size
}

test "long replacements can be stacked" {
  layers = [rules_of(:long), rules_of(:json), rules_of(:long), rules_of(:percent)]
  stack = stack_of(layers)
  text = "a $ \"b\"\n".bytes
  expect stack.escape(text) == model.escape_layers(layers, text)
  expect stack.unescape(stack.escape(text)) == text
}

test "each layer of CSV doubles a quote" {
  stack = nested(:csv, 13)
  escaped = "a" + `"`.repeat(1 << 13) + "b"
  expect stack.escape(`a"b`) == escaped.bytes
  expect stack.unescape(escaped) == `a"b`.bytes
  expect stack.unescape(escaped[..1 << 13]) fails Malformed { at: 1 }
}

test "a deep stack costs nothing for the bytes that a text doesn't have" {
  stack = nested(:csv, 100).then(scheme_of(:html))
  expect stack.escape("a < b") == "a &lt; b".bytes
  expect stack.unescape("a &lt; b") == "a < b".bytes

  var out = copy "kept".bytes
  expect stack.escape_into(edit out, `"`) fails TooLarge {}
  expect out == "kept".bytes
}

test "sizes are exact up to the most that a List can hold" {
  stack = nested(:csv, 47)
  expect stack.escaped_size(`a"`) == (1 << 47) + 1
  expect stack.escaped_size(`""`) == 1 << 48
  expect stack.escaped_size(`""a`) fails TooLarge {}
  expect stack.escaped_size(`"`.repeat(70_000)) fails TooLarge {}
}

test "so are those of a text that's measured in pieces" {
  // Each quote becomes 2^30 bytes, and the quotes alone fill whole pieces.
  stack = nested(:csv, 30)
  full = `"`.repeat(1 << 18)
  expect stack.escaped_size(full) == 1 << 48
  expect stack.fitting_size(full + "a", 1 << 56) == full.size

  var out = copy "kept".bytes
  over = each(full + "a", "a" + full)
  expect stack.escaped_size(over) fails TooLarge {}
  expect stack.escape_into(edit out, over) fails TooLarge {}
  expect out == "kept".bytes
}

test "a stack does what its layers do in turn, however it's put together" (seed: u64) {
  var rng = random.new(seed)
  inner = any_layers(edit rng)
  outer = any_layers(edit rng).first_items(2).list()
  stack = stack_of(inner).then(stack_of(outer))
  for _ in 0..5 {
    original = any_text(edit rng, (inner + outer).flatten(), [100, 1500][rng.below(2)])
    var text = model.escape_layers(inner + outer, original)
    expect stack.escape(original) == text
    expect stack.escaped_size(original) == text.size
    expect stack.unescape(text) == original

    // Whatever is accepted has to be exactly what the layers would write.
    samples.damage(edit rng, edit text)
    read = stack.unescape(text) catch e {
      expect e.at < text.size
      expect e.at == model.fault(model.bare_layers(inner + outer), text)
      text.truncate(e.at)
      stack.unescape(text)
    }

    expect model.escape_layers(inner + outer, read) == text
  }
}
