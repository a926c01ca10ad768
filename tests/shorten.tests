import escaping { TooSmall }
import random
import ./cut_checks { shortened }
import ./model
import ./sample_rules { stack_of }
import ./samples {
  any_enclosures, any_layers, any_text, enclosed_of, enclosed_stack, nested, nested_csv, scheme_of,
}

test "a sequence is kept whole or left out" {
  html = scheme_of(:html)
  expect html.escape_up_to("a&b", 0) == shortened("", 0)
  expect html.escape_up_to("a&b", each(1..6)) == shortened("a", 1)
  expect html.escape_up_to("a&b", 6) == shortened("a&amp;", 2)
  expect html.escape_up_to("a&b", each(7, 8, 1 << 56)) == shortened("a&amp;b", 3)
  expect html.escape_up_to("", 5) == shortened("", 0)
}

test "so is an inner layer's, even where the outer layer could be cut" {
  stack = scheme_of(:csv).then(scheme_of(:json))
  expect stack.escape_up_to(`a"`, 4) == shortened("a", 1)
  expect stack.escape_up_to(`a"`, 5) == shortened(`a\"\"`, 2)
}

test "a text can be shortened even if all of it would be too large" {
  expect nested(:csv, 100).escape_up_to(`ab"c`, each(2, 1000, 1 << 56)) == shortened("ab", 2)
}

test "fitting_size counts bytes by default, and may stop inside a character" {
  percent = scheme_of(:percent)
  expect percent.fitting_size("café", 8) == 4
  expect percent.escape("café".first_bytes(4)) == "caf".bytes
}

test "shortened output is the longest start of the input that fits" (seed: u64) {
  var rng = random.new(seed)
  layers = any_layers(edit rng)
  stack = stack_of(layers)
  text = any_text(edit rng, layers.flatten(), [40, 3000][rng.below(2)])
  whole = model.escape_layers(layers, text)
  for limit in [whole.size, max(whole.size - 1, 0)].list()
      + List.filled_by(4, _ => rng.below(whole.size + 1)) {
    cut = stack.escape_up_to(text, limit)
    kept = text[..cut.input_size]
    expect cut.bytes.size <= limit and whole.starts_with(cut.bytes)
    expect cut.bytes == model.escape_layers(layers, kept)
    expect stack.unescape(cut.bytes) == kept
    expect stack.fitting_size(text, limit) == cut.input_size
    if text.get(cut.input_size) is some(next) {
      expect cut.bytes.size + model.escape_layers(layers, [next]).size > limit
    }
  }
}

test "a text that's measured in pieces is cut at its limit too" {
  // Each four bytes become nine, so the limits fall on every byte of a sequence.
  text = `abc"`.repeat(80_000)
  limit = each(300_000..300_009)
  expect scheme_of(:html).fitting_size(text, limit) == limit / 9 * 4 + min(limit % 9, 3)
}

test "a cut keeps every opening and closing, and they count against its limit" {
  stack = enclosed_of(:csv).then(enclosed_of(:json))
  (limit, expected) = each(
    (6, shortened(`"\"\""`, 0)),
    (7, shortened(`"\"2\""`, 1)),
    (10, shortened(`"\"2\""`, 1)),
    (11, shortened(`"\"2\"\"\""`, 2)),
    (16, shortened(`"\"2\"\" nail\""`, 7)),
    (17, shortened(`"\"2\"\" nails\""`, 8)),
    (1 << 56, shortened(`"\"2\"\" nails\""`, 8)),
  )
  expect stack.escape_up_to(`2" nails`, limit) == expected
  expect stack.fitting_size(`2" nails`, limit) == expected.input_size
}

test "there's no output if they alone are over the limit" {
  stack = enclosed_of(:csv).then(enclosed_of(:json))
  (text, limit) = (each(`2" nails`, ""), each(0, 5))
  expect stack.escape_up_to(text, limit) fails TooSmall {}
  expect stack.fitting_size(text, limit) fails TooSmall {}
  expect "{TooSmall {}}" == "the limit is too small for the openings and closings"
}

test "a deep stack finds that out without writing them" {
  stack = nested_csv(each(40, 47, 48))
  expect stack.escape_up_to("a", 1000) fails TooSmall {}
  expect stack.fitting_size("a", 1000) fails TooSmall {}
}

test "they count against the most that a List can hold too" {
  expect nested_csv(47).fitting_size("abc", 1 << 56) == 2
  expect nested_csv(48).fitting_size("abc", 1 << 56) fails TooSmall {}
}

test "an enclosed cut is the whole output for the longest start that fits" (seed: u64) {
  var rng = random.new(seed)
  layers = any_enclosures(edit rng)
  stack = enclosed_stack(edit rng, layers)
  text = any_text(edit rng, layers.flat_map(layer => layer.rules), [40, 300][rng.below(2)])
  least = model.enclose(layers, []).size
  most = model.enclose(layers, text).size
  if least > 0 { expect stack.escape_up_to(text, least - 1) fails TooSmall {} }
  for limit in [least, least + rng.below(most - least + 1), max(most - 1, least), most] {
    cut = stack.escape_up_to(text, limit)
    expect cut.bytes.size <= limit and cut.bytes == model.enclose(layers, text[..cut.input_size])
    expect stack.fitting_size(text, limit) == cut.input_size
    if cut.input_size < text.size {
      expect model.enclose(layers, text[..cut.input_size + 1]).size > limit
    }
  }
}
