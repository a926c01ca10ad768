import escaping { Shortened }
import random
import ./model
import ./samples { any_layers, any_text, nested, scheme_of, stack_of }

fn shortened(bytes: Str, input_size: Size) -> Shortened {
  Shortened { bytes: copy bytes.bytes, input_size }
}

test "a sequence is kept whole or left out" {
  html = scheme_of(:html)
  expect html.escape_up_to("a&b", 0) == shortened("", 0)
  expect html.escape_up_to("a&b", each(1..6)) == shortened("a", 1)
  expect html.escape_up_to("a&b", 6) == shortened("a&amp;", 2)
  expect html.escape_up_to("a&b", each(7, 8, 1 << 56)) == shortened("a&amp;b", 3)
  expect html.escape_up_to("", 5) == shortened("", 0)
}

test "so is an inner layer's, even where the outer layer could be cut" {
  stack = scheme_of(:csv).then(scheme_of(:json))
  expect stack.escape_up_to(`a"`, 4) == shortened("a", 1)
  expect stack.escape_up_to(`a"`, 5) == shortened(`a\"\"`, 2)
}

test "a text can be shortened even if all of it would be too large" {
  expect nested(:csv, 100).escape_up_to(`ab"c`, each(2, 1000, 1 << 56)) == shortened("ab", 2)
}

test "fitting_size lets a caller keep characters whole" {
  percent = scheme_of(:percent)
  expect percent.fitting_size("café", 8) == 4
  expect percent.escape("café".first_bytes(4)) == "caf".bytes
}

test "shortened output is the longest start of the input that fits" (seed: u64) {
  var rng = random.new(seed)
  layers = any_layers(edit rng)
  stack = stack_of(layers)
  text = any_text(edit rng, layers.flatten(), [40, 3000][rng.below(2)])
  whole = model.escape_layers(layers, text)
  for limit in [whole.size, max(whole.size - 1, 0)].list()
      + List.filled_by(4, _ => rng.below(whole.size + 1)) {
    cut = stack.escape_up_to(text, limit)
    kept = text[..cut.input_size]
    expect cut.bytes.size <= limit and whole.starts_with(cut.bytes)
    expect cut.bytes == model.escape_layers(layers, kept)
    expect stack.unescape(cut.bytes) == kept
    expect stack.fitting_size(text, limit) == cut.input_size
    if text.get(cut.input_size) is some(next) {
      expect cut.bytes.size + model.escape_layers(layers, [next]).size > limit
    }
  }
}

test "a text that's measured in pieces is cut at its limit too" {
  // Each four bytes become nine, so the limits fall on every byte of a sequence.
  text = `abc"`.repeat(80_000)
  limit = each(300_000..300_009)
  expect scheme_of(:html).fitting_size(text, limit) == limit / 9 * 4 + min(limit % 9, 3)
}
