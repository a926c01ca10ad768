// Only a long text is handled in pieces, so these call that code with small ones.

import random
import /tests/model
import /tests/samples { any_layers, any_text }

test "a text is written and read in pieces as it is whole" (seed: u64) {
  var rng = random.new(seed)
  layers = any_layers(edit rng).first_items(3).list()
  each_layer = layers.map(rules => {
    var code = Code()
    for rule in rules { code.spellings[rule.byte] = rule.replacement }
    Passes(code)
  })

  var passes = copy each_layer[0]
  for outer in each_layer[1..] { passes = passes.then(outer) }

  original = any_text(edit rng, layers.flatten(), 400)
  step = 1 + rng.below(80)
  var text = List<u8>()
  passes.write_in_pieces(edit text, original, step)
  expect text == model.escape_layers(layers, original)

  var out = copy "kept".bytes
  expect passes.read_in_pieces(edit out, text, step) == (passes.writers.size == 1)
  if passes.writers.size == 1 { expect out == "kept".bytes + original }

  samples.damage(edit rng, edit text)
  out.truncate(4)
  if passes.read_in_pieces(edit out, text, step) {
    expect model.escape_layers(layers, out[4..]) == text
  } else {
    expect out == "kept".bytes
  }
}
