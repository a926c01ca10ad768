import escaping { NoRoomForMarker, Scheme, Shortened }
import random
import ./model { Layer }
import ./samples { any_layers, any_text, layer_of, nested, scheme_of, stack_of }

fn shortened(bytes: Str, input_size: Size) -> Shortened {
  Shortened { bytes: copy bytes.bytes, input_size }
}

test "a text that's cut ends with the marker, and one that fits doesn't" {
  json = Scheme(layer_of(:json).rules)
  (limit, expected) = each(
    (1 << 56, shortened(`say \"hi\" now`, 12)),
    (14, shortened(`say \"hi\" now`, 12)),
    (13, shortened(`say \"hi\"...`, 8)),
    (12, shortened(`say \"hi...`, 7)),
    (8, shortened("say ...", 4)),
    (3, shortened("...", 0)),
  )
  expect json.escape_up_to_marked(`say "hi" now`, limit, "...") == expected
  expect json.fitting_size_marked(`say "hi" now`, limit, "...") == expected.input_size
}

test "there's no output if a marker is needed and doesn't fit" {
  csv = scheme_of(:csv)
  limit = each(0..3)
  expect csv.escape_up_to_marked("abc", limit, "...") fails NoRoomForMarker {}
  expect csv.fitting_size_marked("abc", limit, "...") fails NoRoomForMarker {}
  expect csv.escape_up_to_marked("abc"[..limit], limit, "...") == shortened("abc"[..limit], limit)
  expect "{NoRoomForMarker {}}"
    == "the text has to be cut, and the limit is too small for the marker"
}

test "every layer escapes the marker, and that's the size that counts" {
  stack = scheme_of(:csv).then(scheme_of(:json))
  expect stack.escape_up_to_marked("abcdefgh", 7, `"!`) == shortened(`ab\"\"!`, 2)
  expect stack.escape_up_to_marked("abcdefgh", 5, `"!`) == shortened(`\"\"!`, 0)
  expect stack.escape_up_to_marked("abcdefgh", 4, `"!`) fails NoRoomForMarker {}
}

test "a marker isn't mistaken for the end of a sequence that the kept text begins" {
  crlf = scheme_of(:crlf)
  cut = crlf.escape_up_to_marked("a\rbcd", 4, "\n")
  expect cut == shortened("a\r\r\n", 2)
  expect crlf.unescape(cut.bytes) == "a\r\n".bytes
}

test "a text or a marker may be too large to write" {
  deep = nested(:csv, 100)
  limit = each(1000, 1 << 56)
  expect deep.escape_up_to_marked(`ab"c`, limit, "...") == shortened("ab...", 2)
  expect deep.escape_up_to_marked("abc", limit, `"`) == shortened("abc", 3)
  expect deep.escape_up_to_marked(`ab"c`, limit, `"`) fails NoRoomForMarker {}
}

test "the marker counts against the most that a List can hold too" {
  // Each quote becomes 2^47 bytes.
  expect nested(:csv, 47).fitting_size_marked(`""`, 1 << 56, ".") == 2
  expect nested(:csv, 47).fitting_size_marked(`"""`, 1 << 56, ".") == 1
}

test "a marked cut is what the model says, and with no marker it's a plain cut" (seed: u64) {
  var rng = random.new(seed)
  rules = any_layers(edit rng)
  stack = stack_of(rules)
  layers = rules.map(own => Layer { rules: own, opening: [], closing: [] })
  text = any_text(edit rng, rules.flatten(), [8, 100][rng.below(2)])
  marker = any_text(edit rng, rules.flatten(), [4, 4, 80][rng.below(3)])
  least = model.enclose(layers, marker).size
  most = model.enclose(layers, text).size
  for limit in [max(least - 1, 0), least, rng.below(most + 1), max(most - 1, 0), most] {
    if model.marked_cut(layers, text, limit, marker) is some((input_size, bytes)) {
      expect stack.escape_up_to_marked(text, limit, marker) == Shortened { bytes, input_size }
      expect stack.fitting_size_marked(text, limit, marker) == input_size
    } else {
      expect stack.escape_up_to_marked(text, limit, marker) fails NoRoomForMarker {}
      expect stack.fitting_size_marked(text, limit, marker) fails NoRoomForMarker {}
    }

    expect stack.escape_up_to_marked(text, limit, "") == stack.escape_up_to(text, limit)
  }
}
