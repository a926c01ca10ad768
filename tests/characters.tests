import escaping { NoRoomForMarker, Rule, Scheme, TooSmall }
import random { Rng }
import ./cut_checks { Stack, model_cut, shortened }
import ./model
import ./sample_rules { hex_rules, stack_of }
import ./samples { any_enclosures, any_mark, enclosed_of, enclosed_stack, scheme_of }

test "a marked cut keeps characters whole if it's asked to" {
  json = enclosed_of(:json)
  (limit, expected) = each(
    (12, shortened(`"café noir"`, 10)),
    (10, shortened(`"café..."`, 5)),
    (9, shortened(`"caf..."`, 3)),
  )
  expect json.escape_up_to_marked("café noir", limit, "...", :characters) == expected
  expect json.fitting_size_marked("café noir", limit, "...", :characters) == expected.input_size
}

test "so does one with no marker" {
  json = enclosed_of(:json)
  (limit, expected) = each((7, shortened(`"café"`, 5)), (6, shortened(`"caf"`, 3)))
  expect json.escape_up_to("café noir", limit, :characters) == expected
  expect json.fitting_size("café noir", limit, :characters) == expected.input_size
}

test "a caller who doesn't ask still gets a cut between bytes" {
  json = enclosed_of(:json)
  expect json.escape_up_to("café noir", 6) == shortened(concat([`"caf`, [0xc3], `"`]), 4)
  expect json.fitting_size("café noir", 6) == 4
  expect json.fitting_size_marked("café noir", 9, "...") == 4
}

test "it fails just when a cut between bytes does" {
  json = enclosed_of(:json)
  expect json.escape_up_to_marked("café noir", 4, "...", :characters) fails NoRoomForMarker {}
  expect json.fitting_size_marked("café noir", 4, "...", :characters) fails NoRoomForMarker {}
  expect json.escape_up_to("é", 1, :characters) fails TooSmall {}
  expect json.escape_up_to("é", 3, :characters) == shortened(`""`, 0)
  expect json.escape_up_to_marked("日本", 6, "...", :characters) == shortened(`"..."`, 0)
}

test "a character's sequences are all kept or all left out" {
  percent = Scheme(hex_rules("%", byte => byte == '%' or byte >= 128, :upper))
  (limit, expected) = each(
    (18, shortened("%E6%97%A5%E6%9C%AC", 6)),
    (17, shortened("%E6%97%A5", 3)),
    (8, shortened("", 0)),
  )
  expect percent.escape_up_to("日本", limit, :characters) == expected
  expect percent.fitting_size("日本", limit, :characters) == expected.input_size
}

test "whole characters leave room for the marker as it's escaped" {
  percent = Scheme(hex_rules("%", byte => byte == '%' or byte == '.' or byte >= 128, :upper))
  expect percent.escape_up_to_marked("aé日本", 8, "...", :characters) fails NoRoomForMarker {}

  (limit, expected) = each(
    (25, shortened("a%C3%A9%E6%97%A5%E6%9C%AC", 9)),
    (24, shortened("a%C3%A9%2E%2E%2E", 3)),
    (15, shortened("a%2E%2E%2E", 1)),
    (9, shortened("%2E%2E%2E", 0)),
  )
  expect percent.escape_up_to_marked("aé日本", limit, "...", :characters) == expected
}

test "only the input says what a character is, even if the marker would complete one" {
  expect scheme_of(:csv).escape_up_to_marked([0x61, 0xc3, 0x62, 0x63], 3, [0xa9], :characters)
    == shortened([0x61, 0xc3, 0xa9], 2)
}

test "characters are kept whole at the most that a List can hold too" {
  deep = samples.nested_csv(47)
  expect deep.fitting_size("aé", 1 << 56) == 2
  expect deep.fitting_size("aé", 1 << 56, :characters) == 1
  expect deep.fitting_size("é", 1 << 56, :characters) == 2
}

test "only a well-formed character moves the cut" {
  (text, limit, kept): (List<u8>, Size, Size) = each(
    ([0x61, 0xf0, 0x9f, 0x98, 0x80, 0x62], 4, 1),
    ([0x61, 0xf0, 0x9f, 0x98, 0x80, 0x62], 5, 5),
    ([0x61, 0xe2, 0x82, 0x62], 2, 2),
    ([0xed, 0xa0, 0x80], 2, 2),
    ([0xc3, 0xa9, 0xa9, 0xa9], 3, 3),
    ([0x61, 0xe2, 0x82], 2, 2),
    ([0xc0, 0x80], 1, 1),
    ([0xf4, 0x90, 0x80, 0x80], 3, 3),
  )
  expect scheme_of(:csv).escape_up_to(text, limit, :characters) == shortened(text[..kept], kept)
  expect scheme_of(:csv).fitting_size(text, limit, :characters) == kept
}

test "an accent that's a character of its own gets no special care" {
  expect scheme_of(:csv).escape_up_to("e\u{301}", 2, :characters) == shortened("e", 1)
}

// Returns characters of every size, and reserved bytes. Some of the characters are damaged.
fn any_characters(edit rng: Rng, rules: [Rule]) -> List<u8> {
  kinds = ["a", "é", "\u{7ff}", "\u{800}", "日", "\u{d7ff}", "\u{10000}", "😀", "\u{10ffff}"]
  var text = List<u8>()
  for _ in 0..rng.below([6, 40][rng.below(2)]) {
    var part = copy kinds[rng.below(kinds.size)].bytes
    match rng.below(8) {
      0 => part.truncate(part.size - 1)
      1 => part[rng.below(part.size)] = u8(128 + rng.below(128))
      2 => part.extend(any_mark(edit rng, rules))
      else => {}
    }

    text.extend(part)
  }

  text
}

test "every scheme's cut is the one between bytes, moved out of any character" (seed: u64) {
  var rng = random.new(seed)
  rules = samples.any_layers(edit rng).first_items(3).list()
  stack = stack_of(rules)
  layers = model.bare_layers(rules)
  text = any_characters(edit rng, rules.flatten())
  marker = any_mark(edit rng, rules.flatten())
  for _ in 0..5 {
    limit = rng.below(model.enclose(layers, text).size + 2)
    expect model_cut(layers, text, limit, [], :characters) is some(plain)
      and stack.escape_up_to(text, limit, :characters) == plain
      and stack.fitting_size(text, limit, :characters) == plain.input_size

    _ = Stack.bare(stack).expect_marked_cut(layers, text, limit, marker, :characters)
  }
}

test "so is an enclosed cut" (seed: u64) {
  var rng = random.new(seed)
  layers = any_enclosures(edit rng).first_items(3).list()
  stack = enclosed_stack(edit rng, layers)
  rules = layers.flat_map(layer => layer.rules)
  text = any_characters(edit rng, rules)
  marker = any_mark(edit rng, rules)
  least = model.enclose(layers, []).size
  for _ in 0..5 {
    limit = least + rng.below(model.enclose(layers, text).size - least + 2)
    expect model_cut(layers, text, limit, [], :characters) is some(plain)
      and stack.escape_up_to(text, limit, :characters) == plain
      and stack.fitting_size(text, limit, :characters) == plain.input_size

    _ = Stack.enclosed(stack).expect_marked_cut(layers, text, limit, marker, :characters)
  }
}

test "a cut of valid UTF-8 is valid UTF-8, at any limit" (text: Text) {
  json = enclosed_of(:json)
  for limit in 5..=json.escaped_size(text) {
    expect json.escape_up_to(text, limit, :characters).bytes.utf8() is not none
    expect json.escape_up_to_marked(text, limit, "…", :characters).bytes.utf8() is not none
  }
}
