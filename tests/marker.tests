import escaping { Field, NoRoomForMarker, Scheme, TooSmall }
import random
import ./cut_checks { Stack, shortened }
import ./model
import ./sample_rules { json_rules, stack_of }
import ./samples {
  any_enclosures, any_layers, any_mark, any_text, enclosed_of, enclosed_stack, nested, nested_csv,
  scheme_of,
}

test "a text that's cut ends with the marker, and one that fits doesn't" {
  json = Scheme(json_rules(:minimal))
  (limit, expected) = each(
    (1 << 56, shortened(`say \"hi\" now`, 12)),
    (14, shortened(`say \"hi\" now`, 12)),
    (13, shortened(`say \"hi\"...`, 8)),
    (12, shortened(`say \"hi...`, 7)),
    (8, shortened("say ...", 4)),
    (3, shortened("...", 0)),
  )
  expect json.escape_up_to_marked(`say "hi" now`, limit, "...") == expected
  expect json.fitting_size_marked(`say "hi" now`, limit, "...") == expected.input_size
}

test "there's no output if a marker is needed and doesn't fit" {
  csv = scheme_of(:csv)
  limit = each(0..3)
  expect csv.escape_up_to_marked("abc", limit, "...") fails NoRoomForMarker {}
  expect csv.fitting_size_marked("abc", limit, "...") fails NoRoomForMarker {}
  expect csv.escape_up_to_marked("abc"[..limit], limit, "...") == shortened("abc"[..limit], limit)
  expect "{NoRoomForMarker {}}"
    == "the text has to be cut, and the limit is too small for the marker"
}

test "every layer escapes the marker, and that's the size that counts" {
  stack = scheme_of(:csv).then(scheme_of(:json))
  expect stack.escape_up_to_marked("abcdefgh", 7, `"!`) == shortened(`ab\"\"!`, 2)
  expect stack.escape_up_to_marked("abcdefgh", 5, `"!`) == shortened(`\"\"!`, 0)
  expect stack.escape_up_to_marked("abcdefgh", 4, `"!`) fails NoRoomForMarker {}
}

test "a marker isn't mistaken for the end of a sequence that the kept text begins" {
  crlf = scheme_of(:crlf)
  cut = crlf.escape_up_to_marked("a\rbcd", 4, "\n")
  expect cut == shortened("a\r\r\n", 2)
  expect crlf.unescape(cut.bytes) == "a\r\n".bytes
}

test "fitting_size_marked counts bytes by default, and may stop inside a character" {
  percent = scheme_of(:percent)
  kept = percent.fitting_size_marked("café noir", 9, "cut")
  expect kept == 4
  expect percent.escape("café noir".first_bytes(kept) + "cut") == "cafcut".bytes
}

test "a text or a marker may be too large to write" {
  deep = nested(:csv, 100)
  limit = each(1000, 1 << 56)
  expect deep.escape_up_to_marked(`ab"c`, limit, "...") == shortened("ab...", 2)
  expect deep.escape_up_to_marked("abc", limit, `"`) == shortened("abc", 3)
  expect deep.escape_up_to_marked(`ab"c`, limit, `"`) fails NoRoomForMarker {}
}

test "the marker counts against the most that a List can hold too" {
  // Each quote becomes 2^47 bytes.
  expect nested(:csv, 47).fitting_size_marked(`""`, 1 << 56, ".") == 2
  expect nested(:csv, 47).fitting_size_marked(`"""`, 1 << 56, ".") == 1
}

test "a marked cut is what the model says, and an empty marker gives a plain cut" (seed: u64) {
  var rng = random.new(seed)
  rules = any_layers(edit rng)
  stack = stack_of(rules)
  layers = model.bare_layers(rules)
  text = any_text(edit rng, rules.flatten(), [8, 100][rng.below(2)])
  marker = any_text(edit rng, rules.flatten(), [4, 4, 80][rng.below(3)])
  least = model.enclose(layers, marker).size
  most = model.enclose(layers, text).size
  for limit in [max(least - 1, 0), least, rng.below(most + 1), max(most - 1, 0), most] {
    _ = Stack.bare(stack).expect_marked_cut(layers, text, limit, marker, :bytes)
    expect stack.escape_up_to_marked(text, limit, "") == stack.escape_up_to(text, limit)
  }
}

test "the marker comes inside every closing" {
  stack = enclosed_of(:csv).then(enclosed_of(:json))
  (limit, expected) = each(
    (17, shortened(`"\"2\"\" nails\""`, 8)),
    (16, shortened(`"\"2\"\" n...\""`, 4)),
    (13, shortened(`"\"2...\""`, 1)),
    (9, shortened(`"\"...\""`, 0)),
  )
  expect stack.escape_up_to_marked(`2" nails`, limit, "...") == expected
  expect stack.fitting_size_marked(`2" nails`, limit, "...") == expected.input_size
}

test "it's read back as part of the text" {
  stack = enclosed_of(:csv).then(enclosed_of(:json))
  expect stack.unescape(stack.escape_up_to_marked(`2" nails`, 16, "...").bytes) == `2" n...`.bytes

  cell = enclosed_of(:cell)
  document = concat([cell.escape_up_to_marked("a<b & c", 22, "…").bytes, "<td>"])
  expect cell.read_field(document) == Field { bytes: copy "a<b …".bytes, size: 19 }
}

test "a marker is measured in bytes, and not in characters" {
  cell = enclosed_of(:cell)
  (limit, expected) =
    each((23, shortened("<td>a&lt;b &amp; c</td>", 7)), (22, shortened("<td>a&lt;b …</td>", 4)))
  expect cell.escape_up_to_marked("a<b & c", limit, "…") == expected
  expect cell.fitting_size_marked("a<b & c", limit, "…") == expected.input_size
}

test "a text that fits is never marked, whatever the marker is and however the text ends" {
  csv = enclosed_of(:csv)
  (text, limit, marker, expected) = each(
    ("ab", 4, "[cut]", shortened(`"ab"`, 2)),
    ("", 2, "[cut]", shortened(`""`, 0)),
    ("wait...", 9, "...", shortened(`"wait..."`, 7)),
    ("wait...", 8, "...", shortened(`"wai..."`, 3)),
  )
  expect csv.escape_up_to_marked(text, limit, marker) == expected
  expect csv.fitting_size_marked(text, limit, marker) == expected.input_size
}

test "an empty marker gives a plain enclosed cut" {
  stack = enclosed_of(:csv).then(enclosed_of(:json))
  (limit, expected) = each((16, shortened(`"\"2\"\" nail\""`, 7)), (6, shortened(`"\"\""`, 0)))
  expect stack.escape_up_to_marked(`2" nails`, limit, "") == expected
  expect stack.fitting_size_marked(`2" nails`, limit, "") == expected.input_size
}

test "the openings and closings have to fit first, and then the marker" {
  stack = enclosed_of(:csv).then(enclosed_of(:json))
  marker = each("", "...")
  expect stack.escape_up_to_marked(`2" nails`, 5, marker) fails TooSmall {}
  expect stack.fitting_size_marked(`2" nails`, 5, marker) fails TooSmall {}

  limit = each(6, 8)
  expect stack.escape_up_to_marked(`2" nails`, limit, "...") fails NoRoomForMarker {}
  expect stack.fitting_size_marked(`2" nails`, limit, "...") fails NoRoomForMarker {}
}

test "a deep stack refuses a marker without writing its quotes" {
  deep = nested_csv(47)
  expect deep.escape_up_to_marked("abc", 1000, ".") fails TooSmall {}
  expect deep.escape_up_to_marked("abc", 1 << 56, "...") fails NoRoomForMarker {}
  expect deep.fitting_size_marked("abc", 1 << 56, ".") == 1
}

test "a marker can't break out of its field" {
  csv = enclosed_of(:csv)
  cut = csv.escape_up_to_marked("abcdefgh", 9, `","`)
  expect cut == shortened(`"ab"","""`, 2)
  expect csv.read_field(concat([cut.bytes, `,"c"`])) == Field { bytes: copy `ab","`.bytes, size: 9 }
}

test "a million quotes are cut between two pairs" {
  csv = enclosed_of(:csv)
  text = `"`.repeat(1_000_000)
  cut = csv.escape_up_to_marked(text, 1_000_000, "...")
  expect cut.input_size == 499_997 and csv.fitting_size_marked(text, 1_000_000, "...") == 499_997
  expect cut.bytes.size == 999_999 and cut.bytes == (`"` + `""`.repeat(499_997) + `..."`).bytes
}

test "an enclosed marked cut is what the model says, and can be read back" (seed: u64) {
  var rng = random.new(seed)
  layers = any_enclosures(edit rng)
  stack = enclosed_stack(edit rng, layers)
  rules = layers.flat_map(layer => layer.rules)
  text = any_text(edit rng, rules, [8, 100][rng.below(2)])
  marker = any_mark(edit rng, rules) + any_text(edit rng, rules, [0, 0, 80][rng.below(3)])
  empty = model.enclose(layers, []).size
  least = model.enclose(layers, marker).size
  most = model.enclose(layers, text).size
  if empty > 0 {
    expect stack.escape_up_to_marked(text, empty - 1, marker) fails TooSmall {}
  }

  for wanted in [least - 1, least, empty + rng.below(most - empty + 1), most - 1, most] {
    limit = max(wanted, empty)
    if Stack.enclosed(stack).expect_marked_cut(layers, text, limit, marker, :bytes) is some(cut) {
      expect stack.unescape(cut.bytes)
        == if limit < most { text[..cut.input_size] + marker } else { text }
    }

    expect stack.escape_up_to_marked(text, limit, "") == stack.escape_up_to(text, limit)
  }
}
