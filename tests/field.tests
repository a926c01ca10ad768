import escaping { Enclosed, Field, Malformed, NoClosing, Rule }
import random
import ./model { Layer }
import ./sample_rules { rules_of }
import ./samples {
  Enclosure, any_enclosures, any_text, built, enclosed_of, enclosed_stack, layer_of, nested_csv,
  scheme_of,
}

fn field(bytes: Str, size: Size) -> Field { Field { bytes: copy bytes.bytes, size } }

test "a field is read up to its closing" {
  csv = enclosed_of(:csv)
  expect csv.read_field(`"a""b","c"`) == field(`a"b`, 6)
  expect csv.read_field(`"","c"`) == field("", 2)
  expect csv.read_field(`"a"`) == field("a", 3)
  expect enclosed_of(:json).read_field(`"a","b"`) == field("a", 3)
  expect csv.then(enclosed_of(:json)).read_field(`"\"a\"\"b\"",1`) == field(`a"b`, 12)
  expect enclosed_of(:cell).read_field("<td>a&lt;/td></td><td>b</td>") == field("a</td>", 18)
  expect enclosed_of(:shell).read_field(`'it'\''s' -v`) == field("it's", 9)
}

test "a missing or damaged field fails where unescaping would" {
  csv = enclosed_of(:csv)
  expect csv.read_field(`"a""b`) fails Malformed { at: 5 }
  expect csv.read_field("a,b") fails Malformed { at: 0 }

  json = enclosed_of(:json)
  expect json.read_field(`"abc`) fails Malformed { at: 4 }
  expect json.read_field(each(`abc"`, "")) fails Malformed { at: 0 }
  expect json.read_field(`"a\qb"`) fails Malformed { at: 2 }
  expect json.read_field(`"`) fails Malformed { at: 1 }

  expect csv.then(json).read_field(`"\"ab",1`) fails Malformed { at: 5 }
  expect csv.then(json).read_field(`"ab",1`) fails Malformed { at: 0 }
  expect nested_csv(48).read_field(`"a",1`) fails Malformed { at: 0 }
}

test "a closing is taken for text if it and what follows begin with a replacement" {
  expect enclosed_of(:csv).read_field(`"a"` + `"b",`) == field(`a"b`, 6)
  expect enclosed_of(:shell).read_field(`'a'` + `\''`) fails Malformed { at: 6 }
  expect enclosed_of(:shell).read_field(`'a'` + `\'`) == field("a", 3)
}

test "a field that has lost its closing can end at the next one's opening" {
  csv = enclosed_of(:csv)
  expect csv.read_field(`"abc,"def"`) == field("abc,", 6)
  expect csv.unescape(`"abc,"def"`) fails Malformed { at: 5 }
}

test "a closing of several bytes has to be whole, and is only taken once" {
  cell = enclosed_of(:cell)
  expect cell.read_field("<td>a&lt;</tr>") fails Malformed { at: 9 }
  expect cell.read_field("<td></td></td>") == field("", 9)
}

test "an inner layer may need lookahead" {
  stack = Enclosed(rules_of(:crlf), "", "").then(enclosed_of(:csv))
  text = stack.escape("a\r\n\"\r")
  expect text == "\"a\r\r\n\"\"\r\"".bytes
  expect stack.read_field(text + `,"b"`.bytes) == field("a\r\n\"\r", 9)
  expect stack.read_field("\"a\r\n\nb\",\"c\"") fails Malformed { at: 4 }
}

test "no field can be read if the outermost layer has no closing" {
  in_query = enclosed_of(:csv).then(enclosed_of(:query))
  expect in_query.read_field(each("?q=%222%22%22%20nails%22", "", "x")) fails NoClosing {}
  expect enclosed_of(:csv).then(Enclosed.of(scheme_of(:html))).read_field("") fails NoClosing {}
  expect "{NoClosing {}}" == "a field can't be read, since the outermost layer has no closing"
}

test "read_field_into keeps what the list already holds, and adds nothing if it fails" {
  stack = each(enclosed_of(:json), enclosed_of(:csv).then(enclosed_of(:json)))
  text = stack.escape(`a"b`)
  var out = copy "name=".bytes
  expect stack.read_field_into(edit out, text + ",1".bytes) == text.size
  expect stack.read_field_into(edit out, text[..text.size - 1]) fails Malformed { .. }
  expect enclosed_of(:query).read_field_into(edit out, "?q=a") fails NoClosing {}
  expect out == `name=a"b`.bytes
}

test "a sequence or a closing is found wherever it lies in the first windows" {
  layer = layer_of(each(Enclosure.csv, :json, :cell, :shell))
  scheme = built(layer)
  byte = layer.rules[0].byte
  for size in 0..200 {
    original = List.filled(size, u8('x')) + [byte, byte]
    text = model.enclose([layer], original)
    expect scheme.read_field(text + [','] + text) == Field { bytes: original, size: text.size }
  }
}

test "a replacement may be longer than any window" {
  scheme = Enclosed([Rule('$', "$" + "a".repeat(20_000))], "", "$;")
  text = scheme.escape("$a$$")
  expect scheme.read_field(text + text) == field("$a$$", text.size)
}

test "a stack of several passes that needs lookahead fails where unescaping would" {
  inner = Enclosed.of(scheme_of(:long).then(scheme_of(:lookahead)))
  stack = inner.then(enclosed_of(:json))
  start = stack.escape("b" + "c".repeat(each(1, 1000)))
  text = concat([start[..start.size - 1], each(`b"`, `c"`, `\q"`, "b"), ",1"])
  expect stack.unescape(text) fails Malformed { at }
    and stack.read_field(text) fails Malformed { at: place }
    and place == at
}

test "a field is read as the model says, whole or damaged, whatever follows it" (seed: u64) {
  var rng = random.new(seed)
  var layers = any_enclosures(edit rng).first_items(2).list()
  if layers[layers.size - 1].closing.is_empty() {
    layers.push(layer_of([Enclosure.csv, :json, :cell, :shell][rng.below(4)]))
  }

  stack = enclosed_stack(edit rng, layers)
  outer = layers[layers.size - 1]
  for _ in 0..5 {
    original = any_text(edit rng, layers.flat_map(layer => layer.rules), [3, 80][rng.below(2)])
    written = model.enclose(layers, original)
    rest = samples.any_mark(edit rng, outer.rules) + written.first_items(rng.below(80))
    var text = written + rest
    if not outer.rules.any(rule => (outer.closing + rest).starts_with(rule.replacement)) {
      expect stack.read_field(text) == Field { bytes: original, size: written.size }
    }

    if rng.below(4) > 0 { samples.damage(edit rng, edit text) }
    expect_field_as_model(stack, outer, text)
  }
}

fn expect_field_as_model(stack: Enclosed, outer: Layer, text: [u8]) {
  if model.field_size(outer, text) is some(size) and unescaped(stack, text[..size]) is some(bytes) {
    expect stack.read_field(text) == Field { bytes, size }
  } else {
    expect stack.unescape(text) fails Malformed { at }
      and stack.read_field(text) fails Malformed { at: place }
      and place == at
  }
}

fn unescaped(stack: Enclosed, text: [u8]) -> List<u8>? {
  stack.unescape(text) catch _ { none }
}
