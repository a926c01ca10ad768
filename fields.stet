// Reads an Enclosed's field out of a longer text, in which nothing else says where it ends.

part of escaping

// The outermost layer has no closing, so nothing marks where a field ends.
pub data NoClosing {}

NoClosing is Shown {
  fn text(self) -> Text {
    "a field can't be read, since the outermost layer has no closing"
  }
}

// A field's original bytes, and how much of the text it took up, with its openings and closings.
pub data Field { bytes: List<u8>, size: Size }

// Reading can't know a field's size, so it leaves spare room, which a field of up to this size
// gives back. A larger one has hardly touched its own, and would be held twice while it was moved.
const max_trimmed_size = 256 << 10

// Reads the field that the text begins with, whatever comes after it. The outermost layer alone
// finds the end. A missing or damaged field fails as `unescape(text)` would.
pub fn Enclosed.read_field(self, text: [u8]) -> Field fails Malformed | NoClosing {
  claim (fails NoClosing) == @outer_closing().is_empty()
  claim succeeds == (@outer_closing().size > 0 and any input: List<u8> { @is_field(text, input) })
  claim if succeeds {
    @is_field(text, result.bytes) and result.size == @escaped(result.bytes).size
  }

  claim if fails Malformed { at } { @is_fault(text, at) }

  var bytes = List<u8>()
  size = @read_field_into(edit bytes, text)
  if bytes.size <= max_trimmed_size { bytes.shrink_to_fit() }
  Field { bytes, size }
}

// Appends the bytes of `read_field(text)` to `out`, and returns the field's size in the text. `out`
// is left as it was if the call fails.
pub fn Enclosed.read_field_into(self, edit out: List<u8>, text: [u8]) -> Size
    fails Malformed | NoClosing {
  claim (fails NoClosing) == @outer_closing().is_empty()
  claim succeeds == (@outer_closing().size > 0 and any input: List<u8> { @is_field(text, input) })
  claim if succeeds {
    (old out).is_prefix_of(out)
      and @is_field(text, out[(old out).size..])
      and result == @escaped(out[(old out).size..]).size
  } else {
    out == old out
  }

  claim if fails Malformed { at } { @is_fault(text, at) }

  if @closing.outermost().is_empty() { fail NoClosing {} }
  if not text.starts_with(@opening.outermost()) { fail Malformed { at: 0 } }
  if @scheme.passes.layer_count() == 1 {
    @read_lone_field(edit out, text)
  } else {
    @read_stacked_field(edit out, text)
  }
}

// A lone layer is unescaped on the way to its end, and any fault is just where it stops.
inline fn Enclosed.read_lone_field(self, edit out: List<u8>, text: [u8]) -> Size fails Malformed {
  proved require @is_opened(text), @scheme.passes.layers().size == 1
  claim if succeeds { @has_read_field(text, old out, out, result) }
  claim if fails Malformed { at } { @lacks_field(text, at) and out == old out }

  start = out.size
  opening_size = @opening.outermost().size
  stop = @scheme.passes.outermost().append_start(edit out, text[opening_size..])
  end = opening_size + stop.size
  proof one_layer_is_all(self, stop.input)
  if @field_size(text, end) is some(size) { return size }

  proof field_is_only_at_stop(self, text, stop.input, end, end)
  out.truncate(start)
  fail Malformed { at: end }
}

// A stack's outermost layer only finds the end. The field is then unescaped by the passes that the
// layers share. No well-formed start goes past that end, so any fault is looked for before it.
inline fn Enclosed.read_stacked_field(self, edit out: List<u8>, text: [u8]) -> Size
    fails Malformed {
  proved require @is_opened(text)
  claim if succeeds { @has_read_field(text, old out, out, result) }
  claim if fails Malformed { at } { @lacks_field(text, at) and out == old out }

  opening_size = @opening.outermost().size
  stop = @scheme.passes.outermost().skip_start(edit out, text[opening_size..])
  end = opening_size + stop.size
  size = @field_size(text, end) else {
    at = @find_fault(text[..end], [])
    proof field_is_only_at_stop(self, text, stop.input, end, at)
    fail Malformed { at }
  }

  proof starts_end_by_stop(self, text, stop.input, end)
  @unescape_or_refuse(edit out, text[..size], end)
  size
}

// Returns the size of a field whose outermost closing is at `end`, or none if that isn't there.
inline fn Enclosed.field_size(self, text: [u8], end: Size) -> Size? {
  require end <= text.size

  closing = @closing.outermost()
  if text[end..].starts_with(closing) { end + closing.size } else { none }
}
