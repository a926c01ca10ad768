// The terms and lemmas for the proofs about an Enclosed. A caller's claims can use the pub ones.

part of escaping

// The first `size` bytes of the text are whole units, and their output fits in the limit. That for
// one more unit wouldn't.
pub spec fn Enclosed.is_cut_between(
  self,
  between: CutUnit,
  text: [u8],
  limit: Int,
  size: Int,
) -> Bool {
  room = min(limit, 1 << 48)
  between.is_boundary(text, size)
    and @escaped(text[..size]).size <= room
    and (size == text.size or @escaped(text[..between.end_of(text, size)]).size > room)
}

// `size` is the whole text's if its output fits in the limit. Otherwise the first `size`
// bytes are whole units, and the output for them and the marker fits. That with one more wouldn't.
pub spec fn Enclosed.is_marked_cut_between(
  self,
  between: CutUnit,
  text: [u8],
  limit: Int,
  marker: [u8],
  size: Int,
) -> Bool {
  room = min(limit, 1 << 48)
  if @escaped(text).size <= room { return size == text.size }
  between.is_boundary(text, size)
    and size < text.size
    and @escaped(text[..size] + marker).size <= room
    and @escaped(text[..between.end_of(text, size)] + marker).size > room
}

// Neither the output for the whole text nor that for the marker alone fits in the limit.
pub spec fn Enclosed.lacks_room(self, text: [u8], limit: Int, marker: [u8]) -> Bool {
  min(@escaped(text).size, @escaped(marker).size) > min(limit, 1 << 48)
}

pub spec fn Enclosed.could_write(self, text: [u8]) -> Bool {
  any input: List<u8> { @escaped(input) == text }
}

// `at` is 0 if the text lacks an opening. Otherwise the scheme could have written the text up to
// `at` and then the closings. It couldn't have written any more of it before them.
pub spec fn Enclosed.is_fault(self, text: [u8], at: Size) -> Bool {
  if not @openings().is_prefix_of(text) { return at == 0 }
  at <= text.size
    and @could_write(text[..at] + @closings())
    and every end in at + 1..=text.size { not @could_write(text[..end] + @closings()) }
}

// The text begins with the output for `input`, and the outermost layer can't read on from where its
// closing is.
pub spec fn Enclosed.is_field(self, text: [u8], input: [u8]) -> Bool {
  field = @escaped(input)
  field.is_prefix_of(text) and not @reads_on(@outer_closing() + text[field.size..])
}

// The text begins with the openings and the output for `input`, unless that's empty.
spec fn Enclosed.begins_with(self, text: [u8], input: [u8]) -> Bool {
  input.size == 0 or (@openings() + @scheme.escaped(input)).is_prefix_of(text)
}

// The text begins with what the outermost layer writes for some byte.
pub spec fn Enclosed.reads_on(self, text: [u8]) -> Bool {
  any byte: u8 { @outer_replacement(byte).is_prefix_of(text) }
}

// The outermost layer's own closing, and what that layer alone writes for a byte.
pub spec fn Enclosed.outer_closing(self) -> [u8] { @closing.outermost() }

pub spec fn Enclosed.outer_replacement(self, byte: u8) -> [u8] {
  @scheme.passes.outer_code().spellings[byte]
}

// The closing is, or begins with, what the rules say to write for some byte.
pub spec fn reads_as_text(rules: [Rule], closing: [u8]) -> Bool {
  any byte: u8 { replacement_by(rules, byte).is_prefix_of(closing) }
}

pub proof fn enclosed_is_unique(enclosed: Enclosed, text: [u8]) {
  claim every other: List<u8> {
    if enclosed.escaped(other) == enclosed.escaped(text) { other == text }
  }

  escaped_is_unique(enclosed.scheme, text)
}

pub proof fn enclosed_grows(enclosed: Enclosed, text: [u8], size: Int) {
  require 0 <= size <= text.size
  claim enclosed.escaped(text[..size]).size <= enclosed.escaped(text).size

  escaped_splits(enclosed.scheme, text, size)
}

// A text begins with at most one field.
pub proof fn field_is_unique(enclosed: Enclosed, text: [u8], a: List<u8>, b: List<u8>) {
  require enclosed.outer_closing().size > 0, enclosed.is_field(text, a), enclosed.is_field(text, b)
  claim a == b

  outermost_writes_all(enclosed, a)
  inside = enclosed.inner_start(a) + enclosed.closing.inner()
  end = enclosed.escaped(a).size - enclosed.outer_closing().size
  reads_on_is_a_match(enclosed, text[end..])
  field_ends_at_stop(enclosed, text, inside, end, b)
  enclosed_is_unique(enclosed, a)
}

proof fn enclosures_nest(inner: Enclosed, outer: Enclosed, both: Enclosed) {
  require both.openings() == outer.openings() + outer.scheme.escaped(inner.openings())
  require both.closings() == outer.scheme.escaped(inner.closings()) + outer.closings()
  require every text: List<u8> {
    both.scheme.escaped(text) == outer.scheme.escaped(inner.scheme.escaped(text))
  }

  claim every text: List<u8> { both.escaped(text) == outer.escaped(inner.escaped(text)) } by {
    body = inner.scheme.escaped(text)
    passes.escaped_joins(outer.scheme.passes, inner.openings() + body, inner.closings())
  }
}

// From the end of its opening, the outermost layer reads the text as `read`, and can go no further
// than `end`.
spec fn Enclosed.stops_at(self, text: [u8], read: [u8], end: Int) -> Bool {
  opening = @opening.outermost()
  @outer_closing().size > 0
    and opening.size <= end <= text.size
    and opening.is_prefix_of(text)
    and @scheme.passes.outer_code().written(read) == text[opening.size..end]
    and is_longest_at(@scheme.passes.outer_code(), text[end..], 0, none)
}

// The outermost layer has a closing, and the text begins with its opening.
spec fn Enclosed.is_opened(self, text: [u8]) -> Bool {
  @closing.outer_part().size > 0 and @opening.outer_part().is_prefix_of(text)
}

// What's been appended to `before` is the bytes of the text's field, which takes up `size`.
spec fn Enclosed.has_read_field(self, text: [u8], before: [u8], out: [u8], size: Int) -> Bool {
  before.is_prefix_of(out)
    and @is_field(text, out[before.size..])
    and size == @escaped(out[before.size..]).size
}

// The text begins with no field, and its fault is at `at`.
spec fn Enclosed.lacks_field(self, text: [u8], at: Size) -> Bool {
  @is_fault(text, at) and every input: List<u8> { not @is_field(text, input) }
}

spec fn Enclosed.has_no_start_past(self, text: [u8], end: Int) -> Bool {
  0 <= end <= text.size and every input: List<u8> {
    if @begins_with(text, input) { @begins_with(text[..end], input) }
  }
}

// What the outermost layer is given for an input, up to the closings of the layers inside it.
spec fn Enclosed.inner_start(self, input: [u8]) -> [u8] {
  @opening.inner() + @scheme.passes.inner_escaped(input)
}

proof fn outermost_writes_all(enclosed: Enclosed, input: [u8]) {
  spec code = enclosed.scheme.passes.outer_code()
  spec opening = enclosed.opening.outermost()
  spec start = enclosed.inner_start(input)

  claim opening.is_prefix_of(enclosed.openings())
  claim enclosed.openings() + enclosed.scheme.escaped(input) == opening + code.written(start)
  claim enclosed.escaped(input)
    == opening + code.written(start + enclosed.closing.inner()) + enclosed.outer_closing()

  edge.outermost_comes_off(enclosed.closing, enclosed.scheme.passes)
  passes.outermost_comes_off(enclosed.scheme.passes, input)
  written_joins(code, enclosed.opening.inner(), enclosed.scheme.passes.inner_escaped(input))
}

// A lone layer's reading is the stack's.
proof fn one_layer_is_all(enclosed: Enclosed, input: [u8]) {
  require enclosed.scheme.passes.layers().size == 1
  claim enclosed.escaped(input)
    == enclosed.opening.outermost()
      + enclosed.scheme.passes.outer_code().written(input)
      + enclosed.outer_closing()

  outermost_writes_all(enclosed, input)
}

proof fn reads_on_is_a_match(enclosed: Enclosed, text: [u8]) {
  spec code = enclosed.scheme.passes.outer_code()

  claim enclosed.reads_on(text) == not is_longest_at(code, text, 0, none)
}

// A field's closing is where the outermost layer stops.
proof fn field_ends_at_stop(enclosed: Enclosed, text: [u8], read: [u8], end: Int, input: [u8]) {
  spec closing = enclosed.outer_closing()

  require enclosed.stops_at(text, read, end), enclosed.is_field(text, input)

  claim closing.is_prefix_of(text[end..]), enclosed.escaped(input) == text[..end + closing.size]

  outermost_writes_all(enclosed, input)
  code = enclosed.scheme.passes.outer_code()
  inside = enclosed.inner_start(input) + enclosed.closing.inner()
  rest = text[enclosed.opening.outermost().size..]
  passes.outermost_comes_off(enclosed.scheme.passes, input)
  reads_on_is_a_match(enclosed, rest[code.written(inside).size..])
  reader.stop_is_furthest(code, rest, read, inside)
}

// No well-formed start of the text goes past the place where the outermost layer stops.
proof fn start_ends_by_stop(enclosed: Enclosed, text: [u8], read: [u8], end: Int, input: [u8]) {
  spec start = enclosed.openings() + enclosed.scheme.escaped(input)

  require enclosed.stops_at(text, read, end), start.is_prefix_of(text)

  claim start.size <= end

  outermost_writes_all(enclosed, input)
  code = enclosed.scheme.passes.outer_code()
  rest = text[enclosed.opening.outermost().size..]
  passes.outermost_comes_off(enclosed.scheme.passes, input)
  reader.stop_is_furthest(code, rest, read, enclosed.inner_start(input))
}

proof fn starts_end_by_stop(enclosed: Enclosed, text: [u8], read: [u8], end: Int) {
  require enclosed.stops_at(text, read, end)
  claim enclosed.has_no_start_past(text, end)

  prove every input: List<u8> {
    if enclosed.begins_with(text, input) { enclosed.begins_with(text[..end], input) }
  } by {
    if input.size > 0 { start_ends_by_stop(enclosed, text, read, end, input) }
  }
}

// If no field ends where the outermost layer stops, there's none, and the fault is before the stop.
proof fn field_is_only_at_stop(enclosed: Enclosed, text: [u8], read: [u8], end: Int, at: Size) {
  spec closing = enclosed.outer_closing()

  require enclosed.stops_at(text, read, end), enclosed.is_fault(text[..end], at)
  require not closing.is_prefix_of(text[end..])
    or not enclosed.could_write(text[..end + closing.size])

  claim enclosed.lacks_field(text, at)

  fault_is_before_stop(enclosed, text, read, end, at)
  prove every input: List<u8> { not enclosed.is_field(text, input) } by {
    if enclosed.is_field(text, input) { field_ends_at_stop(enclosed, text, read, end, input) }
  }
}

proof fn fault_is_before_stop(enclosed: Enclosed, text: [u8], read: [u8], end: Int, at: Size) {
  require enclosed.stops_at(text, read, end), enclosed.is_fault(text[..end], at)
  claim enclosed.is_fault(text, at)

  if enclosed.openings().is_prefix_of(text) {
    passes.nothing_is_escaped(enclosed.scheme.passes)
    start_ends_by_stop(enclosed, text, read, end, [])
    prove every cut in end + 1..=text.size, input: List<u8> {
      enclosed.escaped(input) != text[..cut] + enclosed.closings()
    } by {
      if enclosed.escaped(input) == text[..cut] + enclosed.closings() {
        prove enclosed.openings() + enclosed.scheme.escaped(input) == text[..cut]
      }
    }
  }
}

// The fault is at the end of the longest well-formed start of what follows the openings.
proof fn fault_is_found(enclosed: Enclosed, text: [u8], at: Size) {
  spec first = enclosed.openings().size

  require enclosed.openings().is_prefix_of(text), text.size <= max_size
  require enclosed.scheme.passes.is_longest_start(text[first..], at - first)

  claim enclosed.is_fault(text, at)

  longest_start_is_found(enclosed.scheme, text[first..], at - first)
}
