// The terms and lemmas for the proofs in enclosed.stet.

part of escaping

proof fn enclosures_nest(inner: Enclosed, outer: Enclosed, both: Enclosed) {
  require both.openings() == outer.openings() + outer.scheme.escaped(inner.openings())
  require both.closings() == outer.scheme.escaped(inner.closings()) + outer.closings()
  require every text: List<u8> {
    both.scheme.escaped(text) == outer.scheme.escaped(inner.scheme.escaped(text))
  }

  claim every text: List<u8> { both.escaped(text) == outer.escaped(inner.escaped(text)) } by {
    body = inner.scheme.escaped(text)
    passes.escaped_joins(outer.scheme.passes, inner.openings() + body, inner.closings())
  }
}

proof fn edges_are_all_that_is_added(enclosed: Enclosed) {
  claim every byte: u8 {
    enclosed.escaped([byte]).size
      == enclosed.escaped([]).size + enclosed.scheme.escaped([byte]).size
  }

  passes.nothing_is_escaped(enclosed.scheme.passes)
}

// From the end of its opening, the outermost layer reads the text as `read`, and can go no further
// than `end`.
spec fn Enclosed.stops_at(self, text: [u8], read: [u8], end: Int) -> Bool {
  opening = @opening.outermost()
  @outer_closing().size > 0
    and opening.size <= end <= text.size
    and opening.is_prefix_of(text)
    and @scheme.passes.outer_code().written(read) == text[opening.size..end]
    and is_longest_at(@scheme.passes.outer_code(), text[end..], 0, none)
}

// The outermost layer has a closing, and the text begins with its opening.
spec fn Enclosed.is_opened(self, text: [u8]) -> Bool {
  @outer_closing().size > 0 and @opening.outermost().is_prefix_of(text)
}

// What's been appended to `before` is the bytes of the text's field, which takes up `size`.
spec fn Enclosed.has_read_field(self, text: [u8], before: [u8], out: [u8], size: Int) -> Bool {
  before.is_prefix_of(out)
    and @is_field(text, out[before.size..])
    and size == @escaped(out[before.size..]).size
}

// The text begins with no field, and its fault is at `at`.
spec fn Enclosed.lacks_field(self, text: [u8], at: Size) -> Bool {
  @is_fault(text, at) and every input: List<u8> { not @is_field(text, input) }
}

spec fn Enclosed.has_no_start_past(self, text: [u8], end: Int) -> Bool {
  0 <= end <= text.size and every input: List<u8> {
    if @begins_with(text, input) { @begins_with(text[..end], input) }
  }
}

// What the outermost layer is given for an input, up to the closings of the layers inside it.
spec fn Enclosed.inner_start(self, input: [u8]) -> [u8] {
  @opening.inner() + @scheme.passes.inner_escaped(input)
}

proof fn outermost_writes_all(enclosed: Enclosed, input: [u8]) {
  spec code = enclosed.scheme.passes.outer_code()
  spec opening = enclosed.opening.outermost()
  spec start = enclosed.inner_start(input)

  claim opening.is_prefix_of(enclosed.openings())
  claim enclosed.openings() + enclosed.scheme.escaped(input) == opening + code.written(start)
  claim enclosed.escaped(input)
    == opening + code.written(start + enclosed.closing.inner()) + enclosed.outer_closing()

  edge.outermost_comes_off(enclosed.closing, enclosed.scheme.passes)
  passes.outermost_comes_off(enclosed.scheme.passes, input)
  written_joins(code, enclosed.opening.inner(), enclosed.scheme.passes.inner_escaped(input))
}

// A lone layer's reading is the stack's.
proof fn one_layer_is_all(enclosed: Enclosed, input: [u8]) {
  require enclosed.scheme.passes.layers().size == 1
  claim enclosed.escaped(input)
    == enclosed.opening.outermost()
      + enclosed.scheme.passes.outer_code().written(input)
      + enclosed.outer_closing()

  outermost_writes_all(enclosed, input)
}

proof fn reads_on_is_a_match(enclosed: Enclosed, text: [u8]) {
  spec code = enclosed.scheme.passes.outer_code()

  claim enclosed.reads_on(text) == not is_longest_at(code, text, 0, none)
}

// A field's closing is where the outermost layer stops.
proof fn field_ends_at_stop(enclosed: Enclosed, text: [u8], read: [u8], end: Int, input: [u8]) {
  spec closing = enclosed.outer_closing()

  require enclosed.stops_at(text, read, end), enclosed.is_field(text, input)

  claim closing.is_prefix_of(text[end..]), enclosed.escaped(input) == text[..end + closing.size]

  outermost_writes_all(enclosed, input)
  code = enclosed.scheme.passes.outer_code()
  inside = enclosed.inner_start(input) + enclosed.closing.inner()
  rest = text[enclosed.opening.outermost().size..]
  passes.outermost_comes_off(enclosed.scheme.passes, input)
  reads_on_is_a_match(enclosed, rest[code.written(inside).size..])
  reader.stop_is_furthest(code, rest, read, inside)
}

// No well-formed start of the text goes past the place where the outermost layer stops.
proof fn start_ends_by_stop(enclosed: Enclosed, text: [u8], read: [u8], end: Int, input: [u8]) {
  spec start = enclosed.openings() + enclosed.scheme.escaped(input)

  require enclosed.stops_at(text, read, end), start.is_prefix_of(text)

  claim start.size <= end

  outermost_writes_all(enclosed, input)
  code = enclosed.scheme.passes.outer_code()
  rest = text[enclosed.opening.outermost().size..]
  passes.outermost_comes_off(enclosed.scheme.passes, input)
  reader.stop_is_furthest(code, rest, read, enclosed.inner_start(input))
}

proof fn starts_end_by_stop(enclosed: Enclosed, text: [u8], read: [u8], end: Int) {
  require enclosed.stops_at(text, read, end)
  claim enclosed.has_no_start_past(text, end)

  prove every input: List<u8> {
    if enclosed.begins_with(text, input) { enclosed.begins_with(text[..end], input) }
  } by {
    if input.size > 0 { start_ends_by_stop(enclosed, text, read, end, input) }
  }
}

// If no field ends where the outermost layer stops, there's none, and the fault is before the stop.
proof fn field_is_only_at_stop(enclosed: Enclosed, text: [u8], read: [u8], end: Int, at: Size) {
  spec closing = enclosed.outer_closing()

  require enclosed.stops_at(text, read, end), enclosed.is_fault(text[..end], at)
  require not closing.is_prefix_of(text[end..])
    or not enclosed.could_write(text[..end + closing.size])

  claim enclosed.lacks_field(text, at)

  fault_is_before_stop(enclosed, text, read, end, at)
  prove every input: List<u8> { not enclosed.is_field(text, input) } by {
    if enclosed.is_field(text, input) { field_ends_at_stop(enclosed, text, read, end, input) }
  }
}

proof fn lone_fault_is_at_stop(enclosed: Enclosed, text: [u8], read: List<u8>, end: Size) {
  require enclosed.scheme.passes.layers().size == 1, enclosed.stops_at(text, read, end)
  claim enclosed.is_fault(text[..end], end)

  one_layer_is_all(enclosed, read)
  prove enclosed.escaped(read) == text[..end] + enclosed.closings()
}

proof fn fault_is_before_stop(enclosed: Enclosed, text: [u8], read: [u8], end: Int, at: Size) {
  require enclosed.stops_at(text, read, end), enclosed.is_fault(text[..end], at)
  claim enclosed.is_fault(text, at)

  if enclosed.openings().is_prefix_of(text) {
    passes.nothing_is_escaped(enclosed.scheme.passes)
    start_ends_by_stop(enclosed, text, read, end, [])
    prove every cut in end + 1..=text.size, input: List<u8> {
      enclosed.escaped(input) != text[..cut] + enclosed.closings()
    } by {
      if enclosed.escaped(input) == text[..cut] + enclosed.closings() {
        prove enclosed.openings() + enclosed.scheme.escaped(input) == text[..cut]
      }
    }
  }
}

// The fault is at the end of the longest well-formed start of what follows the openings.
proof fn fault_is_found(enclosed: Enclosed, text: [u8], at: Size) {
  spec first = enclosed.openings().size

  require enclosed.openings().is_prefix_of(text), text.size <= max_size
  require enclosed.scheme.passes.is_longest_start(text[first..], at - first)

  claim enclosed.is_fault(text, at)

  longest_start_is_found(enclosed.scheme, text[first..], at - first)
}
