// The terms and lemmas for the proofs about a Scheme. A caller's own claims can use the pub ones.

part of escaping

// Where the unit that begins at `at` ends. A byte that begins no well-formed character is a unit.
pub spec fn CutUnit.end_of(self, text: [u8], at: Int) -> Int {
  require 0 <= at < text.size
  claim at < result <= text.size

  if self == :characters and utf8_whole(text, at) { at + utf8_width(text[at]) } else { at + 1 }
}

// The offset is in the text, and isn't inside a unit.
pub spec fn CutUnit.is_boundary(self, text: [u8], at: Int) -> Bool {
  0 <= at <= text.size and every start in 0..at { @end_of(text, start) <= at }
}

// The first `size` bytes of the text are whole units, and fit in the limit once they're escaped.
// One more unit wouldn't.
pub spec fn Scheme.is_cut_between(
  self,
  between: CutUnit,
  text: [u8],
  limit: Int,
  size: Int,
) -> Bool {
  room = min(limit, 1 << 48)
  between.is_boundary(text, size)
    and @escaped(text[..size]).size <= room
    and (size == text.size or @escaped(text[..between.end_of(text, size)]).size > room)
}

// What a marked cut stands for: the first `size` bytes of the text, and then the marker if they
// aren't all of it.
pub spec fn marked(text: [u8], size: Int, marker: [u8]) -> [u8] {
  if 0 <= size < text.size { text[..size] + marker } else { text }
}

// `size` is the whole text's if that fits in the limit. Otherwise the first `size` bytes are whole
// units, and fit along with the marker. One more unit wouldn't.
pub spec fn Scheme.is_marked_cut_between(
  self,
  between: CutUnit,
  text: [u8],
  limit: Int,
  marker: [u8],
  size: Int,
) -> Bool {
  room = min(limit, 1 << 48)
  if @escaped(text).size <= room { return size == text.size }
  between.is_boundary(text, size)
    and size < text.size
    and @escaped(text[..size] + marker).size <= room
    and @escaped(text[..between.end_of(text, size)] + marker).size > room
}

// Neither the whole text nor the marker alone fits in the limit.
pub spec fn Scheme.lacks_room(self, text: [u8], limit: Int, marker: [u8]) -> Bool {
  min(@escaped(text).size, @escaped(marker).size) > min(limit, 1 << 48)
}

// The fit has the sizes of a start of the text, and of the marker if that's needed.
spec fn Scheme.has_sizes(self, text: [u8], marker: [u8], fit: MarkedFit) -> Bool {
  fit.text.input_size <= text.size
    and fit.marker.input_size == (if fit.text.input_size < text.size { marker.size } else { 0 })
    and fit.text.output_size == @escaped(text[..fit.text.input_size]).size
    and fit.marker.output_size == @escaped(marker[..fit.marker.input_size]).size
    and fit.text.output_size + fit.marker.output_size <= max_size
}

pub spec fn Scheme.could_write(self, text: [u8]) -> Bool {
  any input: List<u8> { @escaped(input) == text }
}

// The scheme could have written the text up to `at`, and couldn't have written any more of it.
pub spec fn Scheme.is_fault(self, text: [u8], at: Size) -> Bool {
  at < text.size
    and @could_write(text[..at])
    and every end in at + 1..=text.size { not @could_write(text[..end]) }
}

// What's written for one byte begins what's written for another.
pub spec fn has_overlap(rules: [Rule]) -> Bool {
  any a: u8, b: u8 {
    a != b and replacement_by(rules, a).is_prefix_of(replacement_by(rules, b))
  }
}

// Two rules give the byte different replacements.
pub spec fn has_conflict(rules: [Rule], byte: u8) -> Bool {
  any a in rules, b in rules {
    a.byte == byte and b.byte == byte and a.replacement != b.replacement
  }
}

// What the rules say to write for a byte.
pub spec fn replacement_by(rules: [Rule], byte: u8) -> [u8] {
  claim if any rule in rules { rule.byte == byte } {
    any rule in rules { rule.byte == byte and rule.replacement == result }
  } else {
    result == [byte]
  }

  rule = rules.last() else return [byte]
  if rule.byte == byte { rule.replacement } else { replacement_by(rules[..rules.size - 1], byte) }
}

// What the rules say to write for a text.
pub spec fn escaped_by(rules: [Rule], text: [u8]) -> [u8] {
  first = text.first() else return []
  replacement_by(rules, first) + escaped_by(rules, text[1..])
}

// A cut between bytes gives the one between units, once it's moved to the start of its unit.
proof fn cut_moves_back(
  scheme: Scheme,
  between: CutUnit,
  text: [u8],
  limit: Int,
  cut: Int,
  start: Int,
) {
  require scheme.passes.is_cut(text, min(limit, max_size), cut), between.is_boundary(text, start)
  require start == cut or start < cut < between.end_of(text, start)
  claim scheme.is_cut_between(between, text, limit, start)

  escaped_splits(scheme, text[..cut], start)
  if start < text.size {
    escaped_splits(scheme, text[..between.end_of(text, start)], cut + 1)
  }
}

proof fn longest_start_is_found(scheme: Scheme, text: [u8], size: Int) {
  require text.size <= max_size, scheme.passes.is_longest_start(text, size)
  claim scheme.could_write(text[..size])
  claim every end in size + 1..=text.size { not scheme.could_write(text[..end]) }

  prove every input: AnyText {
    if scheme.escaped(input.bytes) == text[..size] { scheme.could_write(text[..size]) }
  } by {
    escaped_never_shrinks(scheme, input.bytes)
  }
}

pub proof fn escaped_is_unique(scheme: Scheme, text: [u8]) {
  claim every other: List<u8> {
    if scheme.escaped(other) == scheme.escaped(text) { other == text }
  }

  passes.escaped_is_unique(scheme.passes, text)
}

pub proof fn escaped_splits(scheme: Scheme, text: [u8], middle: Int) {
  require 0 <= middle <= text.size
  claim scheme.escaped(text) == scheme.escaped(text[..middle]) + scheme.escaped(text[middle..])

  passes.escaped_splits(scheme.passes, text, middle)
}

pub proof fn escaped_never_shrinks(scheme: Scheme, text: [u8]) {
  claim scheme.escaped(text).size >= text.size

  passes.escaped_never_shrinks(scheme.passes, text)
}
