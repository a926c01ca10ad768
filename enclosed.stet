// Schemes whose layers put their text between an opening and a closing, such as quotes or tags.
//
// They're a type of their own because they can fail in ways that a Scheme can't. Adding those to
// Scheme would stop its callers from compiling, if they list or match their failures.

part of escaping

// What's written for the byte `shorter` begins what's written for `longer`.
pub data Overlap { shorter: u8, longer: u8 }

// Why a layer can't have its closing. Either would let a reader mistake where the text ends.
pub type ClosingError = needs_lookahead(Overlap) | closing_reads_as(u8)

ClosingError is Shown {
  fn text(self) -> Text {
    match self {
      :needs_lookahead(Overlap { shorter, longer }) =>
        "what's written for {quoted([shorter])} begins what's written for {quoted([longer])}, "
          + "so the layer can't have a closing"
      :closing_reads_as(byte) => "the closing begins with what's written for {quoted([byte])}"
    }
  }
}

// The limit is too small for the openings and closings, so even empty input wouldn't fit.
pub data TooSmall {}

TooSmall is Shown {
  fn text(self) -> Text { "the limit is too small for the openings and closings" }
}

// A scheme whose layers may each have an opening and a closing. Build one once, as you would a
// Scheme.
pub type Enclosed { scheme: Scheme, opening: Edge, closing: Edge }
  claim @opening.side == :opening, @opening.is_for(@scheme.passes)
  claim @closing.side == :closing, @closing.is_for(@scheme.passes)
  claim @outer_closing().is_empty()
    or @scheme.passes.outer_code().is_prefix_free() and not @reads_on(@outer_closing())

// What the scheme makes of a text.
pub spec fn Enclosed.escaped(self, text: [u8]) -> [u8] {
  @openings() + @scheme.escaped(text) + @closings()
}

// All the layers' openings, and all their closings, as the stack writes them.
pub spec fn Enclosed.openings(self) -> [u8] { @opening.text() }

pub spec fn Enclosed.closings(self) -> [u8] { @closing.text() }

// Builds a layer that writes its opening, the escaped text and its closing. Either may be empty,
// and the layer escapes neither.
pub fn Enclosed.new(rules: [Rule], opening: [u8], closing: [u8]) -> Enclosed
    fails SchemeError | ClosingError {
  claim if succeeds {
    every text: List<u8> {
      result.escaped(text) == opening + escaped_by(rules, text) + closing
    }
  }

  claim if succeeds {
    result.openings() == opening and result.closings() == closing
  }

  claim if succeeds {
    result.outer_closing() == closing and every byte: u8 {
      result.outer_replacement(byte) == replacement_by(rules, byte)
    }
  }

  // The rules are judged first, just as they are without a closing.
  claim if Scheme(rules) fails problem { fails SchemeError(e) and e == problem }
  claim if Scheme(rules) succeeds {
    fails == (closing.size > 0 and (has_overlap(rules) or reads_as_text(rules, closing)))
      and not fails SchemeError
  }

  claim if fails ClosingError.needs_lookahead(Overlap { shorter, longer }) {
    shorter != longer and replacement_by(rules, shorter).is_prefix_of(replacement_by(rules, longer))
  }

  claim if fails ClosingError.closing_reads_as(byte) {
    not has_overlap(rules) and replacement_by(rules, byte).is_prefix_of(closing)
  }

  scheme = Scheme(rules)
  if not closing.is_empty() { check_closing(scheme.passes.outermost(), closing) }
  Enclosed {
    opening: Edge(:opening, scheme.passes, opening),
    closing: Edge(:closing, scheme.passes, closing),
    scheme,
  }
}

fn check_closing(reader: Reader, closing: [u8]) fails ClosingError {
  if reader.overlap() is some((shorter, longer)) {
    fail :needs_lookahead(Overlap { shorter, longer })
  }

  if reader.first_byte(closing) is some(byte) { fail :closing_reads_as(byte) }
}

// Returns a scheme that has no openings or closings, ready to be stacked with ones that do.
pub fn Enclosed.of(take scheme: Scheme) -> Enclosed {
  claim every text: List<u8> { result.escaped(text) == scheme.escaped(text) }
  claim result.openings() == [], result.closings() == [], result.outer_closing() == []

  Enclosed {
    opening: Edge(:opening, scheme.passes, []),
    closing: Edge(:closing, scheme.passes, []),
    scheme,
  }
}

// Returns the scheme that gives this one's whole output to `outer`, which escapes the openings and
// closings with the rest. Either may be a stack already.
pub fn Enclosed.then(take self, outer: Enclosed) -> Enclosed {
  claim every text: List<u8> { result.escaped(text) == outer.escaped(@escaped(text)) }
  claim result.openings() + outer.closings() == outer.escaped(@openings())
  claim outer.openings() + result.closings() == outer.escaped(@closings())
  claim result.outer_closing() == outer.outer_closing()
  claim every byte: u8 {
    result.outer_replacement(byte) == outer.outer_replacement(byte)
  }

  spec before = self
  Enclosed { scheme: inner, opening, closing } = take self
  scheme = inner.then(outer.scheme)
  both = Enclosed {
    opening: opening.then(outer.opening, outer.scheme.passes, scheme.passes),
    closing: closing.then(outer.closing, outer.scheme.passes, scheme.passes),
    scheme,
  }

  proof enclosures_nest(before, outer, both)
  both
}

// Returns the exact size of `escape(text)`, without building it.
pub simd fn Enclosed.escaped_size(self, text: [u8]) -> Size fails TooLarge {
  claim fails == (@escaped(text).size > 1 << 48)
  claim if succeeds { result == @escaped(text).size }

  size = @empty_size() + @scheme.escaped_size(text)
  if size > max_size { fail TooLarge {} }
  size
}

// Returns the escaped text, with its openings and closings.
pub fn Enclosed.escape(self, text: [u8]) -> List<u8> fails TooLarge {
  claim fails == (@escaped(text).size > 1 << 48)
  claim if succeeds { result == @escaped(text) }

  var out = List<u8>()
  @escape_into(edit out, text)
  out
}

// Appends `escape(text)` to `out`, which is left as it was if the call fails.
pub fn Enclosed.escape_into(self, edit out: List<u8>, text: [u8]) fails TooLarge {
  claim fails == (@escaped(text).size > 1 << 48)
  claim out == if succeeds { old out + @escaped(text) } else { old out }

  @write(edit out, text, @escaped_size(text))
}

// Returns the whole output for the longest start of the text that fits in `limit` bytes. So it has
// every opening and closing, and never ends inside a sequence of any layer.
pub fn Enclosed.escape_up_to(self, text: [u8], limit: Size, between: CutUnit = :bytes) -> Shortened
    fails TooSmall {
  claim fails == (@escaped([]).size > min(limit, 1 << 48))
  claim if succeeds {
    @is_cut_between(between, text, limit, result.input_size)
      and result.bytes == @escaped(text[..result.input_size])
  }

  fit = @scheme.fit(text, @room_within(limit), between)
  var bytes = List<u8>()
  @write(edit bytes, text[..fit.input_size], @empty_size() + fit.output_size)
  Shortened { bytes, input_size: fit.input_size }
}

// Returns how many of the text's bytes `escape_up_to` would keep, without escaping them.
pub fn Enclosed.fitting_size(self, text: [u8], limit: Size, between: CutUnit = :bytes) -> Size
    fails TooSmall {
  claim fails == (@escaped([]).size > min(limit, 1 << 48))
  claim if succeeds { @is_cut_between(between, text, limit, result) }

  @scheme.fitting_size(text, @room_within(limit), between)
}

// Returns the whole output if that fits in `limit` bytes. Otherwise it's the output for as much of
// the text as leaves room for the marker, followed by the marker, which is inside every closing.
pub simd fn Enclosed.escape_up_to_marked(
  self,
  text: [u8],
  limit: Size,
  marker: [u8],
  between: CutUnit = :bytes,
) -> Shortened fails TooSmall | NoRoomForMarker {
  claim (fails TooSmall) == (@escaped([]).size > min(limit, 1 << 48))
  claim fails == @lacks_room(text, limit, marker)
  claim if succeeds {
    @is_marked_cut_between(between, text, limit, marker, result.input_size)
      and result.bytes == @escaped(marked(text, result.input_size, marker))
  }

  fit = @scheme.fit_marked(text, @room_within(limit), marker, between)
  var bytes = List<u8>()
  bytes.reserve(@empty_size() + fit.output_size() + row_size)
  @opening.append_to(edit bytes, @scheme.passes)
  @scheme.write_marked(edit bytes, text, marker, fit)
  @closing.append_to(edit bytes, @scheme.passes)
  Shortened { bytes, input_size: fit.text.input_size }
}

// Returns how many of the text's bytes `escape_up_to_marked` would keep, without escaping them.
pub fn Enclosed.fitting_size_marked(
  self,
  text: [u8],
  limit: Size,
  marker: [u8],
  between: CutUnit = :bytes,
) -> Size fails TooSmall | NoRoomForMarker {
  claim (fails TooSmall) == (@escaped([]).size > min(limit, 1 << 48))
  claim fails == @lacks_room(text, limit, marker)
  claim if succeeds { @is_marked_cut_between(between, text, limit, marker, result) }

  @scheme.fitting_size_marked(text, @room_within(limit), marker, between)
}

// The size of the output for empty input, or some size above `max_size` if that is.
fn Enclosed.empty_size(self) -> Size { @opening.size + @closing.size }

// Returns how much of the limit the openings and closings leave for the text.
fn Enclosed.room_within(self, limit: Size) -> Size fails TooSmall {
  claim fails == (@escaped([]).size > min(limit, 1 << 48))
  claim if succeeds {
    result == min(limit, 1 << 48) - @openings().size - @closings().size
  }

  proof passes.nothing_is_escaped(@scheme.passes)
  Size.of(min(limit, max_size) - @empty_size()) else fail TooSmall {}
}

// Appends the output for a text, which the caller has found to be `size` bytes.
simd fn Enclosed.write(self, edit out: List<u8>, text: [u8], size: Size) {
  proved require size == @escaped(text).size, size <= max_size
  claim out == old out + @escaped(text)

  // A short text is stored as a whole row.
  out.reserve(size + row_size)
  @opening.append_to(edit out, @scheme.passes)
  @scheme.write(edit out, text, size - @empty_size())
  @closing.append_to(edit out, @scheme.passes)
}

// Returns the bytes that were escaped to give this text. It fails on anything that `escape` never
// returns, such as a text that lacks an opening or a closing, or goes on after them.
pub fn Enclosed.unescape(self, text: [u8]) -> List<u8> fails Malformed {
  claim succeeds == @could_write(text)
  claim if succeeds { @escaped(result) == text }
  claim if fails Malformed { at } { @is_fault(text, at) }

  var out = List<u8>()
  @unescape_into(edit out, text)
  out
}

// Appends `unescape(text)` to `out`, which is left as it was if the call fails.
pub fn Enclosed.unescape_into(self, edit out: List<u8>, text: [u8]) fails Malformed {
  claim succeeds == @could_write(text)
  claim if succeeds {
    (old out).is_prefix_of(out) and @escaped(out[(old out).size..]) == text
  }

  claim if fails Malformed { at } { @is_fault(text, at) and out == old out }

  @unescape_or_refuse(edit out, text, text.size)
}

// Does the same, for a caller who knows that no well-formed start of the text goes past `end`.
inline fn Enclosed.unescape_or_refuse(self, edit out: List<u8>, text: [u8], end: Size)
    fails Malformed {
  proved require @has_no_start_past(text, end)
  claim succeeds == @could_write(text)
  claim if succeeds {
    (old out).is_prefix_of(out) and @escaped(out[(old out).size..]) == text
  }

  claim if fails Malformed { at } { @is_fault(text[..end], at) and out == old out }

  start = out.size
  if @read(edit out, text) { return }

  at = @find_fault(text[..end], out[start..])
  out.truncate(start)
  fail Malformed { at }
}

// Appends what a text stands for if it's well formed, and returns whether it was. If it wasn't,
// this appends as much as it had read.
fn Enclosed.read(self, edit out: List<u8>, text: [u8]) -> Bool {
  claim result == @could_write(text), (old out).is_prefix_of(out)
  claim if result {
    @escaped(out[(old out).size..]) == text
  } else {
    @begins_with(text, out[(old out).size..])
  }

  if text.size < @empty_size() { return false }
  end = text.size - @closing.size
  if not @opening.begins(text, @scheme.passes) { return false }
  if not @closing.begins(text[end..], @scheme.passes) { return false }
  @scheme.passes.read(edit out, text[@opening.size..end]) == :whole
}

// `known` is what has been read of the text already, most of which needn't be read again.
//
// This reads on into what may be the closings, since those can pass for text too. In CSV, `"a""`
// is well formed to its end, and only lacks a closing.
fn Enclosed.find_fault(self, text: [u8], known: [u8]) -> Size {
  proved require @begins_with(text, known)
  claim @is_fault(text, result)

  if not @opening.begins(text, @scheme.passes) { return 0 }
  proof passes.nothing_is_escaped(@scheme.passes)
  at = @opening.size + @scheme.passes.find_fault(text[@opening.size..], known, :unfinished)
  proof fault_is_found(self, text, at)
  at
}
