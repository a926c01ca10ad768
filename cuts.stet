// Cuts a Scheme's output to a limit, between bytes or between characters.

part of escaping

// Escaped text that was kept within a limit. It stands for the first `input_size` bytes of the
// input, followed by any marker if those aren't all of it.
pub data Shortened { bytes: List<u8>, input_size: Size }

// What a cut keeps whole. With `:characters`, a cut that would fall inside a well-formed UTF-8
// character moves back to that character's start.
pub type CutUnit = bytes | characters

// Returns the start of the unit that an offset is inside, or the offset itself if it's inside none.
inline fn CutUnit.start_of(self, text: [u8], at: Size) -> Size {
  require at <= text.size
  claim @is_boundary(text, result), result == at or result < at < @end_of(text, result)

  if self == :bytes { return at }
  for start in max(at - 3, 0)..at {
    if text.decode_char(start) is some((_, size)) and start + size > at { return start }
  }

  at
}

// Escapes as much of the text as fits in `limit` bytes. Each input byte's output is kept whole or
// left out, so the result never ends inside a sequence of any layer, and it can be unescaped.
pub simd fn Scheme.escape_up_to(
  self,
  text: [u8],
  limit: Size,
  between: CutUnit = :bytes,
) -> Shortened {
  claim @is_cut_between(between, text, limit, result.input_size),
    result.bytes == @escaped(text[..result.input_size])

  if @cut_in_row(text, limit, between) is some(written) {
    return Shortened { bytes: written.output.list(), input_size: written.input_size }
  }

  fit = @fit(text, limit, between)
  var bytes = List<u8>()
  @passes.write(edit bytes, text[..fit.input_size], fit.output_size)
  Shortened { bytes, input_size: fit.input_size }
}

// Escapes and cuts a short text in one step, with no need to measure it first. Returns none if that
// may not give the right cut.
inline fn Scheme.cut_in_row(self, text: [u8], limit: Size, between: CutUnit) -> Written? {
  claim if result is some(written) {
    @is_cut_between(between, text, limit, written.input_size)
      and written.output.bytes() == @escaped(text[..written.input_size])
  }

  // No byte's output is empty, so no more of the text than this can fit.
  start = text.first_items(limit)
  if start.size > row_size { return none }
  written = try @passes.write_short(start, min(limit, row_size))
  kept = written.input_size

  // If it was the row that ran out, and not the limit, more of the text may fit.
  if limit > row_size and kept < start.size { return none }

  // A row is cut between bytes. Moving that out of a character would take a measure after all.
  if between.start_of(text, kept) != kept { return none }

  proof escaped_never_shrinks(self, text.first_items(kept + 1))
  proof cut_moves_back(self, between, text, limit, kept, kept)
  written
}

// Returns how many of the text's bytes `escape_up_to` would keep, without escaping them.
pub fn Scheme.fitting_size(self, text: [u8], limit: Size, between: CutUnit = :bytes) -> Size {
  claim @is_cut_between(between, text, limit, result)

  @fit(text, limit, between).input_size
}

// Finds the longest start of the text that's whole units, and whose output is within the limit.
inline fn Scheme.fit(self, text: [u8], limit: Size, between: CutUnit) -> Fit {
  claim @is_cut_between(between, text, limit, result.input_size)
  claim result.output_size == @escaped(text[..result.input_size]).size

  fit = @passes.fit(text, limit)
  start = between.start_of(text, fit.input_size)
  proof cut_moves_back(self, between, text, limit, fit.input_size, start)
  if start == fit.input_size { return fit }

  proof escaped_splits(self, text[..fit.input_size], start)
  left_out = @escaped_size(text[start..fit.input_size]) catch _ { never }
  Fit { input_size: start, output_size: fit.output_size - left_out }
}
