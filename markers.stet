// Cuts a Scheme's output to a limit, and ends it with a marker if anything was left out.

part of escaping

// The text has to be cut, and the marker wouldn't fit in the limit even with none of the text.
pub data NoRoomForMarker {}

NoRoomForMarker is Shown {
  fn text(self) -> Text {
    "the text has to be cut, and the limit is too small for the marker"
  }
}

// Escapes the whole text if that fits in `limit` bytes. Otherwise it escapes as much as leaves room
// for the marker, and then the marker, as if that were the rest of the text.
pub simd fn Scheme.escape_up_to_marked(
  self,
  text: [u8],
  limit: Size,
  marker: [u8],
  between: CutUnit = :bytes,
) -> Shortened fails NoRoomForMarker {
  claim fails == @lacks_room(text, limit, marker)
  claim if succeeds {
    @is_marked_cut_between(between, text, limit, marker, result.input_size)
      and result.bytes == @escaped(marked(text, result.input_size, marker))
  }

  fit = @fit_marked(text, limit, marker, between)
  var bytes = List<u8>()
  bytes.reserve(fit.output_size() + row_size)
  @write_marked(edit bytes, text, marker, fit)
  Shortened { bytes, input_size: fit.text.input_size }
}

// Returns how many of the text's bytes `escape_up_to_marked` would keep, without escaping them.
pub fn Scheme.fitting_size_marked(
  self,
  text: [u8],
  limit: Size,
  marker: [u8],
  between: CutUnit = :bytes,
) -> Size fails NoRoomForMarker {
  claim fails == @lacks_room(text, limit, marker)
  claim if succeeds { @is_marked_cut_between(between, text, limit, marker, result) }

  @fit_marked(text, limit, marker, between).text.input_size
}

// How much of each is written. That's all of the text and none of the marker, or else some of the
// text and all of the marker.
data MarkedFit { text: Fit, marker: Fit }

fn MarkedFit.output_size(self) -> Int { @text.output_size + @marker.output_size }

// `fit` never looks further than its limit, so this takes no time for the rest of a huge text, or
// of a huge marker.
fn Scheme.fit_marked(self, text: [u8], limit: Size, marker: [u8], between: CutUnit) -> MarkedFit
    fails NoRoomForMarker {
  claim fails == @lacks_room(text, limit, marker)
  claim if succeeds {
    @is_marked_cut_between(between, text, limit, marker, result.text.input_size)
      and @has_sizes(text, marker, result)
  }

  room = min(limit, max_size)
  unmarked = @passes.fit(text, room)
  proof escaped_splits(self, text, min(unmarked.input_size + 1, text.size))
  if unmarked.input_size == text.size {
    return MarkedFit { text: unmarked, marker: Fit { input_size: 0, output_size: 0 } }
  }

  mark = @passes.fit(marker, room)
  proof escaped_splits(self, marker, min(mark.input_size + 1, marker.size))
  if mark.input_size < marker.size { fail NoRoomForMarker {} }

  kept = @fit(text, room - mark.output_size, between)
  MarkedFit { text: kept, marker: mark }
}

inline fn Scheme.write_marked(self, edit out: List<u8>, text: [u8], marker: [u8], fit: MarkedFit) {
  proved require @has_sizes(text, marker, fit)
  claim out == old out + @escaped(marked(text, fit.text.input_size, marker))

  proof passes.escaped_joins(@passes, text[..fit.text.input_size], marker)
  @write(edit out, text[..fit.text.input_size], fit.text.output_size)
  if fit.marker.input_size > 0 { @write(edit out, marker, fit.marker.output_size) }
}
