// Helpers for the tests of cuts.

import escaping { CutUnit, Enclosed, NoRoomForMarker, Scheme, Shortened }
import ./model { Layer }

pub fn shortened(bytes: [u8], input_size: Size) -> Shortened {
  Shortened { bytes: copy bytes, input_size }
}

// The two types have the same calls for cuts, and the model is the same for both.
pub type Stack = bare(Scheme) | enclosed(Enclosed)

// Returns the model's cut between bytes, moved back if characters are to be kept whole.
pub fn model_cut(
  layers: [Layer],
  text: [u8],
  limit: Size,
  marker: [u8],
  between: CutUnit,
) -> Shortened? {
  (cut, whole) = try model.marked_cut(layers, text, limit, marker)
  if cut == text.size or between == :bytes { return shortened(whole, cut) }
  kept = model.keep_characters_whole(text, cut)
  shortened(model.enclose(layers, text[..kept] + marker), kept)
}

// Expects both marked calls to answer as the model does for these layers, and returns any cut.
pub fn Stack.expect_marked_cut(
  self,
  layers: [Layer],
  text: [u8],
  limit: Size,
  marker: [u8],
  between: CutUnit,
) -> Shortened? {
  expected = model_cut(layers, text, limit, marker, between)
  if expected is some(cut) {
    expect @escape_up_to_marked(text, limit, marker, between) == cut
    expect @fitting_size_marked(text, limit, marker, between) == cut.input_size
  } else {
    expect @escape_up_to_marked(text, limit, marker, between) fails NoRoomForMarker {}
    expect @fitting_size_marked(text, limit, marker, between) fails NoRoomForMarker {}
  }

  expected
}

fn Stack.escape_up_to_marked(
  self,
  text: [u8],
  limit: Size,
  marker: [u8],
  between: CutUnit,
) -> Shortened {
  match self {
    :bare(stack) => stack.escape_up_to_marked(text, limit, marker, between)
    :enclosed(stack) => stack.escape_up_to_marked(text, limit, marker, between)
  }
}

fn Stack.fitting_size_marked(
  self,
  text: [u8],
  limit: Size,
  marker: [u8],
  between: CutUnit,
) -> Size {
  match self {
    :bare(stack) => stack.fitting_size_marked(text, limit, marker, between)
    :enclosed(stack) => stack.fitting_size_marked(text, limit, marker, between)
  }
}
