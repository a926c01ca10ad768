// SPEC.md's promises, stated of the calls that a user makes.

import ./escaping { CutUnit, Enclosed, Rule, Scheme, TooSmall, escaped_is_unique, escaped_splits }

// Unescaping gives back the original bytes, whatever the scheme is made of.
pub proof fn unescaping_restores(scheme: Scheme, text: [u8]) {
  claim if scheme.escape(text) returns escaped { scheme.unescape(escaped) == text }

  escaped_is_unique(scheme, text)
}

// The reader of each format can take off its own layer, and hand on the rest.
pub proof fn layers_come_off_in_turn(inner: Scheme, outer: Scheme, text: [u8]) {
  claim if inner.then(outer).escape(text) returns escaped {
    inner.unescape(outer.unescape(escaped)) == text
  }

  escaped_is_unique(outer, inner.escaped(text))
  escaped_is_unique(inner, text)
}

pub proof fn the_size_is_exact(scheme: Scheme, text: [u8]) {
  claim if scheme.escape(text) returns escaped { scheme.escaped_size(text) == escaped.size }
}

// A cut keeps to its limit, is a start of the whole output, and gives back a start of the text.
pub proof fn a_cut_is_safe(scheme: Scheme, text: [u8], limit: Size, between: CutUnit) {
  spec cut = scheme.escape_up_to(text, limit, between)

  claim cut.bytes.size <= limit, cut.bytes.is_prefix_of(scheme.escaped(text))
  claim scheme.unescape(cut.bytes) == text[..cut.input_size]

  escaped_splits(scheme, text, cut.input_size)
  escaped_is_unique(scheme, text[..cut.input_size])
}

// It doesn't end inside a sequence of an inner layer either.
pub proof fn a_cut_is_whole_in_each_layer(
  inner: Scheme,
  outer: Scheme,
  text: [u8],
  limit: Size,
  between: CutUnit,
) {
  claim if inner.then(outer) returns stack
      and stack.escape_up_to(text, limit, between) returns cut {
    inner.unescape(outer.unescape(cut.bytes)) == text[..cut.input_size]
  }

  if inner.then(outer) returns stack and stack.escape_up_to(text, limit, between) returns cut {
    kept = text[..cut.input_size]
    escaped_is_unique(outer, inner.escaped(kept))
    escaped_is_unique(inner, kept)
  }
}

// No longer start of the text would have fitted, of those that end between units. So there's only
// one place to cut it, which `escape_up_to` and `fitting_size` both find.
pub proof fn a_cut_wastes_nothing(
  scheme: Scheme,
  text: [u8],
  limit: Size,
  cut: Size,
  size: Size,
  between: CutUnit,
) {
  require scheme.is_cut_between(between, text, limit, cut),
    cut < size,
    between.is_boundary(text, size)
  claim scheme.escaped(text[..size]).size > min(limit, 1 << 48)

  escaped_splits(scheme, text[..size], between.end_of(text, cut))
}

// A cut never falls inside a well-formed character if it's asked not to, and otherwise it may fall
// anywhere. With the law above, it's the cut between bytes, moved out of any character.
pub proof fn only_a_character_moves_a_cut(text: [u8], at: Size) {
  require at <= text.size
  claim CutUnit.bytes.is_boundary(text, at)
  claim CutUnit.characters.is_boundary(text, at) == every start in 0..at {
    if text.decode_char(start) is some((_, size)) { start + size <= at }
  }
}

// Each rule is followed, and a byte that has none is left alone.
pub proof fn the_rules_are_followed(rules: [Rule], byte: u8) {
  claim if Scheme(rules) returns scheme {
    (every rule in rules {
      rule.byte != byte or scheme.escaped([byte]) == rule.replacement
    }) and (rules.any(rule => rule.byte == byte) or scheme.escaped([byte]) == [byte])
  }

  prove escaping.escaped_by(rules, [byte]) == escaping.replacement_by(rules, byte)

  if Scheme(rules) returns _ { prove not escaping.has_conflict(rules, byte) }
}

// The same holds with openings and closings.
pub proof fn enclosed_text_is_restored(scheme: Enclosed, text: [u8]) {
  claim if scheme.escape(text) returns escaped {
    scheme.unescape(escaped) == text and scheme.escaped_size(text) == escaped.size
  }

  escaping.enclosed_is_unique(scheme, text)
}

// A cut keeps to its limit, and is properly closed.
pub proof fn an_enclosed_cut_is_safe(scheme: Enclosed, text: [u8], limit: Size, between: CutUnit) {
  claim if scheme.escape_up_to(text, limit, between) returns cut {
    cut.bytes.size <= limit and scheme.unescape(cut.bytes) == text[..cut.input_size]
  }

  if scheme.escape_up_to(text, limit, between) returns cut {
    escaping.enclosed_is_unique(scheme, text[..cut.input_size])
  }
}

pub proof fn an_enclosed_cut_wastes_nothing(
  scheme: Enclosed,
  text: [u8],
  limit: Size,
  cut: Size,
  size: Size,
  between: CutUnit,
) {
  require scheme.is_cut_between(between, text, limit, cut),
    cut < size,
    between.is_boundary(text, size)
  claim scheme.escaped(text[..size]).size > min(limit, 1 << 48)

  escaping.enclosed_grows(scheme, text[..size], between.end_of(text, cut))
}

// A cut that's given a marker keeps to its limit. If it left anything out, it reads back as a start
// of the text and then the whole marker. If not, it reads back as just the text.
pub proof fn a_cut_is_marked(
  scheme: Scheme,
  text: [u8],
  limit: Size,
  marker: [u8],
  between: CutUnit,
) {
  claim if scheme.escape_up_to_marked(text, limit, marker, between) returns cut {
    cut.bytes.size <= limit
      and scheme.unescape(cut.bytes)
        == if cut.input_size < text.size { text[..cut.input_size] + marker } else { text }
  }

  if scheme.escape_up_to_marked(text, limit, marker, between) returns cut {
    escaped_is_unique(scheme, escaping.marked(text, cut.input_size, marker))
  }
}

pub proof fn an_enclosed_cut_is_marked(
  scheme: Enclosed,
  text: [u8],
  limit: Size,
  marker: [u8],
  between: CutUnit,
) {
  claim if scheme.escape_up_to_marked(text, limit, marker, between) returns cut {
    cut.bytes.size <= limit
      and scheme.unescape(cut.bytes)
        == if cut.input_size < text.size { text[..cut.input_size] + marker } else { text }
  }

  if scheme.escape_up_to_marked(text, limit, marker, between) returns cut {
    escaping.enclosed_is_unique(scheme, escaping.marked(text, cut.input_size, marker))
  }
}

// No longer start of the text would have left room for the marker. So there's only one place to cut
// it, which `escape_up_to_marked` and `fitting_size_marked` both find.
pub proof fn a_marked_cut_wastes_nothing(
  scheme: Scheme,
  text: [u8],
  limit: Size,
  marker: [u8],
  cut: Size,
  size: Size,
  between: CutUnit,
) {
  require scheme.is_marked_cut_between(between, text, limit, marker, cut),
    cut < size,
    between.is_boundary(text, size)
  claim scheme.escaped(text[..size] + marker).size > min(limit, 1 << 48)

  escaped_splits(scheme, text[..size], between.end_of(text, cut))
}

pub proof fn an_enclosed_marked_cut_wastes_nothing(
  scheme: Enclosed,
  text: [u8],
  limit: Size,
  marker: [u8],
  cut: Size,
  size: Size,
  between: CutUnit,
) {
  require scheme.is_marked_cut_between(between, text, limit, marker, cut),
    cut < size,
    between.is_boundary(text, size)
  claim scheme.escaped(text[..size] + marker).size > min(limit, 1 << 48)

  escaping.enclosed_grows(scheme, text[..size], between.end_of(text, cut))
}

// An empty marker changes nothing.
pub proof fn an_empty_marker_gives_a_plain_cut(
  scheme: Scheme,
  text: [u8],
  limit: Size,
  between: CutUnit,
) {
  claim scheme.escape_up_to_marked(text, limit, [], between) returns cut
    and cut == scheme.escape_up_to(text, limit, between)

  plain = scheme.escape_up_to(text, limit, between)
  if scheme.escape_up_to_marked(text, limit, [], between) returns cut {
    if cut.input_size < plain.input_size {
      a_cut_wastes_nothing(scheme, text, limit, cut.input_size, plain.input_size, between)
    } else if plain.input_size < cut.input_size {
      a_cut_wastes_nothing(scheme, text, limit, plain.input_size, cut.input_size, between)
    }
  }
}

pub proof fn an_empty_marker_gives_a_plain_enclosed_cut(
  scheme: Enclosed,
  text: [u8],
  limit: Size,
  between: CutUnit,
) {
  claim if scheme.escape_up_to(text, limit, between) returns plain {
    scheme.escape_up_to_marked(text, limit, [], between) returns cut and cut == plain
  } else {
    scheme.escape_up_to_marked(text, limit, [], between) fails TooSmall
  }

  if scheme.escape_up_to(text, limit, between) returns plain
      and scheme.escape_up_to_marked(text, limit, [], between) returns cut {
    escaping.enclosed_grows(scheme, text, plain.input_size)
    if cut.input_size < plain.input_size {
      an_enclosed_cut_wastes_nothing(scheme, text, limit, cut.input_size, plain.input_size, between)
    }
  }
}

// No text can break out of its enclosure. Whatever follows a field, it's read back and no further,
// unless the outermost closing and what follows begin with what that layer writes for some byte.
pub proof fn no_text_breaks_out(scheme: Enclosed, text: List<u8>, rest: [u8], document: [u8]) {
  require scheme.outer_closing().size > 0, document == scheme.escaped(text) + rest
  require not scheme.reads_on(scheme.outer_closing() + rest)
  claim scheme.read_field(document) returns field
    and field.bytes == text
    and field.size == document.size - rest.size

  if scheme.read_field(document) returns field {
    escaping.field_is_unique(scheme, document, text, field.bytes)
  }
}

// For that to happen, the closing has to be just the start of a replacement. So it never does at
// the end of a document, or with a closing such as JSON's or `</td>`.
pub proof fn only_a_longer_replacement_reads_on(scheme: Enclosed, rest: [u8], byte: u8) {
  spec closing = scheme.outer_closing()
  spec replacement = scheme.outer_replacement(byte)

  require closing.size > 0, replacement.is_prefix_of(closing + rest)

  claim closing.is_prefix_of(replacement), closing.size < replacement.size
}
