// The lemmas for the proofs in edge.stet.

part of edge

// An edge's outermost part lies outside what that layer makes of the rest.
pub proof fn outermost_comes_off(edge: Edge, passes: Passes) {
  require edge.is_for(passes)
  claim edge.text() == edge.side.joined(edge.outermost(), passes.outer_code().written(edge.inner()))
}

proof fn empty_parts_add_nothing(side: Side, layers: [Code], parts: [List<u8>]) {
  require every part in parts { part.size == 0 }
  decreases parts.size
  claim edge_of(side, layers, parts) == []

  if layers.size > 0 and parts.size > 0 {
    empty_parts_add_nothing(side, layers[..layers.size - 1], parts[..parts.size - 1])
  }
}

// The layers from `middle` on escape the edge of those before them, and add their own.
proof fn edge_splits(side: Side, layers: [Code], parts: [List<u8>], middle: Int) {
  spec inner = edge_of(side, layers[..middle], parts[..middle])
  spec outer = edge_of(side, layers[middle..], parts[middle..])

  require layers.size == parts.size, 0 <= middle <= layers.size
  decreases layers.size

  claim edge_of(side, layers, parts) == side.joined(outer, through(layers[middle..], inner))

  if middle < layers.size {
    last = layers.size - 1
    edge_splits(side, layers[..last], parts[..last], middle)
    own = edge_of(side, layers[..last][middle..], parts[..last][middle..])
    rest = through(layers[..last][middle..], inner)
    written_joins(layers[last], own, rest)
    written_joins(layers[last], rest, own)
  }
}

// Going inward, each part adds what the layers outside it make of it.
proof fn edge_grows_inward(side: Side, layers: [Code], parts: [List<u8>], at: Int) {
  spec size = edge_of(side, layers[at..], parts[at..]).size

  require layers.size == parts.size, 0 <= at < layers.size

  claim size
    == edge_of(side, layers[at + 1..], parts[at + 1..]).size
      + through(layers[at + 1..], parts[at]).size
  claim size <= edge_of(side, layers, parts).size

  edge_splits(side, layers, parts, at)
  edge_splits(side, layers[at..], parts[at..], 1)
  prove edge_of(side, layers[at..][..1], parts[at..][..1]) == parts[at]
}

// Going outward, each layer escapes the edge so far, which is never more than the whole.
proof fn edge_grows_outward(side: Side, layers: [Code], parts: [List<u8>], at: Int) {
  spec written = layers[at].written(edge_of(side, layers[..at], parts[..at]))

  require layers.size == parts.size, 0 <= at < layers.size, are_reversible(layers)

  claim edge_of(side, layers[..at + 1], parts[..at + 1]) == side.joined(parts[at], written)
  claim written.size <= edge_of(side, layers, parts).size

  stack.through_never_shrinks(layers[at + 1..], edge_of(side, layers[..at + 1], parts[..at + 1]))
}

proof fn layer_is_measured(unchanged: Measure, code: Code, measure: Measure, text: [u8]) {
  require every size in unchanged.sizes { size == 1 }
  require every byte: u8 {
    measure.sizes[byte] == min(unchanged.total(code.spellings[byte]), too_large)
  }

  claim min(measure.total(text), too_large) == min(code.written(text).size, too_large)

  measure_takes_layer(unchanged, [], code, measure)
}
