// An edge is what a stack writes on one side of its text: all its openings, or all its closings.
//
// Each layer's part is escaped by the layers outside it, so an edge can double in size with each
// layer. A large one is therefore only measured, and is spelled out when a call needs its bytes.

part proofs/edge

import ./code { Code, no_spelling_is_empty, written_joins }
import ./measure { Measure, max_size, too_large }
import ./passes { Passes, layers_are_the_stack, measure_takes_layer, measures, total_is_size }
import ./proofs/stack { are_reversible, through }

// A stack's edge is kept spelled out up to this size for each layer, which is less than the layer's
// tables take. Any other is measured again, a layer at a time, whenever the stack grows.
const kept_size_per_layer = 16 << 10

pub type Side = opening | closing

// Its methods are given the passes of the stack that it belongs to.
pub type Edge {
  pub readonly side: Side,
  // Each layer's own opening or closing, innermost first.
  parts: List<List<u8>>,
  pub readonly size: Int where 0 <= it <= too_large,
  kept: List<u8>?,
  layers: ProofOnly<List<Code>>,
} where parts.size > 0
  claim @parts.size == @layers.size, @size == min(@text().size, too_large)
  claim if @kept is some(bytes) { bytes == @text() }

pub spec fn Edge.text(self) -> [u8] { edge_of(@side, @layers, @parts) }

// This is `outermost` for a `proved require`, which mustn't call ordinary code. See escaping.stet.
pub spec fn Edge.outer_part(self) -> [u8] { @parts[@parts.size - 1] }

pub spec fn Edge.is_for(self, passes: Passes) -> Bool { identical(@layers, passes.layers()) }

// Returns the edge of a stack in which only the outermost layer has a part.
pub fn Edge.new(side: Side, passes: Passes, part: [u8]) -> Edge {
  claim result.side == side, result.is_for(passes), result.text() == part

  var parts = List.filled(passes.layer_count() - 1, List<u8>())
  proof empty_parts_add_nothing(side, passes.layers()[..parts.size], parts)
  parts.push(part)
  Edge { side, parts, size: part.size, kept: copy part, layers: proof_only(passes.layers()) }
}

// Returns the edge of the stack `both`, which is this edge's layers and then `outer_passes`.
pub fn Edge.then(take self, outer: Edge, outer_passes: Passes, both: Passes) -> Edge {
  proved require @side == outer.side, outer.is_for(outer_passes)
  proved require identical(both.layers(), @layers + outer.layers)
  claim result.side == @side, result.is_for(both)
  claim result.text() == @side.joined(outer.text(), outer_passes.escaped(@text()))

  spec all_parts = @parts + outer.parts
  spec whole = @side.joined(outer.text(), outer_passes.escaped(@text()))
  proof layers_are_the_stack(outer_passes, @text())
  var kept: List<u8>? = none
  if @kept is some(inner)
      and outer.kept is some(own)
      and outer_passes.size_of(inner) is some(size)
      and (own.size + size) / kept_size_per_layer < both.layer_count() {
    var bytes = List<u8>()
    outer_passes.write(edit bytes, inner, size)
    kept = @side.join(own, bytes)
  }

  prove edge_of(@side, both.layers(), all_parts) == whole by {
    middle = @parts.size
    edge_splits(@side, both.layers(), all_parts, middle)
    prove identical(both.layers()[..middle], @layers), all_parts[..middle] == @parts
    prove identical(both.layers()[middle..], outer.layers), all_parts[middle..] == outer.parts
  }

  var parts = take @parts
  parts.extend(outer.parts)
  size = if kept is some(bytes) { bytes.size } else { size_of(@side, parts, both) else too_large }
  Edge { side: @side, parts, size, kept, layers: proof_only(both.layers()) }
}

// Puts a layer's own part on the outside of what it wrote.
fn Side.join(self, own: [u8], inner: [u8]) -> List<u8> {
  claim result == @joined(own, inner)

  match self {
    :opening => own + inner
    :closing => inner + own
  }
}

// Returns none if the edge would be more than a List can hold.
fn size_of(side: Side, parts: [List<u8>], passes: Passes) -> Size? {
  spec layers = passes.layers()

  proved require parts.size == layers.size
  claim (result is none) == (edge_of(side, layers, parts).size > max_size)
  claim if result is some(size) { size == edge_of(side, layers, parts).size }

  var outside = Measure(), total: Size = 0
  for at, part in reverse parts {
    // Both are about the layers that are done, which are those outside this one.
    invariant measures(outside, layers[at..])
    invariant total == edge_of(side, layers[at..], parts[at..]).size, total <= max_size

    proof edge_grows_inward(side, layers, parts, at)
    proof total_is_size(outside, layers[at + 1..], part)
    total += try outside.size_of(part)
    if total > max_size { return none }

    spec before = outside
    outside = outside.after(passes.layer_writers[at].code)
    proof measure_takes_layer(before, layers[at + 1..], layers[at], outside)
  }

  total
}

// Returns the outermost layer's own opening or closing.
pub fn Edge.outermost(self) -> [u8] { @parts[@parts.size - 1] }

pub inline fn Edge.append_to(self, edit out: List<u8>, passes: Passes) {
  proved require @is_for(passes), @size <= max_size
  claim out == old out + @text()

  if @kept is some(bytes) { out.extend(bytes) } else { out.extend(@spell_out(passes)) }
}

// Returns whether the text begins with this edge. One that's longer than the text is never spelled
// out.
pub inline fn Edge.begins(self, text: [u8], passes: Passes) -> Bool {
  proved require @is_for(passes)
  claim result == @text().is_prefix_of(text)

  if @kept is some(bytes) { return text.starts_with(bytes) }
  @size <= text.size and text.starts_with(@spell_out(passes))
}

fn Edge.spell_out(self, passes: Passes) -> List<u8> {
  proved require @is_for(passes), @size <= max_size
  claim result == @text()

  var bytes = List<u8>()
  for at, part in @parts {
    invariant bytes == edge_of(@side, @layers[..at], @parts[..at])

    writer = passes.layer_writers[at]
    prove identical(writer.code, @layers[at])
    proof edge_grows_outward(@side, @layers, @parts, at)
    unchanged = Measure()
    measure = unchanged.after(writer.code)
    proof layer_is_measured(unchanged, writer.code, measure, bytes)
    var written = List<u8>()
    writer.append(edit written, bytes, measure.size_of(bytes) else never)
    bytes = @side.join(part, written)
  }

  prove identical(@layers[..@parts.size], @layers), @parts[..@parts.size] == @parts
  bytes
}

// The rest of this file is only for the proofs.

// The edge of all but the outermost layer.
pub spec fn Edge.inner(self) -> [u8] {
  edge_of(@side, @layers[..@parts.size - 1], @parts[..@parts.size - 1])
}

pub spec fn Side.joined(self, own: [u8], inner: [u8]) -> [u8] {
  if self == :opening { own + inner } else { inner + own }
}

// Each layer escapes the edge of those inside it, and adds its own part.
spec fn edge_of(side: Side, layers: [Code], parts: [List<u8>]) -> [u8] {
  outer = layers.last() else return []
  own = parts.last() else return []
  inner = edge_of(side, layers[..layers.size - 1], parts[..parts.size - 1])
  side.joined(own, outer.written(inner))
}
