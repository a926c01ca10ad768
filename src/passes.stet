// Runs a stack of layers as a few passes over the text.
//
// Layers that follow each other amount to one code, so they share a pass. But spellings can double
// in size with each layer, so a new pass starts once they'd outgrow the writer's slots.

part faults
part proofs/passes

import masks
import ./code {
  AnyText, Code, no_spelling_is_empty, shared_pass_is_prefix_free, shared_pass_is_reversible,
}
import ./lookahead
import ./measure { Fit, Measure, max_size, too_large }
import ./openers { Openers, openers_join }
import ./pieces { Source, min_parallel_size, piece_size }
import ./proofs/stack {
  agree, are_prefix_free, are_reversible, has_no_longer_start, is_best_reading, is_reading, through,
}
import ./reader { Reader }
import ./rows { Short, first_lanes, load_field, row_size }
import ./seams { Seams, are_bounds }
import ./vectors { Filter }
import ./writer { Writer, Written, slot_size }

// Each list is in the order of escaping, and the measure is of the whole stack.
pub type Passes {
  writers: List<Writer>,
  readers: List<Reader>,
  // A shared pass has sequences of mixed sizes, which shuffles can't open or close. So if a text is
  // thick with them, it's quicker to handle it a layer at a time.
  pub readonly layer_writers: List<Writer>,
  layer_readers: List<Reader>,
  measure: Measure,
  // These have at least the bytes that some pass reserves, and that aren't plain to some pass.
  reserved: Filter,
  special: Filter,
  openers: Openers,
  // Only a stack of one pass has these.
  seams: Seams?,
}
  where writers.size > 0,
    readers.size == writers.size,
    layer_readers.size >= readers.size,
    layer_writers.size == layer_readers.size
  claim identical(codes_read(@readers), codes_written(@writers))
  claim identical(codes_read(@layer_readers), codes_written(@layer_writers))
  claim are_reversible(codes_written(@writers)), are_reversible(codes_written(@layer_writers))
  claim agree(codes_written(@writers), codes_written(@layer_writers))
  claim if are_prefix_free(codes_written(@layer_writers)) {
    are_prefix_free(codes_written(@writers))
  }
  claim measures(@measure, codes_written(@writers))
  claim covers(@reserved, codes_written(@writers)), covers(@special, codes_written(@writers))
  claim every byte: u8 { @openers.has(codes_written(@writers), byte) }

// What the stack makes of a text.
pub spec fn Passes.escaped(self, text: [u8]) -> [u8] { through(codes_written(@writers), text) }

// Each layer's code, innermost first.
pub spec fn Passes.layers(self) -> [Code] { codes_written(@layer_writers) }

pub spec fn Passes.outer_code(self) -> Code { @layer_writers[@layer_writers.size - 1].code }

// The first `size` bytes of the text fit in the room once they're escaped, and one more wouldn't.
pub spec fn Passes.is_cut(self, text: [u8], room: Int, size: Int) -> Bool {
  0 <= size <= text.size
    and @escaped(text[..size]).size <= room
    and (size == text.size or @escaped(text[..size + 1]).size > room)
}

// All the layers are handled in one pass over the text.
pub spec fn Passes.is_one_pass(self) -> Bool { @writers.size == 1 }

pub fn Passes.new(take code: Code) -> Passes {
  proved require code.is_reversible()
  claim every text: List<u8> { result.escaped(text) == code.written(text) }
  claim result.is_one_pass(), identical(result.layers(), [code])

  proof no_spelling_is_empty(code)
  reader = Reader(code)
  writer = Writer(code)
  unchanged = Measure()
  measure = unchanged.after(code)
  prove identical(codes_written([writer]), [code])
  proof measure_takes_layer(unchanged, [], code, measure)
  prove every text: List<u8> { through([code], text) == code.written(text) } by {
    stack.through_one(code, text)
  }

  prove every byte: u8 { through([code], [byte]) == code.spellings[byte] }

  Passes {
    measure,
    reserved: Filter(byte => code.is_reserved(byte)),
    special: reader.special,
    openers: Openers(code),
    seams: Seams(code),
    writers: [writer],
    readers: [reader],
    layer_writers: [writer],
    layer_readers: [reader],
  }
}

pub fn Passes.then(take self, outer: Passes) -> Passes {
  claim every text: List<u8> { result.escaped(text) == outer.escaped(@escaped(text)) }
  claim identical(result.layers(), @layers() + outer.layers())

  // Short replacements share a pass.
  claim if @is_one_pass() and outer.is_one_pass() {
    result.is_one_pass() or any byte: u8 { result.escaped([byte]).size > 16 }
  }

  spec inner = self
  measure = @measure_inside(outer)
  var writers = take @writers, readers = take @readers
  add_passes(edit writers, edit readers, outer)
  var layer_writers = take @layer_writers, layer_readers = take @layer_readers
  layer_writers.extend(outer.layer_writers)
  layer_readers.extend(outer.layer_readers)
  openers = @openers.then(outer.openers)

  spec layers = inner.layers() + outer.layers()
  prove identical(codes_written(layer_writers), layers),
    identical(codes_read(layer_readers), layers)
  proof stacks_join(codes_written(writers), openers, inner, outer)

  Passes {
    reserved: Filter(byte => @reserved.has(byte) or outer.reserved.has(byte)),
    special: Filter(byte => @special.has(byte) or outer.special.has(byte)),
    seams: if writers.size == 1 { Seams(writers[0].code) } else { none },
    writers,
    readers,
    layer_writers,
    layer_readers,
    measure,
    openers,
  }
}

// Returns the measure of these passes and then `outer`'s.
fn Passes.measure_inside(self, outer: Passes) -> Measure {
  spec inner_codes = codes_written(@writers)
  spec outer_codes = codes_written(outer.writers)

  claim measures(result, inner_codes + outer_codes)

  var measure = outer.measure
  for at, writer in reverse @writers {
    // The measure is that of the passes taken so far, and all that lies outside them.
    invariant measures(measure, inner_codes[at..] + outer_codes)

    spec before = measure
    measure = measure.after(writer.code)
    proof measure_takes_layer(before, inner_codes[at + 1..] + outer_codes, writer.code, measure)
  }

  measure
}

// Adds `outer`'s passes after these. The two that meet become one, if its spellings fit the slots.
fn add_passes(edit writers: List<Writer>, edit readers: List<Reader>, outer: Passes) {
  spec inner_codes = codes_written(old writers)
  spec outer_codes = codes_written(outer.writers)

  require writers.size > 0, readers.size == writers.size
  proved require identical(codes_read(readers), codes_written(writers))
  proved require are_reversible(codes_written(writers))
  claim identical(codes_read(readers), codes_written(writers))
  claim are_joined(codes_written(writers), inner_codes, outer_codes)

  var shared_count = 0
  spec var codes = inner_codes + outer_codes
  last = writers.size - 1
  if writers[last].code.then(outer.writers[0].code, slot_size) is some(code) {
    spec codes = inner_codes[..last] + [code] + outer_codes[1..]
    proof merging_keeps_stack(inner_codes, outer_codes, code)
    readers[last] = Reader(code)
    writers[last] = Writer(code)
    shared_count = 1
  }

  writers.extend(outer.writers[shared_count..])
  readers.extend(outer.readers[shared_count..])
  prove identical(codes_written(writers), codes), identical(codes_read(readers), codes)
}

pub fn Passes.layer_count(self) -> Size { @layer_writers.size }

// Returns the reader of the outermost layer alone.
pub fn Passes.outermost(self) -> read Reader {
  claim identical(result.code, @outer_code())

  last = @layer_readers.size - 1
  @layer_readers[last]
}

// Returns whether a text is one to two rows long, and is written as it is.
pub inline fn Passes.is_short_and_unreserved(self, text: [u8]) -> Bool {
  claim if result { @escaped(text) == text }

  proof unmarked_text_is_kept(@reserved, codes_written(@writers), text)
  @reserved.misses_two_rows(text)
}

// Returns none if the output would be more than a List can hold.
pub inline fn Passes.size_of(self, text: [u8]) -> Size? {
  claim (result is none) == (@escaped(text).size > max_size)
  claim if result is some(size) { size == @escaped(text).size }

  proof total_is_size(@measure, codes_written(@writers), text)
  @measure.size_of(text)
}

// Finds the longest start of the text whose output is within the limit, and can be held in a List.
pub inline fn Passes.fit(self, text: [u8], limit: Size) -> Fit {
  claim @is_cut(text, min(limit, max_size), result.input_size)
  claim result.output_size == @escaped(text[..result.input_size]).size

  fit = @measure.fit(text, limit)
  proof total_is_size(@measure, codes_written(@writers), text[..fit.input_size])
  fit
}

// Escapes as much of a text as fits in `room` bytes, if that can be done within one row.
pub inline fn Passes.write_short(self, text: [u8], room: Size) -> Written? {
  require text.size <= room <= row_size
  claim if result is some(written) {
    @is_cut(text, room, written.input_size)
      and written.output.bytes() == @escaped(text[..written.input_size])
  }

  row = load_field(text)
  reserved = @reserved.bits(row)
  if masks.first_set_bit(reserved) >= text.size {
    proof unmarked_text_is_kept(@reserved, codes_written(@writers), text)
    return Written { output: Short { row, size: text.size }, input_size: text.size }
  }

  if @writers.size > 1 { return none }
  proof one_pass_is_all(codes_written(@writers))
  @writers[0].write_short(text, row, reserved & first_lanes(text.size), room)
}

// Escapes all of a text, if that can be done within one row.
pub inline fn Passes.write_all_short(self, text: [u8]) -> Short? {
  claim if result is some(short) { short.bytes() == @escaped(text) }

  if text.size > row_size { return none }
  written = try @write_short(text, row_size)
  if written.input_size == text.size { written.output } else { none }
}

// Appends the escaped text, which the caller has found to be `size` bytes.
pub fn Passes.write(self, edit out: List<u8>, text: [u8], size: Size) {
  proved require size == @escaped(text).size, size <= max_size
  claim out == old out + @escaped(text)

  // If the text grows by more than this, the pieces' buffers could be as large as the output.
  if text.size >= min_parallel_size and size <= slot_size * text.size {
    out.reserve(size)
    @write_in_pieces(edit out, text, piece_size)
  } else {
    @write_whole(edit out, text, size)
  }
}

fn Passes.write_in_pieces(self, edit out: List<u8>, text: [u8], step: Size) {
  require step > 0
  proved require @escaped(text).size <= max_size
  claim out == old out + @escaped(text)

  proof stack.through_nothing(codes_written(@writers))
  _ = pieces.append_all(edit out, Writing { passes: self, text, step })
}

// Each piece is the output for `step` bytes of the text.
type Writing { passes: read Passes, text: [u8], step: Size where it > 0 }
  claim @passes.escaped(@text).size <= max_size

Writing is Source {
  fn count(self) -> Size { @text.size.ceil_div(@step) }

  spec fn has_piece(self, index: Int) -> Bool { index < @text.size.ceil_div(@step) }

  spec fn is_start(self, count: Int, bytes: [u8]) -> Bool {
    opaque

    bytes == @passes.escaped(@text.first_items(max(count, 0) * @step))
  }

  spec fn may_fail(self) -> Bool { false }

  fn make(self, index: Size, edit bytes: List<u8>) -> Bool {
    piece = @text.chunk_up_to(index, @step)
    spec start = index * @step
    prove piece == @text[start..start + piece.size]
    prove @text.first_items((index + 1) * @step) == @text[..start + piece.size]
    proof stack.through_splits(codes_written(@passes.writers), @text, start, start + piece.size)
    @passes.write_whole(edit bytes, piece, @passes.size_of(piece) else never)
    true
  }
}

fn Passes.write_whole(self, edit out: List<u8>, text: [u8], size: Size) {
  proved require size == @escaped(text).size, size <= max_size
  claim out == old out + @escaped(text)

  // Many layers would take longer than one slow pass.
  if @writers.size == 1 and 1 < @layer_writers.size <= 4 and @writers[0].looks_mixed(text) {
    proof stack.agree_on_texts(codes_written(@writers), codes_written(@layer_writers), text)
    return write_with(@layer_writers, edit out, text, size)
  }

  write_with(@writers, edit out, text, size)
}

fn write_with(writers: [Writer], edit out: List<u8>, text: [u8], size: Size) {
  spec codes = codes_written(writers)

  require writers.size > 0
  proved require are_reversible(codes), through(codes, text).size <= size <= max_size
  claim out == old out + through(codes, text)

  last = writers.size - 1
  proof stack.through_step(codes, text, 0)
  if last == 0 { return writers[0].append(edit out, text, size) }

  // No pass shortens the text, so `size` is enough for each of them.
  var current = List<u8>(), next = List<u8>()
  writers[0].append(edit current, text, size)
  for at, writer in writers[1..last] {
    invariant current == through(codes[..at + 1], text)

    proof stack.through_step(codes, text, at + 1)
    next.clear()
    writer.append(edit next, current, size)
    swap(edit current, edit next)
  }

  writers[last].append(edit out, current, size)
}

// Appends what a well-formed start of the text stands for. If that isn't all of it, `find_fault`
// can go on from there.
pub simd fn Passes.read(self, edit out: List<u8>, text: [u8]) -> Outcome {
  claim (old out).is_prefix_of(out), @reads_as(text, out[(old out).size..], result)
  claim result != :unfinished

  if @read_short(edit out, text) { :whole } else { @read_long(edit out, text) }
}

// Appends what a text stands for if that can be done within one row, and returns whether it was.
pub inline fn Passes.read_short(self, edit out: List<u8>, text: [u8]) -> Bool {
  claim if result {
    (old out).is_prefix_of(out) and @escaped(out[(old out).size..]) == text
  } else {
    out == old out
  }

  if text.size > row_size { return false }
  start = out.size
  row = load_field(text)
  special = @special.bits(row)
  out.extend(row)
  size = if masks.first_set_bit(special) >= text.size {
    proof unmarked_text_is_kept(@special, codes_written(@writers), text)
    text.size
  } else if @readers.size == 1 {
    proof one_pass_is_all(codes_written(@writers))
    prove identical(@readers[0].code, codes_read(@readers)[0])
    @readers[0].read_short(text, row, special, edit out[start..])
  } else {
    none
  }

  out.truncate(start + (size else 0))
  size is not none
}

// Returns whether a text is one to two rows long, and stands for itself.
inline fn Passes.is_short_and_plain(self, text: [u8]) -> Bool {
  claim if result { @escaped(text) == text }

  proof unmarked_text_is_kept(@special, codes_written(@writers), text)
  @special.misses_two_rows(text)
}

// Does what `read` does, for a text that `read_short` has turned down.
pub inline fn Passes.read_long(self, edit out: List<u8>, text: [u8]) -> Outcome {
  claim (old out).is_prefix_of(out), @reads_as(text, out[(old out).size..], result)
  claim result != :unfinished

  if @is_short_and_plain(text) {
    out.extend(text)
    return :whole
  }

  // Seams can't be trusted in malformed text, so that's read again to find its well-formed start.
  if text.size >= min_parallel_size and @read_in_pieces(edit out, text, piece_size) {
    return :whole
  }

  @read_whole(edit out, text)
}

// Returns false, and appends nothing, if the text is malformed or the stack has no seams. If every
// piece is well formed then so is the text, and they stand for the one input that gives it.
fn Passes.read_in_pieces(self, edit out: List<u8>, text: [u8], step: Size) -> Bool {
  require step > 0
  claim if result {
    (old out).is_prefix_of(out) and @escaped(out[(old out).size..]) == text
  } else {
    out == old out
  }

  proof stack.through_nothing(codes_written(@writers))
  seams = @seams else return false
  bounds = seams.split(text, step)
  start = out.size
  is_whole = pieces.append_all(edit out, Reading { passes: self, text, bounds })
  if not is_whole { out.truncate(start) }
  is_whole
}

// Each piece is what the text between two bounds stands for.
type Reading { passes: read Passes, text: [u8], bounds: [Int] } where bounds.size > 0
  claim are_bounds(@bounds, @text.size)

Reading is Source {
  fn count(self) -> Size { @bounds.size - 1 }

  spec fn has_piece(self, index: Int) -> Bool { index < @bounds.size - 1 }

  spec fn is_start(self, count: Int, bytes: [u8]) -> Bool {
    opaque

    @bounds.get(count) is some(end) and @passes.escaped(bytes) == @text.first_items(max(end, 0))
  }

  spec fn may_fail(self) -> Bool { true }

  fn make(self, index: Size, edit bytes: List<u8>) -> Bool {
    is_whole = @passes.read_whole(edit bytes, @text[@bounds[index]..@bounds[index + 1]]) == :whole
    prove every before: List<u8> {
      if is_whole and @is_start(index, before) { @is_start(index + 1, before + bytes) }
    } by {
      stack.through_joins(codes_written(@passes.writers), before, bytes)
    }

    is_whole
  }
}

fn Passes.read_whole(self, edit out: List<u8>, text: [u8]) -> Outcome {
  claim (old out).is_prefix_of(out), @reads_as(text, out[(old out).size..], result)
  claim result != :unfinished

  if @layer_readers.size > @readers.size and @readers[@readers.size - 1].looks_dense(text) {
    @read_by_layers(edit out, text)
  } else {
    @read_by_passes(edit out, text)
  }
}

inline fn Passes.read_by_layers(self, edit out: List<u8>, text: [u8]) -> Outcome {
  claim (old out).is_prefix_of(out), @reads_as(text, out[(old out).size..], result)
  claim result is :whole | :failed_by_layers

  spec start = out.size
  is_whole = read_with(@layer_readers, edit out, text)
  proof reading_serves(self, text, out[start..], is_whole)
  if is_whole { :whole } else { :failed_by_layers }
}

inline fn Passes.read_by_passes(self, edit out: List<u8>, text: [u8]) -> Outcome {
  claim (old out).is_prefix_of(out), @reads_as(text, out[(old out).size..], result)
  claim result is :whole | :failed_by_passes

  if read_with(@readers, edit out, text) { :whole } else { :failed_by_passes }
}

// If one reader stops early, the rest still read what it got, since they may stop earlier still.
fn read_with(readers: [Reader], edit out: List<u8>, text: [u8]) -> Bool {
  spec codes = codes_read(readers)

  require readers.size > 0
  proved require are_reversible(codes)
  claim (old out).is_prefix_of(out), is_best_reading(codes, text, out[(old out).size..], result)

  spec start = out.size
  last = readers.size - 1
  if last == 0 { return readers[0].append(edit out, text) }

  var current = List<u8>(), next = List<u8>()
  var is_whole = readers[last].append(edit current, text)
  for at in reverse 1..last {
    // `current` is what the text stands for in the passes that have been undone.
    invariant is_best_reading(codes[at..], text, current, is_whole)

    spec was_whole = is_whole
    next.clear()
    if not readers[at].append(edit next, current) { is_whole = false }
    proof stack.reading_goes_in(codes, at, text, current, was_whole, next)
    swap(edit current, edit next)
  }

  is_inner_whole = readers[0].append(edit out, current)
  proof stack.reading_goes_in(codes, 0, text, current, is_whole, out[start..])
  is_inner_whole and is_whole
}
