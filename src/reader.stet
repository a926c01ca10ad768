// Reads text that's in one reversible code.
//
// Such a text splits into spellings in only one way. So if taking the longest spelling each time
// gets to the end, that's the answer. It always does unless one spelling begins with another, and
// only then may the reader have to backtrack.

part backtrack
part proofs/reader

import masks
import ./code {
  AnyText, Code, beginnings_are_shorter, no_spelling_is_empty, prefix_free_keeps_order,
  written_grows, written_joins, written_never_shrinks, written_run, written_splits,
}
import ./contract { Contractor, RowInput }
import ./lookahead { is_greedy }
import ./matcher { Matcher, is_longest_at, is_longest_prefix }
import ./proofs/stack
import ./rows { Density, Row, first_lanes, is_left, load, load_from, row_size, shift_down, store }
import ./tables { table_of }
import ./vectors { Filter }

// How far past the end of its output a store may reach.
const slack = row_size

// The most text that `read_in_windows` takes on at a time. Its output then stays in the cache.
const max_window_size = 16 << 10

pub type Reader {
  pub readonly code: Code,
  is_plain: [Bool; 256],
  // Has at least the bytes that aren't plain.
  pub readonly special: Filter,
  is_special_exact: Bool,
  contractor: Contractor,
  matcher: Matcher,
  // No spelling begins with another.
  pub readonly is_prefix_free: Bool,
  // Bytes are settled once this much well-formed text follows them, if there's any such limit.
  pub readonly lookahead: Size?,
  words: [Word; 256],
  // For most formats, the byte at one offset in a sequence says which it is. These are the words to
  // try first, by that byte.
  key_offset: Int where 0 <= it < 8,
  likely_words: [Word; 256],
}
  claim every byte: u8 { @special.has(byte) or @code.spellings[byte] == [byte] }
  claim @code.is_reversible(), identical(@matcher.code, @code), @contractor.is_for(@code)
  claim every byte: u8 { @is_plain[byte] == @code.is_plain(byte) }
  claim every byte: u8 { @words[byte].is_for(@code, byte) }
  claim every word in @likely_words { word.is_final(@code) }
  claim @is_prefix_free == @code.is_prefix_free()
  claim if @lookahead is some(distance) { is_greedy(@code, distance) }

// A spelling as a number, to compare with eight bytes of text.
data Word { bits: u64, mask: u64, size: u8, byte: u8 }

const never_matches = Word { bits: 1, mask: 0, size: 0, byte: 0 }

fn Word.new(code: Code, byte: u8) -> Word {
  claim result.is_for(code, byte)

  spelling = code.spelling(byte)
  if not 1 <= spelling.size <= 8 { return never_matches }
  mask = u64.max_value() >> (64 - 8 * spelling.size)
  Word { bits: spelling.load_le64_padded(), mask, size: u8(spelling.size), byte }
}

// Where two spellings have the same key, the shorter is likelier. One that begins another is left
// out, since the longer has to be tried first.
fn likely_words(code: Code, matcher: Matcher, key_offset: Size) -> [Word; 256] {
  proved require identical(matcher.code, code)
  claim every word in result { word.is_final(code) }

  var words = [never_matches; 256], is_left_out = code.plain_bytes()
  for byte in 0..256 {
    if matcher.prefix_of(u8(byte)) is some(prefix) { is_left_out[prefix] = true }
  }

  prove every first: u8, second: u8 {
    if code.begins(first, second) { is_left_out[first] }
  } by {
    beginning_is_a_prefix(matcher, is_left_out, first, second)
  }

  for byte, spelling in code.spellings {
    key = spelling.get(key_offset) else continue
    if not is_left_out[byte] and (words[key] == never_matches or spelling.size < words[key].size) {
      words[key] = Word(code, u8(byte))
    }
  }

  words
}

// How many bytes have been read, and how many they stood for.
data Progress { from: Size, to: Size }

pub fn Reader.new(code: Code) -> Reader {
  proved require code.is_reversible()
  claim identical(result.code, code)

  is_plain = code.plain_bytes()
  special = Filter(byte => not is_plain[byte])
  matcher = Matcher(code)
  key_offset = min(matcher.first_offset(), 7)
  Reader {
    code,
    is_plain,
    special,
    is_special_exact: List.filled_by(256, byte => not special.has(u8(byte))) == is_plain,
    contractor: Contractor(code),
    words: table_of(byte => Word(code, u8(byte))),
    key_offset,
    likely_words: likely_words(code, matcher, key_offset),
    is_prefix_free: matcher.is_prefix_free(),
    lookahead: lookahead.of_code(code, matcher),
    matcher,
  }
}

// Appends what the longest well-formed start of the text stands for, and returns whether that was
// all of the text.
pub fn Reader.append(self, edit out: List<u8>, text: [u8]) -> Bool {
  claim (old out).is_prefix_of(out), @code.reads_as(text, out[(old out).size..])
  claim result == (@code.written(out[(old out).size..]).size == text.size)

  start = out.size
  out.grow_by(text.size + slack, 0)
  done = @read_greedily(text, edit out[start..])
  spec input = out[start..][..done.to]
  out.truncate(start + done.to)
  if done.from == text.size { return true }
  if not @is_prefix_free { return @backtrack(edit out, start, text, done.from) }

  proof greedy_reading_is_longest(@code, text, input)
  false
}

// The first `size` bytes of a text stand for `input`.
pub data Stop { size: Size, input: ProofOnly<List<u8>> }

// Reads the text up to a place at which no spelling matches, and appends what it stands for.
pub inline fn Reader.append_start(self, edit out: List<u8>, text: [u8]) -> Stop {
  claim result.is_true(@code, text), out == old out + result.input

  @read_in_windows(edit out, text, is_kept: true)
}

// Finds the same place, and appends nothing. It works in `scratch`'s spare room, so that a caller
// who has a list needn't pay for another.
pub inline fn Reader.skip_start(self, edit scratch: List<u8>, text: [u8]) -> Stop {
  claim result.is_true(@code, text), scratch == old scratch

  @read_in_windows(edit scratch, text, is_kept: false)
}

// The windows double in size, so what lies beyond the stop costs nothing.
fn Reader.read_in_windows(self, edit out: List<u8>, text: [u8], is_kept: Bool) -> Stop {
  claim result.is_true(@code, text)
  claim out == if is_kept { old out + result.input } else { old out }

  var from: Size = 0, window_size = row_size
  spec var input: [u8] = []
  loop {
    invariant from <= text.size, @code.written(input) == text[..from]
    invariant out == if is_kept { old out + input } else { old out }
    decreases text.size - from

    window = text[from..].first_items(window_size)
    start = out.size
    out.grow_by(window.size + slack, 0)
    done = @read_greedily(window, edit out[start..])
    spec more = out[start..][..done.to]
    out.truncate(if is_kept { start + done.to } else { start })
    proof written_joins(@code, input, more)
    from += done.from
    spec input = input + more

    // The window may have ended inside a spelling, which could be longer than any window.
    proof written_never_shrinks(@code, input)
    byte = @first_byte(text[from..]) else return Stop { size: from, input: proof_only(input) }
    if is_kept { out.push(byte) }
    proof written_grows(@code, input, byte)
    spec input = input + [byte]
    from += @code.spelling(byte).size
    window_size = min(2 * window_size, max_window_size)
  }
}

// Reads a text of up to a row by shuffles alone, into a row of `out`, and returns the output's
// size. Returns none if they can't read it. `row` holds the text, and `special` has a bit for at
// least each of its bytes that aren't plain.
pub inline fn Reader.read_short(self, text: [u8], row: Row, special: u64, edit out: [u8]) -> Size? {
  require text.size <= row_size, out.size == row_size
  proved require text.is_prefix_of(row), marks_special(@code, text, special)
  claim out.size == old out.size
  claim if result is some(size) { size <= row_size and @code.written(out[..size]) == text }

  shifted = [row, shift_down(row, 1), shift_down(row, 2), shift_down(row, 3)]
  lanes = first_lanes(text.size)
  input: ProofOnly<RowInput> = proof_only(RowInput { code: @code, text, from: 0 })
  done = try match @contractor.width {
    2 => @contractor.contract<2>(shifted, special & lanes, lanes, edit out, input)
    3 => @contractor.contract<3>(shifted, special & lanes, lanes, edit out, input)
    4 => @contractor.contract<4>(shifted, special & lanes, lanes, edit out, input)
    else => none
  }

  if done.end <= text.size { done.output_size } else { none }
}

// Returns two bytes of which the first's spelling begins the second's, if there are any.
pub fn Reader.overlap(self) -> (u8, u8)? {
  claim (result is none) == @code.is_prefix_free()
  claim if result is some((first, second)) { @code.begins(first, second) }

  for byte, prefix in @matcher.prefixes {
    if prefix is some(first) { return (first, u8(byte)) }
  }

  none
}

// Returns the byte with the longest spelling that the text begins with.
pub fn Reader.first_byte(self, text: [u8]) -> u8? {
  claim is_longest_at(@code, text, 0, result)

  proof no_spelling_is_empty(@code)
  if text.is_empty() { return none }
  @next(text, 0).map(((byte, _)) => byte)
}

// Guesses from its start whether a long text has many sequences. This only affects speed.
pub fn Reader.looks_dense(self, text: [u8]) -> Bool {
  if text.size < 1024 { return false }
  start = text[..256]
  count = if @is_special_exact {
    @special.count_in(start)
  } else {
    start.count(byte => not @is_plain[byte])
  }

  count > 24
}

// Takes the longest spelling each time, until the text ends or none matches. It needs room for the
// text and the slack.
fn Reader.read_greedily(self, text: [u8], edit out: [u8]) -> Progress {
  proved require text.size + slack <= out.size
  claim out.size == old out.size, result.is_true(@code, text, out)
  claim result.from == text.size or is_longest_at(@code, text, result.from, none)

  match @contractor.width {
    2 => @read_rows<2>(text, edit out)
    3 => @read_rows<3>(text, edit out)
    4 => @read_rows<4>(text, edit out)
    else => @read_rows<0>(text, edit out)
  }
}

// Where a reader has got to. Rows are a fixed step apart, so that loading one doesn't wait for the
// last to be read. That one's final sequence may have taken up `skipped` bytes of this one.
data Cursor { start: Size, skipped: Size, to: Size, density: Density }

simd fn Reader.read_rows<width>(self, text: [u8], edit out: [u8]) -> Progress {
  proved require width == 0 or width == @contractor.width
  proved require text.size + slack <= out.size
  claim out.size == old out.size, result.is_true(@code, text, out)
  claim result.from == text.size or is_longest_at(@code, text, result.from, none)

  var cursor = Cursor { start: 0, skipped: 0, to: 0, density: Density() }

  // A row's special bytes are found one row early, so that a wrong guess at a branch on them is
  // noticed sooner.
  var next = if text.size >= 2 * row_size { @special.bits(load(text, 0)) } else { 0 }
  while cursor.start <= text.size - 2 * row_size {
    // The output so far would be escaped to the text so far.
    invariant out.size == old out.size, cursor.is_true(@code, text, out)
    invariant if cursor.start <= text.size - 2 * row_size {
      marks_special(@code, text[cursor.start..], next)
    }

    special = replace(edit next, @special.bits(load(text, cursor.start + row_size)))
    text.prefetch(cursor.start + 2048)
    if not @read_row<width>(text, false, special, edit cursor, edit out) {
      return cursor.progress()
    }
  }

  while cursor.start < text.size {
    special = @special.bits(load_from(text, cursor.start, true))
    if not @read_row<width>(text, true, special, edit cursor, edit out) { break }
  }

  cursor.progress()
}

fn Cursor.progress(self) -> Progress {
  proved require @start + @skipped <= 1 << 48

  Progress { from: @start + @skipped, to: @to }
}

// Reads the sequences that begin in one row, and returns false if it stopped at one that's broken.
inline fn Reader.read_row<width>(
  self,
  text: [u8],
  is_near_end: Bool,
  special: u64,
  edit cursor: Cursor,
  edit out: [u8],
) -> Bool {
  require text.size - cursor.start >= if is_near_end { 0 } else { 2 * row_size }
  proved require width == 0 or width == @contractor.width, text.size + slack <= out.size
  proved require cursor.is_true(@code, text, out),
    marks_special(@code, text[cursor.start..], special)
  claim out.size == old out.size, cursor.is_true(@code, text, out)
  claim if result {
    cursor.start == min((old cursor).start + row_size, text.size)
  } else {
    is_longest_at(@code, text, cursor.start + cursor.skipped, none)
  }

  rest = text[cursor.start..]
  count = if is_near_end { min(rest.size, row_size) } else { row_size }
  if cursor.skipped >= count {
    cursor.start += count
    cursor.skipped -= count
    return true
  }

  unread = first_lanes(count) & (u64.max_value() <<% cursor.skipped)
  prove every k in 0..row_size { has_bit(unread, k) == (cursor.skipped <= k < count) }
  var left = special & unread
  spec marked = left
  prove every k in 0..row_size {
    has_bit(marked, k) == (has_bit(special, k) and has_bit(unread, k))
  }

  cursor.density.add(left)
  if width > 0 and cursor.density.is_high() {
    shifted = [
      load_from(rest, 0, is_near_end),
      load_from(rest, 1, is_near_end),
      load_from(rest, 2, is_near_end),
      load_from(rest, 3, is_near_end),
    ]
    input: ProofOnly<RowInput> =
      proof_only(RowInput { code: @code, text: rest, from: cursor.skipped })
    spec before = out
    edit room = out[cursor.to..cursor.to + row_size]
    if @contractor.contract<width>(shifted, left, unread, edit room, input) is some(row)
        and (not is_near_end or row.end <= rest.size) {
      proof reading_goes_on(
        @code,
        text,
        before,
        out,
        cursor.start + cursor.skipped,
        cursor.to,
        cursor.start + max(count, row.end),
        cursor.to + row.output_size,
      )
      cursor.start += count
      cursor.skipped = max(row.end - row_size, 0)
      cursor.to += row.output_size
      return true
    }
  }

  // Each run of plain bytes is copied as a whole row, whose excess the next store covers.
  var from = Int(cursor.skipped), to = Int(cursor.to)
  spec var visited = 0
  while left != 0 {
    invariant out.size == old out.size, is_read(@code, text, out, cursor.start + from, to)
    invariant cursor.skipped <= from, 0 <= visited <= from, is_left(left, marked, visited)

    at = masks.first_set_bit(left)
    left = masks.clear_first_set_bit(left)
    spec visited = at + 1
    if at < from { continue }

    spec before = out
    store(edit out, to, load_from(rest, from, is_near_end))
    prove every k in from..at { @code.spellings[rest[k]] == [rest[k]] }
    proof run_is_read(@code, text, before, out, cursor.start + from, to, at - from)
    to += at - from
    (byte, size) = @next(rest, at) else {
      proof nothing_is_at(@code, text, cursor.start, at)
      cursor.skipped = at
      cursor.to = to
      return false
    }

    spec copied = out
    out[to] = byte
    proof reading_goes_on(
      @code,
      text,
      copied,
      out,
      cursor.start + at,
      to,
      cursor.start + at + size,
      to + 1,
    )
    to += 1
    from = at + size
  }

  if from < count {
    spec before = out
    store(edit out, to, load_from(rest, from, is_near_end))
    prove every k in from..count { @code.spellings[rest[k]] == [rest[k]] }
    proof run_is_read(@code, text, before, out, cursor.start + from, to, count - from)
    to += count - from
    from = count
  }

  cursor.start += count
  cursor.skipped = from - count
  cursor.to = to
  true
}

// Returns the byte with the longest spelling at `at`, and that spelling's size.
inline fn Reader.next(self, text: [u8], at: Size) -> (u8, Size)? {
  require at < text.size
  claim is_next(@code, text, at, result)

  if text.le64(at) is some(bits) {
    word = @likely_words[text[at + @key_offset]]
    proof word_matches(@code, word, text, at, bits)
    if bits & word.mask == word.bits { return (word.byte, word.size) }
  }

  @next_by_matcher(text, at)
}

fn Reader.next_by_matcher(self, text: [u8], at: Size) -> (u8, Size)? {
  require at < text.size
  claim is_next(@code, text, at, result)

  if @is_plain[text[at]] { return (text[at], 1) }
  word = @words[@matcher.candidate(text, at)]
  if text.le64(at) is some(bits) and bits & word.mask == word.bits {
    proof word_matches(@code, word, text, at, bits)
    return (word.byte, word.size)
  }

  byte = try @matcher.longest(@code, text, at)
  (byte, @code.spelling(byte).size)
}
