// Reads on where taking the longest spelling each time has led to a dead end.
//
// That needn't be a fault. If `b` is written as `ab` and `c` as `bb`, then `abb` stands for `ac`.
// This search is within one code, and faults.stet says where it comes among a refusal's steps.

part of reader

// Finishes the work of `append`, which has read `size` bytes of the text as `out[start..]`.
fn Reader.backtrack(self, edit out: List<u8>, start: Size, text: [u8], size: Size) -> Bool {
  proved require start <= out.size, size <= text.size, @code.written(out[start..]) == text[..size]
  claim (old out)[..start].is_prefix_of(out), @code.reads_as(text, out[start..])
  claim result == (@code.written(out[start..]).size == text.size)

  spec input = out[start..]
  back = @step_back(out[start..], size)
  out.truncate(start + back.to)
  is_whole = @append_by_search(edit out, text[back.from..])
  spec rest = out[start + back.to..]
  proof search_completes_reading(@code, text, input, back.to, @lookahead, rest)
  is_whole
}

// Given bytes that were read from `size` bytes of text, steps back over those that may have been
// misread. That's all of them if the code has no limit on its lookahead.
fn Reader.step_back(self, input: [u8], size: Size) -> Progress {
  proved require size == @code.written(input).size
  claim result.to <= input.size, result.from <= size
  claim result.from == @code.written(input[..result.to]).size
  claim result.to == 0 or @lookahead is some(distance) and size - result.from >= distance

  distance = @lookahead else return Progress { from: 0, to: 0 }
  var from = size, to = input.size
  while to > 0 and size - from < distance {
    to -= 1
    proof written_run(@code, input, to, to)
    from -= @code.spelling(input[to]).size
  }

  Progress { from, to }
}

// Does what `append` does, by following every spelling that matches, in one pass over the text.
fn Reader.append_by_search(self, edit out: List<u8>, text: [u8]) -> Bool {
  claim (old out).is_prefix_of(out), @code.reads_as(text, out[(old out).size..])
  claim result == (@code.written(out[(old out).size..]).size == text.size)

  // If text[..end] is well formed, last_bytes[end] is the last byte that it stands for. The list
  // grows as it's needed, so the text after a fault costs nothing.
  var last_bytes = List<u8?>.filled(min(text.size, row_size) + 1, none), well_formed: Size = 0
  proof beginnings_are_shorter(@code)
  proof no_spelling_is_empty(@code)
  for at in 0..text.size {
    invariant is_traced(@code, text, last_bytes, well_formed),
      is_searched(@code, text, last_bytes, at)

    if at > well_formed { break }
    if at > 0 and last_bytes[at] is none { continue }
    var found = @next(text, at).map(((byte, _)) => byte)
    while found is some(byte) {
      invariant is_traced(@code, text, last_bytes, well_formed),
        is_searched(@code, text, last_bytes, at)
      invariant is_reached(last_bytes, at)
      invariant if found is some(next) { @code.is_at(text, at, next) }
      invariant every other: u8 {
        if @code.is_at(text, at, other) {
          is_reached(last_bytes, at + @code.spellings[other].size)
            or found is some(next) and @code.spellings[other].is_prefix_of(@code.spellings[next])
        }
      }

      decreases if found is some(next) { @code.spellings[next].size } else { 0 }

      end = at + @code.spelling(byte).size
      if end >= last_bytes.size { last_bytes.grow_to(min(4 * end, text.size) + 1, none) }
      last_bytes[end] = byte
      well_formed = max(well_formed, end)
      prove is_longest_prefix(@code, byte, @matcher.prefixes[byte])
      found = @matcher.prefix_of(byte)
    }
  }

  prove @code.has_no_longer_start(text, well_formed) by {
    search_misses_nothing(@code, text, last_bytes, well_formed)
  }

  start = out.size
  var end = well_formed
  spec var input: [u8] = []
  while last_bytes[end] is some(byte) {
    invariant 0 <= end <= well_formed, is_reached(last_bytes, end)
    invariant out == old out + input.reversed(), @code.written(input) == text[end..well_formed]
    decreases end

    out.push(byte)
    end -= @code.spelling(byte).size
    spec input = [byte] + input
  }

  out[start..].reverse()
  prove out[start..] == input
  well_formed == text.size
}

// The rest of this file is only for the proofs.

// The search has found that the text is well formed up to here.
spec fn is_reached(last_bytes: [u8?], at: Int) -> Bool {
  at == 0 or 0 < at < last_bytes.size and last_bytes[at] is not none
}

// Each byte that the search has noted is spelled there, from a place that it had reached.
// `furthest` is the last place.
spec fn is_traced(code: Code, text: [u8], last_bytes: [u8?], furthest: Int) -> Bool {
  0 < last_bytes.size <= text.size + 1
    and is_reached(last_bytes, furthest)
    and every end, last in last_bytes {
      if last is some(byte) {
        end <= furthest
          and code.is_at(text, end - code.spellings[byte].size, byte)
          and is_reached(last_bytes, end - code.spellings[byte].size)
      }
    }
}

// The search has followed every spelling from each place that it reached before `count`.
spec fn is_searched(code: Code, text: [u8], last_bytes: [u8?], count: Int) -> Bool {
  every at in 0..count, byte: u8 {
    if is_reached(last_bytes, at) and code.is_at(text, at, byte) {
      is_reached(last_bytes, at + code.spellings[byte].size)
    }
  }
}

proof fn search_reaches(code: Code, text: [u8], last_bytes: [u8?], input: [u8]) {
  require code.is_reversible(),
    is_searched(code, text, last_bytes, text.size),
    code.written(input).is_prefix_of(text)
  decreases input.size
  claim is_reached(last_bytes, code.written(input).size)

  if input.last() is some(last) {
    rest = input[..input.size - 1]
    search_reaches(code, text, last_bytes, rest)
  }
}

proof fn search_misses_nothing(code: Code, text: [u8], last_bytes: [u8?], furthest: Int) {
  require code.is_reversible(),
    is_traced(code, text, last_bytes, furthest),
    is_searched(code, text, last_bytes, text.size)
  claim code.has_no_longer_start(text, furthest)

  prove every input: AnyText {
    if code.written(input.bytes).is_prefix_of(text) { code.written(input.bytes).size <= furthest }
  } by {
    search_reaches(code, text, last_bytes, input.bytes)
  }
}

// The settled part of one reading, and the search's reading of the rest, make the longest.
proof fn search_completes_reading(
  code: Code,
  text: [u8],
  input: [u8],
  count: Int,
  distance: Int?,
  rest: [u8],
) {
  spec from = code.written(input[..count]).size

  require 0 <= count <= input.size, code.written(input).is_prefix_of(text), from <= text.size
  require count == 0
    or distance is some(size) and size <= code.written(input).size - from and is_greedy(code, size)
  require code.reads_as(text[from..], rest)

  claim code.reads_as(text, input[..count] + rest)
  claim code.written(input[..count] + rest).size == from + code.written(rest).size

  written_splits(code, input, count, input.size)
  prove every any_input: AnyText {
    stack.through([code], any_input.bytes) == code.written(any_input.bytes)
  }

  if count > 0 and distance is some(size) {
    lookahead.settling_goes_in([code], 0, size, input, input.size, count)
  }

  lookahead.longest_start_goes_on([code], text, input, count, code.written(rest).size)
}
