// Reads text that's in one reversible code.
//
// Such a text splits into spellings in only one way. So if taking the longest spelling each time
// gets to the end, that's the answer. It always does unless one spelling begins with another, and
// only then is there a slower search to fall back on.

import masks
import ./code { Code }
import ./contract { Contractor }
import ./matcher { Matcher }
import ./tables { table_of }
import ./vectors { Filter, load, nonzero_bits, row_size, store }

// How far past the end of its output a store may reach.
const slack = 2 * row_size

pub type Reader {
  code: Code,
  is_plain: [Bool; 256],
  // Has at least the bytes that aren't plain.
  special: Filter,
  contractor: Contractor,
  matcher: Matcher,
  words: [Word; 256],
}

// A spelling as a number, to compare with eight bytes of text. A longer spelling never matches.
data Word { bits: u64, mask: u64, size: Size }

fn Word.new(spelling: [u8]) -> Word {
  size = spelling.size
  if not 1 <= size <= 8 { return Word { bits: 1, mask: 0, size } }
  Word { bits: spelling.load_le64_padded(), mask: u64.max_value() >> (64 - 8 * size), size }
}

// How many bytes have been read, and how many they stood for.
data Progress { from: Size, to: Size }

pub fn Reader.new(code: Code) -> Reader {
  is_plain = code.plain_bytes()
  Reader {
    code,
    is_plain,
    special: Filter(byte => not is_plain[byte]),
    contractor: Contractor(code),
    matcher: Matcher(code),
    words: table_of(byte => Word(code.spellings[byte])),
  }
}

// Appends what the longest well-formed start of the text stands for, and returns whether that was
// all of the text.
pub fn Reader.append(self, edit out: List<u8>, text: [u8]) -> Bool {
  start = out.size
  out.grow_by(text.size + slack, 0)
  done = @read_greedily(text, edit out[start..])
  if done.from == text.size or @matcher.is_prefix_free() {
    out.truncate(start + done.to)
    return done.from == text.size
  }

  out.truncate(start)
  @append_by_search(edit out, text)
}

// Guesses from its start whether a long text has many sequences. This only affects speed.
pub fn Reader.looks_dense(self, text: [u8]) -> Bool {
  text.size >= 1024 and text[..256].count(byte => not @is_plain[byte]) > 24
}

// Takes the longest spelling each time, until the text ends or none matches.
fn Reader.read_greedily(self, text: [u8], edit out: [u8]) -> Progress {
  var done = match @contractor.width {
    2 => @read_rows<2>(text, edit out)
    3 => @read_rows<3>(text, edit out)
    4 => @read_rows<4>(text, edit out)
    else => @read_rows<0>(text, edit out)
  }

  while done.from < text.size {
    (byte, size) = @next(text, done.from) else break
    out[done.to] = byte
    done = Progress { from: done.from + size, to: done.to + 1 }
  }

  done
}

// Reads 32 bytes at a time, until the text is nearly over or nothing matches.
simd fn Reader.read_rows<width>(self, text: [u8], edit out: [u8]) -> Progress {
  // Rows are a fixed step apart, so that loading one doesn't wait for the last to be read. The last
  // one's final sequence may have taken up the first lanes of this one.
  var base: Size = 0, from: Size = 0, to: Size = 0
  while base + 2 * row_size <= text.size {
    rows = text[base..base + 2 * row_size]
    start = base
    skipped = from - start
    base += row_size
    if skipped >= row_size { continue }

    unread = u32.max_value() <<% skipped
    is_special = @special.test(load(rows, 0))
    special = nonzero_bits(is_special) & unread
    if width > 0
        and special != 0
        and @contractor.contract<width>(rows, is_special, special, unread, edit out[to..to + slack])
          is some(row) {
      from = start + row.end
      to += row.output_size
      continue
    }

    // Each run of plain bytes is copied as a whole row, whose excess the next store covers.
    var left = u64(special)
    while left != 0 {
      at = start + masks.first_set_bit(left)
      left = masks.clear_first_set_bit(left)
      if at < from { continue }

      store(edit out, to, load(text, from))
      to += at - from
      (byte, size) = @next(text, at) else return Progress { from: at, to }
      out[to] = byte
      to += 1
      from = at + size
    }

    if from < base {
      store(edit out, to, load(text, from))
      to += base - from
      from = base
    }
  }

  Progress { from, to }
}

// Returns the byte with the longest spelling at `at`, and that spelling's size.
inline fn Reader.next(self, text: [u8], at: Size) -> (u8, Size)? {
  if @is_plain[text[at]] { return (text[at], 1) }
  likely = @matcher.candidate(text, at)
  word = @words[likely]
  if text.le64(at) is some(bits) and bits & word.mask == word.bits { return (likely, word.size) }

  byte = try @matcher.longest(@code, text, at)
  (byte, @words[byte].size)
}

// Does what `append` does, by following every spelling that matches, in one pass over the text.
fn Reader.append_by_search(self, edit out: List<u8>, text: [u8]) -> Bool {
  // If text[..end] is well formed, last_bytes[end] is the last byte that it stands for.
  var last_bytes = List<u8?>.filled(text.size + 1, none), well_formed: Size = 0
  for at in 0..text.size {
    if at > 0 and last_bytes[at] is none { continue }
    var found = @next(text, at).map(((byte, _)) => byte)
    while found is some(byte) {
      end = at + @code.spelling(byte).size
      last_bytes[end] = byte
      well_formed = max(well_formed, end)
      found = @matcher.prefix_of(byte)
    }
  }

  start = out.size
  var end = well_formed
  while last_bytes[end] is some(byte) {
    out.push(byte)
    end -= @code.spelling(byte).size
  }

  out[start..].reverse()
  well_formed == text.size
}
