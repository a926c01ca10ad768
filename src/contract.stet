// Unescapes a row of bytes by shuffles, if its sequences are all of the code's usual size.
//
// Every lane guesses which byte a sequence that began there would stand for, and checks the guess
// by spelling it again. If all the lanes that do begin a sequence were right, their guesses take
// the place of those first bytes, and a shuffle closes the gaps that the rest leave.

part proofs/contract

import masks
import ./code { Code, max_width, written_grows }
import ./rows { Row, choose, key_has_ones, key_of, ones_below, row_size }
import ./tables { table_of }
import ./vectors { Filter, Lanes, SumTable, shuffle, spells, split_sums }

pub type Contractor {
  // The size of the sequences that it reads, or 0 if it's no use for this code.
  pub readonly width: Int,
  // A guess is the sum of these, for a sequence's last two bytes. Pairs only need the last.
  next_to_last: SumTable,
  last: SumTable,
  // parts[n] gives byte n of a spelling. Bytes that aren't in `unfit` are spelled just so.
  parts: [SumTable; max_width],
  unfit: Filter,
  code: ProofOnly<Code>,
}
  // The tables are true to the code.
  claim @width == 0
    or 2 <= @width <= max_width and every byte: u8 {
      @unfit.has(byte) or spells(@parts[..@width], byte, @code.spellings[byte])
    }

pub fn Contractor.new(code: Code) -> Contractor {
  claim result.is_for(code)

  var width = 2
  for size in 3..=max_width {
    if bytes_of_width(code, size).size > bytes_of_width(code, width).size { width = size }
  }

  bytes = bytes_of_width(code, width)
  (lefts, rights) = split_sums(bytes.map(byte => {
    spelling = code.spelling(byte)
    (if width == 2 { 0 } else { spelling[width - 2] }, spelling[width - 1], byte)
  }))

  next_to_last = SumTable(byte => lefts[byte])
  last = SumTable(byte => rights[byte])
  parts: [SumTable; max_width] = table_of(n => SumTable(byte => {
    if n < width and bytes.has(byte) { code.spelling(byte)[n] } else { none }
  }))

  fitting = bytes.filter(byte => {
    spelling = code.spelling(byte)
    next_to_last.get(spelling[width - 2]) +% last.get(spelling[width - 1]) == byte
      and spells(parts[..width], byte, spelling)
  })

  // Trying a row and giving up costs time, so most sequences have to be ones that it can read.
  Contractor {
    width: if 2 * fitting.size > bytes.size { width } else { 0 },
    next_to_last,
    last,
    parts,
    unfit: Filter(byte => not fitting.has(byte)),
    code: proof_only(code),
  }
}

// Leaves out a spelling that begins a longer one, since the reader prefers the longer.
fn bytes_of_width(code: Code, width: Int) -> List<u8> {
  claim every byte in result { code.spellings[byte].size == width }

  longer = code.spellings.filter(spelling => spelling.size > width)
  List.filled_by(256, byte => u8(byte)).filter(byte => {
    spelling = code.spelling(byte)
    spelling.size == width and not longer.any(other => other.starts_with(spelling))
  })
}

// The key has a bit for each lane that's kept, of the eight from `first` on.
fn keep_pattern(first: Int, key: Int) -> Lanes {
  require 0 <= first <= 8, 0 <= key < 256
  claim is_keep_pattern(result, first, u8(key), 8)

  var lanes = [u8(0); 16], to = 0
  for lane in 0..8 {
    invariant to == ones_below(u8(key), lane), is_keep_pattern(lanes, first, u8(key), lane)

    if (key >> lane) & 1 == 1 {
      lanes[to] = u8(first + lane)
      to += 1
    }
  }

  lanes
}

const keep_patterns: [[Lanes; 256]; 2] = [
  table_of(key => keep_pattern(0, key)),
  table_of(key => keep_pattern(8, key)),
]

// Returns where sequences begin, if they're all pairs: at every other byte of a run of special
// ones.
inline fn pair_starts(special: u64) -> u64 {
  claim result == special & ~(result <<% 1)

  even: u64 = 0x5555_5555_5555_5555
  run_starts = special & ~(special <<% 1)

  // Adding a run's first bit to it clears the run.
  even_runs = special & ~(special +% (run_starts & even))
  (even_runs & even) | (special & ~even_runs & ~even)
}

// Where the row's last sequence ends, which may be in the next row, and the size of its output.
pub data Contracted { end: Size, output_size: Size }

// Reads a row's `unread` lanes, of which `special` has at least those that aren't plain.
// `rows[n]` is the text from n bytes into the row. Returns none, and writes nothing, if the row has
// anything that it can't read. A sequence that ends past the text has matched only padding.
pub inline fn Contractor.contract<width>(
  self,
  rows: [Row; max_width],
  special: u64,
  unread: u64,
  edit out: [u8],
  input: ProofOnly<RowInput>,
) -> Contracted? {
  require out.size == row_size, 2 <= width <= max_width
  proved require width == @width, @is_for(input.code), input.is_loaded(rows, special, unread)
  claim out.size == old out.size, if result is none { out == old out }
  claim if result is some(row) {
    row.output_size <= row_size and row.end < row_size + max_width
  }

  claim if result is some(row) and row.end <= input.text.size {
    input.code.written(out[..row.output_size])
      == input.text[input.from..max(input.count(), row.end)]
  }

  starts = if width == 2 { pair_starts(special) } else { special }
  var gaps: u64 = 0
  for n in 1..width { gaps |= starts <<% n }

  guesses = @guess<width>(rows)
  if starts & (gaps | @wrong_guesses<width>(rows, guesses)) != 0 { return none }

  end = if starts == 0 { 0 } else { starts.bit_width() + width - 1 }
  row = choose(starts, guesses, rows[0])
  prove every k in 0..row_size { has_bit(gaps, k) == (overhang(starts, width, k) > 0) }
  prove every k in 0..row_size {
    if has_bit(starts, k) {
      has_bit(special, k) and not has_bit(gaps, k)
    } else {
      has_bit(gaps, k) or not has_bit(special, k)
    }
  }

  prove every k in 0..row_size {
    if has_bit(starts, k) { k + width <= end }
  }

  prove end == 0 or has_bit(starts, end - width)
  prove every k in 0..row_size {
    has_bit(unread & ~gaps, k) == (has_bit(unread, k) and not has_bit(gaps, k))
  }

  proof if end <= input.text.size {
    prove every k in 0..row_size {
      if has_bit(starts, k) { @spells_at(input.code, rows, row[k], k) }
    }

    prove is_parsed(input, row, width, starts, unread & ~gaps)
    kept_lanes_are_input(input, row, width, starts, unread & ~gaps, row_size)
    prove input.count() + overhang(starts, width, input.count()) == max(input.count(), end)
  }

  Contracted { end, output_size: close_gaps(row, unread & ~gaps, edit out) }
}

inline fn Contractor.guess<width>(self, rows: [Row; max_width]) -> Row {
  require 2 <= width <= max_width

  var guesses = @last.look_up(rows[width - 1])
  if width > 2 {
    rest = @next_to_last.look_up(rows[width - 2])
    for k in 0..row_size { guesses[k] +%= rest[k] }
  }

  guesses
}

// Returns a bit for each lane at which the text doesn't have its guess's spelling.
inline fn Contractor.wrong_guesses<width>(self, rows: [Row; max_width], guesses: Row) -> u64 {
  require 2 <= width <= max_width
  claim every k in 0..row_size {
    has_bit(result, k)
      or not @unfit.has(guesses[k])
        and every n in 0..width { @parts[n].get(guesses[k]) == rows[n][k] }
  }

  var wrong = @unfit.test(guesses)
  for n in 0..width {
    invariant every k in 0..row_size {
      wrong[k] != 0
        or not @unfit.has(guesses[k])
          and every i in 0..n { @parts[i].get(guesses[k]) == rows[i][k] }
    }

    expected = @parts[n].look_up(guesses)
    for k in 0..row_size { wrong[k] |= expected[k] ^ rows[n][k] }
  }

  masks.bitmask_x64(k => wrong[k] != 0)
}

// Writes the lanes that are kept, and returns how many those are.
inline fn close_gaps(row: Row, kept: u64, edit out: [u8]) -> Size {
  require out.size == row_size
  claim out.size == old out.size,
    result <= row_size,
    out[..result] == kept_lanes(row, kept, row_size)

  var to: Size = 0
  for quarter in 0..4 {
    invariant out.size == old out.size,
      to <= 16 * quarter,
      out[..to] == kept_lanes(row, kept, 16 * quarter)

    var source = [u8(0); 16]
    for k in 0..16 { source[k] = row[16 * quarter + k] }
    for half in 0..2 {
      spec done = 16 * quarter + 8 * half

      invariant out.size == old out.size, to <= done, out[..to] == kept_lanes(row, kept, done)

      key = key_of(kept, 2 * quarter + half)
      closed = shuffle(source, keep_patterns[half][key])
      for k in 0..8 { out[to + k] = closed[k] }
      proof key_has_ones(key)
      proof keep_patterns_are_right(half, key)
      proof group_closes(row, kept, quarter, half, keep_patterns[half][key], closed, 8)
      to += key.count_ones()
    }
  }

  to
}
