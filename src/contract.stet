// Unescapes a row of bytes by shuffles, if its sequences are all of the code's usual size.
//
// Every lane guesses which byte a sequence that began there would stand for, and checks the guess
// by spelling it again. If all the lanes that do begin a sequence were right, their guesses take
// the place of those first bytes, and a shuffle closes the gaps that the rest leave.

import masks
import ./code { Code }
import ./tables { table_of }
import ./vectors { Filter, Lanes, Row, SumTable, load, row_size, shuffle, split_sums, store }

const max_width = 4

pub type Contractor {
  // The size of the sequences that it reads, or 0 if it's no use for this code.
  pub readonly width: Int,
  // A guess is the sum of these, for a sequence's last two bytes. Pairs only need the last.
  next_to_last: SumTable,
  last: SumTable,
  // parts[n] gives byte n of a spelling. Bytes that aren't in `unfit` are spelled just so.
  parts: [SumTable; max_width],
  unfit: Filter,
}

pub fn Contractor.new(code: Code) -> Contractor {
  var width = 2
  for size in 3..=max_width {
    if bytes_of_width(code, size).size > bytes_of_width(code, width).size { width = size }
  }

  bytes = bytes_of_width(code, width)
  (lefts, rights) = split_sums(bytes.map(byte => {
    spelling = code.spelling(byte)
    (if width == 2 { 0 } else { spelling[width - 2] }, spelling[width - 1], byte)
  }))

  next_to_last = SumTable(byte => lefts[byte])
  last = SumTable(byte => rights[byte])
  parts: [SumTable; max_width] = table_of(n => SumTable(byte => {
    if n < width and bytes.has(byte) { code.spelling(byte)[n] } else { none }
  }))

  fitting = bytes.filter(byte => {
    spelling = code.spelling(byte)
    next_to_last.get(spelling[width - 2]) +% last.get(spelling[width - 1]) == byte
      and spelling == List.filled_by(width, n => parts[n].get(byte))
  })

  // Trying a row and giving up costs time, so most sequences have to be ones that it can read.
  Contractor {
    width: if 2 * fitting.size > bytes.size { width } else { 0 },
    next_to_last,
    last,
    parts,
    unfit: Filter(byte => not fitting.has(byte)),
  }
}

// Leaves out a spelling that begins a longer one, since the reader prefers the longer.
fn bytes_of_width(code: Code, width: Int) -> List<u8> {
  longer = code.spellings.filter(spelling => spelling.size > width)
  List.filled_by(256, byte => u8(byte)).filter(byte => {
    spelling = code.spelling(byte)
    spelling.size == width and not longer.any(other => other.starts_with(spelling))
  })
}

// The key has a bit for each lane that's kept, of the eight from `first` on.
fn keep_pattern(first: Int, key: Int) -> Lanes {
  var lanes = [u8(0); 16], to = 0
  for lane in 0..8 {
    if (key >> lane) & 1 == 1 {
      lanes[to] = u8(first + lane)
      to += 1
    }
  }

  lanes
}

const keep_patterns: [[Lanes; 256]; 2] = [
  table_of(key => keep_pattern(0, key)),
  table_of(key => keep_pattern(8, key)),
]

// Returns where sequences begin, if they're all pairs: at every other byte of a run of special
// ones.
inline fn pair_starts(special: u64) -> u64 {
  even: u64 = 0x5555_5555_5555_5555
  run_starts = special & ~(special <<% 1)

  // Adding a run's first bit to it clears the run.
  even_runs = special & ~(special +% (run_starts & even))
  (even_runs & even) | (special & ~even_runs & ~even)
}

// How much of the input a row's sequences took up, counted from the row's start, and their output.
pub data Contracted { end: Size, output_size: Size }

// Reads the `unread` lanes of the first of two rows, and the rest of a sequence that runs into the
// second. Any byte that isn't plain has to be marked in `is_special`, and if it's unread, in
// `special`. Returns none, and writes nothing, if the row has anything that it can't read.
pub inline fn Contractor.contract<width>(
  self,
  rows: [u8],
  is_special: Row,
  special: u32,
  unread: u32,
  edit out: [u8],
) -> Contracted? {
  require rows.size == 2 * row_size, out.size == 2 * row_size, 2 <= width <= max_width

  starts = if width == 2 { pair_starts(special) } else { u64(special) }
  var gaps: u64 = 0
  for n in 1..width { gaps |= starts <<% n }

  guesses = @guess<width>(rows)
  if starts & (gaps | ~u64(@right_guesses<width>(rows, guesses))) != 0 { return none }

  row = load(rows, 0)
  var decoded = [u8(0); row_size]
  for k in 0..row_size {
    decoded[k] = if is_special[k] == 0 { row[k] } else { guesses[k] }
  }

  kept = unread & ~u32.wrap(gaps)
  var to: Size = 0
  for group in 0..4 {
    var source = [u8(0); 16]
    for k in 0..16 { source[k] = decoded[16 * (group / 2) + k] }
    key = u8.wrap(kept >> (8 * group))
    store(edit out, to, shuffle(source, keep_patterns[group % 2][key]))
    to += key.count_ones()
  }

  Contracted { end: row_size + (gaps >> row_size).count_ones(), output_size: to }
}

inline fn Contractor.guess<width>(self, rows: [u8]) -> Row {
  require rows.size == 2 * row_size, 2 <= width <= max_width

  var guesses = @last.look_up(load(rows, width - 1))
  if width > 2 {
    rest = @next_to_last.look_up(load(rows, width - 2))
    for k in 0..row_size { guesses[k] +%= rest[k] }
  }

  guesses
}

// Returns a bit for each lane at which the text has its guess's spelling.
inline fn Contractor.right_guesses<width>(self, rows: [u8], guesses: Row) -> u32 {
  require rows.size == 2 * row_size, 2 <= width <= max_width

  var wrong = @unfit.test(guesses)
  for n in 0..width {
    expected = @parts[n].look_up(guesses)
    found = load(rows, n)
    for k in 0..row_size { wrong[k] |= expected[k] ^ found[k] }
  }

  masks.bitmask_x32(k => wrong[k] == 0)
}
