// The terms and lemmas for the proofs in contract.stet.

part of contract

pub spec fn Contractor.is_for(self, code: Code) -> Bool { identical(@code, code) }

// The text from a row's first lane on, of which the bytes before `from` have been read.
pub spec data RowInput { code: Code, text: List<u8>, from: Int }

// How many of the row's lanes hold text.
pub spec fn RowInput.count(self) -> Int { min(@text.size, row_size) }

// These are the rows and the masks that `contract` needs.
pub spec fn RowInput.is_loaded(self, rows: [Row; max_width], special: u64, unread: u64) -> Bool {
  0 <= @from <= @count()
    and (every n in 0..max_width, k in 0..row_size {
      k + n >= @text.size or rows[n][k] == @text[k + n]
    })
    and (every k in 0..row_size { has_bit(unread, k) == (@from <= k < @count()) })
    and every k in 0..row_size {
      if has_bit(special, k) {
        has_bit(unread, k)
      } else {
        not has_bit(unread, k) or @code.spellings[@text[k]] == [@text[k]]
      }
    }
}

spec fn Contractor.spells_at(
  self,
  code: Code,
  rows: [Row; max_width],
  byte: u8,
  lane: Int,
) -> Bool {
  require 0 <= lane < row_size, @width <= max_width

  code.spellings[byte].size == @width
    and every n in 0..@width { code.spellings[byte][n] == rows[n][lane] }
}

// How many lanes from this one on belong to a sequence that began before it.
spec fn overhang(starts: u64, width: Int, lane: Int) -> Int {
  if has_bit(starts, lane - 1) { return width - 1 }
  if has_bit(starts, lane - 2) { return width - 2 }
  if has_bit(starts, lane - 3) { max(width - 3, 0) } else { 0 }
}

// The lanes that are kept are the unread ones that no sequence covers, and each of those holds a
// byte whose spelling is in the text there.
spec fn is_parsed(input: RowInput, row: Row, width: Int, starts: u64, kept: u64) -> Bool {
  0 <= input.from <= input.count() and 2 <= width <= max_width and every k in 0..row_size {
    has_bit(kept, k) == (input.from <= k < input.count() and overhang(starts, width, k) == 0)
      and if has_bit(kept, k) {
        input.code.is_at(input.text, k, row[k])
          and input.code.spellings[row[k]].size == if has_bit(starts, k) { width } else { 1 }
      } else {
        not has_bit(starts, k)
      }
  }
}

spec fn kept_lanes(row: Row, kept: u64, count: Int) -> [u8] {
  require count <= row_size

  if count <= 0 { return [] }
  before = kept_lanes(row, kept, count - 1)
  if has_bit(kept, count - 1) { before + [row[count - 1]] } else { before }
}

// The pattern begins with those of the first `count` lanes that are kept.
spec fn is_keep_pattern(order: Lanes, first: Int, key: u8, count: Int) -> Bool {
  require count <= 8

  every lane in 0..count {
    if has_bit(key, lane) {
      ones_below(key, lane) < ones_below(key, count)
        and order[ones_below(key, lane)] == first + lane
    }
  }
}

proof fn keep_patterns_are_right(half: Int, key: u8) {
  require 0 <= half < 2
  claim is_keep_pattern(keep_patterns[half][key], 8 * half, key, 8)
}

proof fn group_closes(
  row: Row,
  kept: u64,
  quarter: Int,
  half: Int,
  order: Lanes,
  closed: Lanes,
  count: Int,
) {
  spec key = key_of(kept, 2 * quarter + half)
  spec first = 16 * quarter + 8 * half

  require 0 <= quarter < 4, 0 <= half < 2, 0 <= count <= 8, is_keep_pattern(order, 8 * half, key, 8)
  require every k in 0..16 { closed[k] == row[16 * quarter + order[k] % 16] }
  decreases count

  claim kept_lanes(row, kept, first + count)
    == kept_lanes(row, kept, first) + closed[..ones_below(key, count)]

  if count > 0 {
    group_closes(row, kept, quarter, half, order, closed, count - 1)
  }
}

proof fn kept_lanes_are_input(
  input: RowInput,
  row: Row,
  width: Int,
  starts: u64,
  kept: u64,
  count: Int,
) {
  spec lane = count.clamp(input.from, input.count())
  spec end = lane + overhang(starts, width, lane)

  require is_parsed(input, row, width, starts, kept), 0 <= count <= row_size
  decreases count

  claim end <= input.text.size,
    input.code.written(kept_lanes(row, kept, count)) == input.text[input.from..end]

  if count > 0 {
    kept_lanes_are_input(input, row, width, starts, kept, count - 1)
    written_grows(input.code, kept_lanes(row, kept, count - 1), row[count - 1])
  }
}
