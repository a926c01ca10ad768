// Escapes a row of bytes by shuffles, if its reserved bytes all have spellings of the code's usual
// size.
//
// Tables give every lane's first byte of output, its second, and so on. A shuffle then takes eight
// lanes' first bytes, opens a gap after each reserved one, and fills it with the rest of its
// spelling. The shuffle's pattern is looked up by which of those lanes are reserved.

part proofs/expand

import ./code { Code, max_width, written_grows }
import ./rows { Row, choose, key_of, ones_below, row_size, store }
import ./tables { table_of }
import ./vectors { Filter, Lanes, SumTable, shuffle, spells }

type Width = Int where 0 <= it <= max_width

// A byte that's in `reserved` and not in `unfit` has a spelling that the tables give exactly. One
// that isn't in `reserved` is spelled as itself.
pub type Expander {
  // The size of the spellings that it writes, or 0 if it's no use for this code.
  pub readonly width: Width,
  pub readonly reserved: Filter,
  pub readonly unfit: Filter,
  // parts[n] gives byte n of a spelling.
  parts: [SumTable; max_width],
}

pub fn Expander.new(code: Code) -> Expander {
  claim result.is_for(code)

  width = code.usual_width()
  parts: [SumTable; max_width] = table_of(n => SumTable(byte => {
    spelling = code.spelling(byte)
    if code.is_reserved(byte) and n < width and spelling.size == width { spelling[n] } else { none }
  }))

  reserved = Filter(byte => code.is_reserved(byte))
  unfit = Filter(byte => {
    reserved.has(byte) and not spells(parts[..width], byte, code.spelling(byte))
  })

  // Trying a row and giving up costs time. Control characters other than a line break are too
  // rare in text to count.
  common = List.filled_by(256, byte => u8(byte)).filter(byte => byte >= ' ' or byte == '\n')
  is_useful = 2 * common.count(byte => unfit.has(byte)) < common.count(byte => reserved.has(byte))
  Expander { width: if is_useful { width } else { 0 }, reserved, unfit, parts }
}

// The source has an equal slot for each of eight lanes. The key has a bit for each that's reserved.
fn pattern<n>(width: Int, key: Int) -> [u8; n] {
  require 1 <= width <= max_width, 8 * width <= n <= 32, 0 <= key < 256
  claim is_pattern(result, n / 8, width, u8(key), 8)

  var lanes = [u8(0); n], to = 0
  for lane in 0..8 {
    invariant to == offset(width, u8(key), lane), to <= width * lane
    invariant is_pattern(lanes, n / 8, width, u8(key), lane)

    spec start = to
    spec before = lanes
    for part in 0..if (key >> lane) & 1 == 1 { width } else { 1 } {
      invariant to == start + part
      invariant every k in 0..to {
        lanes[k] == if k < start { before[k] } else { n / 8 * lane + k - start }
      }

      lanes[to] = u8(n / 8 * lane + part)
      to += 1
    }
  }

  lanes
}

const pair_patterns: [Lanes; 256] = table_of(key => pattern<16>(2, key))
const triple_patterns: [[u8; 32]; 256] = table_of(key => pattern<32>(3, key))
const quad_patterns: [[u8; 32]; 256] = table_of(key => pattern<32>(4, key))

// The most that `expand` may touch: seven groups' output, and then a whole shuffle.
pub fn reach(width: Width) -> Int { 7 * 8 * width + 32 }

// `reserved` has a bit for each lane to expand, of which none may be unfit. Returns how much the
// row grew by.
pub inline fn Expander.expand<width>(self, row: Row, reserved: u64, edit out: [u8]) -> Size {
  require 1 <= width <= max_width, out.size == reach(width)
  claim out.size == old out.size
  claim result == offset(width, reserved, row_size) - row_size
  claim @expanded(row, width, reserved, row_size).is_prefix_of(out)

  firsts = choose(reserved, @parts[0].look_up(row), row)
  if width == 1 {
    store(edit out, 0, firsts)
    proof nothing_opens([firsts; 4], reserved, row_size)
    proof opened_is_expanded(self, row, [firsts; 4], width, reserved, row_size)
    return 0
  }

  seconds = @parts[1].look_up(row)
  if width == 2 {
    proof opened_is_expanded(
      self,
      row,
      [firsts, seconds, seconds, seconds],
      width,
      reserved,
      row_size,
    )
    open_pairs(firsts, seconds, reserved, edit out)
  } else {
    thirds = @parts[2].look_up(row)
    fourths = if width == 4 { @parts[3].look_up(row) } else { thirds }
    proof opened_is_expanded(
      self,
      row,
      [firsts, seconds, thirds, fourths],
      width,
      reserved,
      row_size,
    )
    open_wide<width>([firsts, seconds, thirds, fourths], reserved, edit out)
  }
}

// One shuffle does the even groups of eight lanes, and another the odd ones.
inline fn open_pairs(firsts: Row, seconds: Row, reserved: u64, edit out: [u8]) -> Size {
  spec parts = [firsts, seconds, seconds, seconds]

  require out.size == reach(2)
  claim out.size == old out.size, result == offset(2, reserved, row_size) - row_size
  claim opened(parts, 2, reserved, row_size).is_prefix_of(out)

  halves = [open_half(firsts, seconds, reserved, 0), open_half(firsts, seconds, reserved, 1)]
  var count: Size = 0
  for group in 0..8 {
    // The groups before this one have been opened, and lie end to end in the output.
    invariant 8 * group + count == offset(2, reserved, 8 * group)
    invariant opened(parts, 2, reserved, 8 * group).is_prefix_of(out)

    for k in 0..16 {
      out[8 * group + count + k] = halves[group % 2][16 * (group / 2) + k]
    }

    spec key = key_of(reserved, group)
    spec lanes = halves[group % 2][16 * (group / 2)..][..16]
    proof patterns_are_right(key)
    proof group_opens(parts, 2, reserved, group, pair_patterns[key], lanes, 8)
    count += key_of(reserved, group).count_ones()
  }

  count
}

// Opens the even groups if `half` is 0, and otherwise the odd ones, each into a quarter of a row.
inline fn open_half(firsts: Row, seconds: Row, reserved: u64, half: Int) -> Row {
  require 0 <= half < 2
  claim every quarter in 0..4 {
    is_shuffled(
      result[16 * quarter..][..16],
      [firsts, seconds, seconds, seconds],
      2 * quarter + half,
      pair_patterns[key_of(reserved, 2 * quarter + half)],
    )
  }

  var slots = [u8(0); row_size], order = [u8(0); row_size], shuffled = [u8(0); row_size]
  for k in 0..row_size {
    lane = (k & 48) + 8 * half + (k & 15) / 2
    slots[k] = if k % 2 == 0 { firsts[lane] } else { seconds[lane] }
  }

  for quarter in 0..4 {
    lanes = pair_patterns[key_of(reserved, 2 * quarter + half)]
    for k in 0..16 { order[16 * quarter + k] = lanes[k] }
  }

  for k in 0..row_size { shuffled[k] = slots[(k & 48) + Int(order[k] & 15)] }
  shuffled
}

inline fn open_wide<width>(parts: [Row; 4], reserved: u64, edit out: [u8]) -> Size {
  require 3 <= width <= max_width, out.size == reach(width)
  claim out.size == old out.size, result == offset(width, reserved, row_size) - row_size
  claim opened(parts, width, reserved, row_size).is_prefix_of(out)

  var count: Size = 0
  for quarter in 0..4 {
    invariant 16 * quarter + (width - 1) * count == offset(width, reserved, 16 * quarter)

    var slots = [u8(0); row_size]
    for k in 0..row_size { slots[k] = parts[k % 4][16 * quarter + k / 4] }
    for half in 0..2 {
      spec done = 16 * quarter + 8 * half

      invariant done + (width - 1) * count == offset(width, reserved, done)
      invariant opened(parts, width, reserved, done).is_prefix_of(out)

      var source = [u8(0); 32]
      for k in 0..32 { source[k] = slots[32 * half + k] }
      group = 2 * quarter + half
      key = key_of(reserved, group)
      order = if width == 3 { triple_patterns[key] } else { quad_patterns[key] }
      lanes = shuffle(source, order)
      to = 8 * group + (width - 1) * count
      store(edit out, to, lanes)
      proof patterns_are_right(key)
      prove is_shuffled(lanes, parts, group, order)
      proof group_opens(parts, width, reserved, group, order, lanes, 8)
      count += key.count_ones()
    }
  }

  (width - 1) * count
}
