// Escapes a row of bytes by shuffles, if its reserved bytes all have spellings of the code's usual
// size.
//
// Tables give every lane's first byte of output, its second, and so on. A shuffle then takes eight
// lanes' first bytes, opens a gap after each reserved one, and fills it with the rest of its
// spelling. The shuffle's pattern is looked up by which of those lanes are reserved.

import ./code { Code, max_width }
import ./rows { Row, choose, key_of, row_size, store }
import ./tables { table_of }
import ./vectors { Filter, Lanes, SumTable, shuffle }

// A byte that's in `reserved` and not in `unfit` has a spelling that the tables give exactly. One
// that isn't in `reserved` is spelled as itself.
pub type Expander {
  // The size of the spellings that it writes, or 0 if it's no use for this code.
  pub readonly width: Int,
  pub readonly reserved: Filter,
  pub readonly unfit: Filter,
  // parts[n] gives byte n of a spelling.
  parts: [SumTable; max_width],
}

pub fn Expander.new(code: Code) -> Expander {
  width = code.usual_width()
  parts: [SumTable; max_width] = table_of(n => SumTable(byte => {
    spelling = code.spelling(byte)
    if code.is_reserved(byte) and n < width and spelling.size == width { spelling[n] } else { none }
  }))

  reserved = Filter(byte => code.is_reserved(byte))
  unfit = Filter(byte => {
    reserved.has(byte) and code.spelling(byte) != List.filled_by(width, n => parts[n].get(byte))
  })

  // Trying a row and giving up costs time. Control characters other than a line break are too
  // rare in text to count.
  common = List.filled_by(256, byte => u8(byte)).filter(byte => byte >= ' ' or byte == '\n')
  is_useful = 2 * common.count(byte => unfit.has(byte)) < common.count(byte => reserved.has(byte))
  Expander { width: if is_useful { width } else { 0 }, reserved, unfit, parts }
}

// The source has an equal slot for each of eight lanes. The key has a bit for each that's reserved.
fn pattern<n>(width: Int, key: Int) -> [u8; n] {
  var lanes = [u8(0); n], to = 0
  for lane in 0..8 {
    for part in 0..if (key >> lane) & 1 == 1 { width } else { 1 } {
      lanes[to] = u8(n / 8 * lane + part)
      to += 1
    }
  }

  lanes
}

const pair_patterns: [Lanes; 256] = table_of(key => pattern<16>(2, key))
const triple_patterns: [[u8; 32]; 256] = table_of(key => pattern<32>(3, key))
const quad_patterns: [[u8; 32]; 256] = table_of(key => pattern<32>(4, key))

// The most that `expand` may touch: seven groups' output, and then a whole shuffle.
pub fn reach(width: Int) -> Int { 7 * 8 * width + 32 }

// `reserved` has a bit for each lane to expand, of which none may be unfit. Returns how much the
// row grew by.
pub inline fn Expander.expand<width>(self, row: Row, reserved: u64, edit out: [u8]) -> Size {
  require 1 <= width <= max_width, out.size == reach(width)

  firsts = choose(reserved, @parts[0].look_up(row), row)
  if width == 1 {
    store(edit out, 0, firsts)
    return 0
  }

  seconds = @parts[1].look_up(row)
  if width == 2 {
    open_pairs(firsts, seconds, reserved, edit out)
  } else {
    thirds = @parts[2].look_up(row)
    fourths = if width == 4 { @parts[3].look_up(row) } else { thirds }
    open_wide<width>([firsts, seconds, thirds, fourths], reserved, edit out)
  }
}

// One shuffle does the even groups of eight lanes, and another the odd ones.
inline fn open_pairs(firsts: Row, seconds: Row, reserved: u64, edit out: [u8]) -> Size {
  require out.size == reach(2)

  var opened = [[u8(0); row_size]; 2]
  for half in 0..2 {
    var slots = [u8(0); row_size], order = [u8(0); row_size]
    for k in 0..row_size {
      lane = (k & 48) + 8 * half + (k & 15) / 2
      slots[k] = if k % 2 == 0 { firsts[lane] } else { seconds[lane] }
    }

    for quarter in 0..4 {
      lanes = pair_patterns[key_of(reserved, 2 * quarter + half)]
      for k in 0..16 { order[16 * quarter + k] = lanes[k] }
    }

    for k in 0..row_size { opened[half][k] = slots[(k & 48) + Int(order[k] & 15)] }
  }

  var count: Size = 0
  for group in 0..8 {
    for k in 0..16 {
      out[8 * group + count + k] = opened[group % 2][16 * (group / 2) + k]
    }

    count += key_of(reserved, group).count_ones()
  }

  count
}

inline fn open_wide<width>(parts: [Row; 4], reserved: u64, edit out: [u8]) -> Size {
  require 3 <= width <= max_width, out.size == reach(width)

  var count: Size = 0
  for quarter in 0..4 {
    var slots = [u8(0); row_size]
    for k in 0..row_size { slots[k] = parts[k % 4][16 * quarter + k / 4] }
    for half in 0..2 {
      var source = [u8(0); 32]
      for k in 0..32 { source[k] = slots[32 * half + k] }
      group = 2 * quarter + half
      key = key_of(reserved, group)
      order = if width == 3 { triple_patterns[key] } else { quad_patterns[key] }
      store(edit out, 8 * group + (width - 1) * count, shuffle(source, order))
      count += key.count_ones()
    }
  }

  (width - 1) * count
}
