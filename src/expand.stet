// Escapes a row of bytes by shuffles, if its reserved bytes all have short spellings.
//
// Tables give every lane's first byte of output, its second, and so on. A shuffle then takes a few
// lanes' first bytes, opens a gap after each reserved one, and fills it with the rest of its
// spelling. The shuffle's pattern is looked up by the sizes of those lanes' spellings.

import masks
import ./code { Code }
import ./tables { table_of }
import ./vectors { Filter, Lanes, Row, SumTable, nonzero_bits, row_size, shuffle, store }

const max_short = 4

// A byte that's in `reserved` and not in `unfit` has a spelling that the tables give exactly. One
// that isn't in `reserved` is spelled as itself.
pub type Expander {
  pub readonly reserved: Filter,
  pub readonly unfit: Filter,
  sizes: SumTable,
  // parts[n] gives byte n of a spelling.
  parts: [SumTable; max_short],
  // Whether all the spellings that fit are two bytes long.
  pub readonly are_pairs: Bool,
}

pub fn Expander.new(code: Code) -> Expander {
  reserved = Filter(byte => code.is_reserved(byte))
  short = List
    .filled_by(256, byte => u8(byte))
    .filter(byte => code.is_reserved(byte) and code.spelling(byte).size <= max_short)

  var is_short = [false; 256]
  for byte in short { is_short[byte] = true }

  sizes = SumTable(byte => if is_short[byte] { u8(code.spelling(byte).size) } else { none })
  parts: [SumTable; max_short] = table_of(n => SumTable(byte => {
    if is_short[byte] and n < code.spelling(byte).size { code.spelling(byte)[n] } else { none }
  }))

  unfit = Filter(byte => {
    spelling = code.spelling(byte)
    fits = is_short[byte]
      and sizes.get(byte) == spelling.size
      and spelling == List.filled_by(spelling.size, n => parts[n].get(byte))

    reserved.has(byte) and not fits
  })

  are_pairs = short.all(byte => code.spelling(byte).size == 2)
  Expander { reserved, unfit, sizes, parts, are_pairs }
}

// The source has a slot of `width` bytes for each lane, of which the first `size_of(lane)` are
// used.
fn pattern(width: Int, size_of: fn(Int) -> Int) -> Lanes {
  var lanes = [u8(0); 16], to = 0
  for lane in 0..16 / width {
    for part in 0..size_of(lane) {
      lanes[to] = u8(width * lane + part)
      to += 1
    }
  }

  lanes
}

// For eight lanes, the key has a bit for each one that's reserved.
const pair_patterns: [Lanes; 256] = table_of(key => pattern(2, lane => 1 + ((key >> lane) & 1)))

// For four lanes, the key has each one's growth, which is 0 to 3: four low bits, then four high.
fn quad_size(key: Int, lane: Int) -> Int { 1 + ((key >> lane) & 1) + 2 * ((key >> (lane + 4)) & 1) }

const quad_patterns: [Lanes; 256] = table_of(key => pattern(4, lane => quad_size(key, lane)))

const quad_totals: [u8; 256] = table_of(key => u8([0, 1, 2, 3].sum(lane => quad_size(key, lane))))

// The most that either function below may touch.
pub const max_reach = 4 * row_size

// For spellings of two bytes. Returns the size of the output.
pub inline fn Expander.expand_pairs(self, row: Row, is_reserved: Row, edit out: [u8]) -> Size {
  require out.size >= max_reach

  firsts = @first_bytes(row, is_reserved)
  seconds = @parts[1].look_up(row)
  keys = nonzero_bits(is_reserved)

  var to: Size = 0
  for group in 0..4 {
    var slots = [u8(0); 16]
    for k in 0..8 {
      slots[2 * k] = firsts[8 * group + k]
      slots[2 * k + 1] = seconds[8 * group + k]
    }

    key = u8.wrap(keys >> (8 * group))
    store(edit out, to, shuffle(slots, pair_patterns[key]))
    to += 8 + key.count_ones()
  }

  to
}

// For spellings of one to four bytes. Returns the size of the output.
pub inline fn Expander.expand_quads(self, row: Row, is_reserved: Row, edit out: [u8]) -> Size {
  require out.size >= max_reach

  sizes = @sizes.look_up(row)
  var growth = [u8(0); row_size]
  for k in 0..row_size {
    growth[k] = if is_reserved[k] == 0 { 0 } else { sizes[k] -% 1 }
  }

  low = masks.bitmask_x32(k => growth[k] & 1 == 1)
  high = masks.bitmask_x32(k => growth[k] & 2 == 2)
  even_keys = (low & 0x0f0f_0f0f) | ((high & 0x0f0f_0f0f) << 4)
  odd_keys = ((low >> 4) & 0x0f0f_0f0f) | (high & 0xf0f0_f0f0)

  firsts = @first_bytes(row, is_reserved)
  seconds = @parts[1].look_up(row)
  thirds = @parts[2].look_up(row)
  fourths = @parts[3].look_up(row)

  var to: Size = 0
  for group in 0..8 {
    var slots = [u8(0); 16]
    for k in 0..4 {
      slots[4 * k] = firsts[4 * group + k]
      slots[4 * k + 1] = seconds[4 * group + k]
      slots[4 * k + 2] = thirds[4 * group + k]
      slots[4 * k + 3] = fourths[4 * group + k]
    }

    key = u8.wrap((if group % 2 == 0 { even_keys } else { odd_keys }) >> (8 * (group / 2)))
    store(edit out, to, shuffle(slots, quad_patterns[key]))
    to += quad_totals[key]
  }

  to
}

inline fn Expander.first_bytes(self, row: Row, is_reserved: Row) -> Row {
  leads = @parts[0].look_up(row)
  var firsts = [u8(0); row_size]
  for k in 0..row_size {
    firsts[k] = if is_reserved[k] == 0 { row[k] } else { leads[k] }
  }

  firsts
}
