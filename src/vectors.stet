// Looks up a row of bytes at once, in tables that are built from a caller's rules.
//
// A shuffle can only index 16 entries, so each table here is indexed by one half of a byte.

import masks
import ./rows { Row, load, row_size }
import ./tables { table_of }

// A set of bytes, which has a byte if the entries for its two halves share a bit.
//
// High halves that go with the same low halves use the same bit. Real formats need fewer than the
// eight that there are. If a set needs more, it gains members, so its users have to allow for that.
pub type Filter { low: [u8; 16], high: [u8; 16] }

// Returns a filter that has at least the wanted bytes.
pub fn Filter.new(is_wanted: fn(u8) -> Bool) -> Filter {
  claim every byte: u8 {
    if is_wanted(byte) { result.has(byte) }
  }

  var filter = Filter { low: [0; 16], high: [0; 16] }, patterns = List<u16>()
  for high in 0..16 {
    invariant every byte: u8 {
      if byte >> 4 < high and is_wanted(byte) { filter.has(byte) }
    }

    var pattern: u16 = 0
    for low in 0..16 {
      invariant every k in 0..16 {
        ((pattern >> k) & 1 == 1) == (k < low and is_wanted(u8(16 * high + k)))
      }

      pattern |= u16(is_wanted(u8(16 * high + low))) << low
    }

    if pattern == 0 { continue }

    patterns.push_unique(pattern)
    bit = u8(1) << min(patterns.find(pattern) else never, 7)
    filter.high[high] = bit
    for low in 0..16 {
      invariant filter.high[high] == bit
      invariant every byte: u8 {
        if byte < 16 * high + low and is_wanted(byte) { filter.has(byte) }
      }

      if (pattern >> low) & 1 == 1 { filter.low[low] |= bit }
    }
  }

  filter
}

pub fn Filter.has(self, byte: u8) -> Bool { @low[byte & 15] & @high[byte >> 4] != 0 }

// This is `has` for a `proved require`, which mustn't call code. escaping.stet says why.
pub spec fn Filter.holds(self, byte: u8) -> Bool { @low[byte & 15] & @high[byte >> 4] != 0 }

// Returns a row that's 0 in just those lanes whose byte the filter doesn't have.
pub inline fn Filter.test(self, row: Row) -> Row {
  claim every k in 0..row_size { (result[k] != 0) == @has(row[k]) }

  (low, high) = look_up_halves(@low, @high, row)
  var found = [u8(0); row_size]
  for k in 0..row_size { found[k] = low[k] & high[k] }
  found
}

// Returns a bit for each lane whose byte the filter has.
pub inline fn Filter.bits(self, row: Row) -> u64 {
  claim every k in 0..row_size { has_bit(result, k) == @has(row[k]) }

  found = @test(row)
  masks.bitmask_x64(k => found[k] != 0)
}

// Returns whether a text is one to two rows long, and has none of the filter's bytes.
pub inline fn Filter.misses_two_rows(self, text: [u8]) -> Bool {
  claim if result {
    every byte in text { not @has(byte) }
  }

  row_size <= text.size <= 2 * row_size
    and @bits(load(text, 0)) | @bits(load(text, text.size - row_size)) == 0
}

// Returns how many bytes the filter has, in a text of whole rows.
pub simd fn Filter.count_in(self, text: [u8]) -> Int {
  require text.size % row_size == 0

  var count = 0
  for index in 0..text.size / row_size { count += @bits(load(text, index * row_size)).count_ones() }
  count
}

// A function of a byte that's a sum of one entry for each of its halves. That can't be every
// function, but real formats' rules mostly fit: a few bytes can be given any values, and a
// constant, a hex digit or the byte itself fits for all of them.
pub type SumTable { low: [u8; 16], high: [u8; 16] }

// Fits the table to as many of the wanted values as it easily can. Check each with `get`.
pub fn SumTable.new(wanted: fn(u8) -> u8?) -> SumTable {
  var sums = List<(u8, u8, u8)>()
  for byte in 0..256 {
    if wanted(u8(byte)) is some(value) { sums.push((u8(byte & 15), u8(byte >> 4), value)) }
  }

  (low, high) = split_sums(sums)
  SumTable { low: table_of(k => low[k] else 0), high: table_of(k => high[k] else 0) }
}

// For each `(left, right, sum)`, tries to make `lefts[left] +% rights[right]` the sum. It succeeds
// for all of them if that's possible. An entry is none if no sum uses it.
pub fn split_sums(sums: [(u8, u8, u8)]) -> ([u8?; 256], [u8?; 256]) {
  var lefts: [u8?; 256] = [none; 256], rights: [u8?; 256] = [none; 256]

  // Each round settles one more entry. It goes on from a settled one if it can, since that leaves
  // no choice to get wrong.
  for _ in 0..512 {
    (left, right, sum) = sums.first_where(((l, r, _)) => (lefts[l] is none) != (rights[r] is none))
      else sums.first_where(((l, _, _)) => lefts[l] is none)
      else break

    if lefts[left] is some(part) {
      rights[right] = sum -% part
    } else {
      lefts[left] = if rights[right] is some(part) { sum -% part } else { 0 }
    }
  }

  (lefts, rights)
}

pub fn SumTable.get(self, byte: u8) -> u8 { @low[byte & 15] +% @high[byte >> 4] }

// Does `get` in each lane.
pub inline fn SumTable.look_up(self, row: Row) -> Row {
  claim every k in 0..row_size { result[k] == @get(row[k]) }

  (low, high) = look_up_halves(@low, @high, row)
  var values = [u8(0); row_size]
  for k in 0..row_size { values[k] = low[k] +% high[k] }
  values
}

// Returns whether each table gives the next byte of the spelling.
pub fn spells(parts: [SumTable], byte: u8, spelling: [u8]) -> Bool {
  spelling.size == parts.size and every n in 0..parts.size { parts[n].get(byte) == spelling[n] }
}

// Each 16 lanes index their own copy of a table, which is what the quickest shuffle does.
inline fn look_up_halves(low: [u8; 16], high: [u8; 16], row: Row) -> (Row, Row) {
  claim every k in 0..row_size {
    result.0[k] == low[row[k] & 15] and result.1[k] == high[row[k] >> 4]
  }

  var lows = [u8(0); row_size]
  var highs = [u8(0); row_size]
  var by_low = [u8(0); row_size]
  var by_high = [u8(0); row_size]
  for k in 0..row_size { lows[k] = low[k & 15] }
  for k in 0..row_size { highs[k] = high[k & 15] }
  for k in 0..row_size { by_low[k] = lows[(k & 48) + Int(row[k] & 15)] }
  for k in 0..row_size { by_high[k] = highs[(k & 48) + Int(row[k] >> 4)] }
  (by_low, by_high)
}

// What the smallest shuffle works on, and also its pattern, which lists the lanes to take.
pub type Lanes = [u8; 16]

// The number of lanes has to be a power of two.
pub inline fn shuffle<n>(source: [u8; n], pattern: [u8; n]) -> [u8; n] {
  claim every k in 0..n { result[k] == source[pattern[k] % n] }

  var order = [u8(0); n], shuffled = [u8(0); n]
  for k in 0..n { order[k] = pattern[k] }
  for k in 0..n { shuffled[k] = source[Int(order[k] & u8(n - 1))] }
  shuffled
}
