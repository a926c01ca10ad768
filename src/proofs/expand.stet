// The terms and lemmas for the proofs in expand.stet.

part of expand

// The first `width` bytes that the tables give for a byte.
spec fn Expander.spelling(self, width: Int, byte: u8) -> [u8] {
  [@parts[0].get(byte), @parts[1].get(byte), @parts[2].get(byte), @parts[3].get(byte)].first_items(
    max(width, 0)
  )
}

// The filters and tables are true to the code.
pub spec fn Expander.is_for(self, code: Code) -> Bool {
  every byte: u8 {
    if @reserved.has(byte) {
      @width == 0 or @unfit.has(byte) or code.spellings[byte] == @spelling(@width, byte)
    } else {
      code.spellings[byte] == [byte]
    }
  }
}

// What the tables make of the first `count` lanes, when those in the mask are replaced.
pub spec fn Expander.expanded(self, row: Row, width: Int, mask: u64, count: Int) -> [u8] {
  require count <= row_size, 1 <= width <= max_width
  claim result.size == offset(width, mask, count)

  if count <= 0 { return [] }
  byte = row[count - 1]
  @expanded(row, width, mask, count - 1)
    + if has_bit(mask, count - 1) { @spelling(width, byte) } else { [byte] }
}

spec fn size_at(width: Int, mask: u64, lane: Int) -> Int {
  if has_bit(mask, lane) { width } else { 1 }
}

// Where a lane's output begins.
pub spec fn offset(width: Int, mask: u64, lane: Int) -> Int {
  require 1 <= width <= max_width
  claim result == max(lane, 0) + (width - 1) * ones_below(mask, lane)

  if lane <= 0 {
    0
  } else {
    offset(width, mask, lane - 1) + size_at(width, mask, lane - 1)
  }
}

// The first `count` lanes in turn, with `width` parts of each one that's in the mask, and only the
// first part of any other.
spec fn opened(parts: [Row; 4], width: Int, mask: u64, count: Int) -> [u8] {
  require count <= row_size, 1 <= width <= max_width
  claim result.size == offset(width, mask, count)

  if count <= 0 { return [] }
  lane = count - 1
  all = [parts[0][lane], parts[1][lane], parts[2][lane], parts[3][lane]]
  opened(parts, width, mask, lane) + all[..size_at(width, mask, lane)]
}

// The pattern takes each of the first `count` lanes' output from the start of its slot.
spec fn is_pattern(order: [u8], slot: Int, width: Int, key: u8, count: Int) -> Bool {
  require 1 <= width <= max_width

  if count <= 0 { return true }
  start = offset(width, key, count - 1)
  end = offset(width, key, count)
  is_pattern(order, slot, width, key, count - 1)
    and end <= order.size
    and every k in start..end { order[k] == slot * (count - 1) + k - start }
}

// The lanes are what the pattern takes from a group's parts, when each lane has a slot for them.
spec fn is_shuffled(lanes: [u8], parts: [Row; 4], group: Int, order: [u8]) -> Bool {
  require 0 <= group < 8

  lanes.size == order.size and every k in 0..order.size {
    if order.size == 16 {
      lanes[k] == parts[order[k] % 2][8 * group + order[k] % 16 / 2]
    } else {
      lanes[k] == parts[order[k] % 4][8 * group + order[k] % 32 / 4]
    }
  }
}

proof fn patterns_are_right(key: u8) {
  claim is_pattern(pair_patterns[key], 2, 2, key, 8)
  claim is_pattern(triple_patterns[key], 4, 3, key, 8)
  claim is_pattern(quad_patterns[key], 4, 4, key, 8)
}

proof fn group_opens(
  parts: [Row; 4],
  width: Int,
  mask: u64,
  group: Int,
  order: [u8],
  lanes: [u8],
  count: Int,
) {
  spec key = key_of(mask, group)

  require 0 <= group < 8, 0 <= count <= 8, 2 <= width <= max_width
  require order.size == 32 or order.size == 16 and width == 2
  require is_pattern(order, order.size / 8, width, key, count),
    is_shuffled(lanes, parts, group, order)
  decreases count

  claim offset(width, key, count) <= lanes.size
  claim opened(parts, width, mask, 8 * group + count)
    == opened(parts, width, mask, 8 * group) + lanes[..offset(width, key, count)]

  if count > 0 {
    group_opens(parts, width, mask, group, order, lanes, count - 1)
  }
}

proof fn nothing_opens(parts: [Row; 4], mask: u64, count: Int) {
  require 0 <= count <= row_size
  claim opened(parts, 1, mask, count) == parts[0][..count]
}

proof fn opened_is_expanded(
  expander: Expander,
  row: Row,
  parts: [Row; 4],
  width: Int,
  mask: u64,
  count: Int,
) {
  require 0 <= count <= row_size, 1 <= width <= max_width
  require every k in 0..row_size {
    if has_bit(mask, k) {
      every n in 0..width { parts[n][k] == expander.parts[n].get(row[k]) }
    } else {
      parts[0][k] == row[k]
    }
  }

  decreases count
  claim opened(parts, width, mask, count) == expander.expanded(row, width, mask, count)

  if count > 0 {
    opened_is_expanded(expander, row, parts, width, mask, count - 1)
  }
}

// If the mask has the text's reserved bytes, and none is unfit, the tables write it as the code
// does. Each lane past its end adds one byte.
pub proof fn expanded_is_written(
  expander: Expander,
  code: Code,
  text: [u8],
  row: Row,
  mask: u64,
  count: Int,
) {
  spec output = expander.expanded(row, expander.width, mask, count)
  spec size = min(count, text.size)

  require expander.is_for(code), expander.width > 0, 0 <= count <= row_size, text.size <= row_size
  require every k in 0..row_size {
    has_bit(mask, k) == (k < text.size and expander.reserved.has(text[k]))
  }

  require every k in 0..text.size {
    row[k] == text[k] and not (has_bit(mask, k) and expander.unfit.has(row[k]))
  }

  decreases count

  claim output == code.written(text[..size]) + row[size..count]

  if count > 0 {
    expanded_is_written(expander, code, text, row, mask, count - 1)
    if count <= text.size { written_grows(code, text[..count - 1], text[count - 1]) }
  }
}
