fn row_from(first: Int) -> Row { table_of(k => u8(first + k)) }

test "a filter has every wanted byte, singly and in a row" (wanted: List<u8>) {
  filter = Filter(byte => wanted.has(byte))
  expect wanted.all(byte => filter.has(byte))
  for first in 0..256 by row_size {
    bits = filter.bits(row_from(first))
    for k in 0..row_size { expect ((bits >> k) & 1 == 1) == filter.has(u8(first + k)) }
  }
}

test "a filter gains members only if it needs more than eight patterns" {
  count = each(8, 9)
  filter = Filter(byte => byte % 17 == 0 and byte / 17 < count)
  expect List.filled_by(256, byte => u8(byte)).count(byte => filter.has(byte))
    == if count == 8 { 8 } else { 11 }
}

test "a table gives the same values in a row as singly" (table: SumTable) {
  for first in 0..256 by row_size {
    values = table.look_up(row_from(first))
    for k in 0..row_size { expect values[k] == table.get(u8(first + k)) }
  }
}

test "values that some table gives are all fitted" (source: SumTable, bytes: List<u8>) {
  table = SumTable(byte => if bytes.has(byte) { source.get(byte) } else { none })
  for byte in bytes { expect table.get(byte) == source.get(byte) }
}
