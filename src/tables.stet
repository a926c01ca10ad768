// Builds the fixed-size tables that the hot loops index without a bounds check.

pub fn table_of<T: Plain, n>(entry: fn(Int) -> T) -> [T; n] {
  claim every at in 0..n { identical(result[at], entry(at)) }

  var entries = [entry(0); n]
  for at in 1..n { entries[at] = entry(at) }
  entries
}
