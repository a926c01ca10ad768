test "any sizes are added up exactly, across spans" (
  large: List<(u8, u16)>,
  pattern: List<u8>,
  limit: u32,
) {
  var sizes: [CappedSize; 256] = [1; 256]
  for (byte, growth) in large { sizes[byte] = 1 + Int(growth) }
  measure = measure_of(sizes)

  cycle = pattern + large.map(((byte, _)) => byte) + [0]
  text = List.filled_by(2 * span_size + 50, at => cycle[at % cycle.size])
  expect measure.size_of(text) == text.sum(byte => Int(sizes[byte]))

  fit = measure.fit(text, limit)
  expect fit.output_size == text[..fit.input_size].sum(byte => Int(sizes[byte]))
  expect fit.output_size <= limit
  if text.get(fit.input_size) is some(next) { expect fit.output_size + sizes[next] > limit }
  expect measure.fit_in_pieces(text, limit, 50) == fit
}

test "the vector sums hold the most that a span can grow by" {
  size = each(255, 256, 257)
  expect measure_of([size; 256]).size_of(List.filled(3 * span_size, u8(7))) == 3 * span_size * size
}

test "a short text is measured and cut at every size, with either kind of table" {
  (ascii, last) = each((2, 3), (255, 3), (256, 3), (2, 4))
  measure = measure_of(table_of(byte => match byte {
    0 => ascii
    1..=127 => 1 + byte % 2
    128..=254 => 3
    else => last
  }))

  expect measure.is_regular == (ascii < 256 and last == 3)
  text = List.filled_by(2 * row_size + 2, at => u8.wrap(at * 51 % 306))
  for end in 0..text.size {
    size = text[..end].sum(byte => Int(measure.sizes[byte]))
    expect measure.size_of(text[..end]) == size
    expect measure.fit_in_pieces(text, size, 10) == Fit { input_size: end, output_size: size }
    expect measure.fit(text, size) == Fit { input_size: end, output_size: size }
    expect measure.fit(text, size + measure.sizes[text[end]] - 1).input_size == end
  }
}
