// The slow path gives the same answers, so only these would notice if the shuffles went unused.

fn code_with(prefix: Str, digits: Int) -> Code {
  var code = Code()
  for byte in prefix.bytes[..1] + " \"/\n".bytes {
    code.spellings[byte] = copy (prefix + Int(byte).hex(2).last_bytes(digits)).bytes
  }

  code
}

// Returns where the first row's sequences end, and what they stand for.
fn contracted<width>(code: Code, text: Str) -> (Size, Text)? {
  contractor = Contractor(code)
  expect contractor.width == width

  padded = text.pad_end(2 * row_size, '.').bytes.list()
  is_plain = code.plain_bytes()
  special = masks.bitmask_x64(k => not is_plain[padded[k]])
  shifted: [Row; max_width] = table_of(n => table_of(k => padded[n + k]))
  var out = List.filled(row_size, u8(0))
  input: ProofOnly<RowInput> = proof_only(RowInput { code, text: padded, from: 0 })
  row = try contractor.contract<width>(shifted, special, u64.max_value(), edit out, input)
  (row.end, out[..row.output_size].utf8_lossy())
}

test "sequences of two, three and four bytes are closed up, even past the end of the row" {
  dots = ".".repeat(55)
  expect contracted<2>(code_with(`\`, 1), `\2ab\c\a` + dots + `\0`) == (65, "\"ab\\\n{dots} ")
  expect contracted<3>(code_with("%", 2), "%22ab%25{dots}%2f") == (66, "\"ab%{dots}/")
  expect contracted<4>(code_with(`\x`, 2), `\x22abcd` + dots + `\x0a`) == (67, "\"abcd{dots}\n")
}

test "a row with anything else is left to the reader" {
  expect contracted<3>(code_with("%", 2), each("%41", "%2", "a b", "%%25")) is none
}

test "pairs start at every other special byte" (special: u64) {
  var expected: u64 = 0, at = 0
  while at < 64 {
    if (special >> at) & 1 == 1 {
      expected |= u64(1) << at
      at += 1
    }

    at += 1
  }

  expect pair_starts(special) == expected
}
