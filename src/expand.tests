// The slow path gives the same answers, so only these would notice if the tables stopped fitting.

fn hex_code(prefix: Str) -> Code {
  var code = Code()
  for byte in 0..256 {
    if not u8(byte).is_letter() { code.spellings[byte] = copy "{prefix}{byte.hex(2)}".bytes }
  }

  code
}

fn unfit_bytes(code: Code) -> List<u8> {
  expander = Expander(code)
  List.filled_by(256, byte => u8(byte)).filter(byte => expander.unfit.has(byte))
}

test "hex escapes fit the tables, however many bytes are reserved" {
  prefix = each("%", `\x`)
  expect unfit_bytes(hex_code(prefix)).is_empty()
  expect Expander(hex_code(prefix)).width == prefix.size + 2
}

test "a long spelling doesn't keep the short ones from fitting" {
  var code = Code()
  for (byte, replacement) in [('"', `\"`), ('\\', `\\`), ('\n', `\n`), ('\u{1}', `\u0001`)] {
    code.spellings[Int(byte)] = copy replacement.bytes
  }

  expect unfit_bytes(code) == [1]
  expect Expander(code).width == 2
}

test "bytes that are swapped for others fit too" {
  var code = Code()
  code.spellings['a'] = ['b']
  code.spellings['b'] = ['a']
  expect unfit_bytes(code).is_empty()
  expect Expander(code).width == 1
}
