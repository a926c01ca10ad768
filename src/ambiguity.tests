fn code_with(rules: [(u8, Str)]) -> Code {
  var code = Code()
  for (byte, replacement) in rules { code.spellings[byte] = copy replacement.bytes }
  code
}

fn written(code: Code, input: [u8]) -> List<u8> { input.flat_map(byte => code.spellings[byte]) }

fn collision(first: Str, second: Str) -> Collision {
  Collision { first: copy first.bytes, second: copy second.bytes }
}

test "familiar schemes can be reversed" {
  expect find_collision(Code()) is none
  expect find_collision(code_with([('"', `""`)])) is none
  expect find_collision(code_with([('\n', `\n`), ('\\', `\\`)])) is none
  expect find_collision(code_with([('\'', `'\''`)])) is none
  expect find_collision(code_with([('a', "b"), ('b', "a")])) is none
}

test "a spelling may begin with another, if what follows tells them apart" {
  expect find_collision(code_with([('\n', "\r\n")])) is none
  expect find_collision(code_with([('b', "ab"), ('c', "bb")])) is none
}

test "a scheme that forgets to reserve its escape character is ambiguous" {
  expect find_collision(code_with([('\n', `\n`)])) == collision("\n", `\n`)
  expect find_collision(code_with([('<', "&lt;")])) == collision("&lt;", "<")
}

test "so is one that drops a byte, or spells two alike" {
  expect find_collision(code_with([('a', "")])) == collision("a", "")
  expect find_collision(code_with([('\t', " ")])) == collision("\t", " ")
}

test "a collision is found even if it takes several bytes on each side" {
  code = code_with([('0', "1"), ('1', "011"), ('2', "01110"), ('3', "1110"), ('4', "10011")])
  found = find_collision(code) else panic("the code is ambiguous")
  expect found.first != found.second and found.first.size > 1 and found.second.size > 1
  expect written(code, found.first) == written(code, found.second)
}

// Tries every input of up to five of the letters a, b and c.
fn has_short_collision(code: Code) -> Bool {
  var inputs: List<List<u8>> = [[]], texts = Set<List<u8>>()
  for _ in 0..5 {
    inputs = inputs.flat_map(input => "abc".bytes.map(byte => input + [byte]))
    for input in inputs {
      if not texts.add(written(code, input)) { return true }
    }
  }

  false
}

test "every small code is judged as a search of its inputs judges it" {
  set_time_limit(120s)
  words = ["a", "b", "aa", "ab", "ba", "bb", "aaa", "aab", "aba", "abb", "baa", "bab", "bba", "bbb"]
  for i, a in words {
    for j, b in words[..i] {
      for c in words[..j] {
        code = code_with([('a', a), ('b', b), ('c', c)])
        found = find_collision(code)
        expect (found is not none) == has_short_collision(code)
        if found is some(pair) {
          expect pair.first != pair.second
          expect written(code, pair.first) == written(code, pair.second)
        }
      }
    }
  }
}
