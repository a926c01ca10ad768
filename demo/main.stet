// An exporter that puts a note in a CSV field, and that field in a JSON string of limited size.

import escaping { Rule, Scheme }

fn json_rules() -> List<Rule> {
  var rules: List<Rule> = [Rule('"', `\"`), Rule('\\', `\\`), Rule('\n', `\n`)]
  for byte in 0..32 {
    if byte != '\n' { rules.push(Rule(u8(byte), "\\u{Int(byte).hex(4)}")) }
  }

  rules
}

fn main() {
  csv = Scheme([Rule('"', `""`)])
  stack = csv.then(Scheme(json_rules()))

  note = "2\" nails\nin a café"
  Console.print("size:      {stack.escaped_size(note)}")

  escaped = stack.escape(note)
  Console.print("escaped:   {escaped.utf8_lossy()}")
  Console.print("restored:  {stack.unescape(escaped) == note.bytes}")

  // The quote becomes four bytes, so it's left out until all of them fit.
  for limit in [4, 5] {
    Console.print("within {limit}:  {stack.escape_up_to(note, limit).bytes.utf8_lossy()}")
  }

  // Half of the é would fit, and `:characters` leaves it out.
  Console.print("within 22: {stack.escape_up_to(note, 22, :characters).bytes.utf8_lossy()}")

  _ = stack.unescape(`2\" nails`) catch e { Console.print("refused:   {e}") }

  // This scheme forgets to reserve the backslash.
  _ = Scheme([Rule('\n', `\n`)]) catch e { Console.print("refused:   {e}") }
}
