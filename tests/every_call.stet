// Makes every call of the package, on input from outside, and shows every failure. slow/strict.sh
// releases it as a separate program.

import escaping { CutUnit, Enclosed, Rule, Scheme }

fn call_scheme(scheme: Scheme, text: [u8], limit: Size, marker: [u8], between: CutUnit) {
  var out = scheme.escape(text)
  scheme.escape_into(edit out, text)
  scheme.unescape_into(edit out, scheme.unescape(text))
  Console.print("{scheme.escaped_size(out)}")
  Console.print("{scheme.escape_up_to(text, limit, between).input_size}")
  Console.print("{scheme.fitting_size(text, limit, between)}")
  Console.print("{scheme.escape_up_to_marked(text, limit, marker, between).input_size}")
  Console.print("{scheme.fitting_size_marked(text, limit, marker, between)}")
}

fn call_enclosed(enclosed: Enclosed, text: [u8], limit: Size, marker: [u8], between: CutUnit) {
  var out = enclosed.escape(text)
  enclosed.escape_into(edit out, text)
  enclosed.unescape_into(edit out, enclosed.unescape(text))
  Console.print("{enclosed.read_field(text).size}")
  Console.print("{enclosed.read_field_into(edit out, text)}")
  Console.print("{enclosed.escaped_size(out)}")
  Console.print("{enclosed.escape_up_to(text, limit, between).input_size}")
  Console.print("{enclosed.fitting_size(text, limit, between)}")
  Console.print("{enclosed.escape_up_to_marked(text, limit, marker, between).input_size}")
  Console.print("{enclosed.fitting_size_marked(text, limit, marker, between)}")
}

fn any_bytes() -> List<u8> { Random.bytes(Random.below(100)) }

fn call_all() {
  rules = any_bytes().map(byte => Rule.new(byte, any_bytes()))
  between: CutUnit = if Random.below(2) == 0 { :bytes } else { :characters }
  scheme = Scheme.new(rules)
  call_scheme(scheme.then(scheme), any_bytes(), any_bytes().size, any_bytes(), between)

  enclosed = Enclosed.new(rules, any_bytes(), any_bytes())
  call_enclosed(
    enclosed.then(Enclosed.of(scheme)),
    any_bytes(),
    any_bytes().size,
    any_bytes(),
    between,
  )
}

fn main() {
  call_all() catch e { Console.print("{e}") }
}
