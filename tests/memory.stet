// Reads and keeps a document's fields in one way, and prints the most memory that the program has
// held, in KB. test/memory.sh builds it, and compares the ways.

import escaping { Enclosed, Rule }
import unix { Process }

fn main() {
  [way, count_arg, size_arg, kind] = Env.args() else panic("give the way, count, size and kind")
  count = count_arg.to_int() else panic("the count isn't a number")
  size = size_arg.to_int() else panic("the size isn't a number")

  // A field of quotes is twice its size in the document, and four times in a stack.
  csv = Enclosed([Rule('"', `""`)], `"`, `"`)
  scheme = if kind == "stacked" { csv.then(csv) } else { csv }
  var document = scheme.escape(List.filled(size, if kind == "plain" { u8('a') } else { '"' }))
  document.push(',')
  step = document.size
  document.reserve_exact(step * (count - 1))
  for at in step..step * count { document.push(document[at - step]) }

  var fields = List<List<u8>>()
  for at in 0..document.size by step {
    fields.push(
      if way == "unescape" {
        scheme.unescape(document[at..at + step - 1])
      } else {
        scheme.read_field(document[at..]).bytes
      }
    )
  }

  if fields.size != count or fields.any(field => field.size != size) { panic("wrong fields") }
  :ok(_, _, peak) = Process.resource_usage() else panic("no peak memory")
  Console.print("{peak >> 10}")
}
