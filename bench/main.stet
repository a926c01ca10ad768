// Times the package on a few formats, beside a plain loop. Speeds are in GB of unescaped text a
// second. The arguments are the size of each text, and optionally the one format to time.

import escaping { Rule }
import random
import /tests/sample_rules { stack_of }
import ./formats

// Returns random letters, of which `percent` in 100 are changed to one of the common reserved
// bytes.
fn sample(size: Size, common: [u8], percent: Int) -> List<u8> {
  var rng = random.new(1)
  List.filled_by(size, _ => {
    if rng.below(100) < percent { common[rng.below(common.size)] } else { u8('a' + rng.below(26)) }
  })
}

// Returns each byte's replacement, or nothing if it isn't reserved.
fn lookup_table(rules: [Rule]) -> List<List<u8>> {
  var replacements = List.filled(256, List<u8>())
  for rule in rules { replacements[rule.byte] = rule.replacement }
  replacements
}

fn plain_layer(replacements: [List<u8>], text: [u8]) -> List<u8> {
  var out = List<u8>()
  for byte in text {
    if replacements[byte].is_empty() { out.push(byte) } else { out.extend(replacements[byte]) }
  }

  out
}

fn plain_escape(tables: [List<List<u8>>], text: [u8]) -> List<u8> {
  var out = plain_layer(tables[0], text)
  for replacements in tables[1..] { out = plain_layer(replacements, out) }
  out
}

// Returns the best speed of several rounds. `work` returns a size, so that it can't be left out.
fn speed<E>(texts: [List<u8>], plain_size: Size, work: fn([u8]) -> Size fails E) -> Text fails E {
  var best = 1h, total = 0
  for _ in 0..if plain_size > 1 << 24 { 3 } else { 40 } {
    start = Clock.monotonic()
    for text in texts { total += work(text) }
    best = min(best, Clock.monotonic() - start)
  }

  if total == 0 { panic("no work was done") }
  (F64(plain_size) / best.float_seconds() / 1e9).to_fixed(2).pad_start(9)
}

fn main() {
  args = Env.args()
  size = if args.first() is some(arg) { arg.to_int() else 0 } else { 65_536 }
  if size < 1 { return Log.line("usage: bench [SIZE [FORMAT]]") }

  Console.print("format           reserved    plain     size   escape unescape")
  for format in formats.for_letters() {
    if args.get(1) is some(name) and name != format.name { continue }
    scheme = stack_of(format.layers)
    tables = format.layers.map(rules => lookup_table(rules))

    for percent in [0, 1, 5, 30] {
      // There are enough different texts that the processor can't learn their branches.
      all = sample(max(size, 1 << 20), format.common, percent)
      texts = all.chunks(size).map(text => text.list())
      escaped = texts.map(text => scheme.escape(text))
      for i, text in texts {
        if escaped[i] != plain_escape(tables, text) or scheme.unescape(escaped[i]) != text {
          panic("a wrong answer")
        }
      }

      Console.print(
        format.name.pad_end(17)
          + "{percent}%".pad_start(8)
          + speed(texts, all.size, text => plain_escape(tables, text).size)
          + speed(texts, all.size, text => scheme.escaped_size(text))
          + speed(texts, all.size, text => scheme.escape(text).size)
          + speed(escaped, all.size, text => scheme.unescape(text).size)
      )
    }
  }
}
