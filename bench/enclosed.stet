// Times writing texts between quotes, all in one document, and reading them back: by `unescape`,
// which is told where each one ends, and by `read_field`, which has to find that out.

import escaping { Enclosed }
import /tests/sample_rules { quoted_stack_of }
import ./corpus { Texts }
import ./formats

// Returns the best of three rounds, in ms.
fn best_time<E>(work: fn() fails E) -> Text fails E {
  var best = 1h
  for _ in 0..3 {
    start = Clock.monotonic()
    work()
    best = min(best, Clock.monotonic() - start)
  }

  (best.float_seconds() * 1e3).to_fixed(1).pad_start(11)
}

fn times(scheme: Enclosed, texts: Texts) -> Text {
  var document = List<u8>(), starts = List<Size>(), out = List<u8>()
  writing = best_time(() => {
    document.clear()
    starts.clear()
    texts.each((_, text) => {
      starts.push(document.size)
      scheme.escape_into(edit document, text)
      document.push(',')
    })
  })

  starts.push(document.size)
  unescaping = best_time(
    () => for at in 1..starts.size {
      out.clear()
      scheme.unescape_into(edit out, document[starts[at - 1]..starts[at] - 1])
    }
  )

  reading = best_time(() => {
    var at = 0
    while at < document.size {
      out.clear()
      at += scheme.read_field_into(edit out, document[at..]) + 1
    }
  })

  writing + unescaping + reading
}

fn main() {
  total = (256 << 20) / 3
  for (kind, texts) in [
    ("fields", corpus.fields(total)),
    ("notes", corpus.notes(total)),
    ("documents", corpus.documents(total)),
  ] {
    Console.print("{texts.count()} {kind}".pad_end(17) + "     escape   unescape read_field")
    for format in formats.for_exports() {
      Console.print(format.name.pad_end(17) + times(quoted_stack_of(format.layers), texts))
    }
  }
}
