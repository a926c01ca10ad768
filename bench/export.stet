// Times an export of short fields, notes and documents. Under each scheme, every text is sized,
// escaped, cut to a limit and unescaped again. The arguments are the export's size in MB, the
// number of rounds, and optionally the one kind of text and the one format to time.

import escaping { Scheme }
import /tests/sample_rules { stack_of }
import ./corpus { Texts }
import ./formats

// Each of these returns a sum of sizes, which is printed so that two builds can be compared.

fn export_fields(scheme: Scheme, fields: Texts) -> Int {
  var output = List<u8>(), total = 0
  fields.each((index, field) => {
    total += scheme.escaped_size(field)
    if index % 2 == 0 {
      start = output.size
      scheme.escape_into(edit output, field)
      total += scheme.escape_up_to(field, 64).bytes.size + restored(scheme, output[start..], field)
    } else {
      escaped = scheme.escape(field)
      total += scheme.escape_up_to(field, 64).bytes.size + restored(scheme, escaped, field)
    }
  })

  total + output.size
}

fn export_texts(scheme: Scheme, texts: Texts, limit_for: fn(Size) -> Size) -> Int {
  var total = 0
  texts.each((_, text) => {
    size = scheme.escaped_size(text)
    escaped = scheme.escape(text)
    total += size + scheme.escape_up_to(text, limit_for(size)).bytes.size
    total += restored(scheme, escaped, text)
  })

  total
}

fn restored(scheme: Scheme, escaped: [u8], original: [u8]) -> Size {
  size = scheme.unescape(escaped).size
  if size != original.size { panic("a text wasn't restored") }
  size
}

type Kind = fields | notes | documents

fn Kind.texts(self, total: Size) -> Texts {
  match self {
    :fields => corpus.fields(total)
    :notes => corpus.notes(total)
    :documents => corpus.documents(total)
  }
}

fn Kind.export(self, scheme: Scheme, texts: Texts) -> Int {
  match self {
    :fields => export_fields(scheme, texts)
    :notes => export_texts(scheme, texts, _ => 1000)
    :documents => export_texts(scheme, texts, size => size / 2)
  }
}

fn milliseconds(time: Duration) -> Text { (time.float_seconds() * 1e3).to_fixed(1).pad_start(9) }

fn main() {
  args = Env.args()
  megabytes = if args.get(0) is some(arg) { arg.to_int() else 0 } else { 256 }
  rounds = if args.get(1) is some(arg) { arg.to_int() else 0 } else { 3 }
  if not 1 <= megabytes <= 4096 or rounds < 1 {
    return Log.line("usage: export [MB [ROUNDS [KIND [FORMAT]]]]")
  }

  chosen = formats.for_exports().filter(format => args.size < 4 or args[3] == format.name)
  schemes = chosen.map(format => stack_of(format.layers))
  Console.print("Best times, in ms, for {chosen.map(format => format.name).join(", ")} and all")

  var whole = 0s, total = 0
  for kind in Kind.all {
    if args.get(2) is some(name) and name != kind.name { continue }
    texts = kind.texts((megabytes << 20) / 3)
    var best = List.filled(schemes.size, 1h)
    for _ in 0..rounds {
      for index, scheme in schemes {
        start = Clock.monotonic()
        total += kind.export(scheme, texts)
        best[index] = min(best[index], Clock.monotonic() - start)
      }
    }

    var sum = 0s
    for time in best { sum += time }
    whole += sum
    times = best.map(time => milliseconds(time)).join("")
    Console.print("{texts.count()} {kind.name}".pad_start(16) + times + milliseconds(sum))
  }

  Console.print("{milliseconds(whole).trim()} ms a round, and the sizes add up to {total}")
}
