// Times refusing a long text against reading it without its fault. test/refusals.sh builds it, and
// runs it on one core.

import escaping { Enclosed, Malformed, NoClosing, Rule, Scheme }
import unix { Process }
import ./sample_rules { json_rules, unary_rules }

// How many times as long a refusal may take.
const max_ratio = 5

// Other scripts run beside this one, so it goes by the time that it had the processor.
fn processor_time() -> Duration {
  :ok(user, system, _) = Process.resource_usage() else panic("no processor time")
  1us * (user + system)
}

fn time_of<E>(work: fn() fails E) -> Duration fails E {
  start = processor_time()
  work()
  processor_time() - start
}

// `read` has to accept the good text, and refuse the bad one at `offset`. Each goes by its best
// time in three rounds, or in up to twelve while the refusal is too slow, since that may be noise.
fn check(name: Str, good: [u8], bad: [u8], offset: Size, read: fn([u8]) -> Size fails Malformed) {
  var reading = 1h, refusing = 1h
  for round in 1..=12 {
    reading = min(reading, time_of(() => { _ = read(good) }))
    refusing = min(refusing, time_of(() => {
      _ = read(bad) catch e {
        if e.at != offset { panic("{name}: refused at {e.at}, and not {offset}") }
        return
      }

      panic("{name}: not refused")
    }))

    if round >= 3 and refusing <= reading * max_ratio { break }
  }

  Console.print("{name}: read in {reading}, and refused in {refusing}")
  if refusing > reading * max_ratio { panic("{name}: refused too slowly") }
}

fn check_last_byte(name: Str, rules: [Rule], original: [u8], fault: u8, offset: Size) {
  scheme = Scheme(rules)
  good = scheme.escape(original)
  check(name, good, good + [fault], offset, text => scheme.unescape(text).size)
}

const line = "The quick brown fox jumps over the lazy dog, and again\n"

type Format = crlf | quotes | csv | json | percent | long

// The first two need lookahead, and the last is too long to share a pass. Each one's first rule is
// for the byte that's left bare as its fault.
fn rules_of(format: Format) -> List<Rule> {
  match format {
    :crlf => [Rule('\n', "\r\n")]
    :quotes => [Rule('"', `\"`)]
    :csv => [Rule('"', `""`)]
    :json => json_rules(:long_cr)
    :percent => "%\"\\\r\n, ".bytes.map(byte => Rule(byte, "%{Int(byte).hex(2)}"))
    :long => [Rule('$', "$" + "x".repeat(20)), Rule('\t', "$t")]
  }
}

// Tries a stack on prose, and on runs of each byte that some format treats specially. Each of its
// layers in turn is given a bare reserved byte at the end.
fn check_stack(formats: [Format]) {
  layers = formats.map(format => Scheme(rules_of(format)))
  var stack = Scheme([])
  for layer in layers { stack = stack.then(layer) }

  for sample in [line, "\n", "\r", `"`, `\`, "0"] {
    good = stack.escape(sample.repeat((1 << 20) / stack.escaped_size(sample)) + ".")
    for at, format in formats {
      var fault: List<u8> = [rules_of(format)[0].byte]
      for layer in layers[at + 1..] { fault = layer.escape(fault) }
      _ = stack.unescape(fault) catch e {
        name = "{formats} on {sample[0]}, with a fault in {format}"
        check_each_call(name, stack, good, concat([good, fault]), good.size + e.at)
        continue
      }
    }
  }
}

fn check_each_call(name: Str, stack: Scheme, good: [u8], bad: [u8], offset: Size) {
  check(name, good, bad, offset, text => stack.unescape(text).size)

  json = Enclosed(rules_of(:json), `"`, `"`)
  quoted = Enclosed.of(stack).then(json)
  (field, damaged) = (json.escape(good), json.escape(bad))
  end = json.escaped_size(bad[..offset]) - 1
  check("{name}, quoted", field, damaged, end, text => quoted.unescape(text).size)
  check("{name}, as a field", field, damaged, end, text => {
    quoted.read_field(text).size catch NoClosing(_) { panic("it has a closing") }
  })
}

fn main() {
  crlf = rules_of(:crlf)
  check_last_byte("prose", crlf, line.repeat(2_680_000), '\n', 150_080_000)
  check_last_byte("line ends", crlf, "\n".repeat(75_040_000), '\n', 150_080_000)

  numbers = List.filled_by(300_000, at => u8(37 * at % 256))
  check_last_byte("unary", unary_rules(), numbers, '"', 38_549_552)

  for first in [Format.crlf, :quotes] {
    check_stack([first])
    for second in Format.all {
      check_stack([first, second])
      check_stack([second, first])
    }
  }

  check_stack([:long, :crlf, :json])
  check_stack([:csv, :crlf, :json, :percent, :json])
}
