// Times refusing a long text against reading it without its fault. test/refusals.sh builds it, and
// runs it on one core.

import escaping { Malformed, Rule, Scheme }
import unix { Process }

// How many times as long a refusal may take.
const max_ratio = 5

// Other scripts run beside this one, so it goes by the time that it had the processor.
fn processor_time() -> Duration {
  :ok(user, system, _) = Process.resource_usage() else panic("no processor time")
  1us * (user + system)
}

fn best_time<E>(work: fn() fails E) -> Duration fails E {
  var best = 1h
  for _ in 0..3 {
    start = processor_time()
    work()
    best = min(best, processor_time() - start)
  }

  best
}

// `read` has to accept the good text, and refuse the bad one at `offset`.
fn check(name: Str, good: [u8], bad: [u8], offset: Size, read: fn([u8]) -> Size fails Malformed) {
  reading = best_time(() => { _ = read(good) })
  refusing = best_time(() => {
    _ = read(bad) catch e {
      if e.at != offset { panic("{name}: refused at {e.at}, and not {offset}") }
      return
    }

    panic("{name}: not refused")
  })

  Console.print("{name}: read in {reading}, and refused in {refusing}")
  if refusing > reading * max_ratio { panic("{name}: refused too slowly") }
}

fn check_last_byte(name: Str, rules: [Rule], original: [u8], fault: u8, offset: Size) {
  scheme = Scheme(rules)
  good = scheme.escape(original)
  check(name, good, good + [fault], offset, text => scheme.unescape(text).size)
}

const line = "The quick brown fox jumps over the lazy dog, and again\n"

// Each byte n is written as a 0 and n 1s.
fn unary_rules() -> List<Rule> {
  List.filled_by(256, byte => Rule(u8(byte), "0" + "1".repeat(byte)))
}

fn main() {
  crlf: List<Rule> = [Rule('\n', "\r\n")]
  check_last_byte("prose", crlf, line.repeat(2_680_000), '\n', 150_080_000)
  check_last_byte("line ends", crlf, "\n".repeat(75_040_000), '\n', 150_080_000)

  numbers = List.filled_by(300_000, at => u8(37 * at % 256))
  check_last_byte("unary", unary_rules(), numbers, '"', 38_549_552)
}
