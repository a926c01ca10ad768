# escaping
A package that replaces reserved bytes with escape sequences, by rules that you define, and turns them back. You can stack schemes for text that passes through several formats, get the exact output size first, and cut the output to a limit.

Add it to your project with `stet add PATH/TO/THIS/FOLDER local/escaping`, and then:

```stet
import local/escaping { Rule, Scheme }

fn main() {
  csv = Scheme([Rule('"', `""`)])
  json = Scheme([Rule('"', `\"`), Rule('\\', `\\`), Rule('\n', `\n`)])
  stack = csv.then(json)  // A CSV field, inside a JSON string.

  escaped = stack.escape(`2" nails`)
  Console.print(escaped.utf8_lossy())                                 // 2\"\" nails
  Console.print(stack.unescape(escaped).utf8_lossy())                 // 2" nails
  Console.print("{stack.escaped_size(`2" nails`)}")                   // 11
  Console.print(stack.escape_up_to(`2" nails`, 4).bytes.utf8_lossy()) // 2
}
```
demo/main.stet does a little more, with JSON's control characters too. Build it with `stet build demo/main.stet -o tmp/demo`.

| Call | What it does |
|-|-|
| `Scheme(rules)` | Builds a scheme. It fails with `:ambiguous`, which holds two inputs that would give the same text, or with `:conflicting_rules`. Build a scheme once, and keep it. |
| `inner.then(outer)` | Stacks two schemes. The result is a scheme too. |
| `escape(text)` | Returns the escaped bytes. |
| `escaped_size(text)` | Returns their exact size, without writing them. |
| `escape_up_to(text, limit)` | Returns as much as fits in `limit` bytes, and how much of the input that is. It never ends inside a sequence of any layer. |
| `fitting_size(text, limit)` | Returns just how much of the input fits. |
| `unescape(text)` | Returns the original bytes. It fails with `Malformed { at }` on any text that `escape` couldn't have written, so it isn't a parser for other programs' JSON or HTML. |
| `escape_into(edit out, text)`, `unescape_into(edit out, text)` | Append to your list, and leave it alone if they fail. |

- **Cuts are between bytes.** To keep UTF-8 characters whole too, escape `text.first_bytes(scheme.fitting_size(text, limit))`.
- **Each layer can double the output.** `escape` and `escaped_size` fail with `TooLarge` above 2^48 bytes, but memory runs out long before that. With a deep stack and outside input, ask for the size first, or use `escape_up_to`. A stack that takes several passes also needs two buffers of up to the escaped text's size.

## Speed
Text is handled 64 bytes at a time. Where a row's replacements all have the format's usual size, of up to four bytes, shuffles open the gaps for them and close them again, as in CSV, JSON and percent-encoding. Other rows, such as those with HTML's entities or with few reserved bytes, are done by vector copies of the runs between sequences. Layers share one pass while their combined replacements stay within 16 bytes, and take a pass each if the text is thick with sequences.

- **A short field** is usually handled inside one row. A new list for one has room for 64 bytes, so if you keep millions, append them to one list with `escape_into`.
- **A text of 256 KB or more** is handled in pieces on all the idle cores, with a few MB of buffers. The answers are the same on any number of cores, and `STET_CORES=1` keeps it to one. This brings in the runtime's threads, which add about 1 MB to a program. A stack whose combined replacements are over 16 bytes is unescaped on one core.

bench/export.stet sizes, escapes, cuts and unescapes 85 MB of each kind of text below. These are its times in ms, on four cores of an EPYC with AVX-512. With only AVX2, the whole export takes twice as long, and on one core the documents do. To time your own machine, build it as you would the demo.

| Format | 4 million fields | 49,000 notes | 34 documents |
|-|-|-|-|
| CSV | 110 | 25 | 30 |
| JSON | 110 | 40 | 30 |
| Percent-encoding | 240 | 50 | 45 |
| HTML | 120 | 35 | 40 |
| CSV in JSON | 115 | 50 | 35 |
| CSV in JSON in percent-encoding | 275 | 100 | 70 |

bench/main.stet times each call by itself. These are GB of unescaped text a second, for 64 KB texts on one core, when 0%, 5% and 30% of the bytes are reserved. `escaped_size` runs at about 90 for all of them.

| Format | A plain loop's escape | `escape` | `unescape` |
|-|-|-|-|
| JSON | 1.6, 0.8, 0.2 | 28, 7.9, 7.9 | 31, 7.9, 6.1 |
| Percent-encoding | 1.7, 0.9, 0.3 | 28, 7.9, 7.5 | 31, 7.3, 5.1 |
| HTML | 1.7, 0.9, 0.3 | 32, 7.6, 2.0 | 37, 4.5, 1.3 |
| CSV in JSON | 0.8, 0.5, 0.2 | 27, 6.4, 4.4 | 32, 3.7, 2.8 |

## What's proved
- If `Scheme(rules)` accepts the rules, then replacing bytes as they say never gives the same text for two inputs.
- When two layers are merged into one table of replacements, that table gives the same text as the two in turn.

Both are about the replacements, and not the code that applies them.

## What's only tested
- That every reversible scheme is accepted, and that a refusal's two inputs do collide. Every small code is compared with a search of its inputs.
- That `escape`, the sizes and the cuts follow the rules, that `unescape` returns the original bytes through any number of layers, and that it refuses everything else. They're compared with the plain version in tests/model.tests, on real formats and generated ones, alone and stacked, with whole and damaged text. test/large.stet does the same with megabytes of text on several cores, and with a thousand layers.

Indexes and sums that aren't proved safe are checked at run time.
