# escaping
This package is for exporters that put text inside another format, such as a note inside a CSV field or a JSON string. You say which bytes are reserved and what replaces each, and the package refuses rules that couldn't be reversed. It then escapes your text, tells you the exact size first, cuts the output to a limit, and reads it back. Formats can be stacked to any depth.

## A first example
Add the package to your project with `stet add PATH/TO/THIS/FOLDER local/escaping`. This program writes a quoted CSV field, cuts it to 20 bytes, and reads it back from the start of a row.

```stet
import local/escaping { Enclosed, Rule }

fn main() {
  // A quote is doubled, and the field opens and closes with one.
  csv = Enclosed([Rule('"', `""`)], `"`, `"`)
  note = `2" nails, café door`
  Console.print(csv.escape(note).utf8_lossy())                  // "2"" nails, café door"

  // The marker shows that text was left out, and `:characters` keeps half of the é out.
  cut = csv.escape_up_to_marked(note, 20, "...", :characters)
  Console.print(cut.bytes.utf8_lossy())                         // "2"" nails, caf..."

  field = csv.read_field(cut.bytes + `,"next"`)
  Console.print("{field.bytes.utf8_lossy()} took {field.size}") // 2" nails, caf... took 19
}
```

## Stacking formats
An `Enclosed` puts its text between an opening and a closing, either of which may be empty. A `Scheme` only replaces bytes, so its calls have fewer ways to fail. Both stack with `then`, and `Enclosed.of` lets a `Scheme` join a stack of the other type. A layer doesn't escape its own opening and closing, but the layers outside it do.

```stet
import local/escaping { Enclosed, Rule, Scheme }

fn main() {
  csv = Enclosed([Rule('"', `""`)], `"`, `"`)
  json = Enclosed([Rule('"', `\"`), Rule('\\', `\\`), Rule('\n', `\n`)], `"`, `"`)
  stack = csv.then(json)  // A CSV field, inside a JSON string.

  escaped = stack.escape(`2" nails`)
  Console.print(escaped.utf8_lossy())                 // "\"2\"\" nails\""
  Console.print(stack.unescape(escaped).utf8_lossy()) // 2" nails

  percent = Scheme([Rule('%', "%25"), Rule('"', "%22"), Rule(' ', "%20")])
  query = csv.then(Enclosed.of(percent))
  Console.print(query.escape("a b").utf8_lossy())     // %22a%20b%22
}
```

These three JSON rules leave out the other control characters, such as tab, which real JSON has to escape too. demo/main.stet has them all, and you can build it with `stet build demo/main.stet -o tmp/demo`.

## The calls
Build a scheme once, and keep it. Both types have the calls below, and an `Enclosed` counts its openings and closings in every size and limit. `stet doc escaping.stet` gives the signatures.

| Call | What it does |
|-|-|
| `inner.then(outer)` | Stacks two schemes into one. |
| `escape(text)` | Returns the escaped bytes. |
| `escaped_size(text)` | Returns their exact size, without writing them. |
| `unescape(text)` | Returns the original bytes. |
| `escape_into(edit out, text)`, `unescape_into(edit out, text)` | Append to your list, and leave its bytes alone if they fail. |
| `escape_up_to(text, limit)` | Returns the `bytes` that fit in the limit, and the `input_size` that they stand for. |
| `escape_up_to_marked(text, limit, marker)` | Does the same, and ends the text with the marker if any was left out. |
| `fitting_size(text, limit)`, `fitting_size_marked(text, limit, marker)` | Return just the `input_size`. |
| `read_field(text)` | Returns the original `bytes` of the field that the text begins with, and its `size` in the text. Only an `Enclosed` has this and the next. |
| `read_field_into(edit out, text)` | Appends those bytes and returns the size, and leaves your list's bytes alone if it fails. |

### Building
`Scheme(rules)` fails with `:conflicting_rules` if a byte has two replacements. It fails with `:ambiguous`, which holds two inputs, if those would give the same text.

`Enclosed(rules, opening, closing)` first fails in those ways. If the closing isn't empty, it next fails with `:needs_lookahead` if what's written for one byte begins what's written for another, as when LF becomes CR LF and CR is left alone. Such rules are fine in a layer that has no closing. Last, it fails with `:closing_reads_as(byte)` if the closing begins with all that's written for that byte. The closing may be just the start of a replacement, as CSV's is.

### Cutting
A cut never ends inside an escape sequence of any layer, and keeps every opening and closing. An `Enclosed` fails with `TooSmall` if even empty input wouldn't fit.

A cut falls between bytes, unless you pass `:characters` as the last argument. One that would fall inside a well-formed UTF-8 character then moves back to its start, and any other stays where it is. That never changes whether a cut fails. Accents and emoji that are made of several characters get no special care.

A text that fits whole is returned unmarked, however large the marker is. Otherwise the marker follows the kept text, inside every closing, and `input_size` doesn't count it. Give the marker unescaped, since every layer escapes it, and its escaped size counts against the limit. If it wouldn't fit even alone, the call fails with `NoRoomForMarker`, unless it has failed with `TooSmall` first. Reading returns the marker as part of the text, and can't tell it from a text that really ended that way.

### Reading
`unescape` fails with `Malformed { at }` on any text that `escape` couldn't have written, such as `%41` for `A`, a missing opening or closing, or anything after the closing. So it isn't a parser for other programs' JSON or HTML. `at` is the end of the longest well-formed start. In an `Enclosed`, that's the last place where the closings could have come, or 0 if an opening is missing.

`read_field` finds a field's end by the outermost layer alone, and fails with `NoClosing`, whatever the text, if that layer has no closing. Otherwise it fails with the `Malformed` that `unescape` would give.

## Limits and costs
### What a caller has to check
- **After `read_field`, check that a separator or the document's end comes next.** A lost closing can pass unnoticed. Quoted CSV reads `"abc,"def"` as `abc,`, since the next field's opening passes for the closing.
- **Write a separator after a field if its closing starts a replacement.** CSV takes `"a""b"` for one field. That can't happen with a closing such as JSON's quote or `</td>`.
- **A limit is a `Size`,** from 0 to 2^56. Any other Int panics at your call, so test a remaining budget that could be negative.
- **`SchemeError` can't be passed on to Python as it is.** An `export fn` has to catch it, and fail with a type of your own.

### Memory
- **Each layer multiplies the output,** by up to the size of its longest replacement. An output of over 2^48 bytes fails with `TooLarge`, and a limit above that counts as 2^48, but memory runs out long before. With a deep stack and outside input, ask for the size first, or use `escape_up_to`.
- **Openings and closings multiply too.** Forty layers of quoted CSV write two terabytes for empty input. Building such a stack, sizing its output and refusing a short text or a small limit never write that much. Those of over about 16 KB for each layer are worked out again by each call that writes or compares them.
- **Some schemes need buffers.** A stack that takes several passes needs two, of up to the escaped text's size. Rules that need lookahead may take two more bytes for each byte that's unescaped.
- **A failed `unescape_into` keeps the room that it took,** although your list's bytes are as they were.
- **Lists have room to spare.** A new list for a short field has room for 64 bytes, so if you keep millions, append them to one list with `escape_into`. Use `read_field_into` for a list that you reuse or add to, and `read_field` for fields that you keep apart. Those peak at most a fifth above what they would from `unescape`.

### Time
Text is handled 64 bytes at a time, by shuffles where the replacements have one size of up to four bytes, and otherwise by vector copies. Layers share one pass while their combined replacements stay within 16 bytes, and take a pass each if the text is thick with sequences.

A text of 256 KB or more is handled on all the idle cores, with a few MB of buffers and the same answers. That adds about 1 MB to a program, and `STET_CORES=1` keeps it to one core. Unescaping uses one core for a stack whose combined replacements are over 16 bytes. It also does for a stretch that it can't split, such as a run of CSV quotes, which takes a buffer of up to its own size.

bench/export.stet sizes, escapes, cuts and unescapes 85 MB of each kind of text below. These are its times in ms, on four cores of an EPYC with AVX-512. With only AVX2, the whole export takes twice as long, and on one core the documents do. To time your own machine, build it as you would the demo.

| Format | 4 million fields | 49,000 notes | 34 documents |
|-|-|-|-|
| CSV | 110 | 25 | 30 |
| JSON | 110 | 40 | 30 |
| Percent-encoding | 240 | 50 | 45 |
| HTML | 120 | 35 | 40 |
| CSV in JSON | 115 | 50 | 35 |
| CSV in JSON in percent-encoding | 275 | 100 | 70 |

bench/main.stet times each call by itself. These are GB of unescaped text a second, for 64 KB texts on one core, when 0%, 5% and 30% of the bytes are reserved. `escaped_size` runs at about 90 for all of them.

| Format | A plain loop's escape | `escape` | `unescape` |
|-|-|-|-|
| JSON | 1.6, 0.8, 0.2 | 28, 7.9, 7.9 | 31, 7.9, 6.1 |
| Percent-encoding | 1.7, 0.9, 0.3 | 28, 7.9, 7.5 | 31, 7.3, 5.1 |
| HTML | 1.7, 0.9, 0.3 | 32, 7.6, 2.0 | 37, 4.5, 1.3 |
| CSV in JSON | 0.8, 0.5, 0.2 | 27, 6.4, 4.4 | 32, 3.7, 2.8 |

- **A cut takes time for its limit,** however large the text or the marker is. A marked cut measures what it keeps twice, which adds up to a third to a long cut of JSON, and doubles the time of `fitting_size`.
- **`read_field` takes time for the field alone,** however much follows it. That's 40 to 200 ns for a short field, and one to three times as long as `unescape` for a long one.
- **A fault costs little, with ordinary rules.** On one core, a long text takes one to four times as long to refuse as to read. In common formats, a short one takes under a microsecond, or some tens of them in a stack that needs lookahead and takes several passes.
- **Crafted rules can be quick on good text and slow to refuse.** That's if the longest replacement that matches can be the wrong one, as when `b` becomes `ab` and `c` becomes `bb`, so that `abb` stands for `ac`. Two layers that each need lookahead can combine into such rules. A fault then costs up to twenty times as much as reading, or hundreds of times with long replacements that begin alike.
- **Rules from outside can be slow,** if they need lookahead and have long replacements. Crafted rules of 32 KB made `unescape` take 5 s for each MB, and 3 MB of them kept `Scheme(rules)` busy for five minutes. Twice the layers take four times as long to stack, and a thousand take about a second. So limit the size of such rules, or do the work in `tasks.isolated`, with limits on CPU time and memory.

## What's proved
These hold for both types, with any rules, any number of layers and any text. They're proved of the code that runs, including its shuffles and its work on several cores.
- **Your rules are followed.** A layer writes its opening, the text with each reserved byte replaced and no other touched, and its closing. A stack gives what its layers would in turn.
- **Unescaping gives back the original bytes.** A `Scheme`'s layers can also be taken off one at a time.
- **A layer is refused just for the reasons under "Building".** The bytes or inputs in the refusal do show the reason, and the closing's two reasons come last, in that order.
- **Sizes are exact,** and `TooLarge` comes just when the output would be over 2^48 bytes.
- **`unescape` refuses just the text that the scheme couldn't have written,** and `Malformed.at` is as "Reading" says, in every stack.
- **A cut is the whole output for the longest start of your text that fits the limit.** So it's properly closed, and never ends inside a sequence. `fitting_size` finds the same place, and `TooSmall` comes just when empty input wouldn't fit.
- **A marked cut ends its text with your whole marker just when it left something out.** It keeps to its limit, and no longer start would have left room for the marker. It fails just when neither the whole text nor the marker alone would fit. `fitting_size_marked` finds the same place, and an empty marker gives a plain cut.
- **A cut with `:characters` never splits a well-formed character,** and leaves out none that would have fitted next.
- **No text can break out of its enclosure, when `read_field` reads it.** If the outermost layer has a closing, you get your bytes back, and reading stops at the field's end. What follows only matters if it turns that closing into an escape sequence.
- **`read_field` accepts only a field that the scheme could have written,** and places a fault by the same rule as `unescape`.
- **The calls that append add just their output,** and leave your list's bytes alone if they fail.
- **No call panics or runs forever.** A build still checks some indexes and sums as it runs, and `stet add` counts a few as unproved, since their proofs rest on the claims. None of those checks can fail.

The claims are on the public functions, in escaping.stet and its parts, and proved.stet has those that are about several calls. Their terms are defined in src/proofs. `stet doc FILE --code` prints a file without its proofs.

The proofs don't know your format, so another program's reader is only safe if your rules suit it. A `<td>` layer that writes `<` as `\<` and `\` as `\\` is accepted, but a `</td>` in its text would still end the cell in a browser. They say nothing about time, and running out of memory can still stop your program. They also trust Stet, its standard library, and the vector instructions and threads that it makes of the code.

## What's only tested
Run the tests with `stet test --scripts`. They compare each call with the plain version in tests/model.tests, on real and generated formats, with whole and damaged text. That would catch a claim that says the wrong thing. These have no proof:
- The failures' messages are worded as they should be, and never show two different inputs alike.
- A cut takes no time for the rest of a huge text or marker, nor `read_field` for what follows the field. A deep stack's openings and closings aren't written until they're needed, so it refuses a short text at once.
- With ordinary rules, a refusal takes at most five times as long as reading. test/refusals.sh times a thousand cases.
- Kept fields peak at most a fifth above unescaped ones. test/memory.sh measures that from empty fields up to 100 MB.
- The shuffles' tables fit common formats, so those take the quick path. Speed itself is only measured, by bench/.
- A real build does what the source says. test/large.sh compares one with a plain loop on megabytes of text, on one core and on several, with and without AVX-512 if the machine has it.
- A program that says `must not panic` or `must terminate` can be released with any of the calls. Its first release takes a minute or so. slow/strict.sh tries that, and isn't run by `stet test`.
