# escaping
A package that replaces reserved bytes with escape sequences, by rules that you define, and turns them back. You can stack schemes for text that passes through several formats, get the exact output size first, and cut the output to a limit, with a marker to show that it was cut. A layer can also put its text between quotes or tags, and read such a field back out of a document.

Add it to your project with `stet add PATH/TO/THIS/FOLDER local/escaping`, and then:

```stet
import local/escaping { Rule, Scheme }

fn main() {
  csv = Scheme([Rule('"', `""`)])
  json = Scheme([Rule('"', `\"`), Rule('\\', `\\`), Rule('\n', `\n`)])
  stack = csv.then(json)  // A CSV field, inside a JSON string.

  escaped = stack.escape(`2" nails`)
  Console.print(escaped.utf8_lossy())                                 // 2\"\" nails
  Console.print(stack.unescape(escaped).utf8_lossy())                 // 2" nails
  Console.print("{stack.escaped_size(`2" nails`)}")                   // 11
  Console.print(stack.escape_up_to(`2" nails`, 4).bytes.utf8_lossy()) // 2
}
```
demo/main.stet does a little more, with JSON's control characters too. Build it with `stet build demo/main.stet -o tmp/demo`.

| Call | What it does |
|-|-|
| `Scheme(rules)` | Builds a scheme. It fails with `:ambiguous`, which holds two inputs that would give the same text, or with `:conflicting_rules`. Build a scheme once, and keep it. |
| `inner.then(outer)` | Stacks two schemes. The result is a scheme too. |
| `escape(text)` | Returns the escaped bytes. |
| `escaped_size(text)` | Returns their exact size, without writing them. |
| `escape_up_to(text, limit)` | Returns as much as fits in `limit` bytes, and how much of the input that is. It never ends inside a sequence of any layer. |
| `fitting_size(text, limit)` | Returns just how much of the input fits. |
| `unescape(text)` | Returns the original bytes. It fails with `Malformed { at }` on any text that `escape` couldn't have written, so it isn't a parser for other programs' JSON or HTML. |
| `escape_into(edit out, text)`, `unescape_into(edit out, text)` | Append to your list, and leave it alone if they fail. |

- **Cuts are between bytes,** unless you ask for whole UTF-8 characters, as in `escape_up_to(text, limit, :characters)`. Every call that cuts, or says how much fits, takes that as its last argument. A cut that would fall inside a well-formed character then moves back to its start. Any other stays where it is, including among bytes that aren't well-formed UTF-8. Accents and emoji that are made of several characters get no special care.
- **A limit is a `Size`,** from 0 to 2^56. Any other Int panics at your call, so test a remaining budget that could be negative.
- **Each layer multiplies the output,** by up to the size of its longest replacement. `escape` and `escaped_size` fail with `TooLarge` above 2^48 bytes, but memory runs out long before that. With a deep stack and outside input, ask for the size first, or use `escape_up_to`. A stack that takes several passes also needs two buffers of up to the escaped text's size.
- **Lookahead has costs.** A scheme needs lookahead if what it writes for one byte begins what it writes for another, as when LF becomes CR LF and CR is left alone. Unescaping may then need two more bytes of memory for each byte of text.
- **A fault costs little,** with ordinary rules. On one core, a long text takes one to four times as long to refuse as it would to read. For common formats, a short one takes under a microsecond, or up to some tens of them in a stack that needs lookahead and takes several passes.
- **Crafted rules can be quick on good text and slow to refuse.** That's if the longest replacement that matches can be the wrong one to take, as when `b` becomes `ab` and `c` becomes `bb`, so that `abb` stands for `ac`. Two layers that each need lookahead can combine into such rules. A fault then costs a search of the whole text, at 10 to 20 ns a byte for short replacements, which is up to twenty times as long as reading. Long ones that begin alike can make that hundreds of times.
- **Rules from outside can be slow,** if they need lookahead and have long replacements. Crafted rules of 32 KB made `unescape` take 5 s for each MB, and 3 MB of them kept `Scheme(rules)` busy for five minutes. Building a stack also takes four times as long for twice the layers, and about a second for a thousand. So limit the size of such rules, or do the work in `tasks.isolated`, with limits on CPU time and memory.

## Quotes and tags
An `Enclosed` is a scheme whose layers each have an opening and a closing. Either may be empty. A layer doesn't escape its own, but the layers outside it do.

```stet
import local/escaping { Enclosed, Rule }

fn main() {
  csv = Enclosed([Rule('"', `""`)], `"`, `"`)
  json = Enclosed([Rule('"', `\"`), Rule('\\', `\\`), Rule('\n', `\n`)], `"`, `"`)
  stack = csv.then(json)

  Console.print(stack.escape(`2" nails`).utf8_lossy())                 // "\"2\"\" nails\""
  Console.print(stack.escape_up_to(`2" nails`, 10).bytes.utf8_lossy()) // "\"2\""

  field = csv.read_field(`"a""b","c"`)
  Console.print("{field.bytes.utf8_lossy()} took {field.size}")        // a"b took 6
}
```

It has all the calls above, and its sizes and limits include the openings and closings. It's a separate type so that `Scheme`'s calls gain no new failures.

| Call | What's new |
|-|-|
| `Enclosed(rules, opening, closing)` | Builds a layer. It fails as `Scheme(rules)` does. If the closing isn't empty, it then fails with `:needs_lookahead`, which holds two bytes that show it, or with `:closing_reads_as(byte)` if the closing begins with what's written for that byte. |
| `Enclosed.of(scheme)` | Lets a `Scheme` be stacked with these, as in `csv.then(Enclosed.of(percent))`. |
| `escape_up_to`, `fitting_size` | A cut keeps every opening and closing. They fail with `TooSmall` if even empty input wouldn't fit. |
| `unescape`, `unescape_into` | No opening or closing may be missing, and nothing may follow. `Malformed.at` is 0 if an opening is missing, and otherwise the last place where the closings could have come, which may be the text's end. |
| `read_field(text)` | Returns the original bytes of the field that the text begins with, and the field's size in the text. It fails with the `Malformed` that `unescape(text)` would give, or with `NoClosing` if the outermost layer has none. |
| `read_field_into(edit out, text)` | Appends those bytes and returns the size. It leaves your list alone if it fails. It grows the list with room to spare, so use it on one that you reuse or add to, and `read_field` for fields that you keep apart. |

- **Put a separator after a field if its closing starts a replacement.** The outermost layer reads on for as long as it can, so CSV takes `"a""b"` for one field. That can't happen with a closing such as JSON's quote or `</td>`.
- **Openings and closings multiply too.** Forty layers of CSV write two terabytes for empty input. Building such a stack, sizing its output and refusing a short text or a small limit never write that much. Those of over about 16 KB for each layer are worked out again by each call that writes or compares them, with a pass for each layer.

## Marking a cut
Shortened text looks complete to its reader, unless you end it with a marker. `Scheme` and `Enclosed` both have these calls, and the marker is any bytes.

```stet
import local/escaping { Enclosed, Rule }

fn main() {
  csv = Enclosed([Rule('"', `""`)], `"`, `"`)
  note = "Do not ship before May"

  Console.print(csv.escape_up_to_marked(note, 16, "...").bytes.utf8_lossy()) // "Do not ship..."
  Console.print(csv.escape_up_to_marked(note, 24, "...").bytes.utf8_lossy()) // "Do not ship before May"
}
```

| Call | What it does |
|-|-|
| `escape_up_to_marked(text, limit, marker)` | Returns the whole output, unmarked, if that fits. Otherwise it keeps as much of the input as leaves room for the marker, which may be none, and puts the marker after it, inside every closing. `input_size` doesn't count the marker. |
| `fitting_size_marked(text, limit, marker)` | Returns just that count. |

- **The marker is escaped like the text,** by every layer, so give it unescaped. Its escaped size is what counts against the limit.
- **Both fail with `NoRoomForMarker`** if the text has to be cut and the marker wouldn't fit even alone. An `Enclosed` fails with `TooSmall` first, as it does without a marker. An empty marker gives the same answers as `escape_up_to` and `fitting_size`.
- **Nothing takes a marker off.** `unescape` and `read_field` return it as part of the text, and can't tell it from a text that really ended that way.
- **To keep UTF-8 characters whole,** add `:characters`. With quoted JSON, `escape_up_to_marked("café noir", 9, "...", :characters)` gives `"caf..."`. It fails just when the cut between bytes would.

## Speed
Text is handled 64 bytes at a time. Where a row's replacements all have the format's usual size, of up to four bytes, shuffles open the gaps for them and close them again, as in CSV, JSON and percent-encoding. Other rows, such as those with HTML's entities or with few reserved bytes, are done by vector copies of the runs between sequences. Layers share one pass while their combined replacements stay within 16 bytes, and take a pass each if the text is thick with sequences.

- **A short field** is usually handled inside one row. A new list for one has room for 64 bytes, so if you keep millions, append them to one list with `escape_into`.
- **A text of 256 KB or more** is handled in pieces on all the idle cores, with a few MB of buffers. The answers are the same on any number of cores, and `STET_CORES=1` keeps it to one. This brings in the runtime's threads, which add about 1 MB to a program. A stack whose combined replacements are over 16 bytes is unescaped on one core. So is a stretch in which any two neighboring bytes could be inside one sequence, such as a run of CSV quotes or text that's all hex digits, and that takes a buffer of up to its own size.

bench/export.stet sizes, escapes, cuts and unescapes 85 MB of each kind of text below. These are its times in ms, on four cores of an EPYC with AVX-512. With only AVX2, the whole export takes twice as long, and on one core the documents do. To time your own machine, build it as you would the demo.

| Format | 4 million fields | 49,000 notes | 34 documents |
|-|-|-|-|
| CSV | 110 | 25 | 30 |
| JSON | 110 | 40 | 30 |
| Percent-encoding | 240 | 50 | 45 |
| HTML | 120 | 35 | 40 |
| CSV in JSON | 115 | 50 | 35 |
| CSV in JSON in percent-encoding | 275 | 100 | 70 |

bench/main.stet times each call by itself. These are GB of unescaped text a second, for 64 KB texts on one core, when 0%, 5% and 30% of the bytes are reserved. `escaped_size` runs at about 90 for all of them.

| Format | A plain loop's escape | `escape` | `unescape` |
|-|-|-|-|
| JSON | 1.6, 0.8, 0.2 | 28, 7.9, 7.9 | 31, 7.9, 6.1 |
| Percent-encoding | 1.7, 0.9, 0.3 | 28, 7.9, 7.5 | 31, 7.3, 5.1 |
| HTML | 1.7, 0.9, 0.3 | 32, 7.6, 2.0 | 37, 4.5, 1.3 |
| CSV in JSON | 0.8, 0.5, 0.2 | 27, 6.4, 4.4 | 32, 3.7, 2.8 |

`read_field` takes time for the field alone, however much follows it. It finds the end by the same shuffles, on one core, and a stack then unescapes the field. In bench/enclosed.stet, it takes one to three times as long as `unescape` for notes and documents, and 40 to 200 ns for a short field. Fields that you keep take about as much memory as they would from `unescape`, or less.

A marked cut takes time for its limit, however large the text or the marker is. It measures what it keeps twice, so `fitting_size_marked` takes twice as long as `fitting_size` for a text that's cut. For JSON, `escape_up_to_marked` took 30 to 50 ns for a short field, and up to a third longer than `escape_up_to` for notes and documents.

## What's proved
These hold for any rules, any number of layers and any text. They're proved of the code that runs, including its shuffles and its pieces on several cores.
- **Your rules are followed.** `escape` replaces each reserved byte as its rule says, and touches no other. A stack gives what its layers would in turn.
- **Unescaping gives back the original bytes,** whether you take off all the layers at once or one at a time.
- **`unescape` refuses just the text that the scheme couldn't have written.** `Malformed.at` is the end of the longest start that it could have written, in every stack.
- **`Scheme(rules)` refuses rules just when they conflict or are ambiguous.** The byte in `:conflicting_rules` does have two replacements, and the two inputs in `:ambiguous` do differ, and do give the same text.
- **Sizes are exact.** `TooLarge` comes just when the output would be over 2^48 bytes.
- **A cut keeps to its limit, and never ends inside a sequence of any layer.** It's the whole output for a start of your text, and no longer start would have fitted. `fitting_size` finds the same place. A limit above 2^48 counts as 2^48.
- **`escape_into` and `unescape_into` append just that output,** and leave your list alone if they fail.
- **No call panics or runs forever.** Every index and sum is proved safe. A build still checks some of them as it runs, and `stet add` counts a few as unproved, since their proofs rest on the claims. None of those checks can fail, and a program that says `must not panic` or `must terminate` can be released with any of the calls. Its first release takes a minute or so to prove that for itself.

With openings and closings, it's still proved that unescaping gives back the original bytes, that sizes are exact, that a cut keeps the longest start that fits, that appending adds just the output, and that no call panics or runs forever. These are proved too:
- **A layer writes its opening, the escaped text and its closing,** and a stack gives what its layers would in turn.
- **A layer is refused just for the reasons under "Quotes and tags", in that order,** and the bytes in the refusal do show the reason.
- **A cut is properly closed.** `TooSmall` comes just when the output for empty input is over the limit.
- **`unescape` refuses just the text that the scheme couldn't have written.** `Malformed.at` is 0 if an opening is missing. Otherwise it's the last place where the closings could have come.
- **No text can break out of its enclosure, when `read_field` reads it.** If the outermost layer has a closing, you get your bytes back, and reading stops at the field's end. What follows only matters if it turns that closing into an escape sequence, as a quote does straight after a CSV field.
- **`read_field` accepts only a field that the scheme could have written.** Its `Malformed.at` keeps the same rule as `unescape`'s, so it's the same offset.

These are proved of a cut with a marker, with or without openings and closings:
- **Shortened output ends its text with your whole marker, and output that left nothing out never gains one.** If the whole text fits, you get its usual output. Otherwise the kept bytes and the marker are escaped together, as one text. Either way the output keeps to its limit, and unescapes to just those bytes.
- **No longer start would have left room for the marker.** `fitting_size_marked` finds the same place.
- **It fails just when neither the whole text nor the marker alone would fit.** That's `TooSmall` if the output for empty input is over the limit, and otherwise `NoRoomForMarker`.
- **An empty marker gives what `escape_up_to` does.**

All of that is proved of cuts that keep characters whole too, with "start" meaning one that doesn't end inside a well-formed UTF-8 character. So **such a cut never splits a character, and leaves out none that would have fitted next.**

The claims are on the functions in escaping.stet and enclosed.stet, and proved.stet has those that are about several calls. `stet doc FILE --code` prints a file without its proofs.

### Where the proofs stop
- **They don't know your format.** Another program's reader is only safe if your rules suit it. A `<td>` layer that writes `<` as `\<` and `\` as `\\` is accepted, but a `</td>` in its text would still end the cell in a browser.
- **Running out of memory** can still stop your program. A deep stack, or a long replacement, can ask for far more than the text's size.
- **They say nothing about time.** A shortcut that was never taken would pass them.
- **They trust Stet** and its standard library, including that the compiler turns rows into the right vector instructions, and that work on several cores gives a plain loop's result.

## What's only tested
- The wording of the failures' messages, and that they never show two different inputs alike.
- That `read_field` takes no time for what follows the field, and that a deep stack's openings and closings aren't written until they're needed.
- That a cut takes no time for the rest of a huge text or marker, with whole characters too.
- That a refusal takes at most five times as long as reading, which test/refusals.sh times for a thousand cases.
- That kept fields peak at most a fifth above unescaped ones, which test/memory.sh measures from empty fields up to 100 MB.
- That a separate program which must not panic, or must terminate, can be released. slow/strict.sh tries that with every call, and isn't run by `stet test`.
- That the shuffles' tables fit common formats, so that those take the quick path. Speed itself is only measured, by bench/.
- That a real build does what the source says. test/large.sh compares one with a plain loop, on megabytes of text, with cuts, markers, faults, fields and a thousand layers. It does so on one core and on several, with and without AVX-512 if the machine has it.

The tests also compare each call with the plain version in tests/model.tests, on real formats and generated ones, alone and stacked, with whole and damaged text. That would catch a claim that says the wrong thing.
