# Reviews

## 2027-01-07, at 02a92c1
**No bug was found.**

I added the package to a separate program, and tried:
- 6,000 generated stacks of up to four layers against a model of my own, in optimized builds with and without AVX-512, and 100 more on texts of 250 KB to 1.7 MB. That covered every call, with and without openings and closings, on whole and damaged text, and with limits at the edges and markers that have reserved bytes.
- A text of 4.6 GB, 20 million fields appended to one list and read back, 100 MB of only quotes, CRs or CR LFs, and stacks of 200 to 1,000 layers.
- 32 tasks sharing a scheme, a deadline that had passed, and calls stopped partway by `tasks.isolated`. Later calls were still right, and its CPU limit does stop crafted rules.
- The README's three examples.

### For the owner to decide
All but the last are known gaps, which README.md or NOTES.md names.
1. **Two CSV fields with no separator read as one, with no failure.** `read_field` on the outputs for `a` and `b`, which is `"a""b"`, gives `a"b`.
2. **A cut can leave half a UTF-8 character,** which makes a JSON export invalid. Quoted JSON cuts `café noir` to `"caf<c3>..."`, with a limit of 9 and the marker `...`. The README's way around it takes an extra call and a test, which its example doesn't show.
3. **`Malformed.at` can be early,** in a stack that needs lookahead and has long replacements. A caller who keeps the text before it would lose good data. The README said that this was by one byte under CR LF, and never for a bare reserved byte, which was too kind.
   - Stack `$` → `$` and 20 `x`, with LF → `$n`, then LF → CR LF, then JSON. `abc\u000d\n` fails at 3, though its first 9 bytes are well formed.
   - Stack `b` → `%1`, `%` → `%2` and `$` → `%` and 20 `x`, then `b` → `ab` and `c` → `bb`. Escape `a` and 1,000 `c`, and add a bare `b`. That fails at 0, though its first 2,001 bytes are well formed.
4. **The marker is escaped,** so it can be larger than it looks. If percent-encoding reserves `.`, then `...` comes out as `%2e%2e%2e`, and takes nine bytes of the limit.
5. **Crafted rules are slow.** With `b` → 32,000 `a` and a `b`, unescaping 1 MB of `a` took 1.4 s.
6. **Refusing a text can take 10 to 20 times as long as reading it,** even with ordinary rules. Under LF → CR LF, 150 MB of line ends took 0.4 s to unescape, and 4.5 s to refuse with a bare LF at the end. The time grows in step with the size.

## 2027-01-07, at 7facdc2
**No bug was found.**

I looked where the review above didn't, from callers that I haven't committed:
- **Other hosts.** I wrapped the package as Python (with and without AVX-512), JavaScript and Wasm libraries, and compared every call with a model of my own on 38,000 stacks of up to six layers, grouped at random. They had rules for all 256 bytes, permutations, replacements of about 16, 64 and 256 bytes, and openings of 20 KB. A separate test for ambiguity agreed on every layer, including 3,500 that were refused.
- **Other programs' readers.** Python's own CSV, JSON, URL and HTML readers gave the right text for 19,000 marked cuts, in every stack of up to three of those formats.
- **Memory.** From C, texts of 0 to 299 bytes and their escaped forms lay against an unreadable page, at either end. Nothing read past them, and valgrind found no fault or leak.
- **Odd uses.** A list escaped or unescaped into itself, a stack kept in a `const`, eight Python threads, a fork after a large call, and 5,000 large texts appended to one list.
- **The edge at 2^48,** with 46 to 70 layers of CSV, for sizes, cuts and markers.
- **Releases** of the README's first example. Builds for ARM Linux, macOS and Windows couldn't be made here.

### For the owner to decide
None of these gives an answer that SPEC.md, README.md or NOTES.md rules out.
1. **A field that has lost its closing can read as a good one.** With quoted CSV, `read_field` on `"abc,"def"` gives `abc,` and takes 6, with no failure, since the next field's opening passes for the closing. A caller only finds out by checking that a separator comes next, which the README doesn't tell them to do.
2. **A program that says `must not panic` or `must terminate` can't be released with this package.** Add it with `stet add`, put either line above the README's first example, and run `stet release`. The first is refused at every call, and the second for five of the package's loops. The README says that no call panics or runs forever, and that `stet add` counts a few checks as unproved, but not that this can stop a release. `must only panic explicitly` works, and so does `must not panic` in a program inside this folder, so it may be a limit of the toolchain. I saw no panic.
3. **`SchemeError` can't be passed on to Python.** An `export fn` that lists it as a failure is refused, because `Collision` is in a private module. JavaScript and Wasm take it. The caller has to copy it into a type of their own.
4. **Unescaping thick text takes a pass for each layer, however many could share one.** Stack JSON and then 1,000 layers that swap `a` and `b`. 20 MB took 0.02 s to escape and 3.2 s to unescape, against 0.01 s with one such layer.
5. **Crafted rules can be quick on good text and slow on bad,** so trying them on a sample doesn't show the cost. Write each byte n as `0` and n `1`s. 39 MB took 0.2 s to unescape, and 28 s to refuse with a `"` added at the end.
6. **Lists can hold much more memory than their size.** Keeping 4 million 70-byte fields from `read_field`, which is 280 MB, took 1.1 GB. A failed `unescape_into` leaves the list's bytes alone but keeps the room that it took, so 2,000 empty lists held 390 MB after each had refused 200 KB.
