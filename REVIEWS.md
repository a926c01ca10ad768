# Reviews

## 2027-01-07, at 02a92c1
**No bug was found.**

I added the package to a separate program, and tried:
- 6,000 generated stacks of up to four layers against a model of my own, in optimized builds with and without AVX-512, and 100 more on texts of 250 KB to 1.7 MB. That covered every call, with and without openings and closings, on whole and damaged text, and with limits at the edges and markers that have reserved bytes.
- A text of 4.6 GB, 20 million fields appended to one list and read back, 100 MB of only quotes, CRs or CR LFs, and stacks of 200 to 1,000 layers.
- 32 tasks sharing a scheme, a deadline that had passed, and calls stopped partway by `tasks.isolated`. Later calls were still right, and its CPU limit does stop crafted rules.
- The README's three examples.

### For the owner to decide
All but the last are known gaps, which README.md or NOTES.md names.
1. **Two CSV fields with no separator read as one, with no failure.** `read_field` on the outputs for `a` and `b`, which is `"a""b"`, gives `a"b`.
2. **A cut can leave half a UTF-8 character,** which makes a JSON export invalid. Quoted JSON cuts `café noir` to `"caf<c3>..."`, with a limit of 9 and the marker `...`. The README's way around it takes an extra call and a test, which its example doesn't show.
3. **`Malformed.at` can be early,** in a stack that needs lookahead and has long replacements. A caller who keeps the text before it would lose good data. The README said that this was by one byte under CR LF, and never for a bare reserved byte, which was too kind.
   - Stack `$` → `$` and 20 `x`, with LF → `$n`, then LF → CR LF, then JSON. `abc\u000d\n` fails at 3, though its first 9 bytes are well formed.
   - Stack `b` → `%1`, `%` → `%2` and `$` → `%` and 20 `x`, then `b` → `ab` and `c` → `bb`. Escape `a` and 1,000 `c`, and add a bare `b`. That fails at 0, though its first 2,001 bytes are well formed.
4. **The marker is escaped,** so it can be larger than it looks. If percent-encoding reserves `.`, then `...` comes out as `%2e%2e%2e`, and takes nine bytes of the limit.
5. **Crafted rules are slow.** With `b` → 32,000 `a` and a `b`, unescaping 1 MB of `a` took 1.4 s.
6. **Refusing a text can take 10 to 20 times as long as reading it,** even with ordinary rules. Under LF → CR LF, 150 MB of line ends took 0.4 s to unescape, and 4.5 s to refuse with a bare LF at the end. The time grows in step with the size.
