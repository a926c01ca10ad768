# Notes

## Open questions about the spec
- **Is a scheme that needs lookahead allowed?** SPEC.md refuses a scheme in which two inputs could produce the same text, and says nothing of one in which a replacement begins with another, such as LF to CR LF with CR left alone. Every scheme that can be reversed is accepted, including those. Only such rules can be crafted so that one layer takes minutes, or so that `Malformed.at` is early (see README.md). Refusing them would end both, but would refuse LF to CR LF too.
- **Should rules and output have a size limit?** SPEC.md gives none, so there's none below 2^48 bytes. One quote through 40 layers of CSV asks for a terabyte, and running out of memory ends the caller's program. The alternative is a limit that callers can set, with a failure above it.
- **What is "an escape sequence" when schemes are stacked?** We take the strictest reading: all that one input byte becomes, after every layer. So a cut never splits a sequence of any layer.
- **What should unescaping do with text that the scheme would never write?** It's refused, even where a format's own readers would accept it, as with `%41` for `A`.

## Rules that must always hold
1. Unescaping gives me back my original bytes, through any number of layers.
2. A scheme in which two inputs could produce the same text is refused, and no reversible scheme is.
3. The size that I'm told is exactly the size of the output.
4. Shortened output fits my limit, never ends partway through an escape sequence, and leaves out no byte that would have fitted next.
5. Every reserved byte is replaced as my rules say, and no other byte is touched.
6. Text that the scheme couldn't have written is refused, and never decoded to something else.

## Other rules
- A rule may be given twice, or replace a byte with itself. Two different replacements for one byte are refused.
- An empty replacement is refused as ambiguous.
- Each layer has to be reversible by itself, even if the layers inside it never write the bytes that would collide.
- `Malformed.at` is an offset in the text that was passed in, even for a fault in an inner layer, and the text before it can be unescaped. It's the largest such offset, except in a stack that needs lookahead, and in which some layers' combined replacements are over 16 bytes.
- `escape_up_to` and `fitting_size` treat a limit above 2^48 as 2^48, and never fail.
