# Notes

## Open questions about the spec
None.

## Rules that must always hold
1. Unescaping gives me back my original bytes, through any number of layers.
2. A scheme in which two inputs could produce the same text is refused. A reversible one is only refused if it has a closing, and either its rules need lookahead or the closing begins with what it writes for some byte.
3. The size that I'm told is exactly the size of the output, with its openings and closings.
4. Shortened output fits my limit, has every opening and closing whole, never ends partway through an escape sequence, and leaves out no byte that would have fitted next (or no character, under rule 9), with room left for any marker. If even empty input wouldn't fit, or the text has to be cut and my marker alone wouldn't fit, I get no output, and am told so.
5. Every reserved byte is replaced as my rules say, and no other byte is touched. A layer's own opening and closing are only escaped by the layers outside it.
6. Text that the scheme couldn't have written is refused, and never decoded to something else.
7. No text can break out of its enclosure. Reading a field gives back my bytes and stops at its end, whatever follows, unless the outermost closing and what follows begin with a replacement of that layer.
8. Shortened output always ends its text with my whole marker, and output that left nothing out never gains one.
9. When I ask for whole characters, a cut never splits one, and leaves out no character that would have fitted next, with room for any marker.
10. The offset of a fault is the end of the longest well-formed start of my text, in every stack.

## Other rules
- A rule may be given twice, or replace a byte with itself. Two different replacements for one byte are refused.
- An empty replacement is refused as ambiguous.
- Rules that need lookahead, such as LF to CR LF with CR left alone, are allowed in a layer that has no closing.
- Each layer is judged by itself. It has to be reversible, even if the layers inside it never write the bytes that would collide.
- A layer is refused first for conflicting or ambiguous rules, then for lookahead, and then for its closing. A closing may be just the start of a replacement, as CSV's quote is.
- Rules and output have no size limit below 2^48 bytes. A stack whose openings and closings are larger than that can still be built, and its faults are placed as if it could write them.
- In a stack, an escape sequence is all that one input byte becomes, after every layer.
- Unescaping is strict. It refuses text that a format's own readers would accept, such as `%41` for `A`, a missing opening or closing, and anything after the closings.
- `Malformed.at` is an offset in the text that was passed in, even for a fault in an inner layer. It's 0 if the text doesn't begin with all the openings. Otherwise the text before it can be unescaped once the closings are added, and it may be the text's size.
- Refusing a long text takes no more than about five times as long as reading it would, on one core, unless the longest replacement that matches can be the wrong one to take. A deep stack refuses a short text at once.
- The outermost layer alone finds where a field ends, by passing over what it writes for each byte for as long as it can. A missing or damaged field fails with the offset that unescaping the whole text would give. The time that it takes never depends on what follows the field.
- Keeping fields from `read_field` peaks no more than a fifth above unescaping each and keeping it, at any size of field.
- If the outermost layer has no closing, reading a field fails for that reason, whatever the text is.
- Every cut treats a limit above 2^48 as 2^48. It fails first if the openings and closings don't fit, and otherwise only if a marker is needed and doesn't fit. A text that fits whole is returned however large the marker is.
- The marker comes inside every closing, and isn't counted among the input bytes that were kept. Unescaping and reading a field return it as part of the text.
- A character is a well-formed UTF-8 sequence of the whole input, so an overlong form, a surrogate or one that the input's end cuts off is just bytes. Asking for whole characters never changes whether a cut fails, or whether it's marked.
- A program that says `must not panic` or `must terminate` can be released, whichever calls it makes.
- A cut takes time for its limit, however large the text or the marker is.
