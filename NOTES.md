# Notes

## Open questions about the spec
None.

## Rules that must always hold
1. Unescaping gives me back my original bytes, through any number of layers.
2. A scheme in which two inputs could produce the same text is refused. A reversible one is only refused if it has a closing, and either its rules need lookahead or the closing begins with what it writes for some byte.
3. The size that I'm told is exactly the size of the output, with its openings and closings.
4. Shortened output fits my limit, and has every opening and closing whole. It never ends partway through an escape sequence, which in a stack is all that one input byte becomes. If I ask for whole characters, it never splits one. It leaves out no byte, or no such character, that would have fitted next with room for any marker. If even empty input wouldn't fit, or the text has to be cut and my marker alone wouldn't fit, I get no output, and am told so.
5. Every reserved byte is replaced as my rules say, and no other byte is touched. A layer's own opening and closing are only escaped by the layers outside it.
6. Text that the scheme couldn't have written is refused, and never decoded to something else.
7. No text can break out of its enclosure. Reading a field gives back my bytes and stops at its end, whatever follows, unless the outermost closing and what follows begin with a replacement of that layer.
8. Shortened output always ends its text with my whole marker, and output that left nothing out never gains one.
9. The offset of a fault is the end of the longest well-formed start of the text that I passed in, in every stack, and even for a fault in an inner layer. It's 0 if the text doesn't begin with all the openings. Otherwise the text before it can be unescaped once the closings are added, and it may be the text's size.

## Other rules
- A rule may be given twice, or replace a byte with itself.
- An empty replacement is refused as ambiguous.
- Each layer is judged by itself. It has to be reversible, even if the layers inside it never write the bytes that would collide.
- Rules have no size limit below 2^48 bytes. A stack whose openings and closings are larger than that can still be built, and its faults are placed as if it could write them.
- A character is a well-formed UTF-8 sequence of the whole input, and never takes in the marker. So an overlong form, a surrogate or one that the input's end cuts off is just bytes. Asking for whole characters never changes whether a cut is marked.
