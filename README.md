# escaping
A package that replaces reserved bytes with escape sequences, by rules that its caller defines. SPEC.md says what it's for, and NOTES.md has the rules that it keeps.
