# Notes

## Open questions
- **What counts as a jump?** SPEC.md says that their number never rises, and that those that remain are explained. Here a jump is a `goto`. `break`, `continue` and `return` are the early exits that replace them, and aren't counted, so one `goto` may become two `break`s.
- **How much is "left as it was"?** Here it's everything from the first statement of a loop with several entrances to its last, including any well-behaved loop inside it, and every `goto` that leads into it.

## Rules that must always hold
1. Whichever way each test goes, the new function performs the same statements as the old one, in the same order.
2. Every name still means the variable that it meant before.
3. What's printed is formatted Go that go/types accepts.
4. The number of gotos never rises.
5. A loop with several entrances is reported and left as it was.
6. Every goto that remains is explained.
7. No statement or comment is lost, and my files are never changed.
