# Notes

## Open questions
- **What counts as a jump?** SPEC.md says that their number never rises, and that those that remain are explained. Here a jump is a `goto`. `break`, `continue` and `return` are the early exits that replace them, and aren't counted, so there may be more of them than there were gotos. `L: for range n { goto L }` gets both a `continue` and a `break`.
- **How much is "left as it was"?** Here it's everything from the first statement of a loop with several entrances to its last, including any well-behaved loop inside it, and every `goto` that leads into it. Its layout may change, and its comments may move as they do elsewhere. A function literal in it is another function, and may be rewritten.
- **Should the team's own packages be loaded?** Only Go's standard library is. Beside any other import, a real type error can't be told from a false one, so it's reported and the exit code is still 0. Fewer tests are joined there too, and a function that would come to end in `panic(pkg.Stop)` is left as it was. Loading them would mean reading files that you didn't name.
- **Should nesting have a limit?** A run of guards that all go to the same cleanup code becomes nested ifs, however deep. At 600 guards the output still compiles, but `go vet` refuses it. With a limit, such gotos would remain.

## Rules that must always hold
1. Whichever way each test goes, the new function performs the same statements as the old one, in the same order.
2. Every name still means the variable that it meant before.
3. What's printed is formatted Go that go/types accepts, apart from complaints that the input had too, and that an import which couldn't be loaded may explain.
4. The number of gotos never rises.
5. A loop with several entrances is reported and left as it was.
6. Every goto that remains is explained.
7. No statement or comment is lost, and my files are never changed.

## Other rules that a user would notice
- A function is only rewritten if that leaves it with fewer gotos. Otherwise it's just formatted. Function literals count as functions.
- A loop that's entered only by a goto to its middle has one entrance, and is rebuilt to start there. Code that can never run isn't an entrance.
- A comparison of floats, of a type parameter or of a type that couldn't be loaded is negated as `!(x < y)`, and never as `x >= y`, which differs for NaN.
- Two tests are only joined with `&&` or `||` if one is a comparison, or both are known to be the same type of bool.
- Code that can never run is kept, so a goto in it or over it may remain. Labels that are no longer used are dropped.
- A declaration is never hoisted or renamed. If that stands in the way, the goto remains and the report names the variable.
- Code may change places. If a goto remains after that, it may be a new one, with a label such as `next` or `rest`.
- If a goto out of a loop skips the code after the loop, up to 8 statements of that code move inside it. With more, the goto remains.
- No code moves into a loop that ranges over a function, or over a type that couldn't be loaded, since it would run before the iterator has ended. A goto out of one can still become a break, a continue or a bare return.
- The cases of a switch may be merged or reordered, but only reordered if they're all constants.
- A comment stays with its statement. One on a goto or a label that's dropped stays in that place, and one in the header of an if, a for or a switch moves to a line of its own.
- A goto around a loop with several entrances remains if removing it would give a break or a continue in that loop a new label.
- A labeled break or continue uses the loop's old label if it had one, and otherwise `outer`.
- A file is refused if it has a goto, a break or a continue in a function literal that go/types skips, as in `make(pkg.Row, func() int { … }())` where pkg couldn't be loaded.
