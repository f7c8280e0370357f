# Notes

README.md lists the known limits, where the program falls short of these rules.

## Rules that must always hold
1. Whichever way each of my tests goes, the new function performs the same statements as the old one, in the same order, flags aside. Every name still means the variable that it meant before. Only a test that has no effect, can't panic and decides nothing may be left out.
2. What's printed is formatted Go that go/types accepts, apart from complaints that a missing import may explain. It compiles with the real package.
3. The number of gotos never rises. Neither `--flags` nor dropping empty ifs leaves a function more than it would have without.
4. A loop with several entrances is reported and left as it was. No flag is set or tested in it.
5. Every goto that remains is explained, by a reason that's true of the printed code. With `--flags`, that's never by saying that a flag may remove it.
6. No comment is lost, nor any statement but an empty if, and my files are never changed.
7. A complaint that a missing import may explain never gets valid Go refused, and never costs a function its rewrite. Nor does what a panic is given, unless moving it would change what a name means.
8. A type error in a declaration that doesn't depend on a missing import is always refused.
9. With `--flags`, a function keeps no goto if it has no loop with several entrances, no code that can never run, and all of its declarations at its top.
10. A label gets at most one flag, and only if that removes a goto. A variable of mine is never taken for a flag.
11. An if that was empty in my source stays. One that the rebuilding empties goes, unless that might break rule 1 or 2, or take a function's last mention of a variable, function or method of my package. So the package's variables are initialized in the same order, whichever files I name.

## Other rules that a user would notice

### Rebuilding
- A jump is a `goto`. Breaks, continues and returns don't count, so there may be more of them than there were gotos.
- A function is only rewritten if that leaves it with fewer gotos. Otherwise it's just formatted. Function literals count as functions.
- Nesting has no limit. A run of guards that all go to the same cleanup code becomes nested ifs, however deep.
- A comparison of floats, of a type parameter or of a type that couldn't be loaded is negated as `!(x < y)`, and never as `x >= y`, which differs for NaN.
- Two tests are only joined with `&&` or `||` if one is a comparison, or both are known to be the same type of bool.
- Code that can never run is kept, so a goto in it or over it may remain. The report blames it if a goto would go without it, or if a flag would have to skip it first, even without `--flags`. No flag is set in such code, or tested just to skip it.
- A declaration is never hoisted or renamed. If that stands in the way, the goto remains and the report names the variable.
- Code may change places. If a goto remains after that, it may be a new one, with a label such as `next` or `rest`.
- Labels that are no longer used are dropped. A labeled break or continue uses the loop's old label if it had one, and otherwise `outer`.
- If a goto out of a loop skips the code after the loop, up to 8 statements of that code move inside it. With more, the goto remains.
- No code moves into a loop that ranges over a function, or over a type that couldn't be loaded, since it would run before the iterator has ended. A goto out of one can still become a break, a continue or a bare return.
- The cases of a switch may be merged or reordered, but only reordered if they're all constants.
- A comment stays with its statement. One on a goto or a label that's dropped stays in that place, and one in the header of an if, a for or a switch moves to a line of its own. Those in a dropped if come after its setup, or after the whole if when an else goes with it.

### Loops with several entrances
- A loop that's entered only by a goto to its middle has one entrance, and is rebuilt to start there. Code that can never run isn't an entrance.
- "Left as it was" runs from the loop's first statement to its last, with any well-behaved loop inside it, and every goto that leads into or out of it. Its comments may move as they do elsewhere, and the other gotos to a label outside it may still get a flag.
- A goto around such a loop remains if removing it would give a break or a continue in that loop a new label.

### Empty ifs
- `if a {} else {}` isn't empty in my source, as it has an else, so it's dropped from a function that's rewritten. With a comment in that else, it stays.
- If several empty ifs hold the only uses of a variable or an import, or a function's only mentions of something in the package, one stays. It's the first in the last function that has any. A function literal keeps its own mentions, and those count for the function around it too.
- If dropping an empty if lets more gotos go, they go, with flags if those were asked for, and a flag that's no longer tested goes too. Otherwise the code around it isn't rearranged.

### Flags
- The labels that get flags, and their order, are those of the rebuilt function, so a new label such as `next` gets `toNext`.
- Any identifier in a function's signature or body counts as a use of a flag's name, even a field or a label. So `site.toL80` makes the flag `toL80_2`.
- Code that only a flag's gotos reached goes under `if toL80`, even if it's the long main path.
- A goto out of a case that ends in `fallthrough` sets its flag and breaks out of the switch.
- If `true`, `false` or `bool` has been given another meaning, a version with flags that relies on it fails the check.

### Other files and missing imports
- This system's build tags choose the other files, and not FILE's. So if FILE is for another build, name only the files of that build.
- A package's name needn't be the end of its path. So the undefined `x` in `x.Y` may be a missing import's, if Y is exported and that file gives the import no name. So may any undefined exported name, if that file has it as a dot import. Such a name could also be from a file that wasn't named, so a test of it only goes as one of the package's would, unless an import would be unused without it.
- Each entry of `var (…)`, `const (…)` or `type (…)` is its own declaration. A mistake that's in several, such as a name declared twice, is refused if any of them doesn't depend on a missing import.
- The body of a function literal is like any function's: using `var f = func() { … }` doesn't make a declaration depend on what's in it.
- An exported field or method of mine counts as of a type that couldn't be loaded, if a missing import's embedded type may have a nearer one of that name. So does whatever is worked out from it.
