# Notes

## Open questions
None.

## Rules that must always hold
1. Whichever way each of my tests goes, the new function performs the same statements as the old one, in the same order, flags aside. Only a test that has no effect, can't panic and decides nothing may be left out. Every run checks that.
2. Every name still means the variable that it meant before.
3. What's printed is formatted Go that go/types accepts, apart from complaints that an import which couldn't be loaded may explain.
4. The number of gotos never rises.
5. A loop with several entrances is reported and left as it was. No flag is set or tested in it.
6. Every goto that remains is explained, by a reason that's true of the printed code. With `--flags`, that's never by saying that a flag may remove it.
7. No comment is lost, nor any statement but an empty if, and my files are never changed.
8. Valid Go isn't refused for what a missing import may explain, apart from the constants and the function literals at the end of this page. What's printed compiles with the real package.
9. A complaint that a missing import may explain never costs a function its rewrite. Nor does what a panic is given, unless moving it would break rule 2.
10. A type error in a declaration that doesn't depend on a missing import is always refused.
11. With `--flags`, a function keeps no goto if it has no loop with several entrances, no code that can never run, and all of its declarations at its top.
12. `--flags` never leaves a function more gotos than it has without the option.
13. A label gets at most one flag, and only if that removes a goto. A variable of mine is never taken for a flag.
14. The rebuilding leaves no empty if of its own making, unless dropping it might break rule 1, 3 or 16. One that was empty in my source stays.
15. Dropping empty ifs never leaves a function more gotos, and changes no function that has none to drop.
16. My package's variables are initialized in the same order, whichever files I name. So each function still mentions every variable, function and method of the package that it did.

## Other rules that a user would notice
- A jump is a `goto`. Breaks, continues and returns don't count, so there may be more of them than there were gotos.
- A loop with several entrances is "left as it was" from its first statement to its last, including any well-behaved loop inside it, and every `goto` that leads into it. Its layout may change, and its comments may move as they do elsewhere. A function literal in it is another function, and may be rewritten.
- Nesting has no limit. A run of guards that all go to the same cleanup code becomes nested ifs, however deep.
- A function is only rewritten if that leaves it with fewer gotos. Otherwise it's just formatted. Function literals count as functions.
- A loop that's entered only by a goto to its middle has one entrance, and is rebuilt to start there. Code that can never run isn't an entrance.
- A comparison of floats, of a type parameter or of a type that couldn't be loaded is negated as `!(x < y)`, and never as `x >= y`, which differs for NaN.
- An exported field or method of mine counts as of a type that couldn't be loaded, if a missing import's embedded type may have a nearer one of that name. So does whatever is worked out from it, but not a type that a generic function infers from such a method's signature.
- Two tests are only joined with `&&` or `||` if one is a comparison, or both are known to be the same type of bool.
- Code that can never run is kept, so a goto in it or over it may remain. Labels that are no longer used are dropped.
- The report blames code that can never run if a goto would go without it, or if a flag would have to skip it first, even without `--flags`.
- A declaration is never hoisted or renamed. If that stands in the way, the goto remains and the report names the variable.
- Code may change places. If a goto remains after that, it may be a new one, with a label such as `next` or `rest`.
- If a goto out of a loop skips the code after the loop, up to 8 statements of that code move inside it. With more, the goto remains.
- No code moves into a loop that ranges over a function, or over a type that couldn't be loaded, since it would run before the iterator has ended. A goto out of one can still become a break, a continue or a bare return.
- The cases of a switch may be merged or reordered, but only reordered if they're all constants.
- A comment stays with its statement. One on a goto or a label that's dropped stays in that place, and one in the header of an if, a for or a switch moves to a line of its own.
- A goto around a loop with several entrances remains if removing it would give a break or a continue in that loop a new label.
- A labeled break or continue uses the loop's old label if it had one, and otherwise `outer`.
- `if a {} else {}` isn't empty in my source, as it has an else, so it's dropped from a function that's rewritten. With a comment in that else, it stays.
- The comments in a dropped if come after its setup. If an else goes with it, they come after the whole if.
- If several empty ifs are the only uses of a variable or an import, the one that stays is the first in the last function that has any.
- If several empty ifs are a function's only mentions of something in the package, the first stays. A function literal keeps its own mentions, and those count for the function around it too.
- An undefined name that a missing import may explain could be from a file that wasn't named. So a test of it only goes as one of the package's would, unless an import would be unused without that name.
- If dropping an empty if lets more gotos go, they go, with flags if those were asked for, and a flag that's no longer tested goes too. Otherwise the code around it only closes up, and isn't rearranged.
- With `--flags`, the rules above say what's done first. The labels that get flags, and their order, are those of that rebuilt function, so a new label such as `next` gets `toNext`.
- Code that only a flag's gotos reached goes under `if toL80`, even if it's the long main path.
- Any identifier in a function's signature or body counts as a use of a flag's name, even a field or a label. So `site.toL80` makes the flag `toL80_2`.
- A goto out of a loop with several entrances remains, but the other gotos to its label may still get a flag.
- No flag is set in code that can never run, or tested just to skip such code.
- A goto out of a case that ends in `fallthrough` sets its flag and breaks out of the switch.
- If `true`, `false` or `bool` has been given another meaning, a version with flags that relies on it fails the check.
- This system's build tags choose the other files, and not FILE's. So if FILE is for another build, name only the files of that build.
- Each entry of `var (…)`, `const (…)` or `type (…)` is its own declaration, so a mistake in one is refused even if its neighbor uses a missing import.
- A package's name needn't be the end of its path. So the undefined `x` in `x.Y` may be a missing import's, if Y is exported and that file gives the import no name. So may any undefined exported name, if that file has it as a dot import.
- The body of a function literal is like any function's: using `var f = func() { … }` doesn't make a declaration depend on what's in it.
- A mistake that's in several declarations, such as a name declared twice, is refused if any of them doesn't depend on a missing import.
- `const ( a = Pi + iota; b )` is refused if Pi is from such an import, since go/types calls it undefined at b.
- A file is refused if it has a goto, a break or a continue in a function literal that go/types skips, as in `make(pkg.Row, func() int { … }())` where pkg couldn't be loaded.
