# Reviews

## 2027-01-09, at 49c23f7
Tried, and found nothing wrong:
- 15,000 random functions, from new seeds and from a new generator of Fortran-like routines, with and without `--flags`. Each was compiled, run against its original and judged. None had more gotos than before empty ifs were dropped.
- Comments and line breaks at random places within statements. No comment was lost.
- The 120 files of Go's own source that have gotos, with `--flags`. All but 15, which are for other builds or are external tests, were accepted.
- A byte-order mark, CR LF, Latin-1, an empty or cut file, links, pipes, a full disk, and the program piped into itself.
- A routine of 5,000 lines (2 s with flags), 3,000 nested guards (2 s) and a 19 MB table (24 s).

### Bugs
The first three start with these lines. The package has `type Int int` and `type Block struct{ N int }`, and Go compiles each input.

```go
package p
import "motion/fortran"
type Count fortran.Int
type Site struct{ fortran.Block }
```

**1. An ordinary function keeps all of its gotos if it uses a type that's built on a missing import.**

    func f(n Count) (r int) { if n == 0 { goto L10 }; r = 1; L10: return }
    func g(s Site, i int) int { if i > 0 { s.N++; if i > 3 { goto L10 } }; s.N--; L10: return s.N }

- Right: f becomes `if n != 0 { r = 1 }`, as it does with `n fortran.Int`, and g loses its goto too. With `--flags`, rule 11 says that neither may keep one. NOTES.md only excuses a return that names something from a dot or /v2 import.
- Seen: with or without `--flags`, both are left as they were, "because the rewritten one draws a new complaint from go/types". So is a function that would copy `return 0` as a Count.

**2. A file of such functions takes minutes.** The input is f, repeated under different names.
- Right: under a second. With `n fortran.Int`, 1,000 of them take 0.25 s.
- Seen: 200 take 6 s, 500 take 39 s and 1,000 take 163 s. 300 routines of 50 lines, each with one `n == 0`, take 79 s in place of 0.5 s.

**3. Dropping an empty if can leave a function more gotos than it had before that ticket.**

    func f(n Count, m int) (r int) { if n == 0 { if m < 5 { goto L10 } } else { r = 2 }; L10: r += m; return }

- Right: no goto, by rule 15 and the ticket's "No function has more gotos than it has today". The program at 6c012eb reports "1 goto before, 0 after".
- Seen: "1 goto before, 1 after", with the same reason as in bug 1.

**4. An arithmetic IF on `x[i]` keeps its empty second test if its else has braces.**

    func f(x []float64, i int) (r int) { if x[i] < 0 { goto L10 } else { if x[i] == 0 { goto L20 } else { goto L20 } }; L10: r++; L20: return }

- Right: `if x[i] < 0 { r++ }`, as it is for `else if`. README.md says that the second test goes, and rule 14 lets it stay only if it could panic, which it can't.
- Seen: `if x[i] < 0 { r++ } else if x[i] == 0 {}`, with or without `--flags`.

### Known gaps that could hurt, for the owner to decide
- **Dropping an empty if can change a program's results, with no warning.** This prints `2 1`, and its untangled version prints `1 2`, since b is no longer initialized before a.

      var n int; var a = f(); var b = next()
      func next() int { n++; return n }
      func f() int { if b > 0 { goto L }; L: return next() }
      func main() { println(a, b) }

- **Go 1.26.8 compiles some `--flags` output wrongly, and the report doesn't warn of it.** With `//go:noinline` on README.md's Scaler, the original gives 5 and the output gives -10. None of 7,200 random functions was affected in an optimized build.
- **Copying a return that names something from a missing dot import is refused, slowly.** 200 routines that end in `return Pi` kept all 2,400 gotos and took 47 s, and 1,000 were stopped after 200 s. An import such as example.org/go-fortran, whose package is fortran, is refused in the same way.
- **Invalid Go can exit with 0.** `var s string = 3` is only reported, if its function also uses a missing import.
- **Valid Go can exit with 1,** in both of the cases at the end of NOTES.md.
- **The linter will still find empty branches.** An arithmetic IF with three equal targets leaves `if !(x[i] < 0) {}`, or `if d := x[i]; !(d < 0) {}`. And `if d < 0 { r = 1 } else { goto L20 /* why */ }; L20:` leaves an else with only that comment, which NOTES.md doesn't mention.
