# Reviews

## 2027-01-09, at 49c23f7
Tried, and found nothing wrong:
- 15,000 random functions, from new seeds and from a new generator of Fortran-like routines, with and without `--flags`. Each was compiled, run against its original and judged. None had more gotos than before empty ifs were dropped.
- Comments and line breaks at random places within statements. No comment was lost.
- The 120 files of Go's own source that have gotos, with `--flags`. All but 15, which are for other builds or are external tests, were accepted.
- A byte-order mark, CR LF, Latin-1, an empty or cut file, links, pipes, a full disk, and the program piped into itself.
- A routine of 5,000 lines (2 s with flags), 3,000 nested guards (2 s) and a 19 MB table (24 s).

### Bugs
The first three start with these lines. The package has `type Int int` and `type Block struct{ N int }`, and Go compiles each input.

```go
package p
import "motion/fortran"
type Count fortran.Int
type Site struct{ fortran.Block }
```

**1. An ordinary function keeps all of its gotos if it uses a type that's built on a missing import.**

    func f(n Count) (r int) { if n == 0 { goto L10 }; r = 1; L10: return }
    func g(s Site, i int) int { if i > 0 { s.N++; if i > 3 { goto L10 } }; s.N--; L10: return s.N }

- Right: f becomes `if n != 0 { r = 1 }`, as it does with `n fortran.Int`, and g loses its goto too. With `--flags`, rule 11 says that neither may keep one. NOTES.md only excuses a return that names something from a dot or /v2 import.
- Seen: with or without `--flags`, both are left as they were, "because the rewritten one draws a new complaint from go/types". So is a function that would copy `return 0` as a Count.

**2. A file of such functions takes minutes.** The input is f, repeated under different names.
- Right: under a second. With `n fortran.Int`, 1,000 of them take 0.25 s.
- Seen: 200 take 6 s, 500 take 39 s and 1,000 take 163 s. 300 routines of 50 lines, each with one `n == 0`, take 79 s in place of 0.5 s.

**3. Dropping an empty if can leave a function more gotos than it had before that ticket.**

    func f(n Count, m int) (r int) { if n == 0 { if m < 5 { goto L10 } } else { r = 2 }; L10: r += m; return }

- Right: no goto, by rule 15 and the ticket's "No function has more gotos than it has today". The program at 6c012eb reports "1 goto before, 0 after".
- Seen: "1 goto before, 1 after", with the same reason as in bug 1.

**4. An arithmetic IF on `x[i]` keeps its empty second test if its else has braces.**

    func f(x []float64, i int) (r int) { if x[i] < 0 { goto L10 } else { if x[i] == 0 { goto L20 } else { goto L20 } }; L10: r++; L20: return }

- Right: `if x[i] < 0 { r++ }`, as it is for `else if`. README.md says that the second test goes, and rule 14 lets it stay only if it could panic, which it can't.
- Seen: `if x[i] < 0 { r++ } else if x[i] == 0 {}`, with or without `--flags`.

### Known gaps that could hurt, for the owner to decide
- **Dropping an empty if can change a program's results, with no warning.** This prints `2 1`, and its untangled version prints `1 2`, since b is no longer initialized before a.

      var n int; var a = f(); var b = next()
      func next() int { n++; return n }
      func f() int { if b > 0 { goto L }; L: return next() }
      func main() { println(a, b) }

- **Go 1.26.8 compiles some `--flags` output wrongly, and the report doesn't warn of it.** With `//go:noinline` on README.md's Scaler, the original gives 5 and the output gives -10. None of 7,200 random functions was affected in an optimized build.
- **Copying a return that names something from a missing dot import is refused, slowly.** 200 routines that end in `return Pi` kept all 2,400 gotos and took 47 s, and 1,000 were stopped after 200 s. An import such as example.org/go-fortran, whose package is fortran, is refused in the same way.
- **Invalid Go can exit with 0.** `var s string = 3` is only reported, if its function also uses a missing import.
- **Valid Go can exit with 1,** in both of the cases at the end of NOTES.md.
- **The linter will still find empty branches.** An arithmetic IF with three equal targets leaves `if !(x[i] < 0) {}`, or `if d := x[i]; !(d < 0) {}`. And `if d < 0 { r = 1 } else { goto L20 /* why */ }; L20:` leaves an else with only that comment, which NOTES.md doesn't mention.

## 2027-01-09, second review, at 0daf983
The code is as it was for the review above, so its bugs stand, and aren't repeated here.

Tried, and found nothing wrong:
- About 65,000 random functions from a new generator, judged with and without `--flags`. They have labels that both a goto and a break or a continue use, many kinds of last statement, defers, and pointers to redeclared variables. No rewrite failed its check, and the 6,400 that were compiled and run acted as their originals did.
- Whether each comment is still next to its statement, for 40,000 comments. Only those on a loop's step moved, to above the loop.
- About 580 valid functions with odd tests, setups and steps, such as composite and function literals, raw strings and receives.
- 35 ways to work out a number from a missing import. None was taken for an integer.
- 19 shapes of routine, such as reverse communication, error exits and searches. Each took 2 s or less with 200 repeats. With 1,000, the slowest took 70 s (998 flags), and a chain of `else if … { goto Ln }` took 40 s.

### Bugs
The first two change what a program does, with exit code 0, with or without `--flags`. Both need unusual input.

**1. A test that panics is dropped if the test before it has the same operand in `len` of an array.**

    func f(c [][4]float64, i, n int) (r int) { if n > len(c[i]) { goto L90 }; if c[i][0] == 0 { goto L10 }; L10: r = 1; L90: return }

- Right: the test of `c[i][0]` stays, by rule 1, since it may panic. Go doesn't evaluate the `c[i]` in `len(c[i])`, so the first test wouldn't have panicked already.
- Seen: `if n <= len(c[i]) { r = 1 }; return`. The original `f(nil, 7, 2)` panics with "index out of range", and the new one returns 1. The same happens with `len(p.c)`, `p.c[0]` and a nil p.

**2. A float is negated as an integer if it comes from a missing import's struct, and hides a deeper field of that name.** The package has `type Block struct{ N float64 }`, and Go compiles the input.

    import "motion/fortran"
    type Count struct{ N int }
    type Stats struct{ Count }
    type Site struct{ fortran.Block; Stats }
    func f(s Site) (r int) { if s.N < 0 { goto L10 }; r = 1; L10: return }

- Right: `if !(s.N < 0)`. NOTES.md says that a comparison of floats, or of a type that couldn't be loaded, is never negated with `>=`.
- Seen: `if s.N >= 0`. With a NaN in `s.N`, the original returns 1 and the new one returns 0. The report only says that the package couldn't be loaded.

**3. A run of 42 tests that go to two labels by turns keeps all of its function's gotos.** This compares two keys. Repeat the middle line for 0 to 20.

    func f(a, b []int) (r int) {
    if a[0] < b[0] { goto L10 }; if a[0] > b[0] { goto L20 }
    L10: r = 1; L20: println(r); return }

- Right: no goto, as with 20 pairs. With `--flags`, rule 11 requires that.
- Seen: "42 gotos before, 42 after", with or without `--flags`, "because the rewritten one couldn't be shown to act like the original". So it is with 22 and 30 pairs.

**4. A valid package is refused if it has a pair of files for `cgo` and `!cgo`.** fast.go starts with `//go:build cgo`, slow.go with `//go:build !cgo`, and each declares `func h() int`.
- Right: `untangle fast.go *.go` passes over slow.go. NOTES.md says that this system's build tags choose the files, and `go list` chooses just fast.go here.
- Seen: exit code 1, "h redeclared in this block" and "that isn't valid Go".

**5. The report gives false reasons for gotos near code that can never run.**

    func f(m int) (y int) { if m < 4 { goto L10; y = 9 }; y = 1; L10: println(y); return }
    func g(x []int) (y int) { for y = range x { if x[y] < 0 { goto L20 } }; y = -1; goto L20; if y > 0 { goto L20 }; L20: println(y); return }

- Right: a true reason for each (rule 6). For f, that's the dead `y = 9`, which the report does name with `--flags`. Nothing that's printed keeps g's goto, and a second run with `--flags` on the output removes it.
- Seen: without `--flags`, f's path "crosses another, so the two don't nest as an if and an else", though no path crosses it. With `--flags`, g's "is tangled with those of other gotos that remain", though it's the only one, and no dead code is left.

### Known gaps and small things, for the owner to decide
- **`go vet` can't read a function in which 500 guards or so have been nested.** 600 of `if i == N { goto E }; i += N` pass it before, and after draw "exceeded max scope depth". The output still compiles, and NOTES.md says that nesting has no limit.
- **NOTES.md promises more than is done for a search.** It says that up to 8 skipped statements move inside the loop. But `for y = range x { if x[y] < 0 { goto L20 } }; y = -1; L20: println(y)` keeps its goto without `--flags`.
- **The report's advice can be no help.** For `var err error; L10: n, err := two(); if n > 0 { goto L10 }`, it says to rename err or declare it at the top, where it is already.
- **A string can cost a goto its rewrite.** `return "bad m"` is copied to a goto, but `return "bad (m)"` isn't.
- **Naming the other files can stop a good run.** `untangle a.go b.go *.go` exits with 1, as b.go's names are "redeclared". `untangle a.go *.go` exits with 2 if a `//go:build ignore` file of another package has a Latin-1 comment, though Go builds that folder.
