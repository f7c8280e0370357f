# Jump Untangler

Jump Untangler is a command for people who own Go code that was translated mechanically from an older language, and so is full of gotos. It rebuilds the loops, ifs, switches and early exits, and explains each goto that it leaves. It adds no variables unless you ask for flags, and copies nothing but a simple `return`, `break` or `continue`.

For example, it turns this loop

```go
	i = 1
L10:
	if i > n {
		goto L20
	}
	sum += x[i]
	i++
	goto L10
L20:
```

into this one.

```go
	for i = 1; i <= n; i++ {
		sum += x[i]
	}
```

## Running it
You need Stet, Go 1.23 or later and a C compiler. From the top of this project, build the program and run it on the example.

    stet release -o out/untangle
    out/untangle examples/ground_motion.go > out/ground_motion.go

The new source goes to standard output, so out/ground_motion.go now matches examples/ground_motion.expected. Your own file is never changed. This report goes to standard error, and its line numbers are those of the new source.

    examples/ground_motion.go: 12 gotos before, 2 after
    output line 43: goto L20 remains: it enters a loop that has several entrances, at line 47
    output line 45: this loop has 2 entrances, at lines 46 and 48, so it was left as it was
    output line 50: goto L10 remains: it's within a loop that has several entrances

If the file needs the rest of its package, name those files after it, as in `untangle site.go *.go`. Only the first is printed. Files of another package are passed over, and so are tests and files for other builds, unless they're needed.

The exit code is 0 if the program printed the file, even with gotos left. It's 1 if the input isn't valid Go, and 2 for a wrong argument or a file that can't be read or printed.

If you move the program, keep the folder untangle.foreign beside it. It's allowed to read only the files that you name and the system's libraries, and to write none.

## Flags
Shared tails, error exits and Brent's method need a variable to lose their gotos. With `--flags`, the program first rebuilds each function as usual. It then takes the labels from first to last, and gives each at most one flag, as here.

```go
	var toL60 bool
	if m != 0 {
		s = m
		if n < 3 {
			toL60 = true // This was goto L60.
		}
	}
	if !toL60 {
		s = s + n
	}
```

The report counts the flags, and has a line for each.

    a.go: 2 gotos before, 0 after, 1 flag added
    output line 4: toL60 is a flag for the gotos to L60

Apart from the known limits below, a goto then only remains on account of a loop with several entrances, code that can never run, or a declaration that isn't at the top of its function.

**Go 1.26.8 compiles some correct output wrongly.** For the function `Scaler` in src/flags.tests, once it has its flags, `Scaler(3)(-3, -3)` gives -10, but the right answer, 5, with `-gcflags=-N`. This has only been seen where nested tests compare one integer with constants, as `if m >= 5 { …; if m > 7 { toL20 = true } }` does. The program doesn't work around it, so compare your results with those of a build that has `-gcflags=-N`.

## Empty ifs
An if that the rebuilding leaves with no else and no statement isn't printed, with or without `--flags`. Its setup and its comments stay, and the code around it closes up. So this code

```go
	if d < 0 {
		goto L10
	} else if d == 0 {
		goto L20
	} else {
		goto L20
	}
L10:
	d = -d
L20:
	if e = m - 5; e < 0 {
		goto L30
	}
	// t = e * 0.9
L30:
	t = d + e
```

becomes this.

```go
	if d < 0 {
		d = -d
	}
	e = m - 5
	// t = e * 0.9
	t = d + e
```

Empty loops, switches and cases stay, and so does an if that was empty in your source. Three other kinds of empty if stay, since deleting one could change or break your program.
- Its test may do something: it calls a function, receives, or may panic, as `x[i]`, `p.depth` and an integer's `i / j` may. Conversions to numbers, `len`, `cap`, `min`, `max` and the functions of math do nothing. The second test of an arithmetic IF on `x[i]` does go, since the first would have panicked already. That doesn't hold after `len(x[i])`, if `x[i]` may be an array, as Go doesn't work it out.
- Its test is the last use of a local variable or an import, as in `if d := m - 5; d < 0 {}`. Go would refuse the file without it.
- Its test is its function's last mention of a variable, function or method of your package, with or without an initializer. Go orders a package's initializers by such mentions, and one may be in a file that you didn't name. Constants and types don't count.

## Imports that can't be loaded
The program loads imports from the source of Go's standard library, which has to be installed under /usr. Set GOROOT if it isn't found. Any other import is reported as missing, and its uses aren't type-checked.

go/types may then complain of code that's valid. So a complaint is let pass, and counted in the report, if it's in an import or in a top-level declaration that depends on a missing one. Any other is refused as invalid Go.

A declaration depends on an import if it uses a name that is or may be that import's. It also does if it uses a variable, constant, type or function signature that depends on one, however indirectly, and in whichever of the named files. A type takes in the signatures of its methods. Calling a function doesn't make the caller depend on what's in its body.

**A real error in a declaration that depends on a missing import is only reported,** and the exit code is 0, so compile the output with the real package. In such a declaration, the program only refuses a wrong label or jump, or an undefined name that no import could declare.

## Known limits
- A run of 42 or more tests that go to two labels by turns keeps its function's gotos, even with `--flags`.
- A return isn't copied if it has a parenthesis, even in a string.
- A search by `range` may keep its goto without `--flags`, though NOTES.md says that the skipped code moves inside the loop.
- An arithmetic IF on `x[i]` keeps its empty second test if its else has braces. An else that held only a goto and a comment stays too.
- Beside code that can never run, or a dropped test, there may rarely be more flags than gotos saved.
- The report may advise declaring a variable at the top when it's there already.
- `go vet` can't read a function in which about 500 guards have been nested.
- Naming the other files fails with a `cgo` and `!cgo` pair, with one of them named twice, or with an ignored one that isn't UTF-8.
- A member of a missing package can be taken for one of yours that it hides, if a generic function infers a type from such a method.

Two kinds of valid Go are refused, when an import can't be loaded.
- `const ( a = Pi + iota; b )` is refused if Pi is from a missing dot import, since go/types calls it undefined at b. So is any other constant that repeats a name which only may be the import's.
- A file is refused if it has a goto, a break or a continue in a function literal that go/types skips, as in `make(pkg.Row, func() int { … }())` where pkg is missing.

## What's checked, proved and tested
The rules that rebuild your code aren't proved. Instead, the program reads its own result afresh, and checks it against the original before it prints anything. The proofs are mostly about that check, and tests cover the rest.

### Checked on every run
Each rewritten function has to pass all of these. If it fails, it's printed as it was, and the report says why. If only its version with flags fails, it's printed as it would be without `--flags`.
- It performs the same statements in the same order, on the same variables, whichever way each test goes. Setting and testing flags doesn't count.
- It only lacks a test if that can't act or panic, and both of its outcomes led to the same step.
- Nothing of yours but a jump or a bare return has moved into an iterator's loop.
- It has no more gotos than before.
- Each loop with several entrances is as it was, apart from its layout, comments and function literals. There are at least as many gotos to its labels as before.
- No statement is missing, apart from an empty if. No comment is missing either, going by its words, or by its marks if it has none. An empty `//` isn't counted.
- go/types accepts the new file. If an import is missing, it makes no complaint that it didn't make before.

That last check leaves out three kinds of complaint, since a right rewrite can change them. They are those in a return that has values, those in a condition with a test of unknown type, and those about an import that is used.

### Proved
- The check can't be bypassed. Apart from the help, the program prints just one text to standard output, and that text passed the check against your file.
- If the check passes, the old and new code perform the same steps for every sequence of outcomes, however long. That leaves aside flags, and the tests of dropped ifs.
- The new file, taken as a whole, has no more gotos than the old. It has every comment, every loop with several entrances and every statement but those tests. It draws no new complaint from go/types, apart from the three kinds above.
- The check only lets a test be missing if it was marked as harmless. Both of its outcomes also have to lead to the same step, or to a bare return. That second part is proved for taking out one test, and not for taking out several in turn.
- Each rewrite that the rules propose has fewer gotos than the original function, and adding flags to it leaves fewer still.

These proofs are about the program's own picture of your code. That picture says what a step is, where an outcome leads, which steps belong to flags and which tests are harmless, and building it isn't proved. The check builds it in the same way for both versions, so it wouldn't notice a slip there. The proofs also trust Go's libraries and compiler.

### Only tested
Most of these tests use over 3,000 random functions, which are untangled with and without flags. A judge that shares no code with the program looks at the results.

**The picture means what the Go source means.** Go compiles and runs each random function before and after, and the two have to do the same. The functions have type switches, selects, iterators and NaNs, and tests that call, panic or do nothing. Another set shows that a package's variables are initialized in the same order.

**The rules remove gotos at all.** They remove every one from structured functions that were flattened into gotos. On other code, they may leave some that a person could remove.

**The report is right.** The judge finds the gotos and the loops with several entrances for itself, and compares their lines with the report's. It also looks in the printed code for whatever each reason names. Examples show that this is what really keeps the goto, and so do structured functions into which code that can never run has been put.

**Flags do their job.** The judge checks that `--flags` leaves no goto without one of the three causes above, and never leaves more than there are without it. Examples test the names and places of flags, and that none is added unless you ask.

**The right empty ifs go.** Examples test which tests are harmless, and which hold a last use or a last mention. The judge checks that each empty if in the source stays, and that a new one is only printed if its test is of a kind that may have to stay.

**Missing imports are handled as described above.** Go compiles and runs random functions with the real package, which the program can't load. There are also these tests.
- Packages of Go's own library are accepted with their imports hidden, and as whole folders.
- A type error is refused unless its declaration depends on a missing import. That's tried on those packages, and on random chains of declarations.
- A complaint that a missing import may explain costs no rewrite, and only the three kinds above are left out of the check.
- A function is rebuilt in the same way whatever its panics are given.
- A member of a missing package isn't taken for one of yours that it hides, apart from the known limit.

## Finding your way in the code
NOTES.md has the rules that must always hold. src/untangle.stet does the whole job for one file, in these steps.
1. src/golang.go has go/parser and go/types read the file. src/load deals with missing imports, and src/effects finds the harmless tests.
2. src/flow.stet builds the graph of which statement can follow which, and src/knots.stet finds the loops with several entrances in it.
3. src/draft.stet takes each function through the rules in src/rules.stet, adds any flags and drops the empty ifs. src/rewrite.stet chooses which versions to propose.
4. src/check.stet reads the formatted result, and compares it with the original.
5. src/survey.stet chooses a reason for each goto that remains, and src/report.stet words the report.

To run the proofs and all of the tests, use `stet prove --thorough` and `stet test --thorough --scripts`.
