# Jump Untangler

Rebuilds loops, ifs, switches and early exits from the gotos in mechanically translated Go, and explains each goto that it leaves. It adds no variables unless you ask for flags, and copies nothing but a simple `return`, `break` or `continue`.

```go
	i = 1
L10:
	if i > n {
		goto L20
	}
	sum += x[i]
	i++
	goto L10
L20:
```
becomes
```go
	for i = 1; i <= n; i++ {
		sum += x[i]
	}
```

## Running it
Building takes Stet, Go 1.23 or later and a C compiler. Keep the folder untangle.foreign beside the program.

    stet release -o out/untangle
    out/untangle examples/ground_motion.go > out/ground_motion.go

The new source goes to standard output, and the report to standard error. Its line numbers are those of the new source.

    examples/ground_motion.go: 12 gotos before, 2 after
    output line 43: goto L20 remains: it enters a loop that has several entrances, at line 47
    output line 45: this loop has 2 entrances, at lines 46 and 48, so it was left as it was
    output line 50: goto L10 remains: it's within a loop that has several entrances

If the file needs the rest of its package, name those files after it, as in `untangle site.go *.go`. Only the first is printed. Files of another package are passed over, and so are tests and files for other builds, unless they're needed. The exit code is 0 if it printed the file, even with gotos left, 1 if the input isn't valid Go, and 2 for a wrong argument or a file that can't be read or printed.

Imports are loaded from the source of Go's standard library, which has to be installed under /usr. Set GOROOT if it isn't found. Any other import is reported, and its uses aren't type-checked. go/types may then complain of code that's valid. A complaint is let pass, and counted in the report, only if it's in an import or in a top-level declaration that depends on a missing one. Any other is refused as invalid Go.

A declaration depends on an import if it uses a name that is or may be that import's. It also does if it uses a variable, constant, type or function signature that depends on one, however indirectly, and in whichever of the named files. A type takes in the signatures of its methods. Calling a function doesn't make the caller depend on what's in its body.

**A real error in a declaration that depends on a missing import is only reported,** and the exit code is 0, so compile the output with the real package. There, only a wrong label or jump, or an undefined name that no import could declare, is refused.

## Empty ifs
An if that the rebuilding leaves with no else and no statement isn't printed, with or without `--flags`. Its setup and its comments stay, and the code around it closes up.

```go
	if d < 0 {
		goto L10
	} else if d == 0 {
		goto L20
	} else {
		goto L20
	}
L10:
	d = -d
L20:
	if e = m - 5; e < 0 {
		goto L30
	}
	// t = e * 0.9
L30:
	t = d + e
```
becomes
```go
	if d < 0 {
		d = -d
	}
	e = m - 5
	// t = e * 0.9
	t = d + e
```

Empty loops, switches and cases stay, and so does an if that was empty in your source. **Three other kinds of empty if stay,** since deleting one could change or break your program.
- Its test may do something: it calls a function, receives, or may panic, as `x[i]`, `p.depth` and an integer's `i / j` may. Conversions to numbers, `len`, `cap`, `min`, `max` and the functions of math do nothing. The second test of an arithmetic IF on `x[i]` does go, since the first would have panicked already. That doesn't hold after `len(x[i])`, if `x[i]` may be an array, as Go doesn't work it out.
- Its test is the last use of a local variable or an import, as in `if d := m - 5; d < 0 {}`. Go would refuse the file without it.
- Its test is its function's last mention of a variable, function or method of your package, with or without an initializer. Go orders a package's initializers by such mentions, and one may be in a file that you didn't name. Constants and types don't count.

## Flags
Shared tails, error exits and Brent's method need a variable to lose their gotos. `untangle --flags a.go` rebuilds each function as above, and then takes its labels from first to last, giving each at most one flag.

```go
	var toL60 bool
	if m != 0 {
		s = m
		if n < 3 {
			toL60 = true // This was goto L60.
		}
	}
	if !toL60 {
		s = s + n
	}
```

The report counts the flags, and has a line for each.

    a.go: 2 gotos before, 0 after, 1 flag added
    output line 4: toL60 is a flag for the gotos to L60

A goto then only remains on account of a loop with several entrances, code that can never run, or a declaration that isn't at the top of its function.

**Go 1.26.8 compiles some correct output wrongly.** For the function `Scaler` in src/flags.tests, once it has its flags, `Scaler(3)(-3, -3)` gives -10, but the right answer, 5, with `-gcflags=-N`. This has only been seen where nested tests compare one integer with constants, as `if m >= 5 { …; if m > 7 { toL20 = true } }` does. The program doesn't work around it, so compare your results with those of a build that has `-gcflags=-N`.

## How it works
src/golang.go has go/parser and go/types read the file. src/flow.stet builds the graph of which statement can follow which, and src/knots.stet finds the loops with several entrances in it. src/rules.stet lists the rules, and applies them from the inside out. src/flags.stet adds any flags, and src/empty_ifs.stet drops the empty ifs. src/check.stet then reads the formatted result afresh, and compares it with the original.

## What's proved, and what isn't
**Checked on every run.** A function whose rewrite fails any of these is printed as it was, and the report says why. If its version with flags fails, it's printed as without `--flags`.
- go/types accepts the new file. If an import couldn't be loaded, it has no complaint that it didn't have before, though one may point to another line. Three kinds aren't compared, since a right rewrite can change them: those in a return that has values, in a condition with a test of unknown type, and about an import that is used.
- Whichever way each test goes, it performs the same statements in the same order, on the same variables, apart from setting and testing flags. A test may only be missing if it can't act or panic, and both of its outcomes led to the same step. Nothing of yours but a jump or a bare return has moved into an iterator's loop.
- Each loop with several entrances is as it was, apart from its layout, comments and function literals. It has as many gotos to its labels as before, or more.
- It has no more gotos than before, and no comment is missing, nor any statement but an if with such tests. Comments are compared by their words, or by their marks if they have none, and an empty `//` isn't counted.

**Proved.** The rewriting rules aren't proved, since the check above stands between them and the output.
- The check can't be bypassed. Apart from the help, the program prints nothing to standard output but one text, which passed the check against FILE.
- If the check passes, the old and new code perform the same steps for every sequence of outcomes, however long. That leaves aside the setting and testing of flags, and the tests of dropped ifs.
- The new file, taken as a whole, has no more gotos, and no new complaint from go/types but of those three kinds. It has every other statement, every comment and every loop with several entrances that the old one had.
- The check only lets a test be missing if it was marked as harmless. Both of its outcomes also have to lead to the same step, or to a bare return. That part is proved for taking out one test, and not for the code that takes out several in turn.
- Each rewrite that the rules propose has fewer gotos than the original function, and adding flags to it leaves fewer still.

These proofs are about the program's own picture of your code. Building that picture and finding things in it aren't proved: what a step is, where an outcome leads, which steps belong to flags, and which tests are harmless. The check uses the same code for that on both versions, so it wouldn't notice a slip there. Nor is it proved that any rewrite passes, that the report is right, or that Go's libraries and compiler are.

**Only tested.**
- That the graphs mean what the Go source means. Two scripts untangle 3,000 random functions, with and without flags, compile each version with Go and compare what they do. They have type switches, selects, iterators, NaNs of each kind of float, and types from a package that can't be loaded.
- That valid Go is accepted, and that the output compiles, when an import can't be loaded. Packages of Go's own library are tried with their imports hidden, and as whole folders.
- That a complaint which a missing import may explain costs no rewrite, and which complaints are of those three kinds. Each shape of rewrite is tried beside four kinds of import, and Go compiles random functions with the real package.
- That a member of a missing package isn't taken for one of yours that it hides. Functions are compared with how they're rebuilt when the package's types are declared. It still can be if a generic function infers a type from such a method.
- That a type error is refused unless its declaration depends on a missing import. Random chains of declarations are tried with and without a mistake, and so are those packages.
- That what a panic is given makes no difference. Random functions are compared with the same ones with a plain value in each panic.
- Finding the loops with several entrances and the gotos, and reporting each at its line. A judge that shares no code with the program finds them again in those functions, and compares them with the output and the report.
- That `--flags` leaves no goto in a function that has no loop with several entrances, no code that can never run and no declaration below its top. The judge checks that on the random functions too, along with the report's flags, and that the printed function never has more gotos than without the option. The names and places of flags are tested by examples.
- That a package's variables are initialized in the same order. Go compiles and runs 200 random functions that initializers call, before and after.
- Which tests are harmless, and which hold a last use or a last mention. Examples test both. The random functions also have tests that call, panic, repeat an operand or do nothing, and the judge checks that each empty if in the source stays, and that no new one is printed unless its test is of a kind that may have to stay.
- That no flag is added unless you ask for `--flags`.
- That a remaining goto's reason is true of the printed code. For each reason in the random functions, the judge looks for what it names, such as a path that crosses or code that can never run. That this is what really keeps the goto is tested by examples, and by structured functions that have had such code put in.
- That the rules remove gotos at all. They remove every one from random structured functions that were flattened into gotos, but on other code they may leave some that a person could remove.

The program is allowed to read only the files that you name and the system's libraries, and to write none.
