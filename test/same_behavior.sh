#!/bin/sh
# Untangles random programs, and has Go's own compiler confirm that they do what they did before.
# A judge that shares no code with the program then looks at the gotos, knots, empty ifs and report.
# This is the test of the parts that the program's own check relies on.
set -eu

export GOCACHE="$PWD/cache" CGO_ENABLED=0
go build -o generate "$(dirname "$0")"/../testdata/generate/*.go
go build -o judge "$(dirname "$0")"/../testdata/judge/*.go

# Go ignores a go.mod at the top of the temporary folder.
mkdir motion
cp -R generate judge "$(dirname "$0")"/../testdata/fortran motion
cd motion
printf 'module motion\ngo 1.23\n' > go.mod

# Takes the generator's arguments. What's printed without --flags is left in new.go and report.
compare() {
  ./generate "$@" > old.go
  go build -gcflags='-N -l' -o old old.go
  timeout 60 ./old 2> old.trace
  test "$(wc -l < old.trace)" = "$3"
  "$PROGRAM" old.go > plain.go 2> plain.report || { head plain.report; exit 1; }

  "$PROGRAM" --flags old.go > new.go 2> report || { head report; exit 1; }
  judge_output plain.go
  if grep ' remains: .*flag' report; then exit 1; fi

  mv plain.go new.go
  mv plain.report report
  judge_output
}

judge_output() {
  go build -gcflags='-N -l' -o new new.go
  timeout 60 ./new 2> new.trace
  diff old.trace new.trace

  ./judge old.go new.go report "$@" > knots
  test -z "$(gofmt -l new.go)"
  test "$(grep -c '^[[:space:]]*goto ' new.go)" = "$(grep -c ' remains: ' report)"
  test "$(grep -o 'note [0-9]*' old.go | sort)" = "$(grep -o 'note [0-9]*' new.go | sort)"
  test "$(grep '^//line ' old.go | sort)" = "$(grep '^//line ' new.go | sort)"

  # The check refuses a wrong rewrite, but the rules should never propose one.
  if grep 'the rewritten one' report; then exit 1; fi
  head -1 report
}

compare spaghetti 1 600 12
compare spaghetti 2 100 40
compare shuffled 3 150 12
compare knotted 5 400 10
test "$(cat knots)" -gt 200

# Go compiles these with a package that the program's own check can't see.
compare imported 6 300 12
grep -q "motion/fortran couldn't be loaded" report

# What their panics are given makes no difference, apart from the column of a comment.
plainly() { sed 's/panic(fortran\.[A-Za-z]*\((true)\)\?)/panic(0)/' "$1" | gofmt; }
mkdir plain
plainly old.go > plain/old.go
(cd plain && "$PROGRAM" old.go > new.go 2> report)
plainly new.go | diff - plain/new.go
diff report plain/report

# go/types complains of nearly every test in these, and of most returns.
compare derived 11 200 10

# Most of these tests do nothing, and many decide nothing, so their ifs go. The rest call or may panic.
compare arithmetic 7 300 10
test "$(grep -c 'if ' new.go)" -lt "$(($(grep -c 'if ' old.go) * 3 / 4))"
compare quiet 8 150 8

# A test that decides nothing may only go if Go would have panicked already in the one before it.
compare repeats 10 400 2

# Here such tests also decide the order in which Go initializes the package's variables.
compare initialized 9 200 4

# A structured function that was only spelled with gotos has to lose them all.
compare flattened 4 150 20
grep -q 'before, 0 after' report

# If code that can never run is put into one, that's the reason for any goto that remains.
compare littered 12 150 10
if grep ' remains: ' report | grep -v 'never run'; then exit 1; fi
compare cluttered 13 150 6

# With flags, a function has to lose every goto if it has no knot, dead code or declaration.
# In the 60th of these, the rules leave a return where it can never run.
compare crossing 24 300 12
"$PROGRAM" --flags old.go 2>&1 > new.go | grep 'before, 0 after'
