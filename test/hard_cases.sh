#!/bin/sh
# Like same_behavior.sh, with random programs that each aim at one thing that's easy to get wrong.
set -eu

. "$(dirname "$0")/compare.inc"

# Go compiles these with a package that the program's own check can't see.
compare imported 6 300 12
grep -q "motion/fortran couldn't be loaded" report

# What their panics are given makes no difference, apart from the column of a comment.
plainly() { sed 's/panic(fortran\.[A-Za-z]*\((true)\)\?)/panic(0)/' "$1" | gofmt; }
mkdir plain
plainly old.go > plain/old.go
(cd plain && "$PROGRAM" old.go > new.go 2> report)
plainly new.go | diff - plain/new.go
diff report plain/report

# Most of these tests do nothing, and many decide nothing, so their ifs go. The rest call or may panic.
compare arithmetic 7 300 10
test "$(grep -c 'if ' new.go)" -lt "$(($(grep -c 'if ' old.go) * 3 / 4))"
compare quiet 8 150 8

# go/types complains of nearly every test in these, and of most returns.
compare derived 11 200 10

# A test that decides nothing may only go if Go would have panicked already in the one before it.
compare repeats 10 400 2

# Here such tests also decide the order in which Go initializes the package's variables.
compare initialized 9 200 4

# If code that can never run is put into a structured function, that's the reason for any goto that remains.
compare littered 12 150 10
if grep ' remains: ' report | grep -v 'never run'; then exit 1; fi
compare cluttered 13 150 6
