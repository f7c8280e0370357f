#!/bin/sh
# Untangles random programs, and has Go's own compiler confirm that they do what they did before.
# A judge that shares no code with the program then looks at the gotos, knots, empty ifs and report.
# This is the test of the parts that the program's own check relies on.
set -eu

. "$(dirname "$0")/compare.inc"

compare spaghetti 1 600 12
compare spaghetti 2 100 40
compare shuffled 3 150 12
compare knotted 5 400 10
test "$(cat knots)" -gt 200

# A structured function that was only spelled with gotos has to lose them all.
compare flattened 4 150 20
grep -q 'before, 0 after' report

# With flags, a function has to lose every goto if it has no knot, dead code or declaration.
# In the 60th of these, the rules leave a return where it can never run.
compare crossing 24 300 12
"$PROGRAM" --flags old.go 2>&1 > new.go | grep 'before, 0 after'
