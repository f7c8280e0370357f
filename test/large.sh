#!/bin/sh
# Untangles functions far longer than any real routine, in the shapes that are slowest.
set -eu

# Prints a line 1,000 times, with each # replaced by a number.
repeat() { awk -v line="$1" 'BEGIN { for (n = 0; n < 1000; n++) { s = line; gsub(/#/, n, s); print s } }'; }

# Takes a function's body on standard input, and the number of gotos that should remain.
expect_gotos() {
  { echo 'package p; var i, j int; func f() {'; cat; echo 'E: j++ }'; } > big.go
  timeout 60 "$PROGRAM" big.go > out 2> report
  grep "before, $1 after" report
}

expect_no_gotos() { expect_gotos 0; }

repeat 'if i == # { goto E }; i += #' | expect_no_gotos
repeat 'if i == # { goto E }' | expect_no_gotos
repeat 'if i != # { goto L# }; j = #; goto E; L#:' | expect_no_gotos
{ repeat 'if i == # { goto L# }'; repeat 'goto E; L#: j = #'; } | expect_no_gotos
{ echo 'switch i {'; repeat 'case #: goto L#'; echo '}'; repeat 'L#: j = #; goto E'; } | expect_no_gotos
{ repeat 'i = 0; L#: if i > 9 { goto M# }; j += i; i++; goto L#; M#:'; echo 'goto E'; } | expect_no_gotos
{ repeat 'if i == # { goto B# }; A#: i++; B#: if j > # { goto A# }'; echo 'goto E'; } | expect_gotos 2,000
test "$(grep -c 'has 2 entrances' report)" = 1000
