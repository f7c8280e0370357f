#!/bin/sh
# Untangles functions and files far longer than any real one, in the shapes that are slowest.
set -eu

# Takes a count and a line, and prints that many copies. Each # is a copy's number, and each @ the next.
repeat() {
  awk -v count="$1" -v line="$2" 'BEGIN {
    for (n = 0; n < count; n++) { s = line; gsub(/#/, n, s); gsub(/@/, n + 1, s); print s }
  }'
}

# Takes a function's body on standard input, and the number of gotos that should remain.
expect_gotos() {
  { echo 'package p; var depth int; func f(i, j int) {'; cat; echo 'E: j++ }'; } > big.go
  timeout 60 "$PROGRAM" big.go > out 2> report
  grep "before, $1 after" report
}

expect_no_gotos() { expect_gotos 0; }

repeat 1000 'if i == # { goto E }; i += #' | expect_no_gotos
repeat 1000 'if i == # { goto E }' | expect_no_gotos
repeat 1000 'if i != # { goto L# }; j = #; goto E; L#:' | expect_no_gotos
{ repeat 1000 'if i == # { goto L# }'; repeat 1000 'goto E; L#: j = #'; } | expect_no_gotos
{ echo 'switch i {'; repeat 1000 'case #: goto L#'; echo '}'; repeat 1000 'L#: j = #; goto E'; } | expect_no_gotos
{ repeat 1000 'i = 0; L#: if i > 9 { goto M# }; j += i; i++; goto L#; M#:'; echo 'goto E'; } | expect_no_gotos
{ repeat 1000 'if i == # { goto B# }; A#: i++; B#: if j > # { goto A# }'; echo 'goto E'; } | expect_gotos 2,000
test "$(grep -c 'has 2 entrances' report)" = 1000

# Each of these leaves 1,000 empty ifs or more. Takes the number of ifs that should remain.
expect_ifs() { expect_no_gotos; test "$(grep -c 'if ' out)" = "$1"; }

{ repeat 1000 'if j = #; i < j { goto L# }; L#:'; echo 'goto E'; } | expect_ifs 0
{ repeat 1000 'if i == # { goto E } else' | tr '\n' ' '; echo '{ goto E }'; } | expect_ifs 0
{ repeat 1000 'if i/j < # { goto K# } else if i/j == # { goto L# } else { goto L# }; K#: j++; L#:'; echo 'goto E'; } | expect_ifs 1000
{ echo 'k := i'; repeat 1000 'if k < # { goto L# }; L#:'; echo 'goto E'; } | expect_ifs 1
{ repeat 1000 'if depth < # { goto L# }; L#:'; echo 'goto E'; } | expect_ifs 1
{ repeat 1000 'if i < # { j++; if j < # { goto L# } }; if i > # { goto M# }; M#: ; L#: i++'; echo 'goto E'; } | expect_ifs 1000

# 2,000 routines, of which one in seven can stop. Takes what their panics are given.
routines() {
  echo 'package p; import "example.org/fortran"; var _ fortran.Real'
  awk -v why="$1" 'BEGIN {
    for (n = 0; n < 2000; n++) {
      print "func f" n "(i, j int) int {"
      for (k = 0; k < 5; k++) print "i = 0; L" k ": if i > 9 { goto M" k " }; j += i; i++; goto L" k "; M" k ":"
      print "switch j { case 1: goto A; case 2: goto B }"
      print (n % 7 ? "return 0" : "panic(" why ")") "; A: return 5; B: return 7 }"
    }
  }'
}

# It takes about as long whatever they're given. A few seconds are allowed for the other scripts.
routines '"stop"' > plain.go
routines fortran.Stop > own.go
start=$(date +%s)
timeout 60 "$PROGRAM" plain.go > plain.out 2> report
timeout $((3 * ($(date +%s) - start) + 10)) "$PROGRAM" own.go > own.out 2> report
grep '24,000 gotos before, 0 after' report
sed 's/panic(fortran.Stop)/panic("stop")/' own.out | cmp - plain.out

# 2,000 routines that go/types complains of, unless they have ints and numbers. Takes an import, the
# type that they test and what they return.
complained_of() {
  echo "package p; import $1; type Count $2; type Site struct{ $2 }"
  for file in 0 1; do
    repeat 1000 "func f${file}_#(n Count, s Site) int { if n == 0 { goto K }; n++; if n == 3 { goto L }; K: n--; L: return $3 }"
  done
}

# Those take about as long too.
complained_of '_ "motion/fortran"' int 7 > plain.go
start=$(date +%s)
timeout 60 "$PROGRAM" plain.go > out 2> report
limit=$((3 * ($(date +%s) - start) + 10))
expect_quick() { complained_of "$@" > own.go; timeout $limit "$PROGRAM" own.go > out 2> report; grep '4,000 gotos before, 0 after' report; }

expect_quick '"motion/fortran"' fortran.Int s.N
expect_quick '. "motion/fortran"' Int Pi
expect_quick '"example.org/go-fortran"' fortran.Int fortran.Pi

expect_200_flags() {
  { echo 'package p; var i, j int; var it func(func() bool); func f() {'; cat; echo 'println() }'; } > big.go
  timeout 60 "$PROGRAM" --flags big.go > out 2> report
  grep 'before, 0 after, 200 flags added' report
}

crossings() { repeat 200 'if i > # { j++; if j > # { goto L# } }; i++; L#: j--'; }
crossings | expect_200_flags
{ echo 'for i < 9 {'; crossings; echo 'println() }'; } | expect_200_flags
{ echo 'if i == 0 { goto L0 }'; repeat 200 'j++; if i == # { goto L@ }; i++; L#: j--'; echo 'L200:'; } | expect_200_flags
{ echo 'for range it {'; repeat 200 'if i == # { goto L# }'; echo '}'; repeat 200 'goto E; L#: j--'; echo 'E:'; } | expect_200_flags
repeat 200 'for range it { if i == # { goto L# } }; j++; return; L#: i++' | expect_200_flags

{
  echo 'package p'
  for file in 0 1 2 3 4 5 6 7 8 9; do
    repeat 200 "func f${file}_#(i, j int) { $(crossings | head -3 | tr '\n' ';') println() }"
  done
} > many.go
timeout 60 "$PROGRAM" --flags many.go > out 2> report
grep '6,000 gotos before, 0 after, 6,000 flags added' report
