#!/bin/sh
# Tests the output and exit codes of the built program, $PROGRAM. It runs in an empty folder.
set -eu

# Runs a command, saves what it prints in the files out and err, and checks its exit code.
expect_exit() {
  expected_code=$1
  shift
  code=0
  "$@" > out 2> err || code=$?
  if [ "$code" != "$expected_code" ]; then
    echo "$*: expected exit code $expected_code, but got $code: $(cat err)"
    exit 1
  fi
}

expect_text() {
  grep -qF -- "$2" "$1" || { echo "expected '$2' in $1, but got: $(cat "$1")"; exit 1; }
}

printf 'package p\nvar x=y\n' > a.go
printf 'package p\nvar y=1\n' > b.go
expect_exit 0 "$PROGRAM" a.go ./*.go
expect_text out 'var x = y'

expect_exit 1 "$PROGRAM" a.go
expect_text err 'a.go:2:7: undefined: y'

expect_exit 2 "$PROGRAM" missing.go
expect_text err 'no such file or folder'

expect_exit 0 "$PROGRAM" --help
expect_text out usage

# The example in README.md.
examples=$(dirname "$0")/../examples
cp "$examples/ground_motion.go" .
expect_exit 0 "$PROGRAM" ground_motion.go
diff "$examples/ground_motion.expected" out
cmp "$examples/ground_motion.go" ground_motion.go
diff - err <<'END'
ground_motion.go: 12 gotos before, 2 after
output line 43: goto L20 remains: it enters a loop that has several entrances, at line 47
output line 45: this loop has 2 entrances, at lines 46 and 48, so it was left as it was
output line 50: goto L10 remains: it's within a loop that has several entrances
END
