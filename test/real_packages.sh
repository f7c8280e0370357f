#!/bin/sh
# Valid Go has to be accepted. This tries packages of Go's own library, as README.md says to.
set -eu

# Untangles the one of these files that has the most gotos, and names the whole folder after it.
expect_accepted() {
  file=$(grep -cH '^[[:space:]]*goto ' "$@" | sort -t: -k2 -n | tail -1 | cut -d: -f1)
  "$PROGRAM" "$file" "$(dirname "$file")"/*.go > out 2> report || { head -3 report; exit 1; }
  if grep 'the rewritten one' report; then exit 1; fi
  head -1 report
}

built_files() { go list -f '{{range .GoFiles}}{{$.Dir}}/{{.}} {{end}}' "$1"; }

# These folders have tests, generators and files for other systems.
for package in math math/cmplx path/filepath strconv time; do
  expect_accepted $(built_files "$package")
done

# These use their imports in all sorts of ways, and here none can be loaded.
for package in bufio database/sql encoding/json go/printer go/types net/http regexp/syntax; do
  rm -f ./*.go
  for file in $(built_files "$package"); do
    sed '/^import (/,/^)/s|"|"example.org/|' "$file" > "$(basename "$file")"
  done

  expect_accepted ./*.go
  grep -q "couldn't be loaded" report

  # A mistake that has nothing to do with them is the one thing that's refused.
  { grep -h -m1 '^package ' "$(basename "$file")"; echo 'var _ string = 3'; } > mistake.go
  if "$PROGRAM" mistake.go ./*.go > out 2> report; then echo "$package: a mistake was let pass"; exit 1; fi
  test "$(grep -o '^[^ ]*\.go:[0-9]*' report)" = mistake.go:2
done
