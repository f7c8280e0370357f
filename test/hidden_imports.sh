#!/bin/sh
# Valid Go has to be accepted even if none of its imports can be loaded. This takes packages of
# Go's own library, which use their imports in all sorts of ways, and points those elsewhere.
set -eu

for package in bufio database/sql encoding/json go/printer go/types net/http regexp/syntax; do
  rm -f ./*.go
  for file in $(go list -f '{{range .GoFiles}}{{$.Dir}}/{{.}} {{end}}' "$package"); do
    sed '/^import (/,/^)/s|"|"example.org/|' "$file" > "$(basename "$file")"
  done

  most_gotos=$(grep -c '^[[:space:]]*goto ' ./*.go | sort -t: -k2 -n | tail -1 | cut -d: -f1)
  "$PROGRAM" "$most_gotos" ./*.go > out 2> report || { echo "$package:"; head -3 report; exit 1; }
  grep -q "couldn't be loaded" report
  if grep 'the rewritten one' report; then exit 1; fi
  head -1 report
done
