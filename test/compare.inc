# Builds the generator and the judge, for the scripts that untangle random programs.

export GOCACHE="$PWD/cache" CGO_ENABLED=0
go build -o generate "$(dirname "$0")"/../testdata/generate/*.go
go build -o judge "$(dirname "$0")"/../testdata/judge/*.go

# Go ignores a go.mod at the top of the temporary folder.
mkdir motion
cp -R generate judge "$(dirname "$0")"/../testdata/fortran motion
cd motion
printf 'module motion\ngo 1.23\n' > go.mod

# Takes the generator's arguments. What's printed without --flags is left in new.go and report.
compare() {
  ./generate "$@" > old.go
  go build -gcflags='-N -l' -o old old.go
  timeout 60 ./old 2> old.trace
  test "$(wc -l < old.trace)" = "$3"
  "$PROGRAM" old.go > plain.go 2> plain.report || { head plain.report; exit 1; }

  "$PROGRAM" --flags old.go > new.go 2> report || { head report; exit 1; }
  judge_output plain.go
  if grep ' remains: .*flag' report; then exit 1; fi

  mv plain.go new.go
  mv plain.report report
  judge_output
}

judge_output() {
  go build -gcflags='-N -l' -o new new.go
  timeout 60 ./new 2> new.trace
  diff old.trace new.trace

  ./judge old.go new.go report "$@" > knots
  test -z "$(gofmt -l new.go)"
  test "$(grep -c '^[[:space:]]*goto ' new.go)" = "$(grep -c ' remains: ' report)"
  test "$(grep -o 'note [0-9]*' old.go | sort)" = "$(grep -o 'note [0-9]*' new.go | sort)"
  test "$(grep '^//line ' old.go | sort)" = "$(grep '^//line ' new.go | sort)"

  # The check refuses a wrong rewrite, but the rules should never propose one.
  if grep 'the rewritten one' report; then exit 1; fi
  head -1 report
}
