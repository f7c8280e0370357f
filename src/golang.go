// The Go side of golang.stet. stet adds its types and a main function to this package.
package main

import (
	"go/format"

	"untangle/src/load"
)

func Format(source string) (string, error) {
	formatted, err := format.Source([]byte(source))
	if err != nil {
		return "", InvalidGo{Problems: load.Problems(err)}
	}
	return string(formatted), nil
}

func Read(file SourceFile, others []SourceFile) (Parsed, error) {
	sources := []load.Source{load.Source(file)}
	for _, other := range others {
		sources = append(sources, load.Source(other))
	}
	checked, problems := load.Check(sources)
	if problems != nil {
		return Parsed{}, InvalidGo{Problems: problems}
	}
	return Parsed{MissingImports: checked.MissingImports}, nil
}
