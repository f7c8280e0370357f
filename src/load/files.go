package load

import (
	"go/build"
	"go/parser"
	"go/token"
	"io"
	"path/filepath"
	"slices"
	"strings"
)

// Check returns the first file, or else what's wrong with it or the others. They may be a whole
// folder, so those that Go wouldn't build with it are only used if they're needed.
func Check(first Source, others []Source) (*File, []string) {
	name := packageOf(first)
	named := slices.DeleteFunc(slices.Clone(others), func(other Source) bool {
		otherName := packageOf(other)
		return otherName != name && otherName != ""
	})
	built := slices.DeleteFunc(slices.Clone(named), func(other Source) bool {
		return !suitsThisSystem(other) || isTest(other) && !isTest(first)
	})

	file, problems := checkTogether(first, built)
	if len(built) == len(named) || problems == nil && file.Doubts == nil {
		return file, problems
	}
	withAll, problemsWithAll := checkTogether(first, named)
	hasFewerDoubts := file != nil && withAll != nil && len(withAll.Doubts) < len(file.Doubts)
	if len(problemsWithAll) < len(problems) || hasFewerDoubts {
		return withAll, problemsWithAll
	}
	return file, problems
}

// packageOf returns "" if that can't be read, which the parser reports later.
func packageOf(source Source) string {
	file, err := parser.ParseFile(token.NewFileSet(), source.Name, source.Text, parser.PackageClauseOnly)
	if err != nil {
		return ""
	}
	return file.Name.Name
}

func isTest(source Source) bool { return strings.HasSuffix(source.Name, "_test.go") }

// suitsThisSystem goes by the file's name and its //go:build line. A file that can't be read counts.
func suitsThisSystem(source Source) bool {
	system := build.Default
	system.OpenFile = func(string) (io.ReadCloser, error) {
		return io.NopCloser(strings.NewReader(source.Text)), nil
	}
	matches, err := system.MatchFile(filepath.Split(source.Name))
	return matches || err != nil
}
