// Package load parses and type-checks one file of a package.
package load

import (
	"errors"
	"go/ast"
	"go/build"
	"go/importer"
	"go/parser"
	"go/scanner"
	"go/token"
	"go/types"
	"os"
	"path/filepath"
	"slices"
	"strings"
	"sync"
)

// Source is a file's name and what it holds.
type Source struct{ Name, Text string }

// File is a file that has passed the type checker.
type File struct {
	*Resolver
	Lines          *token.File
	Package        *types.Package
	MissingImports []string
	Doubts         []Doubt
}

// checkTogether returns the first file, or else all that's wrong with any of them.
func checkTogether(first Source, others []Source) (*File, []string) {
	fset := token.NewFileSet()
	var files []*ast.File
	var problems []string
	for _, source := range append([]Source{first}, others...) {
		file, err := parser.ParseFile(fset, source.Name, source.Text, parser.ParseComments|parser.SkipObjectResolution)
		problems = append(problems, Problems(err)...)
		files = append(files, file)
	}
	if problems != nil {
		return nil, problems
	}

	imports := &standardImporter{}
	info := newInfo()
	pkg, complaints := typeCheck(fset, files, imports, info)

	file := &File{
		Resolver:       newResolver(files[0], info, imports.missing),
		Lines:          fset.File(files[0].Pos()),
		Package:        pkg,
		MissingImports: imports.missing,
	}
	if imports.missing == nil {
		for _, complaint := range complaints {
			problems = append(problems, complaint.Error())
		}
	} else {
		file.Package, file.Info = withoutHiddenMembers(fset, files, pkg, info)
		dependence := findDependence(files, pkg, info, imports.missing)
		complaints = withoutFalseMissingReturns(complaints, files, info)
		problems, file.Doubts = file.sortOut(complaints, dependence)
		problems = append(problems, unreportedProblems(fset, files, dependence, complaints)...)
		problems = append(problems, uncheckedJumps(fset, files[0], file.Info)...)
	}
	if problems != nil {
		return nil, problems
	}
	return file, nil
}

func newInfo() *types.Info {
	return &types.Info{
		Types:      map[ast.Expr]types.TypeAndValue{},
		Defs:       map[*ast.Ident]types.Object{},
		Uses:       map[*ast.Ident]types.Object{},
		Implicits:  map[ast.Node]types.Object{},
		Selections: map[*ast.SelectorExpr]*types.Selection{},
		Scopes:     map[ast.Node]*types.Scope{},
	}
}

func typeCheck(fset *token.FileSet, files []*ast.File, imports types.Importer, info *types.Info) (*types.Package, []types.Error) {
	var complaints []types.Error
	config := types.Config{
		Importer: imports,
		Error: func(err error) {
			if complaint := err.(types.Error); !strings.HasPrefix(complaint.Msg, "could not import ") {
				complaints = append(complaints, complaint)
			}
		},
	}
	pkg, _ := config.Check(files[0].Name.Name, fset, files, info) // config.Error gets every error.
	return pkg, complaints
}

// Problems returns a line for each problem in an error from the parser.
func Problems(err error) []string {
	if err == nil {
		return nil
	}
	var list scanner.ErrorList
	if !errors.As(err, &list) {
		return []string{err.Error()}
	}
	var lines []string
	for _, problem := range list {
		lines = append(lines, problem.Error())
	}
	return lines
}

// standardImporter loads Go's standard library from its source, and lists what it couldn't load.
// The sandbox has no go command to find other modules with.
type standardImporter struct{ missing []string }

var (
	libraryLock sync.Mutex
	library     = newLibrary() // This keeps each package that it has loaded.
)

func newLibrary() types.Importer {
	build.Default.CgoEnabled = false
	if build.Default.GOROOT == "" {
		if found, _ := filepath.Glob("/usr/*/go/src/builtin"); found != nil {
			build.Default.GOROOT = filepath.Dir(filepath.Dir(found[len(found)-1]))
		}
	}
	return importer.ForCompiler(token.NewFileSet(), "source", nil)
}

func (s *standardImporter) Import(path string) (*types.Package, error) {
	libraryLock.Lock()
	defer libraryLock.Unlock()

	_, err := os.Stat(filepath.Join(build.Default.GOROOT, "src", path))
	var pkg *types.Package
	if err == nil {
		pkg, err = library.Import(path)
	}
	if err != nil && !slices.Contains(s.missing, path) {
		s.missing = append(s.missing, path)
	}
	return pkg, err
}
