package load

import (
	"go/ast"
	"go/types"
	"slices"
	"strconv"
)

// A name that go/types calls undefined may be a missing import's. But it may also be a mistake, or
// be from a file of ours that wasn't named. There's no knowing which, so each question in this file
// errs on the side that's safe for whoever asks it. That's why their answers differ.

// ways says how a file's imports may have declared an undefined name.
type ways struct {
	asPackage bool // It may be the x of x.Y, since a package's name needn't be the end of its path.
	byDot     bool // It may be from a dot import, if it's exported.
}

func (w ways) allow(name *ast.Ident, isQualifier bool) bool {
	return w.asPackage && isQualifier || w.byDot && name.IsExported()
}

// imports is what a file's imports leave open.
type imports struct {
	missing         []*ast.ImportSpec
	loosest, actual ways // The first takes no account of which imports are missing.
}

func importsOf(file *ast.File, missingPaths []string) imports {
	found := imports{loosest: ways{asPackage: true}}
	for _, spec := range file.Imports {
		path, _ := strconv.Unquote(spec.Path.Value)
		isDot := spec.Name != nil && spec.Name.Name == "."
		found.loosest.byDot = found.loosest.byDot || isDot
		if !slices.Contains(missingPaths, path) {
			continue
		}
		found.missing = append(found.missing, spec)
		if !isCgo(spec) {
			found.actual.asPackage = found.actual.asPackage || spec.Name == nil
			found.actual.byDot = found.actual.byDot || isDot
		}
	}
	return found
}

// isCgo says whether an import is "C", whose name is known though it can't be loaded.
func isCgo(spec *ast.ImportSpec) bool {
	path, _ := strconv.Unquote(spec.Path.Value)
	return path == "C"
}

// mayBeImported decides whether an undefined name makes its declaration depend on a missing import.
// A yes lets mistakes pass there and in all that uses it, so some missing import has to fit the
// name. The selector is the one that the name is the x of, or nil.
func (r *Resolver) mayBeImported(name *ast.Ident, selector *ast.SelectorExpr) bool {
	return r.imports.actual.allow(name, selector != nil && selector.Sel.IsExported())
}

// looksImported decides whether an undefined name is let pass in a declaration that does depend on
// one. Other mistakes are only reported there, and a no refuses the file, so it only goes by looks.
func (r *Resolver) looksImported(name *ast.Ident, selector *ast.SelectorExpr) bool {
	return r.imports.loosest.allow(name, selector != nil)
}

// MayBeOurs decides whether a test of an undefined name is treated as one of the package's would be.
// A no may let that test be dropped, so it takes proof: an import would be unused without the name.
func (r *Resolver) MayBeOurs(name *ast.Ident) bool {
	if r.spareNames == nil {
		r.spareNames = r.countSpareNames()
	}
	return r.spareNames[name.IsExported()] > 0
}

// countSpareNames returns how many more undefined names there are than the missing imports account
// for, by whether they're exported. A dot import accounts for one that is, and an import whose name
// go/types guessed wrongly for one that isn't.
func (r *Resolver) countSpareNames() map[bool]int {
	spare, isUsed, isUndefined := map[bool]int{}, map[types.Object]bool{}, map[string]bool{}
	for _, declaration := range r.Syntax.Decls {
		for _, name := range r.NamesIn(declaration) {
			object := r.ObjectOf(name)
			isUsed[object] = true
			if object == nil && !isUndefined[name.Name] {
				isUndefined[name.Name] = true
				spare[name.IsExported()]++
			}
		}
	}
	for _, spec := range r.imports.missing {
		if guess := r.Info.PkgNameOf(spec); guess != nil && !isUsed[guess] && guess.Name() != "_" {
			spare[guess.Name() == "."]--
		}
	}
	return spare
}

// IsPackage says whether the x of x.Y is sure to be a package, and so can't be a nil pointer. An
// undefined one that's exported may be a dot import's variable.
func (r *Resolver) IsPackage(x ast.Expr) bool {
	name, ok := x.(*ast.Ident)
	if !ok {
		return false
	}
	object := r.ObjectOf(name)
	_, isImport := object.(*types.PkgName)
	return isImport || object == nil && !name.IsExported() && !r.MayBeOurs(name)
}

// MayUseImport decides whether a name has to keep a use, lest Go call an import unused. A yes only
// keeps a test that could go. So any exported name that go/types didn't resolve counts, as a dot
// import's would, and it doesn't matter what the file imports.
func (r *Resolver) MayUseImport(name *ast.Ident, isQualifier bool) bool {
	return isQualifier && r.IsPackage(name) || r.Info.Uses[name] == nil && name.IsExported()
}
