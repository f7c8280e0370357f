package effects

import (
	"fmt"
	"go/ast"
	"go/types"
	"slices"
)

// countMentions counts each function's mentions of the package's variables, functions and methods.
// Go orders its initializers by those, and any file may have one that calls the function.
func (t *Tests) countMentions() {
	for _, function := range t.Functions { // A literal comes after the function that it's in.
		for _, name := range t.NamesIn(function.Body) {
			if mentioned := t.mentionedBy(name); mentioned != "" {
				t.used[name] = fmt.Sprint(mentioned, " in function ", function.Index)
				t.totals[t.used[name]]++
			}
		}
	}
}

// mentionedBy returns "" if the name makes no difference to that order.
func (t *Tests) mentionedBy(name *ast.Ident) string {
	object := t.ObjectOf(name)
	switch object.(type) {
	case nil:
		if t.mayBeOurs(name) {
			return name.Name
		}
	case *types.Var:
		if object.Parent() == t.Package.Scope() {
			return name.Name
		}
	case *types.Func:
		if object.Pkg() == t.Package {
			return fmt.Sprint(object.Pos())
		}
	}
	return ""
}

// mayBeOurs says whether an undefined name may be from a file of the package that wasn't named.
func (t *Tests) mayBeOurs(name *ast.Ident) bool { return t.spareNames[name.IsExported()] > 0 }

// countSpareNames relies on each import being used. So a dot import that couldn't be loaded accounts
// for one undefined name that's exported, and one whose name wasn't guessed for one that isn't.
func (t *Tests) countSpareNames() {
	isUsed, isUndefined := map[types.Object]bool{}, map[string]bool{}
	for _, declaration := range t.Syntax.Decls {
		for _, name := range t.NamesIn(declaration) {
			object := t.ObjectOf(name)
			isUsed[object] = true
			if object == nil && !isUndefined[name.Name] {
				isUndefined[name.Name] = true
				t.spareNames[name.IsExported()]++
			}
		}
	}
	for _, spec := range t.Syntax.Imports {
		guess := t.Info.PkgNameOf(spec)
		if guess != nil && slices.Contains(t.MissingImports, guess.Imported().Path()) && !isUsed[guess] && guess.Name() != "_" {
			t.spareNames[guess.Name() == "."]--
		}
	}
}
