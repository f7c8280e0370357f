package effects

import (
	"fmt"
	"go/ast"
	"go/types"
	"slices"

	"untangle/src/load"
)

// countMentions counts each function's mentions of the package's variables, functions and methods.
// Go orders its initializers by those, and any file may have one that calls the function.
func (t *Tests) countMentions() {
	for _, function := range t.Functions { // A literal comes after the function that it's in.
		for name, object := range t.namesIn(function.Body) {
			if mentioned := t.mentionedBy(name, object); mentioned != "" {
				t.used[name] = fmt.Sprint(mentioned, " in function ", function.Index)
				t.totals[t.used[name]]++
			}
		}
	}
}

// mentionedBy returns "" if the name makes no difference to that order.
func (t *Tests) mentionedBy(name *ast.Ident, object types.Object) string {
	switch object.(type) {
	case nil:
		if t.mayBeOurs(name) {
			return name.Name
		}
	case *types.Var:
		if object.Parent() == t.Package.Scope() {
			return name.Name
		}
	case *types.Func:
		if object.Pkg() == t.Package {
			return fmt.Sprint(object.Pos())
		}
	}
	return ""
}

// namesIn returns each name that's used, and what it means. That's nil if it's undefined. It leaves
// out any that may be a field, or a variable of a function literal that go/types skipped.
func (t *Tests) namesIn(root ast.Node) map[*ast.Ident]types.Object {
	names, mayBeField := map[*ast.Ident]types.Object{}, map[ast.Expr]bool{}
	ast.Inspect(root, func(node ast.Node) bool {
		switch n := node.(type) {
		case *ast.FuncLit:
			return t.Info.Scopes[n.Type] != nil
		case *ast.KeyValueExpr:
			mayBeField[n.Key] = true
		case *ast.SelectorExpr:
			mayBeField[n.Sel] = true
		case *ast.Field:
			for _, name := range n.Names {
				mayBeField[name] = true
			}
		case *ast.Ident:
			if t.Info.Uses[n] != nil || !load.OnlyDeclares(t.Info, n) && !mayBeField[n] && n.Name != "_" {
				names[n] = t.ObjectOf(n)
			}
		}
		return true
	})
	return names
}

// mayBeOurs says whether an undefined name may be from a file of the package that wasn't named.
func (t *Tests) mayBeOurs(name *ast.Ident) bool { return t.spareNames[name.IsExported()] > 0 }

// countSpareNames relies on each import being used. So a dot import that couldn't be loaded accounts
// for one undefined name that's exported, and one whose name wasn't guessed for one that isn't.
func (t *Tests) countSpareNames() {
	isUsed, isUndefined := map[types.Object]bool{}, map[string]bool{}
	for _, declaration := range t.Syntax.Decls {
		for name, object := range t.namesIn(declaration) {
			isUsed[object] = true
			if object == nil && !isUndefined[name.Name] {
				isUndefined[name.Name] = true
				t.spareNames[name.IsExported()]++
			}
		}
	}
	for _, spec := range t.Syntax.Imports {
		guess := t.Info.PkgNameOf(spec)
		if guess != nil && slices.Contains(t.MissingImports, guess.Imported().Path()) && !isUsed[guess] && guess.Name() != "_" {
			t.spareNames[guess.Name() == "."]--
		}
	}
}
