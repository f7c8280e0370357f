package load

import (
	"go/ast"
	"go/types"
)

// Resolver says what the names in one file mean.
type Resolver struct {
	Syntax  *ast.File
	Info    *types.Info
	imports imports

	lookedUp   map[*ast.Ident]types.Object // Each lookup takes as long as the file has functions.
	spareNames map[bool]int                // This is nil until MayBeOurs needs it.
}

func newResolver(file *ast.File, info *types.Info, missingPaths []string) *Resolver {
	return &Resolver{
		Syntax:   file,
		Info:     info,
		imports:  importsOf(file, missingPaths),
		lookedUp: map[*ast.Ident]types.Object{},
	}
}

// ObjectOf returns what a name that's used means, or nil if it's undefined. The checker skips parts
// of an expression whose type is from a missing package, so this looks those up.
func (r *Resolver) ObjectOf(name *ast.Ident) types.Object {
	if object, ok := r.Info.Uses[name]; ok {
		return object
	}
	if _, ok := r.lookedUp[name]; !ok {
		_, r.lookedUp[name] = r.Info.Scopes[r.Syntax].Innermost(name.Pos()).LookupParent(name.Name, name.Pos())
	}
	return r.lookedUp[name]
}

// isUse says whether a name may stand for something that's declared elsewhere. An embedded field is
// new, but also uses its type.
func (r *Resolver) isUse(name *ast.Ident) bool {
	object, isNew := r.Info.Defs[name]
	field, _ := object.(*types.Var)
	return name.Name != "_" && (!isNew || r.Info.Uses[name] != nil || field != nil && field.Embedded())
}

// NamesIn returns each name that's used. It leaves out any that may be a field, or a variable of a
// function literal that go/types skipped.
func (r *Resolver) NamesIn(root ast.Node) (names []*ast.Ident) {
	mayBeField := map[ast.Expr]bool{}
	ast.Inspect(root, func(node ast.Node) bool {
		switch n := node.(type) {
		case *ast.FuncLit:
			return r.Info.Scopes[n.Type] != nil
		case *ast.KeyValueExpr:
			mayBeField[n.Key] = true
		case *ast.SelectorExpr:
			mayBeField[n.Sel] = true
		case *ast.Field:
			for _, name := range n.Names {
				mayBeField[name] = true
			}
		case *ast.Ident:
			if r.Info.Uses[n] != nil || r.isUse(n) && !mayBeField[n] {
				names = append(names, n)
			}
		}
		return true
	})
	return names
}
