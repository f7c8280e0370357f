package load

import (
	"go/ast"
	"go/token"
	"go/types"
)

// mayVary says whether a faithful rewrite may reword, repeat or add a complaint at this place in a
// declaration. A return may be copied, and a condition may be negated, joined or dropped.
func (f *File) mayVary(declaration ast.Node, at token.Pos) (varies bool) {
	holds := func(node ast.Node) bool { return node != nil && node.Pos() <= at && at < node.End() }
	ast.Inspect(declaration, func(node ast.Node) bool {
		if !holds(node) {
			return false
		}
		switch n := node.(type) {
		case *ast.BlockStmt: // It may be the body of a function literal in one of those.
			varies = false
		case *ast.ReturnStmt:
			varies = n.Results != nil
		case *ast.IfStmt:
			varies = holds(n.Cond) && f.hasUnknownTest(n.Cond)
		case *ast.ForStmt:
			varies = holds(n.Cond) && f.hasUnknownTest(n.Cond)
		case *ast.ImportSpec: // It seems unused if go/types skips the uses that are left.
			varies = f.uses(n)
		}
		return true
	})
	return varies
}

// hasUnknownTest says whether go/types fails to see a bool in one of a condition's tests.
func (f *File) hasUnknownTest(condition ast.Expr) bool {
	switch n := ast.Unparen(condition).(type) {
	case *ast.UnaryExpr:
		if n.Op == token.NOT {
			return f.hasUnknownTest(n.X)
		}
	case *ast.BinaryExpr:
		if n.Op == token.LAND || n.Op == token.LOR {
			return f.hasUnknownTest(n.X) || f.hasUnknownTest(n.Y)
		}
	}
	known := f.Info.TypeOf(condition)
	if known == nil {
		return true
	}
	basic, ok := known.Underlying().(*types.Basic)
	return !ok || basic.Info()&types.IsBoolean == 0
}

func (f *File) uses(spec *ast.ImportSpec) bool {
	imported := f.Info.PkgNameOf(spec)
	for node := range ast.Preorder(f.Syntax) {
		if selector, ok := node.(*ast.SelectorExpr); ok {
			if name, ok := selector.X.(*ast.Ident); ok && f.ObjectOf(name) == imported {
				return true
			}
		}
	}
	return false
}
