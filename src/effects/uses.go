package effects

import (
	"fmt"
	"go/ast"
	"go/token"
	"go/types"
)

// Use is one use of something that has to keep one. Go refuses a file in which a local variable or
// an import has none. A function also keeps a mention of each thing that countMentions counts.
type Use struct {
	Of    string // This is different for each of them.
	Total int    // How many uses it has in the whole file, or mentions in the function.
}

// UsesIn returns those that would go with a test.
func (t *Tests) UsesIn(test ast.Expr) (uses []Use) {
	for part := range ast.Preorder(test) {
		if used, ok := t.used[part]; ok {
			uses = append(uses, Use{used, t.totals[used]})
		}
	}
	return uses
}

// countUses leaves out any that go/types skipped, since too few only keeps a test that could go.
func (t *Tests) countUses() {
	isParameter, isNoUse, isQualifier := map[types.Object]bool{}, map[ast.Expr]bool{}, map[ast.Expr]bool{}
	for node := range ast.Preorder(t.Syntax) {
		switch n := node.(type) {
		case *ast.Field:
			for _, name := range n.Names {
				isParameter[t.Info.Defs[name]] = t.Info.Defs[name] != nil
			}
		case *ast.AssignStmt:
			for _, target := range n.Lhs {
				isNoUse[ast.Unparen(target)] = n.Tok == token.ASSIGN || n.Tok == token.DEFINE
			}
		case *ast.RangeStmt:
			isNoUse[ast.Unparen(n.Key)], isNoUse[ast.Unparen(n.Value)] = true, true
		case *ast.KeyValueExpr:
			isNoUse[n.Key] = t.Info.Types[n.Key].Type == nil // It may be a field.
		case *ast.SelectorExpr:
			isNoUse[n.Sel], isQualifier[n.X] = true, true
		case *ast.Ident:
			_, isDeclared := t.Info.Defs[n]
			if isDeclared || isNoUse[n] || isParameter[t.Info.Uses[n]] {
				continue
			}
			if used := t.usedBy(n, isQualifier[n]); used != "" {
				t.used[n] = used
				t.totals[used]++
			}
		}
	}
}

// usedBy returns "" if the name needs no use.
func (t *Tests) usedBy(name *ast.Ident, isQualifier bool) string {
	if t.MayUseImport(name, isQualifier) {
		return name.Name
	}
	object := t.Info.Uses[name]
	if object == nil || object.Pkg() == nil {
		return ""
	}
	if object.Pkg() != t.Package {
		return ". " + object.Pkg().Path()
	}
	if variable, ok := object.(*types.Var); ok && variable.Parent() != t.Package.Scope() {
		return fmt.Sprint(variable.Pos()) // The cases of a type switch share this.
	}
	return ""
}
