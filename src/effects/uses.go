package effects

import (
	"cmp"
	"go/ast"
	"go/token"
	"go/types"
)

// Use is one use of something that has to keep one. Go refuses a file in which a local variable or
// an import has none. A function also keeps a mention of each thing that countMentions counts.
type Use struct {
	Of    int // Each of them has its own number.
	Total int // How many uses it has in the whole file, or mentions in the function.
}

// UsesIn returns those that would go with a test. A name that's both counts as a mention, since the
// file keeps a use of whatever a function keeps a mention of.
func (t *Tests) UsesIn(test ast.Expr) (uses []Use) {
	for part := range ast.Preorder(test) {
		if use := cmp.Or(t.mentions[part], t.uses[part]); use != nil {
			uses = append(uses, *use)
		}
	}
	return uses
}

// thing is what a name uses or mentions. Just one of its fields is set.
type thing struct {
	declaredAt token.Pos // It's ours. The cases of a type switch share this for their variable.
	spelled    string    // It's a package's name, or go/types didn't resolve it.
	dotImport  string    // It's the dot import with this path, which was loaded.
}

// tally has the totals for a file, or for a function.
type tally map[thing]*Use

// count adds one to a thing's total. All of its names share the Use that's returned.
func (t *Tests) count(totals tally, of thing) *Use {
	if totals[of] == nil {
		t.lastNumber++
		totals[of] = &Use{Of: t.lastNumber}
	}
	totals[of].Total++
	return totals[of]
}

// countUses leaves out any that go/types skipped, since too few only keeps a test that could go.
func (t *Tests) countUses() {
	totals := tally{}
	isParameter, isNoUse, isQualifier := map[types.Object]bool{}, map[ast.Expr]bool{}, map[ast.Expr]bool{}
	for node := range ast.Preorder(t.Syntax) {
		switch n := node.(type) {
		case *ast.Field:
			for _, name := range n.Names {
				isParameter[t.Info.Defs[name]] = t.Info.Defs[name] != nil
			}
		case *ast.AssignStmt:
			for _, target := range n.Lhs {
				isNoUse[ast.Unparen(target)] = n.Tok == token.ASSIGN || n.Tok == token.DEFINE
			}
		case *ast.RangeStmt:
			isNoUse[ast.Unparen(n.Key)], isNoUse[ast.Unparen(n.Value)] = true, true
		case *ast.KeyValueExpr:
			isNoUse[n.Key] = t.Info.Types[n.Key].Type == nil // It may be a field.
		case *ast.SelectorExpr:
			isNoUse[n.Sel], isQualifier[n.X] = true, true
		case *ast.Ident:
			_, isDeclared := t.Info.Defs[n]
			if isDeclared || isNoUse[n] || isParameter[t.Info.Uses[n]] {
				continue
			}
			if used, ok := t.usedBy(n, isQualifier[n]); ok {
				t.uses[n] = t.count(totals, used)
			}
		}
	}
}

// usedBy returns false if the name needs no use.
func (t *Tests) usedBy(name *ast.Ident, isQualifier bool) (thing, bool) {
	if t.MayUseImport(name, isQualifier) {
		return thing{spelled: name.Name}, true
	}
	object := t.Info.Uses[name]
	if object == nil || object.Pkg() == nil {
		return thing{}, false
	}
	if object.Pkg() != t.Package {
		return thing{dotImport: object.Pkg().Path()}, true
	}
	_, isVariable := object.(*types.Var)
	return thing{declaredAt: object.Pos()}, isVariable && object.Parent() != t.Package.Scope()
}
