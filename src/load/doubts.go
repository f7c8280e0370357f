package load

import (
	"go/ast"
	"go/token"
	"go/types"
	"slices"
	"strings"
)

// Doubt is a complaint from the type checker that may only be due to a missing import. Valid code
// can draw almost any complaint then, from a missing field to an unused variable.
type Doubt struct {
	Place, Message string
	MayVary        bool // It says nothing about whether a rewrite is right.
}

// sortOut tells doubts from the problems that no import could explain. Those are all that's outside
// the declarations that depend on one, and any wrong label or jump or plainly undefined name.
func (f *File) sortOut(complaints []types.Error, d *dependence) (problems []string, doubts []Doubt) {
	isJump, looksImported := map[token.Pos]bool{}, map[token.Pos]bool{}
	for _, file := range d.files {
		selectorOn := map[ast.Expr]*ast.SelectorExpr{}
		for node := range ast.Preorder(file.Syntax) {
			switch n := node.(type) {
			case *ast.LabeledStmt:
				isJump[n.Pos()] = true
			case *ast.BranchStmt:
				isJump[n.Pos()] = true
				if n.Label != nil {
					isJump[n.Label.Pos()] = true
				}
			case *ast.SelectorExpr:
				selectorOn[n.X] = n
			case *ast.Ident:
				if file.looksImported(n, selectorOn[n]) {
					looksImported[n.Pos()] = true
				}
			}
		}
	}

	isProblem := func(complaint types.Error) bool {
		isUndefined := strings.HasPrefix(complaint.Msg, "undefined: ") && !looksImported[complaint.Pos]
		return isJump[complaint.Pos] || isUndefined || !d.mayExplain(complaint)
	}
	for _, lines := range grouped(complaints) {
		isRefused := slices.ContainsFunc(lines, isProblem)
		for _, line := range lines {
			if isRefused {
				problems = append(problems, line.Error())
			} else {
				mayVary := f.mayVary(d.at(line.Pos).Node, line.Pos)
				doubts = append(doubts, Doubt{line.Fset.Position(line.Pos).String(), line.Msg, mayVary})
			}
		}
	}
	return problems, doubts
}

// grouped keeps each complaint with the indented ones that go on from it, such as "other declaration".
func grouped(complaints []types.Error) (groups [][]types.Error) {
	for _, complaint := range complaints {
		if groups == nil || !strings.HasPrefix(complaint.Msg, "\t") {
			groups = append(groups, nil)
		}
		groups[len(groups)-1] = append(groups[len(groups)-1], complaint)
	}
	return groups
}

// uncheckedJumps has a problem for each function literal with a jump that the checker skipped, as it
// does in parts of an expression of unknown type. Nothing is known of such a literal's variables.
func uncheckedJumps(fset *token.FileSet, file *ast.File, info *types.Info) (problems []string) {
	ast.Inspect(file, func(node ast.Node) bool {
		literal, ok := node.(*ast.FuncLit)
		if !ok || info.Scopes[literal.Type] != nil {
			return true
		}
		for inner := range ast.Preorder(literal) {
			if _, isJump := inner.(*ast.BranchStmt); isJump {
				problems = append(problems, fset.Position(literal.Pos()).String()+
					": go/types skips this function, as it's inside a value of unknown type. Try assigning it to a variable first")
				break
			}
		}
		return false
	})
	return problems
}
