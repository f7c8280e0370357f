package load

import (
	"go/ast"
	"go/token"
	"go/types"
	"slices"
)

// IsPanic says whether a statement calls the built-in panic, whatever it's given.
func IsPanic(info *types.Info, node ast.Stmt) bool {
	if statement, ok := node.(*ast.ExprStmt); ok {
		if call, ok := ast.Unparen(statement.X).(*ast.CallExpr); ok {
			name, ok := ast.Unparen(call.Fun).(*ast.Ident)
			return ok && info.Uses[name] == types.Universe.Lookup("panic")
		}
	}
	return false
}

// withoutFalseMissingReturns makes up for go/types, which doesn't count a panic as the end of a
// function if it can't work out what the panic is given.
func withoutFalseMissingReturns(complaints []types.Error, files []*ast.File, info *types.Info) []types.Error {
	closedAt := map[token.Pos]*ast.BlockStmt{}
	for _, file := range files {
		for node := range ast.Preorder(file) {
			if block, ok := node.(*ast.BlockStmt); ok {
				closedAt[block.Rbrace] = block
			}
		}
	}
	return slices.DeleteFunc(complaints, func(complaint types.Error) bool {
		return complaint.Msg == "missing return" && terminates(info, closedAt[complaint.Pos], "")
	})
}

// terminates follows "Terminating statements" in Go's specification. The label is the statement's.
func terminates(info *types.Info, statement ast.Stmt, label string) bool {
	switch s := statement.(type) {
	case *ast.ReturnStmt:
		return true
	case *ast.BranchStmt:
		return s.Tok == token.GOTO || s.Tok == token.FALLTHROUGH
	case *ast.LabeledStmt:
		return terminates(info, s.Stmt, s.Label.Name)
	case *ast.BlockStmt:
		return lastTerminates(info, s.List)
	case *ast.IfStmt:
		return terminates(info, s.Body, "") && terminates(info, s.Else, "")
	case *ast.ForStmt:
		return s.Cond == nil && !hasBreak(s.Body, label, true)
	case *ast.SwitchStmt:
		return slices.ContainsFunc(s.Body.List, isDefault) && casesTerminate(info, s.Body, label)
	case *ast.TypeSwitchStmt:
		return slices.ContainsFunc(s.Body.List, isDefault) && casesTerminate(info, s.Body, label)
	case *ast.SelectStmt:
		return casesTerminate(info, s.Body, label)
	}
	return IsPanic(info, statement)
}

func lastTerminates(info *types.Info, list []ast.Stmt) bool {
	for _, statement := range slices.Backward(list) {
		if _, isEmpty := statement.(*ast.EmptyStmt); !isEmpty {
			return terminates(info, statement, "")
		}
	}
	return false
}

func isDefault(clause ast.Stmt) bool { return clause.(*ast.CaseClause).List == nil }

func casesTerminate(info *types.Info, cases *ast.BlockStmt, label string) bool {
	for _, clause := range cases.List {
		var body []ast.Stmt
		switch c := clause.(type) {
		case *ast.CaseClause:
			body = c.Body
		case *ast.CommClause:
			body = c.Body
		}
		if !lastTerminates(info, body) {
			return false
		}
	}
	return !hasBreak(cases, label, true)
}

// hasBreak says whether a break in this part of a statement leaves it. One with no label only does
// if the statement is the nearest that it could leave.
func hasBreak(part ast.Node, label string, isNearest bool) (found bool) {
	ast.Inspect(part, func(node ast.Node) bool {
		switch n := node.(type) {
		case *ast.BranchStmt:
			isOwn := n.Label == nil && isNearest || n.Label != nil && n.Label.Name == label
			found = found || n.Tok == token.BREAK && isOwn
		case *ast.ForStmt, *ast.RangeStmt, *ast.SwitchStmt, *ast.TypeSwitchStmt, *ast.SelectStmt:
			if isNearest {
				found = found || label != "" && hasBreak(n, label, false)
				return false
			}
		case *ast.FuncLit:
			return false
		}
		return !found
	})
	return found
}
