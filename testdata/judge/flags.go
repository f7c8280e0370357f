package main

import (
	"fmt"
	"go/ast"
	"go/token"
	"log"
	"slices"
	"strings"
)

// addFlags relies on the generator, whose labels start with L and whose variables never with "to".
// Any other label is the untangler's, and is in lower case.
func (f file) addFlags(s *survey, body *ast.BlockStmt) {
	for _, statement := range body.List {
		rest, isFlag := strings.CutPrefix(f.tokens(body, statement.Pos(), statement.End()), "var to")
		if !isFlag {
			break
		}
		stem := strings.TrimSuffix(rest, " bool")
		label := stem
		if stem[0] != 'L' {
			label = strings.ToLower(stem)
		}
		s.flagged = append(s.flagged, label)
		s.notes = append(s.notes, fmt.Sprintf("%d: to%s is a flag for the gotos to %s", f.line(statement.Pos()), stem, label))
	}
}

// hasExcuse says whether a function has code that can never run, or a declaration below its top.
func hasExcuse(body *ast.BlockStmt) (found bool) {
	live := liveIn(body)
	top := slices.IndexFunc(body.List, func(statement ast.Stmt) bool { return !declares(statement) })
	ast.Inspect(&ast.BlockStmt{List: body.List[max(top, 0):]}, func(inner ast.Node) bool {
		for _, statement := range statementsOf(inner) {
			_, isBlock := statement.(*ast.BlockStmt)
			found = found || hasNode(statement) && !isBlock && (!live[statement.Pos()] || declares(statement))
		}
		_, isLiteral := inner.(*ast.FuncLit)
		return !isLiteral
	})
	return found
}

func statementsOf(part ast.Node) []ast.Stmt {
	switch n := part.(type) {
	case *ast.BlockStmt:
		return n.List
	case *ast.CaseClause:
		return n.Body
	case *ast.CommClause:
		return n.Body
	case *ast.LabeledStmt:
		return []ast.Stmt{n.Stmt}
	}
	return nil
}

func declares(statement ast.Stmt) bool {
	_, isDeclaration := statement.(*ast.DeclStmt)
	assignment, ok := statement.(*ast.AssignStmt)
	return isDeclaration || ok && assignment.Tok == token.DEFINE
}

// compareFlags takes a declaration as it was, as it's printed without --flags, and with.
func compareFlags(before, plain, after survey) {
	if after.gotoCount() > plain.gotoCount() {
		log.Fatalf("the function at line %d has more gotos with flags", before.line)
	}
	if after.gotoCount() == plain.gotoCount() && after.flagged != nil {
		log.Fatalf("the function at line %d has flags that removed no goto", before.line)
	}
	if after.gotoCount() > 0 && before.knots == nil && !(before.hasExcuse && after.hasExcuse) {
		log.Fatalf("the function at line %d keeps a goto, with nothing in its way", before.line)
	}
}
