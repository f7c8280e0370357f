package main

import (
	"go/ast"
	"go/types"
	"log"
	"regexp"
	"slices"
)

// mustStay relies on the generator. These are its tests that call or may panic, and its variables
// that may have no other use.
var mustStay = regexp.MustCompile(`\b(t|n|word|Not)\(|\bx\[|"abcde"|/ \(v|\bonly\b|\bv >= 0|\bv < 0`)

// addEmptyIfs notes the condition of each if that has no statement in it, or in its else.
func (s *survey) addEmptyIfs(declaration ast.Decl) {
	for inner := range ast.Preorder(declaration) {
		n, ok := inner.(*ast.IfStmt)
		if !ok || !holdsNothing(n.Body) {
			continue
		}
		if other, isBlock := n.Else.(*ast.BlockStmt); n.Else == nil || isBlock && holdsNothing(other) {
			s.emptyIfs = append(s.emptyIfs, emptyIf{types.ExprString(n.Cond), n.Else != nil})
		}
	}
}

type emptyIf struct {
	condition string
	hasElse   bool
}

func holdsNothing(block *ast.BlockStmt) bool {
	return !slices.ContainsFunc(block.List, func(statement ast.Stmt) bool {
		_, isEmpty := statement.(*ast.EmptyStmt)
		return !isEmpty
	})
}

func compareEmptyIfs(before, after survey) {
	for _, old := range before.emptyIfs {
		if !old.hasElse && !slices.Contains(after.emptyIfs, old) {
			log.Fatalf("the function at line %d lost its empty `if %s`", before.line, old.condition)
		}
	}
	for _, printed := range after.emptyIfs {
		if !slices.Contains(before.emptyIfs, printed) && !mustStay.MatchString(printed.condition) {
			log.Fatalf("the function at line %d gained an empty `if %s`", before.line, printed.condition)
		}
	}
}
