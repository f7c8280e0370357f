package main

import (
	"go/ast"
	"go/types"
	"log"
	"regexp"
	"slices"
	"strings"
)

// mayStay matches the generator's spellings of the tests that the untangler may have to keep, so an
// empty if that has one is let pass. It needn't stay: the judge doesn't work out whether it has to.
var mayStay = regexp.MustCompile(strings.Join([]string{
	// These call a function.
	`\b(t|n|word|Not)\(`,
	`\bx\[`, // It's generic, as in x[float32](7).

	// These may panic.
	`"abcde"`,                       // It's indexed.
	`/ \(v`,                         // The divisor may be 0.
	`\.m [!=]= nil`,                 // A method value isn't known to be safe.
	`\brisky|\brecord\b|len\(\[1\]`, // They're the operands of the kind "repeats".

	// These may hold the last use of a local variable.
	`\bonly\b`,
	`\bv >= 0|\bv < 0`, // It's from `if v := w; v >= 0`, which may be negated.
}, "|"))

// addEmptyIfs notes the condition of each if that has no statement in it, or in its else.
func (f file) addEmptyIfs(s *survey, declaration ast.Decl) {
	for inner := range ast.Preorder(declaration) {
		n, ok := inner.(*ast.IfStmt)
		if !ok || !holdsNothing(n.Body) {
			continue
		}
		if other, isBlock := n.Else.(*ast.BlockStmt); n.Else == nil || isBlock && holdsNothing(other) {
			s.emptyIfs = append(s.emptyIfs, emptyIf{types.ExprString(n.Cond), n.Else != nil})
			if f.hasLastMention(functionAround(n, declaration), n.Cond) {
				s.lastMentions = append(s.lastMentions, types.ExprString(n.Cond))
			}
		}
	}
}

func functionAround(part, declaration ast.Node) ast.Node {
	function := declaration
	for inner := range ast.Preorder(declaration) {
		if literal, ok := inner.(*ast.FuncLit); ok && literal.Pos() < part.Pos() && part.End() < literal.End() {
			function = literal
		}
	}
	return function
}

// hasLastMention says whether a test has all of its function's mentions of something in the package.
func (f file) hasLastMention(function, test ast.Node) bool {
	all := f.mentionsIn(function)
	for object, count := range f.mentionsIn(test) {
		if count == all[object] {
			return true
		}
	}
	return false
}

func (f file) mentionsIn(part ast.Node) map[types.Object]int {
	counts := map[types.Object]int{}
	for inner := range ast.Preorder(part) {
		name, _ := inner.(*ast.Ident)
		switch object := f.uses[name].(type) {
		case *types.Func:
			counts[object]++
		case *types.Var:
			if object.Parent() == object.Pkg().Scope() {
				counts[object]++
			}
		}
	}
	return counts
}

type emptyIf struct {
	condition string
	hasElse   bool
}

func holdsNothing(block *ast.BlockStmt) bool {
	return !slices.ContainsFunc(block.List, func(statement ast.Stmt) bool {
		_, isEmpty := statement.(*ast.EmptyStmt)
		return !isEmpty
	})
}

func compareEmptyIfs(before, after survey) {
	for _, old := range before.emptyIfs {
		if !old.hasElse && !slices.Contains(after.emptyIfs, old) {
			log.Fatalf("the function at line %d lost its empty `if %s`", before.line, old.condition)
		}
	}
	for _, printed := range after.emptyIfs {
		isExcused := mayStay.MatchString(printed.condition) || slices.Contains(after.lastMentions, printed.condition)
		if !slices.Contains(before.emptyIfs, printed) && !isExcused {
			log.Fatalf("the function at line %d gained an empty `if %s`", before.line, printed.condition)
		}
	}
}
