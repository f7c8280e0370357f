package main

import (
	"go/ast"
	"go/token"
)

// node is a part of a statement. A label or a jump isn't a step, and has one next node.
type node struct {
	at     token.Pos // Where its statement starts.
	isStep bool
	next   []*node
}

func step(s ast.Stmt, next ...*node) *node { return &node{s.Pos(), true, next} }
func jump(s ast.Stmt, next *node) *node    { return &node{s.Pos(), false, []*node{next}} }

// stepIf is a step if the statement has this optional part.
func stepIf(part ast.Stmt, s ast.Stmt, next *node) *node {
	if part == nil {
		return next
	}
	return step(s, next)
}

// exits says where the jumps that have no label lead.
type exits struct{ onBreak, onContinue, onFallthrough *node }

type builder struct {
	labels map[string]*node
	named  map[string]exits // By the label of a loop or a switch.

	marksBlocks bool
}

// entryOf builds a function's graph, and returns the node at which it starts. A block only has a
// node of its own if that's asked for, since it's no part of a knot.
func entryOf(body *ast.BlockStmt, marksBlocks bool) *node {
	b := builder{map[string]*node{}, map[string]exits{}, marksBlocks}
	return b.list(body.List, step(body), exits{})
}

func hasNode(statement ast.Stmt) bool {
	switch statement.(type) {
	case *ast.EmptyStmt, *ast.CaseClause, *ast.CommClause:
		return false
	}
	return true
}

// liveNodes returns those that can be reached.
func liveNodes(entry *node) nodes {
	seen := nodes{}
	var visit func(*node)
	visit = func(from *node) {
		if !seen[from] {
			seen[from] = true
			for _, next := range from.next {
				visit(next)
			}
		}
	}
	visit(entry)
	return seen
}

// liveIn says which statements can run, by where they start.
func liveIn(body *ast.BlockStmt) map[token.Pos]bool {
	live := map[token.Pos]bool{}
	for found := range liveNodes(entryOf(body, true)) {
		live[found.at] = true
	}
	return live
}

func (b builder) label(name string) *node {
	if b.labels[name] == nil || name == "_" { // Each blank label is a new one.
		b.labels[name] = &node{}
	}
	return b.labels[name]
}

func (b builder) list(statements []ast.Stmt, after *node, around exits) *node {
	for i := len(statements) - 1; i >= 0; i-- {
		after = b.statement(statements[i], "", after, around)
	}
	return after
}

func (b builder) statement(statement ast.Stmt, name string, after *node, around exits) *node {
	loop := func(body *ast.BlockStmt, again *node) *node {
		b.named[name] = exits{onBreak: after, onContinue: again}
		return b.list(body.List, again, b.named[name])
	}

	switch s := statement.(type) {
	case nil, *ast.EmptyStmt:
		return after
	case *ast.LabeledStmt:
		label := b.label(s.Label.Name)
		*label = *jump(s, b.statement(s.Stmt, s.Label.Name, after, around))
		return label
	case *ast.BranchStmt:
		return jump(s, b.target(s, around))
	case *ast.BlockStmt:
		if b.marksBlocks {
			return jump(s, b.list(s.List, after, around))
		}
		return b.list(s.List, after, around)
	case *ast.IfStmt:
		return step(s, b.list(s.Body.List, after, around), b.statement(s.Else, "", after, around))
	case *ast.ForStmt:
		top := &node{at: s.Pos(), isStep: s.Cond != nil}
		top.next = []*node{loop(s.Body, stepIf(s.Post, s, top))}
		if s.Cond != nil {
			top.next = append(top.next, after)
		}
		return stepIf(s.Init, s, top)
	case *ast.RangeStmt:
		top := step(s)
		top.next = []*node{loop(s.Body, top), after}
		return step(s, top)
	case *ast.SwitchStmt:
		return b.cases(s, s.Body, name, after, around)
	case *ast.TypeSwitchStmt:
		return b.cases(s, s.Body, name, after, around)
	case *ast.SelectStmt:
		return b.cases(s, s.Body, name, after, around)
	case *ast.ReturnStmt:
		return step(s)
	case *ast.ExprStmt:
		if call, ok := s.X.(*ast.CallExpr); ok {
			if callee, ok := call.Fun.(*ast.Ident); ok && callee.Name == "panic" {
				return step(s)
			}
		}
	}
	return step(statement, after)
}

func (b builder) target(s *ast.BranchStmt, around exits) *node {
	if s.Tok == token.GOTO {
		return b.label(s.Label.Name)
	}
	if s.Label != nil {
		around = b.named[s.Label.Name]
	}
	return map[token.Token]*node{
		token.BREAK: around.onBreak, token.CONTINUE: around.onContinue, token.FALLTHROUGH: around.onFallthrough,
	}[s.Tok]
}

func (b builder) cases(s ast.Stmt, block *ast.BlockStmt, name string, after *node, around exits) *node {
	inside := exits{onBreak: after, onContinue: around.onContinue}
	b.named[name] = inside
	choice := step(s)
	_, takesOne := s.(*ast.SelectStmt)
	for i := len(block.List) - 1; i >= 0; i-- {
		var body []ast.Stmt
		switch clause := block.List[i].(type) {
		case *ast.CaseClause:
			body, takesOne = clause.Body, takesOne || clause.List == nil
		case *ast.CommClause:
			body = clause.Body
		}
		inside.onFallthrough = b.list(body, after, inside)
		choice.next = append(choice.next, inside.onFallthrough)
	}
	if !takesOne {
		choice.next = append(choice.next, after)
	}
	return choice
}
