// Package effects says what would be lost if a test were no longer made.
package effects

import (
	"go/ast"
	"go/token"
	"go/types"
	"slices"

	"untangle/src/excerpt"
	"untangle/src/load"
)

// effect is what working out one part of an expression may do, apart from what its own parts do.
type effect int

const (
	nothing effect = iota
	mayPanic
	mayAct
)

// Tests answers for the tests of one file.
type Tests struct {
	*excerpt.Index
	known map[ast.Node]effect // These depend on the code around them.

	uses       map[ast.Node]*Use // By each name of a local variable or an import.
	mentions   map[ast.Node]*Use // By each name of something in the package.
	lastNumber int
}

func New(index *excerpt.Index) *Tests {
	t := &Tests{
		Index:    index,
		known:    map[ast.Node]effect{},
		uses:     map[ast.Node]*Use{},
		mentions: map[ast.Node]*Use{},
	}
	t.countUses()
	t.countMentions()
	for node := range ast.Preorder(index.Syntax) {
		switch n := node.(type) {
		case *ast.IfStmt:
			t.noteRepeats(n, n.Else)
			if load.IsPanic(t.Info, n.Init) { // On its own, that setup would end the function.
				for part := range ast.Preorder(n.Cond) {
					t.known[part] = mayAct
				}
			}
		case *ast.BlockStmt:
			t.noteGuards(n.List)
		case *ast.CaseClause:
			t.noteGuards(n.Body)
		}
	}
	return t
}

// IsHarmless says whether a test is sure to change nothing, and not to panic.
func (t *Tests) IsHarmless(test ast.Expr) bool { return t.worstIn(test) == nothing }

func (t *Tests) worstIn(expression ast.Expr) (worst effect) {
	for part := range ast.Preorder(expression) {
		if worst = max(worst, t.effectOf(part)); worst == mayAct {
			break
		}
	}
	return worst
}

// noteGuards finds each statement that comes right after an `if c { goto L }`.
func (t *Tests) noteGuards(list []ast.Stmt) {
	for i := 1; i < len(list); i++ {
		previous := list[i-1]
		for label, ok := previous.(*ast.LabeledStmt); ok; label, ok = previous.(*ast.LabeledStmt) {
			previous = label.Stmt
		}
		guard, ok := previous.(*ast.IfStmt)
		if !ok || guard.Else != nil || len(guard.Body.List) != 1 {
			continue
		}
		if setup, ok := guard.Init.(*ast.AssignStmt); ok && setup.Tok == token.DEFINE {
			continue
		}
		if _, isJump := guard.Body.List[0].(*ast.BranchStmt); isJump {
			t.noteRepeats(guard, list[i])
		}
	}
}

// noteRepeats takes a statement that only runs right after the first's test. If it's an if, what
// didn't panic in that test won't in its own, as with the second x[i] of an arithmetic IF.
func (t *Tests) noteRepeats(first *ast.IfStmt, next ast.Stmt) {
	second, ok := next.(*ast.IfStmt)
	if !ok || second.Init != nil || max(t.worstIn(first.Cond), t.worstIn(second.Cond)) != mayPanic {
		return
	}

	passed, isReached := map[string]bool{}, true
	ast.Inspect(first.Cond, func(part ast.Node) bool {
		if binary, ok := part.(*ast.BinaryExpr); ok && (binary.Op == token.LAND || binary.Op == token.LOR) {
			isReached = false // The rest may be skipped.
		}
		if isReached && t.isRisky(part) {
			passed[t.Tokens(excerpt.Of(part))] = true
		}
		return isReached && !t.maySkipOperand(part)
	})
	for part := range ast.Preorder(second.Cond) {
		if t.isRisky(part) && passed[t.Tokens(excerpt.Of(part))] {
			for inner := range ast.Preorder(part) {
				t.known[inner] = nothing
			}
		}
	}
}

// isRisky says whether a part may panic, or has an operand that's only known to be safe along with it.
func (t *Tests) isRisky(part ast.Node) bool {
	return t.effectAlone(part) == mayPanic || t.maySkipOperand(part)
}

// maySkipOperand says whether Go may only look at the operand's type, as it does for len of an array.
func (t *Tests) maySkipOperand(part ast.Node) bool {
	call, ok := part.(*ast.CallExpr)
	if !ok || t.isConstant(call) {
		return ok
	}
	name, _ := ast.Unparen(call.Fun).(*ast.Ident)
	if name == nil || name.Name != "len" && name.Name != "cap" || len(call.Args) != 1 {
		return false
	}
	return !every(t.Info.TypeOf(call.Args[0]), func(measured types.Type) bool {
		switch measured.(type) {
		case *types.Slice, *types.Map, *types.Chan:
			return true
		}
		return isBasic(measured, types.IsString)
	})
}

func (t *Tests) effectOf(part ast.Node) effect {
	if known, ok := t.known[part]; ok {
		return known
	}
	return t.effectAlone(part)
}

// effectAlone assumes the worst of a type that couldn't be loaded.
func (t *Tests) effectAlone(part ast.Node) effect {
	expression, ok := part.(ast.Expr)
	if !ok || t.isConstant(expression) || t.Info.Types[expression].IsType() {
		return nothing
	}

	switch n := part.(type) {
	case *ast.Ident, *ast.BasicLit, *ast.ParenExpr, *ast.KeyValueExpr:
		return nothing
	case *ast.FuncLit:
		return mayAct
	case *ast.UnaryExpr:
		if n.Op == token.ARROW {
			return mayAct
		}
		return nothing
	case *ast.CallExpr:
		return t.call(n)
	case *ast.BinaryExpr:
		return panicsUnless(t.isSafeOperation(n))
	case *ast.SelectorExpr:
		field := t.Info.Selections[n]
		return panicsUnless(t.IsPackage(n.X) || field != nil && field.Kind() == types.FieldVal && !field.Indirect())
	case *ast.IndexExpr:
		return panicsUnless(every(t.Info.TypeOf(n.X), func(indexed types.Type) bool {
			_, isArray := indexed.(*types.Array)
			table, isMap := indexed.(*types.Map)
			return isArray && t.isConstant(n.Index) || isMap && comparesSafely(table.Key())
		}))
	case *ast.CompositeLit:
		return panicsUnless(comparesSafely(t.Info.TypeOf(n)))
	}
	return mayPanic
}

func panicsUnless(isSafe bool) effect {
	if isSafe {
		return nothing
	}
	return mayPanic
}

func (t *Tests) call(node *ast.CallExpr) effect {
	if t.Info.Types[node.Fun].IsType() { // A slice may be too short to become an array.
		return panicsUnless(isBasic(t.Info.TypeOf(node.Fun), types.IsConstType))
	}

	name, _ := ast.Unparen(node.Fun).(*ast.Ident)
	if selector, ok := ast.Unparen(node.Fun).(*ast.SelectorExpr); ok {
		name = selector.Sel
	}
	switch callee := t.Info.Uses[name].(type) {
	case *types.Builtin:
		if slices.Contains([]string{"len", "cap", "min", "max", "real", "imag", "complex"}, callee.Name()) {
			return nothing
		}
	case *types.Func:
		from := callee.Pkg()
		if from != nil && from != t.Package && (from.Path() == "math" || from.Path() == "math/cmplx") {
			return nothing
		}
	}
	return mayAct
}

func (t *Tests) isSafeOperation(node *ast.BinaryExpr) bool {
	switch node.Op {
	case token.QUO, token.REM:
		return t.isConstant(node.Y) || isBasic(t.Info.TypeOf(node.Y), types.IsFloat|types.IsComplex)
	case token.SHL, token.SHR:
		return t.isConstant(node.Y) || isBasic(t.Info.TypeOf(node.Y), types.IsUnsigned)
	case token.EQL, token.NEQ:
		return slices.ContainsFunc([]ast.Expr{node.X, node.Y}, func(side ast.Expr) bool {
			return t.Info.Types[side].IsNil() || t.isConstant(side) || comparesSafely(t.Info.TypeOf(side))
		})
	}
	return true
}

func (t *Tests) isConstant(expression ast.Expr) bool {
	_, isLiteral := expression.(*ast.BasicLit)
	return isLiteral || t.Info.Types[expression].Value != nil
}

// comparesSafely says whether == can't panic, as it does on two interfaces that hold slices.
func comparesSafely(compared types.Type) bool {
	return every(compared, func(underlying types.Type) bool {
		switch u := underlying.(type) {
		case *types.Basic:
			return u.Kind() != types.Invalid
		case *types.Pointer, *types.Chan:
			return true
		case *types.Array:
			return comparesSafely(u.Elem())
		case *types.Struct:
			for i := range u.NumFields() {
				if !comparesSafely(u.Field(i).Type()) {
					return false
				}
			}
			return true
		}
		return false
	})
}

func isBasic(known types.Type, kinds types.BasicInfo) bool {
	return every(known, func(underlying types.Type) bool {
		basic, ok := underlying.(*types.Basic)
		return ok && basic.Info()&kinds != 0
	})
}

// every says whether something is known to hold of the underlying type, or of each that a type
// parameter allows.
func every(known types.Type, holds func(types.Type) bool) bool {
	if known == nil {
		return false
	}
	switch u := known.Underlying().(type) {
	case *types.Union:
		for i := range u.Len() {
			if !every(u.Term(i).Type(), holds) {
				return false
			}
		}
		return true
	case *types.Interface:
		return u.NumEmbeddeds() == 1 && every(u.EmbeddedType(0), holds)
	}
	return holds(known.Underlying())
}
