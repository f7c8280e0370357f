// The Go side of golang.stet. stet adds its types and a main function to this package.
package main

import (
	"fmt"
	"go/ast"
	"go/format"
	"go/token"
	"go/types"
	"slices"
	"strings"

	"untangle/src/effects"
	"untangle/src/excerpt"
	"untangle/src/load"
)

func Format(source string) (string, error) {
	formatted, err := format.Source([]byte(source))
	if err != nil {
		return "", InvalidGo{Problems: load.Problems(err)}
	}
	return string(formatted), nil
}

func Read(file SourceFile, others []SourceFile) (FlatFile, error) {
	var sources []load.Source
	for _, other := range others {
		sources = append(sources, load.Source(other))
	}
	checked, problems := load.Check(load.Source(file), sources)
	if problems != nil {
		return FlatFile{}, InvalidGo{Problems: problems}
	}

	r := &reader{Index: excerpt.New(checked, file.Text), boolTypes: []types.Type{types.Typ[types.Bool]}}
	r.tests = effects.New(r.Index)
	tree := FlatFile{MissingImports: checked.MissingImports}
	tree.Code = r.codeWithComments(excerpt.Span{From: checked.Syntax.FileStart, To: checked.Syntax.FileEnd})
	for _, doubt := range checked.Doubts {
		tree.Doubts = append(tree.Doubts, Doubt(doubt))
	}
	for _, name := range types.Universe.Names() {
		if scope, _ := checked.Info.Scopes[checked.Syntax].LookupParent(name, token.NoPos); scope != types.Universe {
			tree.Redeclared = append(tree.Redeclared, name)
		}
	}
	for _, group := range checked.Syntax.Comments {
		for _, comment := range group.List {
			tree.Comments = append(tree.Comments, comment.Text)
		}
	}
	for _, function := range r.Functions {
		r.results = function.Type.Results
		body := Statement{Kind: KindBlock{}, Arms: []Arm{r.block(function.Body)}}
		tree.Functions = append(tree.Functions, FlatFunction{
			Declaration: function.Declaration,
			Text:        r.Text(function.Span),
			Statements:  flatten(nil, body),
			Identifiers: function.Identifiers(),
		})
	}
	return tree, nil
}

func flatten(list []FlatStatement, statement Statement) []FlatStatement {
	var sizes []int
	for i, arm := range statement.Arms {
		for _, inner := range arm.Statements {
			list = flatten(list, inner)
		}
		sizes = append(sizes, len(arm.Statements))
		statement.Arms[i].Statements = nil
	}
	return append(list, FlatStatement{Statement: statement, ArmSizes: sizes})
}

// reader turns Go's syntax tree into the one in syntax.stet.
type reader struct {
	*excerpt.Index
	tests   *effects.Tests
	results *ast.FieldList // These are the current function's.
	owners  []owner        // The innermost is last.

	boolTypes []types.Type // Each that a test has had, by its number.
}

// owner is a statement that a break can leave.
type owner struct {
	id     int
	name   *string
	isLoop bool
}

func (r *reader) block(block *ast.BlockStmt) Arm { return r.arm(block.List, excerpt.Of(block)) }

// arm reads the statements, and gives them the comments in the rest of the span.
func (r *reader) arm(list []ast.Stmt, span excerpt.Span) Arm {
	var arm Arm

	// commentsUpTo returns those that the last statement doesn't take.
	commentsUpTo := func(to token.Pos) []string {
		gap := excerpt.Span{From: span.From, To: to}
		comments := r.Comments(gap)
		for len(arm.Statements) > 0 && len(comments) > 0 && r.Line(comments[0].From) == r.Line(gap.From) {
			last := &arm.Statements[len(arm.Statements)-1]
			if len(last.Arms) > 0 && last.Line == r.Line(gap.From) {
				last.Above = append(last.Above, comments[0].Text) // It's about all of a one-line if.
			} else {
				last.Beside = append(last.Beside, comments[0].Text)
			}
			gap.From, comments = comments[0].To, comments[1:]
		}
		return r.Above(comments, gap)
	}
	add := func(node ast.Stmt, name *string, end token.Pos) {
		statement := r.statement(node, name)
		statement.Above = append(commentsUpTo(node.Pos()), statement.Above...)
		arm.Statements = append(arm.Statements, statement)
		span.From = end
	}

	for _, node := range list {
		var name *string
		for label, ok := node.(*ast.LabeledStmt); ok; label, ok = node.(*ast.LabeledStmt) {
			add(label, nil, label.Label.End())
			node, name = label.Stmt, &label.Label.Name
		}
		if _, isEmpty := node.(*ast.EmptyStmt); !isEmpty {
			add(node, name, node.End())
		}
	}
	arm.Closing = commentsUpTo(span.To)
	return arm
}

// header returns the part of a statement whose comments have no place in it, and so go above it.
func header(node ast.Stmt) excerpt.Span {
	span := excerpt.Span{From: node.Pos(), To: node.Pos()}
	switch n := node.(type) {
	case *ast.BranchStmt:
		span.To = n.End()
	case *ast.IfStmt:
		span.To = n.Body.Lbrace
	case *ast.ForStmt:
		span.To = n.Body.Lbrace
	case *ast.RangeStmt:
		span.To = n.Body.Lbrace
	case *ast.SwitchStmt:
		span.To = n.Body.Lbrace
	case *ast.TypeSwitchStmt:
		span.To = n.Body.Lbrace
	case *ast.SelectStmt:
		span.To = n.Body.Lbrace
	}
	return span
}

func (r *reader) statement(node ast.Stmt, name *string) Statement {
	s := Statement{ID: r.Lines.Offset(node.Pos()), Line: r.Line(node.Pos()), Name: name, Above: r.Texts(header(node))}
	outer := r.owners
	defer func() { r.owners = outer }()
	switch node.(type) {
	case *ast.ForStmt, *ast.RangeStmt:
		r.owners = append(r.owners, owner{s.ID, name, true})
	case *ast.SwitchStmt, *ast.TypeSwitchStmt, *ast.SelectStmt:
		r.owners = append(r.owners, owner{s.ID, name, false})
	}

	switch n := node.(type) {
	case *ast.LabeledStmt:
		s.Kind = KindLabel{n.Label.Name}
	case *ast.BranchStmt:
		s.Kind = r.jump(n)
	case *ast.ReturnStmt:
		s.Kind = KindStop{r.returnCode(n)}
	case *ast.BlockStmt:
		s.Kind, s.Arms = KindBlock{}, []Arm{r.block(n)}
	case *ast.IfStmt:
		s.Kind = KindBranch{Branch{Setup: r.optionalCode(n.Init), Condition: *r.condition(n.Cond)}}
		s.Arms = []Arm{r.block(n.Body), r.elseArm(n)}
	case *ast.ForStmt:
		s.Kind = KindForLoop{Loop{Setup: r.optionalCode(n.Init), Condition: r.condition(n.Cond), Step: r.optionalCode(n.Post)}}
		s.Arms = []Arm{r.block(n.Body)}
	case *ast.RangeStmt:
		s.Kind = KindRangeLoop{RangeLoop{Header: r.code(header(n)), HasIterator: !isPlainRange(r.Info.TypeOf(n.X))}}
		s.Arms = []Arm{r.block(n.Body)}
	case *ast.SwitchStmt:
		r.choice(&s, r.switchKind(n), n, n.Body)
	case *ast.TypeSwitchStmt:
		r.choice(&s, ChoiceKindTypes, n, n.Body)
	case *ast.SelectStmt:
		r.choice(&s, ChoiceKindSelect, n, n.Body)
	default:
		code := r.codeWithComments(excerpt.Of(n))
		code.Assigns = r.assigned(n)
		if isVar(n) && code.Names.Declares == nil { // No goto may jump over it, even so.
			code.Names.Declares = []Name{{"_", s.ID}}
		}
		s.Kind = KindAction{code}
		if load.IsPanic(r.Info, n) {
			s.Kind = KindStop{code}
		}
	}
	return s
}

func (r *reader) jump(node *ast.BranchStmt) Kind {
	switch node.Tok {
	case token.GOTO:
		return KindGoto{Goto{Label: node.Label.Name}}
	case token.FALLTHROUGH:
		return KindFallThrough{}
	}
	exit := Exit{Continues: node.Tok == token.CONTINUE, HasLabel: node.Label != nil}
	for _, owner := range slices.Backward(r.owners) {
		isNamed := !exit.HasLabel || owner.name != nil && *owner.name == node.Label.Name
		if isNamed && (owner.isLoop || !exit.Continues) {
			exit.Owner = owner.id
			return KindExit{exit}
		}
	}
	panic("go/types accepted a break or continue that belongs to nothing")
}

func isVar(node ast.Stmt) bool {
	statement, ok := node.(*ast.DeclStmt)
	return ok && statement.Decl.(*ast.GenDecl).Tok == token.VAR
}

// isPlainRange says whether a range over this type is known to call no function.
func isPlainRange(known types.Type) bool {
	if known == nil {
		return false
	}
	switch t := known.Underlying().(type) {
	case *types.Basic:
		return t.Kind() != types.Invalid
	case *types.Array, *types.Pointer, *types.Slice, *types.Map, *types.Chan:
		return true
	case *types.Union: // Go only ranges over a type parameter if all its types are of one kind.
		return isPlainRange(t.Term(0).Type())
	case *types.Interface:
		return t.NumEmbeddeds() == 1 && isPlainRange(t.EmbeddedType(0))
	}
	return false
}

func (r *reader) assigned(node ast.Stmt) *Name {
	var target ast.Expr
	switch n := node.(type) {
	case *ast.IncDecStmt:
		target = n.X
	case *ast.AssignStmt:
		if n.Tok != token.DEFINE && len(n.Lhs) == 1 && !hasBraces(n) {
			target = n.Lhs[0]
		}
	}
	if variable, ok := target.(*ast.Ident); ok {
		for _, name := range r.OwnNames(excerpt.Of(variable)) {
			return &Name{name.Text, name.DeclaredAt}
		}
	}
	return nil
}

// returnCode notes that a bare return uses the function's named results.
func (r *reader) returnCode(node *ast.ReturnStmt) Code {
	code := r.codeWithComments(excerpt.Of(node))
	if node.Results == nil && r.results != nil {
		for _, field := range r.results.List {
			for _, name := range field.Names {
				code.Names.Uses = append(code.Names.Uses, Name{name.Name, r.Lines.Offset(name.Pos())})
			}
		}
	}
	return code
}

func (r *reader) elseArm(node *ast.IfStmt) Arm {
	span := excerpt.Span{From: node.Body.End(), To: node.End()}
	switch other := node.Else.(type) {
	case *ast.BlockStmt:
		arm := r.arm(other.List, span)
		arm.KeepsBraces = true
		return arm
	case *ast.IfStmt:
		return r.arm([]ast.Stmt{other}, span)
	}
	return Arm{}
}

func (r *reader) choice(s *Statement, kind ChoiceKind, node ast.Stmt, block *ast.BlockStmt) {
	s.Kind = KindChoice{Choice{Kind: kind, Header: r.code(header(node))}}
	if len(block.List) == 0 {
		s.Above = append(s.Above, r.Texts(excerpt.Of(block))...)
	}

	from := block.Lbrace
	for i, clause := range block.List {
		values, colon, body := partsOf(clause)
		to := block.Rbrace
		if i+1 < len(block.List) {
			to = r.headingStart(clause.End(), block.List[i+1].Pos())
		}
		arm := r.arm(body, excerpt.Span{From: colon, To: to})
		arm.Heading = r.Texts(excerpt.Span{From: from, To: colon})
		for _, value := range values {
			arm.Values = append(arm.Values, r.code(excerpt.Of(value)))
		}
		s.Arms = append(s.Arms, arm)
		from = to
	}
}

// switchKind relies on go/types, which refuses two cases with the same integer or string.
func (r *reader) switchKind(node *ast.SwitchStmt) ChoiceKind {
	if node.Tag == nil || !r.isOrdered(node.Tag) {
		return ChoiceKindValues
	}
	for _, clause := range node.Body.List {
		for _, value := range clause.(*ast.CaseClause).List {
			if r.Info.Types[value].Value == nil {
				return ChoiceKindValues
			}
		}
	}
	return ChoiceKindConstants
}

func partsOf(clause ast.Stmt) (values []ast.Node, colon token.Pos, body []ast.Stmt) {
	if c, ok := clause.(*ast.CommClause); ok {
		if c.Comm != nil {
			values = []ast.Node{c.Comm}
		}
		return values, c.Colon, c.Body
	}
	c := clause.(*ast.CaseClause)
	for _, value := range c.List {
		values = append(values, value)
	}
	return values, c.Colon, c.Body
}

// headingStart finds the first comment between two cases that isn't indented under the first.
func (r *reader) headingStart(from, nextCase token.Pos) token.Pos {
	column := func(at token.Pos) int { return r.Lines.PositionFor(at, false).Column }
	for _, comment := range r.Comments(excerpt.Span{From: from, To: nextCase}) {
		if column(comment.From) <= column(nextCase) {
			return comment.From
		}
	}
	return nextCase
}

// codeWithComments is for a whole statement, which is never taken apart.
func (r *reader) codeWithComments(span excerpt.Span) Code {
	code := r.code(span)
	code.Text = r.Text(span)
	return code
}

func (r *reader) code(span excerpt.Span) Code {
	code := Code{Text: r.TextWithoutComments(span), Tokens: r.Tokens(span)}
	for _, body := range r.Bodies(span) {
		code.Bodies = append(code.Bodies, body.Index)
	}
	for _, name := range r.FreeNames(span) {
		code.Names.Uses = append(code.Names.Uses, Name{name.Text, name.DeclaredAt})
	}
	for _, name := range r.OwnNames(span) {
		code.Variables = append(code.Variables, name.DeclaredAt)
		switch name.Role {
		case excerpt.Declares:
			code.Names.Declares = append(code.Names.Declares, Name{name.Text, name.DeclaredAt})
		case excerpt.Reuses:
			code.Names.Reuses = append(code.Names.Reuses, Name{name.Text, name.DeclaredAt})
		}
	}
	return code
}

func (r *reader) optionalCode(node ast.Stmt) *Code {
	if node == nil {
		return nil
	}
	code := r.code(excerpt.Of(node))
	return &code
}

func (r *reader) condition(node ast.Expr) *Condition {
	if node == nil {
		return nil
	}
	written := r.TextWithoutComments(excerpt.Of(node))
	return &Condition{Logic: r.logic(node, 0), Written: &written}
}

// maxLogicDepth keeps a condition shallow enough for the port. A deeper part counts as one test.
const maxLogicDepth = 40

func (r *reader) logic(node ast.Expr, depth int) Logic {
	node = ast.Unparen(node)
	unary, _ := node.(*ast.UnaryExpr)
	binary, _ := node.(*ast.BinaryExpr)
	isCompound := binary != nil && (binary.Op == token.LAND || binary.Op == token.LOR)
	switch {
	case unary != nil && unary.Op == token.NOT && depth < maxLogicDepth:
		return LogicNegation{r.logic(unary.X, depth+1)}
	case isCompound && depth < maxLogicDepth:
		return r.balanced(operands(nil, node, binary.Op), binary.Op, depth)
	case binary != nil && !isCompound:
		return r.comparison(binary)
	}

	test := r.test(node, r.boolType(node))
	if isCompound || hasBraces(node) {
		test.Code.Text = "(" + test.Code.Text + ")"
	}
	test.Opposite = "!" + test.Code.Text
	return LogicTest{test}
}

func (r *reader) test(node ast.Expr, boolType BoolType) Test {
	test := Test{Code: r.code(excerpt.Of(node)), BoolType: boolType, ID: r.Lines.Offset(node.Pos())}
	if r.tests.IsHarmless(node) {
		test.IsHarmless = true
		for _, use := range r.tests.UsesIn(node) {
			test.Uses = append(test.Uses, Use(use))
		}
	}
	return test
}

func (r *reader) boolType(node ast.Expr) BoolType {
	// This is how go/types spells a type that it couldn't load, even as part of another.
	known := types.Default(types.Unalias(r.Info.TypeOf(node)))
	if known == nil || strings.Contains(known.String(), "invalid type") {
		return BoolTypeUnknown{}
	}
	number := slices.IndexFunc(r.boolTypes, func(other types.Type) bool { return types.Identical(known, other) })
	if number < 0 {
		number, r.boolTypes = len(r.boolTypes), append(r.boolTypes, known)
	}
	return BoolTypeKnown{number}
}

// operands lists the parts of a chain such as a && b && c.
func operands(list []ast.Expr, node ast.Expr, operator token.Token) []ast.Expr {
	if binary, ok := ast.Unparen(node).(*ast.BinaryExpr); ok && binary.Op == operator {
		return operands(operands(list, binary.X, operator), binary.Y, operator)
	}
	return append(list, node)
}

func (r *reader) balanced(chain []ast.Expr, operator token.Token, depth int) Logic {
	if len(chain) == 1 {
		return r.logic(chain[0], depth)
	}
	left := r.balanced(chain[:len(chain)/2], operator, depth+1)
	right := r.balanced(chain[len(chain)/2:], operator, depth+1)
	if operator == token.LAND {
		return LogicBoth{left, right}
	}
	return LogicEither{left, right}
}

var oppositeOperators = map[token.Token]token.Token{
	token.EQL: token.NEQ, token.NEQ: token.EQL,
	token.LSS: token.GEQ, token.GEQ: token.LSS,
	token.GTR: token.LEQ, token.LEQ: token.GTR,
}

func (r *reader) comparison(node *ast.BinaryExpr) Logic {
	test := r.test(node, BoolTypeUntyped{})
	left, right := excerpt.Of(node.X), excerpt.Of(node.Y)
	spell := func(operator token.Token) string {
		return protect(node, fmt.Sprint(r.TextWithoutComments(left), " ", operator, " ", r.TextWithoutComments(right)))
	}

	// With a NaN, a < b and a >= b are both false, so neither is the other's opposite.
	isExact := node.Op == token.EQL || node.Op == token.NEQ || r.isOrdered(node.X) && r.isOrdered(node.Y)
	if !isExact {
		test.Code.Text, test.Opposite = spell(node.Op), "!("+spell(node.Op)+")"
		return LogicTest{test}
	}

	operator := node.Op
	if operator == token.NEQ || operator == token.GEQ || operator == token.LEQ {
		operator = oppositeOperators[operator]
	}
	test.Code.Tokens = fmt.Sprint(r.Tokens(left), " ", operator, " ", r.Tokens(right))
	test.Code.Text, test.Opposite = spell(operator), spell(oppositeOperators[operator])
	if operator != node.Op {
		return LogicNegation{LogicTest{test}}
	}
	return LogicTest{test}
}

// isOrdered says whether any two values of the expression's type are equal or in order.
func (r *reader) isOrdered(node ast.Expr) bool {
	if known := r.Info.TypeOf(node); known != nil {
		basic, ok := known.Underlying().(*types.Basic)
		return ok && basic.Info()&(types.IsInteger|types.IsString) != 0
	}
	return false
}

// protect adds parentheses if a brace in the text could be taken for the start of a block.
func protect(node ast.Node, text string) string {
	if hasBraces(node) {
		return "(" + text + ")"
	}
	return text
}

func hasBraces(node ast.Node) bool {
	for inner := range ast.Preorder(node) {
		switch inner.(type) {
		case *ast.CompositeLit, *ast.FuncLit:
			return true
		}
	}
	return false
}
