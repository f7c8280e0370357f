// The Go side of golang.stet. stet adds its types and a main function to this package.
package main

import (
	"fmt"
	"go/ast"
	"go/format"
	"go/token"
	"go/types"
	"slices"

	"untangle/src/excerpt"
	"untangle/src/load"
)

func Format(source string) (string, error) {
	formatted, err := format.Source([]byte(source))
	if err != nil {
		return "", InvalidGo{Problems: load.Problems(err)}
	}
	return string(formatted), nil
}

func Read(file SourceFile, others []SourceFile) (Parsed, error) {
	sources := []load.Source{load.Source(file)}
	for _, other := range others {
		sources = append(sources, load.Source(other))
	}
	checked, problems := load.Check(sources)
	if problems != nil {
		return Parsed{}, InvalidGo{Problems: problems}
	}

	r := &reader{Index: excerpt.New(checked, file.Text)}
	tree := File{Code: r.code(excerpt.Span{From: checked.Syntax.FileStart, To: checked.Syntax.FileEnd})}
	for _, function := range r.Functions {
		r.results = function.Type.Results
		tree.Functions = append(tree.Functions, Function{
			Name: function.Name,
			Text: r.Text(function.Span),
			Body: r.block(function.Body),
		})
	}
	return Parsed{File: tree, MissingImports: checked.MissingImports}, nil
}

// reader turns Go's syntax tree into the one in syntax.stet.
type reader struct {
	*excerpt.Index
	results *ast.FieldList // These are the current function's.
	owners  []owner        // The innermost is last.
}

// owner is a statement that a break can leave.
type owner struct {
	id     int
	name   *string
	isLoop bool
}

func (r *reader) block(block *ast.BlockStmt) Arm { return r.arm(block.List) }

func (r *reader) arm(list []ast.Stmt) Arm {
	var arm Arm
	for _, node := range list {
		var name *string
		for label, ok := node.(*ast.LabeledStmt); ok; label, ok = node.(*ast.LabeledStmt) {
			arm.Statements = append(arm.Statements, r.statement(label, nil))
			node, name = label.Stmt, &label.Label.Name
		}
		if _, isEmpty := node.(*ast.EmptyStmt); !isEmpty {
			arm.Statements = append(arm.Statements, r.statement(node, name))
		}
	}
	return arm
}

func (r *reader) statement(node ast.Stmt, name *string) Statement {
	s := Statement{ID: r.Lines.Offset(node.Pos()), Line: r.Line(node.Pos()), Name: name}
	outer := r.owners
	defer func() { r.owners = outer }()
	switch node.(type) {
	case *ast.ForStmt, *ast.RangeStmt:
		r.owners = append(r.owners, owner{s.ID, name, true})
	case *ast.SwitchStmt, *ast.TypeSwitchStmt, *ast.SelectStmt:
		r.owners = append(r.owners, owner{s.ID, name, false})
	}

	header := func(body *ast.BlockStmt) Code { return r.code(excerpt.Span{From: node.Pos(), To: body.Lbrace}) }
	switch n := node.(type) {
	case *ast.LabeledStmt:
		s.Kind = KindLabel{n.Label.Name}
	case *ast.BranchStmt:
		s.Kind = r.jump(n)
	case *ast.ReturnStmt:
		s.Kind = KindStop{r.returnCode(n)}
	case *ast.BlockStmt:
		s.Kind, s.Arms = KindBlock{}, []Arm{r.block(n)}
	case *ast.IfStmt:
		s.Kind = KindBranch{Branch{Setup: r.optionalCode(n.Init), Condition: *r.condition(n.Cond)}}
		s.Arms = []Arm{r.block(n.Body), r.elseArm(n)}
	case *ast.ForStmt:
		s.Kind = KindForLoop{Loop{Setup: r.optionalCode(n.Init), Condition: r.condition(n.Cond), Step: r.optionalCode(n.Post)}}
		s.Arms = []Arm{r.block(n.Body)}
	case *ast.RangeStmt:
		s.Kind, s.Arms = KindRangeLoop{header(n.Body)}, []Arm{r.block(n.Body)}
	case *ast.SwitchStmt:
		s.Kind, s.Arms = KindChoice{Choice{Kind: ChoiceKindValues, Header: header(n.Body)}}, r.cases(n.Body)
	case *ast.TypeSwitchStmt:
		s.Kind, s.Arms = KindChoice{Choice{Kind: ChoiceKindTypes, Header: header(n.Body)}}, r.cases(n.Body)
	case *ast.SelectStmt:
		s.Kind, s.Arms = KindChoice{Choice{Kind: ChoiceKindSelect, Header: header(n.Body)}}, r.cases(n.Body)
	default:
		s.Kind = KindAction{r.code(excerpt.Of(n))}
		if r.isPanic(n) {
			s.Kind = KindStop{r.code(excerpt.Of(n))}
		}
	}
	return s
}

func (r *reader) jump(node *ast.BranchStmt) Kind {
	switch node.Tok {
	case token.GOTO:
		return KindGoto{Goto{Label: node.Label.Name}}
	case token.FALLTHROUGH:
		return KindFallThrough{}
	}
	exit := Exit{Continues: node.Tok == token.CONTINUE, HasLabel: node.Label != nil}
	for _, owner := range slices.Backward(r.owners) {
		isNamed := !exit.HasLabel || owner.name != nil && *owner.name == node.Label.Name
		if isNamed && (owner.isLoop || !exit.Continues) {
			exit.Owner = owner.id
			return KindExit{exit}
		}
	}
	panic("go/types accepted a break or continue that belongs to nothing")
}

func (r *reader) isPanic(node ast.Stmt) bool {
	if statement, ok := node.(*ast.ExprStmt); ok {
		if call, ok := ast.Unparen(statement.X).(*ast.CallExpr); ok {
			name, ok := ast.Unparen(call.Fun).(*ast.Ident)
			return ok && r.Info.Uses[name] == types.Universe.Lookup("panic")
		}
	}
	return false
}

// returnCode notes that a bare return uses the function's named results.
func (r *reader) returnCode(node *ast.ReturnStmt) Code {
	code := r.code(excerpt.Of(node))
	if node.Results == nil && r.results != nil {
		for _, field := range r.results.List {
			for _, name := range field.Names {
				code.Names.Uses = append(code.Names.Uses, Name{name.Name, r.Lines.Offset(name.Pos())})
			}
		}
	}
	return code
}

func (r *reader) elseArm(node *ast.IfStmt) Arm {
	switch other := node.Else.(type) {
	case *ast.BlockStmt:
		return r.block(other)
	case *ast.IfStmt:
		return r.arm([]ast.Stmt{other})
	}
	return Arm{}
}

func (r *reader) cases(block *ast.BlockStmt) []Arm {
	var arms []Arm
	for _, clause := range block.List {
		var arm Arm
		switch c := clause.(type) {
		case *ast.CaseClause:
			arm = r.arm(c.Body)
			for _, value := range c.List {
				arm.Values = append(arm.Values, r.code(excerpt.Of(value)))
			}
		case *ast.CommClause:
			arm = r.arm(c.Body)
			if c.Comm != nil {
				arm.Values = []Code{r.code(excerpt.Of(c.Comm))}
			}
		}
		arms = append(arms, arm)
	}
	return arms
}

func (r *reader) code(span excerpt.Span) Code {
	code := Code{Text: r.Text(span), Tokens: r.Tokens(span)}
	for _, body := range r.Bodies(span) {
		code.Bodies = append(code.Bodies, body.Index)
	}
	for _, name := range r.FreeNames(span) {
		code.Names.Uses = append(code.Names.Uses, Name{name.Text, name.DeclaredAt})
	}
	for _, name := range r.OwnNames(span) {
		code.Variables = append(code.Variables, name.DeclaredAt)
		switch name.Role {
		case excerpt.Declares:
			code.Names.Declares = append(code.Names.Declares, Name{name.Text, name.DeclaredAt})
		case excerpt.Reuses:
			code.Names.Reuses = append(code.Names.Reuses, Name{name.Text, name.DeclaredAt})
		}
	}
	return code
}

func (r *reader) optionalCode(node ast.Stmt) *Code {
	if node == nil {
		return nil
	}
	code := r.code(excerpt.Of(node))
	return &code
}

func (r *reader) condition(node ast.Expr) *Condition {
	if node == nil {
		return nil
	}
	written := r.Text(excerpt.Of(node))
	return &Condition{Logic: r.logic(node), Written: &written}
}

func (r *reader) logic(node ast.Expr) Logic {
	node = ast.Unparen(node)
	test := Test{Code: r.code(excerpt.Of(node))}
	switch n := node.(type) {
	case *ast.UnaryExpr:
		if n.Op == token.NOT {
			return LogicNegation{r.logic(n.X)}
		}
	case *ast.BinaryExpr:
		switch n.Op {
		case token.LAND:
			return LogicBoth{r.logic(n.X), r.logic(n.Y)}
		case token.LOR:
			return LogicEither{r.logic(n.X), r.logic(n.Y)}
		}
		return r.comparison(n, test)
	}
	test.Code.Text = protect(node, test.Code.Text)
	test.Opposite = "!" + test.Code.Text
	return LogicTest{test}
}

var oppositeOperators = map[token.Token]token.Token{
	token.EQL: token.NEQ, token.NEQ: token.EQL,
	token.LSS: token.GEQ, token.GEQ: token.LSS,
	token.GTR: token.LEQ, token.LEQ: token.GTR,
}

func (r *reader) comparison(node *ast.BinaryExpr, test Test) Logic {
	left, right := excerpt.Of(node.X), excerpt.Of(node.Y)
	spell := func(operator token.Token) string {
		return protect(node, fmt.Sprint(r.Text(left), " ", operator, " ", r.Text(right)))
	}

	// With a NaN, a < b and a >= b are both false, so neither is the other's opposite.
	isExact := node.Op == token.EQL || node.Op == token.NEQ || r.isOrdered(node.X) && r.isOrdered(node.Y)
	if !isExact {
		test.Code.Text, test.Opposite = spell(node.Op), "!("+spell(node.Op)+")"
		return LogicTest{test}
	}

	operator := node.Op
	if operator == token.NEQ || operator == token.GEQ || operator == token.LEQ {
		operator = oppositeOperators[operator]
	}
	test.Code.Tokens = fmt.Sprint(r.Tokens(left), " ", operator, " ", r.Tokens(right))
	test.Code.Text, test.Opposite = spell(operator), spell(oppositeOperators[operator])
	if operator != node.Op {
		return LogicNegation{LogicTest{test}}
	}
	return LogicTest{test}
}

// isOrdered says whether any two values of the expression's type are equal or in order.
func (r *reader) isOrdered(node ast.Expr) bool {
	if known := r.Info.TypeOf(node); known != nil {
		basic, ok := known.Underlying().(*types.Basic)
		return ok && basic.Info()&(types.IsInteger|types.IsString) != 0
	}
	return false
}

// protect adds parentheses if a brace in the text could be taken for the start of a block.
func protect(node ast.Node, text string) string {
	for inner := range ast.Preorder(node) {
		if _, ok := inner.(*ast.CompositeLit); ok {
			return "(" + text + ")"
		}
	}
	return text
}
