// Package excerpt says what lies between two positions of a checked file.
package excerpt

import (
	"cmp"
	"fmt"
	"go/ast"
	"go/scanner"
	"go/token"
	"go/types"
	"slices"
	"strings"

	"untangle/src/load"
)

// Span is a part of the file. It doesn't include To.
type Span struct{ From, To token.Pos }

func Of(node ast.Node) Span { return Span{node.Pos(), node.End()} }

func (s Span) start() token.Pos { return s.From }

// Function is a declared function or a literal. Its span is its body.
type Function struct {
	Span
	Index       int
	Declaration int // The index of the file's declaration that it is, or is in.
	Type        *ast.FuncType
	Body        *ast.BlockStmt
	whole       ast.Node
}

// Identifiers returns each one that's in the function, apart from its own name.
func (f Function) Identifiers() []string {
	declaration, _ := f.whole.(*ast.FuncDecl)
	var names []string
	for node := range ast.Preorder(f.whole) {
		if ident, ok := node.(*ast.Ident); ok && (declaration == nil || ident != declaration.Name) {
			names = append(names, ident.Name)
		}
	}
	slices.Sort(names)
	return slices.Compact(names)
}

// Role says what an identifier does to the scope of its statement.
type Role int

const (
	Uses Role = iota
	Declares
	Reuses
)

// Name is an identifier that's looked up in scopes, so it isn't a field or a label.
type Name struct {
	Span
	Text       string
	DeclaredAt int // The offset of a local declaration, or else 0.
	Role       Role
}

type word struct {
	Span
	text string
}

// Index has the parts of a file, each in the order of the source.
type Index struct {
	*load.File
	Functions []Function
	source    string
	words     []word
	names     []Name
	comments  []Comment
}

func New(file *load.File, source string) *Index {
	x := &Index{File: file, source: source}
	x.findWords()
	x.findComments()
	for index, declaration := range file.Syntax.Decls {
		x.findFunctionsAndNames(declaration, index)
	}
	slices.SortFunc(x.names, func(a, b Name) int { return cmp.Compare(a.From, b.From) })
	slices.SortFunc(x.Functions, func(a, b Function) int { return cmp.Compare(a.From, b.From) })
	for i := range x.Functions {
		x.Functions[i].Index = i
	}
	return x
}

func (x *Index) findWords() {
	lines := token.NewFileSet().AddFile("", -1, len(x.source))
	var input scanner.Scanner
	input.Init(lines, []byte(x.source), nil, 0)
	for at, kind, text := input.Scan(); kind != token.EOF; at, kind, text = input.Scan() {
		if !kind.IsLiteral() {
			text = kind.String()
		}
		from := x.Lines.Pos(lines.Offset(at))
		x.words = append(x.words, word{Span{from, from + 1}, text})
	}
}

func (x *Index) findFunctionsAndNames(declaration ast.Decl, index int) {
	isDeclared, isSelected := map[ast.Expr]bool{}, map[ast.Expr]bool{}
	ast.Inspect(declaration, func(node ast.Node) bool {
		switch n := node.(type) {
		case *ast.FuncDecl:
			if n.Body != nil {
				x.Functions = append(x.Functions, Function{Span: Of(n.Body), Declaration: index, Type: n.Type, Body: n.Body, whole: n})
			}
		case *ast.FuncLit:
			x.Functions = append(x.Functions, Function{Span: Of(n.Body), Declaration: index, Type: n.Type, Body: n.Body, whole: n})
		case *ast.AssignStmt:
			for _, target := range n.Lhs {
				isDeclared[target] = n.Tok == token.DEFINE
			}
		case *ast.RangeStmt:
			isDeclared[n.Key], isDeclared[n.Value] = n.Tok == token.DEFINE, n.Tok == token.DEFINE
		case *ast.ValueSpec:
			for _, name := range n.Names {
				isDeclared[name] = true
			}
		case *ast.TypeSpec:
			isDeclared[n.Name] = true
		case *ast.SelectorExpr:
			isSelected[n.Sel] = true
		case *ast.Ident:
			if !isSelected[n] && n.Name != "_" {
				x.addName(n, isDeclared[n])
			}
		}
		return true
	})
}

func (x *Index) addName(ident *ast.Ident, isDeclared bool) {
	name := Name{Span: Of(ident), Text: ident.Name}
	object, isNew := x.Info.Defs[ident]
	switch {
	case isNew && isDeclared:
		name.Role = Declares
	case isDeclared:
		name.Role = Reuses
	}
	if !isNew || x.Info.Uses[ident] != nil { // An embedded field is new, and also uses its type.
		object = x.ObjectOf(ident)
	}

	switch object.(type) {
	case nil:
		if isNew { // It's the variable of a type switch, which has an object for each case.
			name.DeclaredAt = x.Lines.Offset(ident.Pos())
		}
	case *types.Label:
		return
	case *types.Var, *types.Const, *types.TypeName:
		if field, ok := object.(*types.Var); ok && field.IsField() {
			return
		}
		if object.Pkg() == x.Package && object.Parent() != nil && object.Parent() != x.Package.Scope() {
			name.DeclaredAt = x.Lines.Offset(object.Pos())
		}
	}
	x.names = append(x.names, name)
}

// within returns the parts that start in the span.
func within[T interface{ start() token.Pos }](parts []T, span Span) []T {
	compare := func(part T, at token.Pos) int { return cmp.Compare(part.start(), at) }
	from, _ := slices.BinarySearchFunc(parts, span.From, compare)
	to, _ := slices.BinarySearchFunc(parts, span.To, compare)
	return parts[from:max(from, to)]
}

// Bodies returns the outermost functions whose bodies are inside the span.
func (x *Index) Bodies(span Span) []Function {
	var bodies []Function
	rest := Span{span.From + 1, span.To} // A body isn't inside itself.
	for found := within(x.Functions, rest); len(found) > 0; found = within(x.Functions, rest) {
		bodies = append(bodies, found[0])
		rest.From = found[0].To
	}
	return bodies
}

// gaps returns the parts of the span that are before, between and after its bodies.
func (x *Index) gaps(span Span) []Span {
	var gaps []Span
	for _, body := range x.Bodies(span) {
		gaps = append(gaps, Span{span.From, body.From})
		span.From = body.To
	}
	return append(gaps, span)
}

func (x *Index) slice(span Span) string {
	return x.source[x.Lines.Offset(span.From):x.Lines.Offset(span.To)]
}

// Text returns the source, with each body replaced by its index between two zero bytes.
func (x *Index) Text(span Span) string {
	var text strings.Builder
	for _, body := range x.Bodies(span) {
		fmt.Fprintf(&text, "%s\x00%d\x00", x.slice(Span{span.From, body.From}), body.Index)
		span.From = body.To
	}
	return text.String() + x.slice(span)
}

// Tokens returns the tokens with spaces between them, and a zero byte for each body.
func (x *Index) Tokens(span Span) string {
	var tokens []string
	for i, gap := range x.gaps(span) {
		if i > 0 {
			tokens = append(tokens, "\x00")
		}
		for _, word := range within(x.words, gap) {
			tokens = append(tokens, word.text)
		}
	}
	return strings.Join(tokens, " ")
}

// OwnNames returns the names that aren't in a body.
func (x *Index) OwnNames(span Span) []Name {
	var names []Name
	for _, gap := range x.gaps(span) {
		names = append(names, within(x.names, gap)...)
	}
	return names
}

// FreeNames returns the names that are declared outside the span, even if they're used in a body.
func (x *Index) FreeNames(span Span) []Name {
	var names []Name
	for _, name := range within(x.names, span) {
		if name.DeclaredAt < x.Lines.Offset(span.From) {
			names = append(names, name)
		}
	}
	return names
}

// Line ignores //line directives, which translators often leave.
func (x *Index) Line(at token.Pos) int { return x.Lines.PositionFor(at, false).Line }
