package effects

import (
	"go/ast"
	"go/types"
)

// countMentions counts each function's mentions of the package's variables, functions and methods.
// Go orders its initializers by those, and any file may have one that calls the function.
func (t *Tests) countMentions() {
	// A literal comes after the function that it's in. So its mentions add to both totals, and then
	// go by its own.
	for _, function := range t.Functions {
		totals := tally{}
		for _, name := range t.NamesIn(function.Body) {
			if mentioned, ok := t.mentionedBy(name); ok {
				t.mentions[name] = t.count(totals, mentioned)
			}
		}
	}
}

// mentionedBy returns false if the name makes no difference to that order.
func (t *Tests) mentionedBy(name *ast.Ident) (thing, bool) {
	switch object := t.ObjectOf(name).(type) {
	case nil:
		return thing{spelled: name.Name}, t.MayBeOurs(name)
	case *types.Var:
		return thing{declaredAt: object.Pos()}, object.Parent() == t.Package.Scope()
	case *types.Func:
		return thing{declaredAt: object.Pos()}, object.Pkg() == t.Package
	}
	return thing{}, false
}
