package effects

import (
	"fmt"
	"go/ast"
	"go/types"
)

// countMentions counts each function's mentions of the package's variables, functions and methods.
// Go orders its initializers by those, and any file may have one that calls the function.
func (t *Tests) countMentions() {
	for _, function := range t.Functions { // A literal comes after the function that it's in.
		for _, name := range t.NamesIn(function.Body) {
			if mentioned := t.mentionedBy(name); mentioned != "" {
				t.used[name] = fmt.Sprint(mentioned, " in function ", function.Index)
				t.totals[t.used[name]]++
			}
		}
	}
}

// mentionedBy returns "" if the name makes no difference to that order.
func (t *Tests) mentionedBy(name *ast.Ident) string {
	object := t.ObjectOf(name)
	switch object.(type) {
	case nil:
		if t.MayBeOurs(name) {
			return name.Name
		}
	case *types.Var:
		if object.Parent() == t.Package.Scope() {
			return name.Name
		}
	case *types.Func:
		if object.Pkg() == t.Package {
			return fmt.Sprint(object.Pos())
		}
	}
	return ""
}
