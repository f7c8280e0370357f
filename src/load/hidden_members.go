package load

import (
	"go/ast"
	"go/token"
	"go/types"
)

// withoutHiddenMembers makes up for go/types, which takes s.N for the nearest N that it can see. If
// a missing import may have a nearer one, this checks the files again with a name that nothing has
// in its place. Its type is then unknown, and so is each that's worked out from it.
func withoutHiddenMembers(fset *token.FileSet, files []*ast.File, pkg *types.Package, info *types.Info) (*types.Package, *types.Info) {
	isAnyHidden := false
	for selector, member := range info.Selections {
		if depth := len(member.Index()) - 1; member.Obj().Exported() && hasUnknownMembers(member.Recv(), depth-1) {
			defer func(name string) { selector.Sel.Name = name }(selector.Sel.Name)
			selector.Sel.Name, isAnyHidden = "_", true
		}
	}
	if !isAnyHidden {
		return pkg, info
	}
	info = newInfo()
	pkg, _ = typeCheck(fset, files, &standardImporter{}, info)
	return withoutHiddenMembers(fset, files, pkg, info)
}

// hasUnknownMembers says whether a missing import may give a type a member at this depth or less.
func hasUnknownMembers(owner types.Type, depth int) bool {
	if depth < 0 {
		return false
	}
	if pointer, ok := owner.Underlying().(*types.Pointer); ok {
		owner = pointer.Elem()
	}
	switch u := owner.Underlying().(type) {
	case *types.Basic:
		return u.Kind() == types.Invalid
	case *types.Interface:
		for i := range u.NumEmbeddeds() {
			if hasUnknownMembers(u.EmbeddedType(i), depth) {
				return true
			}
		}
	case *types.Struct:
		for i := range u.NumFields() {
			if u.Field(i).Embedded() && hasUnknownMembers(u.Field(i).Type(), depth-1) {
				return true
			}
		}
	}
	return false
}
