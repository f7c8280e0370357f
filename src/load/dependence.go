package load

import (
	"go/ast"
	"go/token"
	"go/types"
	"slices"
	"sort"
	"strings"
)

// declaration is a function, a method, or one entry of an import, const, var or type at the top level.
type declaration struct {
	ast.Node
	file *Resolver

	// What others can see of it is its outside, which is all but the bodies of its functions.
	outside, bodies part
	blocks          []*ast.BlockStmt // These are the outermost of those bodies.
}

type part struct {
	depends bool    // It depends on an import that couldn't be loaded.
	users   []*part // These depend on one if this does.
}

func (p *part) markDependent() {
	if !p.depends {
		p.depends = true
		for _, user := range p.users {
			user.markDependent()
		}
	}
}

func (p *part) use(other *part) {
	other.users = append(other.users, p)
	if other.depends {
		p.markDependent()
	}
}

// dependence says which declarations depend on an import that couldn't be loaded.
type dependence struct {
	pkg          *types.Package
	info         *types.Info
	missing      []string
	files        []*Resolver
	declarations []*declaration     // In the order of their positions.
	nameClashes  map[token.Pos]bool // Our own names that go/types took for a missing import's.
}

func findDependence(files []*ast.File, pkg *types.Package, info *types.Info, missing []string) *dependence {
	d := &dependence{pkg: pkg, info: info, missing: missing, nameClashes: map[token.Pos]bool{}}
	for _, syntax := range files {
		file := newResolver(syntax, info, missing)
		d.files = append(d.files, file)
		d.addNameClashes(file)
		d.addDeclarations(file)
	}
	for _, user := range d.declarations {
		d.addUses(user, user.Node, &user.outside)
		if spec, ok := user.Node.(*ast.TypeSpec); ok {
			d.addMethods(user, spec)
		}
	}
	return d
}

// mayExplain says whether a complaint is in an import, or in a declaration that depends on one.
func (d *dependence) mayExplain(complaint types.Error) bool {
	found := d.at(complaint.Pos)
	if found == nil {
		return false
	}
	_, isImport := found.Node.(*ast.ImportSpec)
	return isImport || found.outside.depends || found.bodies.depends ||
		d.nameClashes[complaint.Pos] && strings.Contains(complaint.Msg, " already declared through import ")
}

// at returns the declaration that holds a position, or nil.
func (d *dependence) at(pos token.Pos) *declaration {
	i := sort.Search(len(d.declarations), func(i int) bool { return d.declarations[i].End() > pos })
	if i == len(d.declarations) || d.declarations[i].Pos() > pos {
		return nil
	}
	return d.declarations[i]
}

// addNameClashes allows for go/types, which guesses that a package's name is the end of its path.
func (d *dependence) addNameClashes(file *Resolver) {
	for _, spec := range file.imports.missing {
		if guess := d.info.PkgNameOf(spec); guess != nil && spec.Name == nil && !isCgo(spec) {
			if ours := d.pkg.Scope().Lookup(guess.Name()); ours != nil {
				d.nameClashes[ours.Pos()] = true
			}
		}
	}
}

func (d *dependence) addDeclarations(file *Resolver) {
	for _, node := range file.Syntax.Decls {
		group, ok := node.(*ast.GenDecl)
		if !ok {
			d.declarations = append(d.declarations, &declaration{Node: node, file: file})
			continue
		}
		for i, spec := range group.Specs {
			entry := &declaration{Node: spec, file: file}
			if group.Tok == token.CONST && i > 0 && spec.(*ast.ValueSpec).Values == nil { // It repeats the last.
				entry.outside.use(&d.declarations[len(d.declarations)-1].outside)
			}
			d.declarations = append(d.declarations, entry)
		}
	}
}

// addMethods has a type take in the signatures of its methods.
func (d *dependence) addMethods(owner *declaration, spec *ast.TypeSpec) {
	if name := d.info.Defs[spec.Name]; name != nil && !spec.Assign.IsValid() {
		if named, ok := name.Type().(*types.Named); ok {
			for i := range named.NumMethods() {
				owner.outside.use(&d.at(named.Method(i).Pos()).outside)
			}
		}
	}
}

// addUses notes each name that's looked up in a node, which is in this part of a declaration.
func (d *dependence) addUses(owner *declaration, root ast.Node, user *part) {
	isMember, selectorOn := map[ast.Expr]bool{}, map[ast.Expr]*ast.SelectorExpr{}
	ast.Inspect(root, func(node ast.Node) bool {
		switch n := node.(type) {
		case *ast.BlockStmt:
			if user == &owner.outside {
				owner.blocks = append(owner.blocks, n)
				d.addUses(owner, n, &owner.bodies)
				return false
			}
		case *ast.SelectorExpr:
			isMember[n.Sel], selectorOn[n.X] = true, n
		case *ast.CompositeLit:
			for _, element := range n.Elts {
				if pair, ok := element.(*ast.KeyValueExpr); ok && isStruct(d.info.TypeOf(n)) {
					isMember[pair.Key] = true
				}
			}
		case *ast.Ident:
			if !isMember[n] && !user.depends && owner.file.isUse(n) {
				d.addUse(owner.file, n, selectorOn[n], user)
			}
		}
		return true
	})
}

func (d *dependence) addUse(file *Resolver, name *ast.Ident, selector *ast.SelectorExpr, user *part) {
	object := file.ObjectOf(name)
	imported, isPackage := object.(*types.PkgName)
	switch {
	case isPackage && slices.Contains(d.missing, imported.Imported().Path()):
		user.markDependent()
	case object == nil || object.Parent() == types.Universe:
		if file.mayBeImported(name, selector) {
			user.markDependent()
		}
	case object.Parent() == d.pkg.Scope():
		user.use(&d.at(object.Pos()).outside)
	}
}

// isStruct is for the type of a composite literal, which is a pointer if its & was left out.
func isStruct(known types.Type) bool {
	if known == nil {
		return false
	}
	if pointer, ok := known.Underlying().(*types.Pointer); ok {
		known = pointer.Elem()
	}
	_, ok := known.Underlying().(*types.Struct)
	return ok
}
