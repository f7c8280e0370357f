package load

import (
	"go/ast"
	"go/token"
	"go/types"
)

// unreportedProblems finds what go/types kept quiet about because an import had failed. After any
// complaint, it drops each message with "invalid type" in it, and leaves out its last pass. So this
// checks the files again, without the missing imports and all that depends on them.
func unreportedProblems(fset *token.FileSet, files []*ast.File, d *dependence, known []types.Error) (problems []string) {
	for _, declaration := range d.declarations {
		if declaration.bodies.depends {
			for _, body := range declaration.blocks {
				defer func(list []ast.Stmt) { body.List = list }(body.List)
				body.List = []ast.Stmt{&ast.ForStmt{Body: &ast.BlockStmt{}}} // It suits any signature.
			}
		}
	}
	var rest []*ast.File
	for _, file := range files {
		rest = append(rest, independentPart(file, d))
	}

	isKnown := map[token.Pos]bool{}
	for _, complaint := range known {
		isKnown[complaint.Pos] = true
	}
	_, complaints := typeCheck(fset, rest, &standardImporter{}, nil)
	for _, complaint := range complaints {
		if !isKnown[complaint.Pos] && !d.mayExplain(complaint) {
			problems = append(problems, complaint.Error())
		}
	}
	return problems
}

// independentPart has the declarations whose outsides don't depend on a missing import, and just
// the imports that they use.
func independentPart(file *ast.File, d *dependence) *ast.File {
	imports := &ast.GenDecl{Tok: token.IMPORT, Rparen: file.Name.End()} // An empty group needs an end.
	rest := &ast.File{Package: file.Package, Name: file.Name, GoVersion: file.GoVersion, Decls: []ast.Decl{imports}}
	depends := func(node ast.Node) bool { return d.at(node.Pos()).outside.depends }
	for _, node := range file.Decls {
		group, isGroup := node.(*ast.GenDecl)
		if !isGroup && !depends(node) {
			rest.Decls = append(rest.Decls, node)
		} else if isGroup && group.Tok != token.IMPORT {
			kept := &ast.GenDecl{Tok: group.Tok, Rparen: group.End() - 1}
			for _, spec := range group.Specs {
				if !depends(spec) {
					kept.Specs = append(kept.Specs, spec)
				} else if group.Tok == token.CONST { // The rest keep their iota.
					zero := &ast.BasicLit{Kind: token.INT, Value: "0"}
					kept.Specs = append(kept.Specs, &ast.ValueSpec{Names: []*ast.Ident{ast.NewIdent("_")}, Values: []ast.Expr{zero}})
				}
			}
			rest.Decls = append(rest.Decls, kept)
		}
	}

	isUsed := map[*types.Package]bool{}
	for node := range ast.Preorder(rest) {
		if name, ok := node.(*ast.Ident); ok {
			object := d.info.Uses[name]
			if imported, ok := object.(*types.PkgName); ok {
				isUsed[imported.Imported()] = true
			} else if object != nil && object.Parent() == object.Pkg().Scope() { // It may be from a dot import.
				isUsed[object.Pkg()] = true
			}
		}
	}
	for _, spec := range file.Imports {
		if name := d.info.PkgNameOf(spec); name != nil && isUsed[name.Imported()] {
			imports.Specs = append(imports.Specs, spec)
		}
	}
	return rest
}
