package main

import "fmt"

const importFortran = `import "motion/fortran"` + "\n"

// importedStyle uses the types of ../fortran, which the untangler can't load.
func importedStyle() style {
	s := plainStyle()
	s.header = (*generator).importedHeader
	s.stop = func(g *generator) string { return g.pick("panic(fortran.Stop)", "panic(fortran.Not(true))") }
	s.iterator = "fortran.Turns(turns)"
	return s
}

func (g *generator) importedHeader() (setup, condition string) {
	setup, _ = g.plainHeader()
	return setup, g.importedTest()
}

// importedTest may be any of several kinds of bool, so it has to stand alone.
func (g *generator) importedTest() string {
	return fmt.Sprintf(g.pick("fortran.Logical(t(%d))", "!fortran.Logical(t(%d))", "fortran.Not(t(%d))", "t(%d)",
		"fortran.Real(x[F](%d)) < 1", "fortran.Integer(n(%d)) >= 1"), g.id())
}
