package main

import "fmt"

// derivedTypes are built on those of ../fortran. Without it, go/types complains of most of their uses.
const derivedTypes = `
type (
	Count  fortran.Integer
	Switch fortran.Logical
	Inner  struct{ X int }
	Outer  struct{ Inner }
	Common struct {
		fortran.Block // Its X is a float, which hides the other.
		Outer
	}
)

var shared Common

func count(value int) Count { return Count(value) }
func on(value bool) Switch  { return Switch(value) }

func common(value float64) (c Common) {
	c.N, c.X, c.Ok = 1, value, value < 1
	return c
}
`

// derivedStyle tests and returns values of those types.
func derivedStyle() style {
	s := importedStyle()
	s.header = (*generator).derivedHeader
	s.result = func(g *generator) string { return g.pick("return shared.N", "return shared.N + v") }
	return s
}

func (g *generator) derivedHeader() (setup, condition string) {
	g.importedHeader() // Without these draws, each seed in the scripts would give another program.
	return "", g.derivedTest()
}

func (g *generator) derivedTest() string {
	operator := g.pick("<", "<=", "==", "!=", ">=", ">")
	count := fmt.Sprintf("count(n(%d)) %s 1", g.id(), operator)
	on := func() string { return fmt.Sprintf(g.pick("on(t(%d))", "!on(t(%d))"), g.id()) }
	common := fmt.Sprintf("common(x[float64](%d))", g.id())
	return g.pick(count, count, on(), on(), on()+" || "+on(), count+" && "+on(), g.importedTest(),
		common+".X "+operator+" 1", common+".Ok", "!"+common+".Ok")
}
