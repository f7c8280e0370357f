package main

import "fmt"

// quietStyle has a few knots, and many tests that do nothing and decide nothing.
func quietStyle() style {
	s := plainStyle()
	s.test = func(g *generator) string { return g.operand() + g.pick(" < 0", " == 0", " >= 0") }
	s.burnFuel = lines("s(0, w)")
	s.knotOdds, s.idleOdds = 40, 4
	return s
}

// operand may call or panic, but usually does neither. Its number tells it from all others.
func (g *generator) operand() string {
	form := g.pick("(v+%d)%%3-1", "(w+%d)%%3-1", "float64(v)/float64(w)-0.%d", "math.Abs(float64(v))-0.%d")
	if g.Intn(5) == 0 {
		form = g.pick("n(%d)-1", "%d/(v%%7-5)", `int("abcde"[w%%7])-%d`)
	}
	return fmt.Sprintf(form, g.id())
}

// idle is an if that may be left empty, or already is.
func (g *generator) idle() []string {
	end := g.label()
	skip := lines(g.comment(), "goto "+end+g.comment())
	switch g.Intn(8) {
	case 0:
		return lines("if "+g.operand()+" < 0 {", g.comment(), "}")
	case 1:
		return lines("if "+g.pick("v++", "w = n(0)")+"; "+g.operand()+" < 0 {", skip, "}", end+": ;")
	case 2:
		only := "if only" + g.pick(" < 0", " < v") + " {"
		return lines("{", "only := n(0)", only, skip, "}", only, skip, "}", end+": ;", "}")
	case 3:
		return g.arithmeticIf([]string{end}, end+": ;")
	case 4:
		middle := g.label()
		return g.arithmeticIf([]string{middle, end}, middle+": ;", g.action(), end+": ;")
	}
	return lines("if "+g.operand()+" < 0 {", skip, "}"+g.comment(), end+": ;")
}

func (g *generator) arithmeticIf(targets []string, after ...string) []string {
	operand := g.operand()
	jump := func() string { return "goto " + g.pick(targets...) + g.comment() }
	if g.Intn(3) == 0 {
		return lines("if "+operand+" < 0 {", jump(), "}", "if "+operand+" == 0 {", jump(), "}", jump(), after)
	}
	return lines("if "+operand+" < 0 {", jump(), "} else if "+operand+" == 0 {", jump(), "} else {", jump(), "}", after)
}
