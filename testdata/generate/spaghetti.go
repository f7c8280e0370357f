package main

import (
	"fmt"
	"slices"
)

// reach is where a statement may jump to.
type reach struct {
	ahead, behind []string
	exits         []string // Each is a break or a continue.
}

// spaghetti is any valid mix of gotos, Go's own control flow, shadowed variables and comments.
func (g *generator) spaghetti(size int) []string {
	return append(g.tangle(2+g.Intn(size), reach{}), g.style.result(g))
}

func (g *generator) knot(size int, here reach) []string {
	first, second := g.label(), g.label()
	return lines("if "+g.test()+" {", "goto "+second, "}", first+":", g.style.burnFuel, g.action(), g.strand(size/2, here),
		second+":", g.strand(size/2, here), "if "+g.test()+" {", "goto "+first, "}")
}

func (g *generator) tangle(size int, outer reach) []string {
	// Go refuses a goto over a declaration, so there are none ahead until this one.
	declaration := -1
	if g.Intn(4) == 0 {
		declaration = g.Intn(size + 1)
	}
	labels := make([]string, size+1)
	for i := range labels {
		if g.Intn(3) == 0 {
			labels[i] = g.label()
		}
	}

	var lines []string
	for i, label := range labels {
		if label != "" {
			lines = append(lines, label+": ;"+g.comment())
		} else if g.Intn(12) == 0 {
			lines = append(lines, "_: ;")
		}
		if i == declaration {
			lines = append(lines, g.declaration()...)
		}
		if i == size {
			break
		}
		here := reach{slices.Clone(outer.ahead), slices.Clone(outer.behind), outer.exits}
		for j, target := range labels {
			if target != "" && j <= i {
				here.behind = append(here.behind, target)
			} else if target != "" && (i >= declaration || j <= declaration) {
				here.ahead = append(here.ahead, target)
			}
		}
		lines = append(lines, g.comment())
		lines = append(lines, g.strand(size/2, here)...)
		lines[len(lines)-1] += g.comment()
	}
	return append(lines, g.comment())
}

// declaration may hide v or w, or declare no name at all.
func (g *generator) declaration() []string {
	name := g.pick("v", "w")
	if g.Intn(3) == 0 {
		return []string{g.pick("var _ = n(0)", "var _, _ = v, w", "const _ = 1", "type _ int")}
	}
	return []string{g.pick(name+" :=", "var "+name+" =") + " v + w + 1", "_ = " + name}
}

// comment may be a //line directive, or only look like one because it isn't in the first column.
func (g *generator) comment() string {
	if g.Intn(6) > 0 {
		return " "
	}
	return fmt.Sprintf(g.pick(" // note %d", " /* note %d */", " //line note %d:1", "\n//line note %d:1"), g.id())
}

// jump puts a step before a goto back, so that every loop uses fuel.
func (g *generator) jump(here reach, isAfterTest bool) []string {
	switch choice := g.Intn(10); {
	case choice < 6 && here.ahead != nil:
		return []string{"goto " + g.pick(here.ahead...)}
	case choice < 8 && here.behind != nil:
		if isAfterTest && g.style.burnFuel == nil {
			return []string{"goto " + g.pick(here.behind...)}
		}
		return []string{fmt.Sprintf("s(%d, v)", g.id()), "goto " + g.pick(here.behind...)}
	case choice < 9 && here.exits != nil:
		return []string{g.pick(here.exits...)}
	}
	return []string{g.pick(g.style.result(g), "return w", g.style.stop(g))}
}

func (g *generator) plainHeader() (setup, condition string) {
	condition = g.pick(g.test(), g.test(), g.test()+" && "+g.test(), "!("+g.test()+" || "+g.test()+")")
	return g.pick("", "", "", "", "v := w; v >= 0 && "), condition
}

func (g *generator) strand(size int, here reach) []string {
	if g.oneIn(g.style.knotOdds) {
		return g.knot(size, here)
	}
	if g.oneIn(g.style.idleOdds) {
		return g.idle()
	}
	inner := func(exits ...string) []string {
		if g.Intn(3) == 0 {
			return g.jump(here, true)
		}
		return g.tangle(g.Intn(min(size, 5)+1), reach{here.ahead, here.behind, slices.Concat(here.exits, exits)})
	}
	setup, condition := g.style.header(g)

	switch choice := g.Intn(44); {
	case choice < 12:
		return lines("if "+condition+" {"+g.comment(), g.jump(here, true), "}")
	case choice < 15:
		return g.jump(here, false)
	case choice < 18:
		return lines("if "+setup+condition+" {", inner(), "}")
	case choice < 20:
		return lines("if "+setup+condition+" {", inner(), "} else {", inner(), "}")
	case choice < 23:
		name := g.label()
		header := g.pick(condition, "v = 0; "+condition+"; v++", "w := v; "+condition+"; w++", "range n(0)", "range "+g.style.iterator, "")
		return lines(name+":", "for "+header+" {", "s(0, w)", inner("break", "continue", "break "+name, "continue "+name), "}")
	case choice < 26:
		cases := lines(g.pick("switch n(0) {", "switch w := n(0); w {"))
		values := []string{"case 0:", g.pick("case 1:", "case v:"), "case 2, 3:", "default:"}
		order := g.Perm(4)[:1+g.Intn(4)]
		for i, value := range order {
			cases = lines(cases, g.comment(), values[value], inner("break"))
			if i+1 < len(order) && g.Intn(5) == 0 {
				cases = append(cases, "fallthrough")
			}
		}
		return lines(cases, "}")
	case choice < 27:
		return lines("{", g.tangle(g.Intn(min(size, 5)+1), here), "}")
	case choice < 28 && size > 1:
		return lines("w += func() int {", g.spaghetti(min(size, 5)), "}()")
	case choice < 30:
		return g.typeSwitch(inner)
	case choice < 32:
		return g.selection(inner)
	}
	return lines(g.action())
}

// typeSwitch has a case that overlaps the others, so their order matters.
func (g *generator) typeSwitch(inner func(exits ...string) []string) []string {
	if g.Intn(4) == 0 {
		return lines("switch w := item(0).(type) {", "case int:", "_ = w", fenced(inner("break")), "}")
	}
	cases := lines("switch item(0).(type) {")
	values := []string{"case int:", "case string, nil:", "case any:", "default:"}
	for _, value := range g.Perm(4)[:1+g.Intn(4)] {
		cases = lines(cases, g.comment(), values[value], inner("break"))
	}
	return lines(cases, "}")
}

// selection is a select whose cases share out the four outcomes, so it never waits.
func (g *generator) selection(inner func(exits ...string) []string) []string {
	cases := lines("n(0)", "select {")
	for from, to := 0, 0; from < 4; from = to {
		to = from + 1 + g.Intn(4-from)
		receive := fmt.Sprintf("<-ready(%d, %d, %d):", g.id(), from, to)
		heading := g.pick("case "+receive, "case v = "+receive, "case w := "+receive+"\n_ = w")
		if to == 4 {
			heading = g.pick(heading, "default:")
		}
		cases = lines(cases, g.comment(), heading, fenced(inner("break")))
	}
	return lines(cases, "}")
}

// fenced gives a body a block of its own if it declares w, since its case may have done that too.
func fenced(body []string) []string {
	if slices.Contains(body, "_ = w") {
		return lines("{", body, "}")
	}
	return body
}
