package main

import "slices"

// crossing has paths that cross in every way, but no knot, dead code or declaration.
func (g *generator) crossing(size int) []string {
	targets := g.reducibleGraph(2 + g.Intn(size))
	labels := make([]string, len(targets))
	for i := range labels {
		labels[i] = g.label()
	}

	var pieces [][]string
	for i, label := range labels {
		var jumps []string
		for _, target := range targets[i] {
			jumps = append(jumps, "goto "+labels[target])
		}
		if jumps == nil || g.Intn(8) == 0 {
			jumps = append(jumps, g.pick("return v", "return n(0)", g.style.stop(g)))
		}
		g.Shuffle(len(jumps), func(a, b int) { jumps[a], jumps[b] = jumps[b], jumps[a] })
		start := lines("s(0, w)")
		if g.style.idleOdds > 0 && !slices.ContainsFunc(targets[i:], func(later []int) bool { return slices.Contains(later, i) }) {
			start = g.idle() // No loop starts here, so it needn't use fuel.
		}
		pieces = append(pieces, lines(label+": ;"+g.comment(), start, g.maybe(jumps[1:]), jumps[0]+g.comment()))
	}
	if g.Intn(2) == 0 {
		g.Shuffle(len(pieces)-1, func(a, b int) { pieces[a+1], pieces[b+1] = pieces[b+1], pieces[a+1] })
	}
	return slices.Concat(pieces...)
}

// reducibleGraph lists where each node leads. A node only leads back to one that every path to it passes.
func (g *generator) reducibleGraph(size int) [][]int {
	targets, passed := make([][]int, size), make([][]int, size)
	for node := range size {
		for way := range min(node, 1+g.Intn(3)) {
			from := node - 1 - g.Intn(min(node, 5))
			targets[from] = append(targets[from], node)
			if way == 0 {
				passed[node] = slices.Clone(passed[from])
			}
			passed[node] = slices.DeleteFunc(passed[node], func(other int) bool { return !slices.Contains(passed[from], other) })
		}
		passed[node] = append(passed[node], node)
		if g.Intn(4) == 0 {
			targets[node] = append(targets[node], passed[node][g.Intn(len(passed[node]))])
		}
	}
	return targets
}

// maybe is code that may take any of these jumps, or run on.
func (g *generator) maybe(jumps []string) []string {
	var code []string
	for len(jumps) > 0 {
		count := 1 + g.Intn(len(jumps))
		code, jumps = lines(code, g.comment(), g.around(jumps[:count])), jumps[count:]
	}
	return lines(code, g.pick("", g.action()))
}

func (g *generator) around(jumps []string) []string {
	first, second := jumps[:len(jumps)/2], jumps[len(jumps)/2:]
	switch g.Intn(14) {
	case 0, 1, 2:
		header := g.pick(g.test(), "v = 0; "+g.test()+"; v++", "range n(0)", "range turns")
		return lines("for "+header+" {", g.style.burnFuel, g.maybe(jumps), g.pick("", "", "break", "continue"), "}")
	case 3:
		return lines("if "+g.test()+" {", g.maybe(first), "} else {", g.maybe(second), "}")
	case 4:
		return lines("switch n(0) {", "case 0:", g.maybe(first), g.pick("", "break", "fallthrough"),
			g.pick("case 1, 2:", "case v:", "default:"), g.maybe(second), "}")
	case 5:
		header := g.pick("switch n(0) {\ncase 0:", "switch item(0).(type) {\ncase int:",
			"n(0)\nselect {\ndefault:\ncase <-ready(0, 0, 2):")
		return lines(header, g.maybe(jumps[1:]), jumps[0], "}")
	case 6:
		return lines("{", g.maybe(jumps), "}")
	}
	return lines("if "+g.test()+" {", g.maybe(jumps[1:]), jumps[0]+g.comment(), "}")
}
