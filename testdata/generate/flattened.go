package main

import (
	"fmt"
	"slices"
	"strings"
)

// flattened is a structured function, spelled with nothing but labels and gotos.
func (g *generator) flattened(size int) []string {
	return append(g.sequence(size, nil), "return v")
}

// shuffled is the same, cut at its labels and put in a random order.
func (g *generator) shuffled(size int) []string {
	pieces := [][]string{nil}
	for _, line := range g.flattened(size) {
		if label, isLabel := strings.CutSuffix(line, ": ;"); isLabel {
			pieces[len(pieces)-1] = append(pieces[len(pieces)-1], "goto "+label)
			pieces = append(pieces, nil)
		}
		pieces[len(pieces)-1] = append(pieces[len(pieces)-1], line)
	}
	g.Shuffle(len(pieces)-1, func(i, j int) { pieces[i+1], pieces[j+1] = pieces[j+1], pieces[i+1] })
	return slices.Concat(pieces...)
}

// sequence has about this many statements. Its exits are the labels of breaks and continues.
func (g *generator) sequence(size int, exits []string) []string {
	lines := []string{g.action()}
	for size > 0 {
		part := 1 + g.Intn(min(size, 30))
		lines = append(lines, g.construct(part-1, exits)...)
		size -= part
	}
	return lines
}

// jumpUnless spells out a condition one test at a time.
func (g *generator) jumpUnless(label string) []string {
	jump := func(to string) string { return fmt.Sprintf("if %s {\ngoto %s\n}", g.test(), to) }
	switch met := g.label(); g.Intn(6) {
	case 0:
		return []string{jump(label), jump(label)}
	case 1:
		return []string{jump(met), jump(label), met + ": ;"}
	}
	return []string{jump(label)}
}

func (g *generator) construct(size int, exits []string) []string {
	top, next, end := g.label(), g.label(), g.label()
	body := func() []string { return g.sequence(size, slices.Concat(exits, []string{next, end})) }
	half := func() []string { return g.sequence(size/2, exits) }
	switch g.Intn(8) {
	case 0:
		return lines(g.jumpUnless(end), g.sequence(size, exits), end+": ;")
	case 1, 2:
		return lines(g.jumpUnless(next), half(), "goto "+end, next+": ;", half(), end+": ;")
	case 3:
		return lines("v = 0", top+": ;", fmt.Sprintf("if v > n(%d) {\ngoto %s\n}", g.id(), end),
			body(), next+": ;", "v++", "goto "+top, end+": ;")
	case 4:
		return lines(next+": ;", g.jumpUnless(end), body(), "goto "+next, end+": ;")
	case 5:
		return lines("goto "+next, top+": ;", body(), next+": ;", g.jumpUnless(top), end+": ;")
	case 6:
		return lines(fmt.Sprintf("switch n(%d) {\ncase 0:\ngoto %s\ncase 1, 2:\ngoto %s\n}", g.id(), top, next),
			g.action(), "goto "+end, top+": ;", half(), "goto "+end, next+": ;", half(), end+": ;")
	}
	leave := "return w"
	if exits != nil && g.Intn(4) > 0 {
		leave = "goto " + g.pick(exits...)
	}
	return lines(g.jumpUnless(end), g.action(), leave, end+": ;")
}
