package main

import (
	"go/ast"
	"go/token"
	"slices"
)

type nodes map[*node]bool

// knot is a loop with several entrances, from its first statement to the end of its last.
type knot struct {
	from, to  token.Pos
	entrances []token.Pos
}

// follow goes through labels and jumps to a step. That's nil if they go round forever.
func follow(start *node) (landing *node, passed []*node) {
	for !start.isStep {
		if slices.Contains(passed, start) {
			return nil, nil
		}
		passed, start = append(passed, start), start.next[0]
	}
	return start, passed
}

// reached returns the steps that can come after a node, by way of those that are allowed.
func reached(start *node, isAllowed func(*node) bool) nodes {
	found := nodes{}
	var visit func(*node)
	visit = func(from *node) {
		for _, next := range from.next {
			if landing, _ := follow(next); landing != nil && isAllowed(landing) && !found[landing] {
				found[landing] = true
				visit(landing)
			}
		}
	}
	visit(start)
	return found
}

// knotsOf follows the definition, slowly. A loop is all the steps that can reach each other. If
// control can come into it at just one, the loops inside it are those that avoid that one.
func knotsOf(body *ast.BlockStmt) []knot {
	caller := step(body, entryOf(body, false))
	live := reached(caller, func(*node) bool { return true })
	live[caller] = true

	var knots []knot
	var search func(region nodes)
	search = func(region nodes) {
		for _, loop := range loopsIn(region) {
			entrances := entrancesOf(loop, live)
			if len(entrances) > 1 {
				knots = append(knots, measure(body, loop, entrances))
			} else {
				delete(loop, entrances[0])
				search(loop)
			}
		}
	}
	search(live)
	return knots
}

func loopsIn(region nodes) []nodes {
	after := map[*node]nodes{}
	for member := range region {
		after[member] = reached(member, func(other *node) bool { return region[other] })
	}

	var loops []nodes
	for member := range region {
		if !after[member][member] || slices.ContainsFunc(loops, func(loop nodes) bool { return loop[member] }) {
			continue
		}
		loop := nodes{}
		for other := range after[member] {
			if after[other][member] {
				loop[other] = true
			}
		}
		loops = append(loops, loop)
	}
	return loops
}

func entrancesOf(loop, live nodes) []*node {
	var entrances []*node
	for outside := range live {
		for _, next := range outside.next {
			landing, _ := follow(next)
			if !loop[outside] && loop[landing] && !slices.Contains(entrances, landing) {
				entrances = append(entrances, landing)
			}
		}
	}
	return entrances
}

// measure finds the statements that hold a loop's steps, and the labels and jumps between them.
func measure(body *ast.BlockStmt, loop nodes, entrances []*node) knot {
	var places []token.Pos
	for member := range loop {
		for _, next := range member.next {
			if landing, passed := follow(next); loop[landing] {
				for _, part := range append(passed, landing) {
					places = append(places, part.at)
				}
			}
		}
	}

	found := knot{from: slices.Min(places)}
	last := slices.Max(places)
	for inner := range ast.Preorder(body) {
		if _, ok := inner.(ast.Stmt); ok && found.from <= inner.Pos() && inner.Pos() <= last {
			found.to = max(found.to, inner.End())
		}
	}
	for _, entrance := range entrances {
		found.entrances = append(found.entrances, entrance.at)
	}
	slices.Sort(found.entrances)
	return found
}
