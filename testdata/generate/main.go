// Prints a Go program of random functions, for the scripts in test/.
//
//	generate KIND SEED FUNCTIONS SIZE
//
// kinds.go lists the kinds. Each program prints what it did, so that two versions can be compared.
package main

import (
	"fmt"
	"math/rand"
	"os"
	"strconv"
	"strings"
)

type generator struct {
	*rand.Rand
	style style
	last  int // The latest id.
}

func (g *generator) id() int { g.last++; return g.last }

func (g *generator) label() string { return fmt.Sprint("L", g.id()) }

func (g *generator) pick(choices ...string) string { return choices[g.Intn(len(choices))] }

// oneIn is never true for odds of 0.
func (g *generator) oneIn(odds int) bool { return odds > 0 && g.Intn(odds) == 0 }

func (g *generator) action() string {
	return g.pick(fmt.Sprintf("s(%d, v)", g.id()), fmt.Sprintf("s(%d, w)", g.id()), g.pick("v++", "w += v", "v = n(0)"))
}

func (g *generator) test() string { return g.style.test(g) }

func (g *generator) callingTest() string {
	id := g.id()
	operator := g.pick("<", "<=", "==", "!=", ">=", ">")
	float := fmt.Sprintf("x[%s](%d)", g.pick("float32", "float64", "Real", "F"), id)
	return g.pick(fmt.Sprintf("t(%d)", id), fmt.Sprintf("!t(%d)", id),
		fmt.Sprintf("n(%d) %s v%%3", id, operator), fmt.Sprintf(`word(%d) %s "bcd"`, id, operator),
		float+" "+operator+" 1", "1 "+operator+" "+float)
}

// lines joins strings and lists of strings.
func lines(parts ...any) []string {
	var all []string
	for _, part := range parts {
		if line, ok := part.(string); ok {
			all = append(all, line)
		} else {
			all = append(all, part.([]string)...)
		}
	}
	return all
}

// withoutUnusedLabels joins the lines, but leaves out the labels that Go would refuse.
func withoutUnusedLabels(lines []string) string {
	used := map[string]bool{}
	words := strings.Fields(strings.Join(lines, " "))
	for i, word := range words[:len(words)-1] {
		if word == "goto" || word == "break" || word == "continue" {
			used[words[i+1]] = true
		}
	}
	var text strings.Builder
	for _, line := range lines {
		if name, _, _ := strings.Cut(line, ":"); !strings.HasPrefix(line, "L") || used[name] {
			text.WriteString(line + "\n")
		}
	}
	return text.String()
}

func number(position int) int {
	value, err := strconv.Atoi(os.Args[position])
	if err != nil {
		panic(err)
	}
	return value
}

func main() {
	chosen, ok := kinds[os.Args[1]]
	if !ok {
		panic("there's no kind called " + os.Args[1])
	}
	g := &generator{Rand: rand.New(rand.NewSource(int64(number(2)))), style: chosen.style}
	var bodies []string
	for range number(3) {
		bodies = append(bodies, withoutUnusedLabels(chosen.body(g, number(4))))
	}
	chosen.program(bodies)
}
