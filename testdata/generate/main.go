// Prints a Go program of random functions, for the scripts in test/.
//
//	generate KIND SEED FUNCTIONS SIZE
//
// The program runs each function with many sequences of outcomes, and prints what it performed.
package main

import (
	"fmt"
	"math/rand"
	"os"
	"strconv"
	"strings"
)

const harness = `
var (
	random, trace uint64
	fuel, v, w    int
)

func s(id, value int) {
	if fuel--; fuel < 0 {
		panic("out of fuel")
	}
	trace = (trace*31+uint64(id))*1000003 + uint64(value)
}

func n(id int) int {
	s(id, 0)
	random = random*6364136223846793005 + 1442695040888963407
	return int(random >> 62)
}

type Real float32

func t(id int) bool                     { return n(id) < 2 }
func x[T ~float32 | ~float64](id int) T { return []T{0, 1, 2, T(math.NaN())}[n(id)] }
func word(id int) string                { return "abcd"[n(id):] }

// turns is an iterator that does more once its loop has ended.
func turns(yield func() bool) {
	for left := n(0); left > 0 && yield(); left-- {
	}
	v++
	s(0, v)
}

func item(id int) any { return []any{1, "a", true, nil}[n(id)] }

// ready can be received from if the last outcome was in a range, so a select has just one choice.
func ready(id, from, to int) chan int {
	s(id, 0)
	if outcome := int(random >> 62); outcome < from || outcome >= to {
		return nil
	}
	channel := make(chan int, 1)
	channel <- id
	return channel
}

func run(f func() int) {
	defer func() { recover() }()
	result := f()
	s(0, result)
}

func main() {
	for i, f := range functions {
		trace = 0
		for seed := range uint64(300) {
			random, fuel, v, w = seed, 150, 0, 0
			run(f)
		}
		println(i, trace)
	}
}
`

type generator struct {
	*rand.Rand
	last      int
	tiesKnots bool
	imports   bool
	derives   bool
	isQuiet   bool
}

func (g *generator) id() int { g.last++; return g.last }

func (g *generator) label() string { return fmt.Sprint("L", g.id()) }

func (g *generator) pick(choices ...string) string { return choices[g.Intn(len(choices))] }

func (g *generator) action() string {
	return g.pick(fmt.Sprintf("s(%d, v)", g.id()), fmt.Sprintf("s(%d, w)", g.id()), g.pick("v++", "w += v", "v = n(0)"))
}

func (g *generator) test() string {
	if g.isQuiet {
		return g.operand() + g.pick(" < 0", " == 0", " >= 0")
	}
	id := g.id()
	operator := g.pick("<", "<=", "==", "!=", ">=", ">")
	float := fmt.Sprintf("x[%s](%d)", g.pick("float32", "float64", "Real", "F"), id)
	return g.pick(fmt.Sprintf("t(%d)", id), fmt.Sprintf("!t(%d)", id),
		fmt.Sprintf("n(%d) %s v%%3", id, operator), fmt.Sprintf(`word(%d) %s "bcd"`, id, operator),
		float+" "+operator+" 1", "1 "+operator+" "+float)
}

// lines joins strings and lists of strings.
func lines(parts ...any) []string {
	var all []string
	for _, part := range parts {
		if line, ok := part.(string); ok {
			all = append(all, line)
		} else {
			all = append(all, part.([]string)...)
		}
	}
	return all
}

// withoutUnusedLabels joins the lines, but leaves out the labels that Go would refuse.
func withoutUnusedLabels(lines []string) string {
	used := map[string]bool{}
	words := strings.Fields(strings.Join(lines, " "))
	for i, word := range words[:len(words)-1] {
		if word == "goto" || word == "break" || word == "continue" {
			used[words[i+1]] = true
		}
	}
	var text strings.Builder
	for _, line := range lines {
		if name, _, _ := strings.Cut(line, ":"); !strings.HasPrefix(line, "L") || used[name] {
			text.WriteString(line + "\n")
		}
	}
	return text.String()
}

func number(position int) int {
	value, err := strconv.Atoi(os.Args[position])
	if err != nil {
		panic(err)
	}
	return value
}

func main() {
	g := &generator{Rand: rand.New(rand.NewSource(int64(number(2))))}
	if os.Args[1] == "initialized" {
		g.printInitialized(number(3), number(4))
		return
	}
	body := map[string]func(size int) []string{
		"spaghetti":  g.spaghetti,
		"knotted":    g.knotted,
		"imported":   g.imported,
		"derived":    g.derived,
		"flattened":  g.flattened,
		"shuffled":   g.shuffled,
		"crossing":   g.crossing,
		"arithmetic": g.arithmetic,
		"quiet":      g.quietCrossing,
		"littered":   g.littered,
		"cluttered":  g.cluttered,
		"repeats":    g.repeats,
	}[os.Args[1]]

	fmt.Println("package main")
	fmt.Println(`import "math"`)
	if declarations, ok := map[string]string{"imported": "", "derived": derivedTypes, "repeats": risky}[os.Args[1]]; ok {
		fmt.Print(`import "motion/fortran"`, "\n", declarations)
	}
	fmt.Print(harness)
	var names []string
	for i := range number(3) {
		names = append(names, fmt.Sprintf("f%d[float32]", i))
		fmt.Printf("\nfunc f%d[F ~float32 | ~float64]() int {\n%s}\n", i, withoutUnusedLabels(body(number(4))))
	}
	fmt.Printf("\nvar functions = []func() int{%s}\n", strings.Join(names, ", "))
}
