package main

import (
	"fmt"
	"strings"
)

const harness = `
var (
	random, trace uint64
	fuel, v, w    int
)

func s(id, value int) {
	if fuel--; fuel < 0 {
		panic("out of fuel")
	}
	trace = (trace*31+uint64(id))*1000003 + uint64(value)
}

func n(id int) int {
	s(id, 0)
	random = random*6364136223846793005 + 1442695040888963407
	return int(random >> 62)
}

type Real float32

func t(id int) bool                     { return n(id) < 2 }
func x[T ~float32 | ~float64](id int) T { return []T{0, 1, 2, T(math.NaN())}[n(id)] }
func word(id int) string                { return "abcd"[n(id):] }

// turns is an iterator that does more once its loop has ended.
func turns(yield func() bool) {
	for left := n(0); left > 0 && yield(); left-- {
	}
	v++
	s(0, v)
}

func item(id int) any { return []any{1, "a", true, nil}[n(id)] }

// ready can be received from if the last outcome was in a range, so a select has just one choice.
func ready(id, from, to int) chan int {
	s(id, 0)
	if outcome := int(random >> 62); outcome < from || outcome >= to {
		return nil
	}
	channel := make(chan int, 1)
	channel <- id
	return channel
}

func run(f func() int) {
	defer func() { recover() }()
	result := f()
	s(0, result)
}

func main() {
	for i, f := range functions {
		trace = 0
		for seed := range uint64(300) {
			random, fuel, v, w = seed, 150, 0, 0
			run(f)
		}
		println(i, trace)
	}
}
`

// traced is a program that runs each function with many sequences of outcomes, and prints what it
// performed. The declarations may start with imports.
func traced(declarations string) func(bodies []string) {
	return func(bodies []string) {
		fmt.Print("package main\n", `import "math"`, "\n", declarations, harness)
		var names []string
		for i, body := range bodies {
			names = append(names, fmt.Sprintf("f%d[float32]", i))
			fmt.Printf("\nfunc f%d[F ~float32 | ~float64]() int {\n%s}\n", i, body)
		}
		fmt.Printf("\nvar functions = []func() int{%s}\n", strings.Join(names, ", "))
	}
}
