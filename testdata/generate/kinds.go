package main

// kind is one sort of program.
type kind struct {
	body    func(g *generator, size int) []string // The shape of each function.
	style   style                                 // The parts that it's made of.
	program func(bodies []string)                 // This prints them, with all that they need.
}

var kinds = map[string]kind{
	"flattened": {(*generator).flattened, plainStyle(), traced("")},
	"shuffled":  {(*generator).shuffled, plainStyle(), traced("")},
	"littered":  {(*generator).littered, plainStyle(), traced("")},

	"spaghetti":  {(*generator).spaghetti, plainStyle(), traced("")},
	"knotted":    {(*generator).spaghetti, knottedStyle(), traced("")},
	"arithmetic": {(*generator).spaghetti, quietStyle(), traced("")},
	"imported":   {(*generator).spaghetti, importedStyle(), traced(importFortran)},
	"derived":    {(*generator).spaghetti, derivedStyle(), traced(importFortran + derivedTypes)},

	"crossing":  {(*generator).crossing, plainStyle(), traced("")},
	"quiet":     {(*generator).crossing, quietStyle(), traced("")}, // Some flags only skip empty ifs.
	"cluttered": {(*generator).cluttered, quietStyle(), traced("")},

	"repeats":     {(*generator).repeats, plainStyle(), traced(importFortran + risky)},
	"initialized": {(*generator).mentions, plainStyle(), printInitialized},
}

// style has the parts that differ between kinds of the same shape.
type style struct {
	test         func(*generator) string
	header       func(*generator) (setup, condition string) // That of an if in spaghetti.
	result, stop func(*generator) string
	iterator     string

	// If a test may use no fuel, this is a statement for each loop to use some with.
	burnFuel []string

	// One statement in this many is a knot, or an if that may be left empty. With 0, none is put in.
	knotOdds, idleOdds int
}

// plainStyle has tests that each call a function, and so are in the trace.
func plainStyle() style {
	return style{
		test:     (*generator).callingTest,
		header:   (*generator).plainHeader,
		result:   func(*generator) string { return "return v" },
		stop:     func(*generator) string { return "panic(0)" },
		iterator: "turns",
	}
}

// knottedStyle has many small knots, which seldom arise by chance.
func knottedStyle() style {
	s := plainStyle()
	s.knotOdds = 10
	return s
}
