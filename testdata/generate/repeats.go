package main

import "strings"

// risky has things that can't all be reached for every v from 0 to 3.
const risky = `
import "unsafe"

type Record struct {
	array [4]int
	slice []int
	row   fortran.Row
}

var (
	riskyArrays   = make([][4]int, 2)
	riskyPointers = []*[4]int{{}, nil, {}}
	riskySlices   = [][]int{{0}, nil, {0}}
	riskyRows     = make([]fortran.Row, 2)
	riskyLists    = []fortran.List{{0}, nil, {0}}
	riskyRecords  = [4]*Record{{slice: []int{0}}, nil, {}}
	_             = unsafe.Sizeof(0)
)
`

// repeats has a few tests of one operand in a row, the last of which decides nothing. Go only works
// the operand out in some of them.
func (g *generator) repeats(size int) []string {
	operand := g.pick("riskyArrays[v]", "riskyPointers[v]", "(*riskyPointers[v])", "riskySlices[v]", "riskyRows[v]",
		"riskyLists[v]", "record.array", "record.slice", "record.row")
	test := func() string {
		form := g.pick("#[0] > w", "#[0] > w", "#[v] > w", "len(#) > 9", "cap(#) > 9", "len(#[:]) > 9", "len([1]any{#}) > 9",
			"len([1]int{#[0]}) > 9", "min(len(#), w) > 9", "unsafe.Sizeof(#) > 99", "w > 0 && #[0] > w", "(w > 0 && #[0] > w) == true")
		return strings.ReplaceAll(form, "#", operand)
	}

	code := lines("v = n(0)", "record := riskyRecords[v]", "_, _ = record, w")
	end, next, separator := g.label(), g.label(), g.pick("} else ", "}\n")
	tests := ""
	for range 1 + g.Intn(size) {
		tests += "if " + test() + " {\ngoto " + end + "\n" + separator
	}
	return lines(code, tests+"if "+test()+" {", "goto "+next, "}", next+": ;", g.action(), end+": ;", "return v")
}
