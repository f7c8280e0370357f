package main

import (
	"fmt"
	"strings"
)

// unit has variables that each note when they're initialized. Those that $first's function mentions
// come before it, and the rest after. Its body stands for the #.
const unit = `
var $first = $f()

var (
	$a     = tick()
	$site  = Site{depth: tick()}
	$row   = [1]int{tick()}
	$table = map[int]int{0: tick()}
	$b, $c = tick(), tick()
	$plain int
)

type $Method int

func $helper() int      { return $b }
func ($Method) m() int { return $c }

func $f() (r int) {
#
return tick()
}

func init() { println($first, $a, $site.depth, $row[0], $table[0], $b, $c) }
`

// printInitialized prints a program that shows the order in which its variables are initialized.
func printInitialized(bodies []string) {
	fmt.Print(`package main

type Site struct{ depth int }

const limit = 5

var ticks int

func tick() int { ticks++; return ticks }
func main()     {}
`)
	for i, body := range bodies {
		text := strings.Replace(unit, "#", body, 1)
		fmt.Print(strings.ReplaceAll(text, "$", fmt.Sprintf("u%d_", i)))
	}
}

// mentions has tests that decide nothing, among other things that are or look like mentions.
func (g *generator) mentions(size int) (code []string) {
	test := func() string {
		return g.pick("$a > 0", "$a > 0", "$site.depth > 0", "len($row) > r", "$table[0] > 0", "$helper != nil",
			"$Method(r).m != nil", "$plain > 0", "r > limit", "$Method(r) > 0")
	}
	for range 1 + g.Intn(size) {
		end := g.label()
		switch g.Intn(12) {
		case 0:
			code = lines(code, g.pick("r += $a", "$a = 0", "r += $helper()", "_ = map[int]int{$a: 1}", "_ = struct{ $a int }{$a: 1}"))
		case 1:
			code = lines(code, "{", "$a := r", "r += $a", g.mentions(size/2+1), "}")
		case 2:
			code = lines(code, "func() {", g.mentions(size/2+1), "}()")
		case 3:
			code = lines(code, "if "+test()+" {", "goto "+end, "}", g.mentions(size/2+1), end+": ;")
		case 4:
			code = lines(code, "if "+test()+" && "+test()+" {", "goto "+end, "}", end+": ;")
		default:
			code = lines(code, "if "+test()+" {", "goto "+end, "}", end+": ;")
		}
	}
	return code
}
