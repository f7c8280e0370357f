package main

import "strings"

// littered is a structured function, so only the code that can never run may keep a goto in it.
// It has no switch, since the paths through one that's half rebuilt may really cross.
func (g *generator) littered(size int) []string {
	for {
		if code := g.flattened(size); !strings.Contains(strings.Join(code, ""), "switch") {
			return g.litter(code)
		}
	}
}

// cluttered needs flags too. In the quiet style, much of its litter is ifs that are left empty, and so go.
func (g *generator) cluttered(size int) []string {
	return g.litter(g.crossing(size))
}

// litter puts code that can never run after some of the jumps, but not the last.
func (g *generator) litter(code []string) (littered []string) {
	for _, line := range strings.Split(strings.Join(code[:len(code)-1], "\n"), "\n") {
		littered = append(littered, line)
		if words := strings.Fields(line); len(words) > 1 && (words[0] == "goto" || words[0] == "return") && g.Intn(6) == 0 {
			end := g.label()
			skip := "if " + g.test() + " {\ngoto " + end + "\n}"
			again := "if " + g.test() + " {\n" + words[0] + " " + words[1] + "\n}"
			switch g.Intn(4) {
			case 0:
				littered = append(littered, g.pick(g.action(), "{\n"+g.action()+"\n}"))
			case 1:
				littered = append(littered, again)
			default:
				littered = append(littered, skip, end+": ;")
			}
		}
	}
	return append(littered, code[len(code)-1])
}
