package main

import (
	"fmt"
	"go/ast"
	"go/token"
	"regexp"
	"slices"
	"strings"
)

// site is a goto that was printed, in its own function.
type site struct {
	file
	body  *ast.BlockStmt
	jump  *ast.BranchStmt
	label *ast.LabeledStmt
	live  map[token.Pos]bool
}

// ownParts leaves out those of function literals.
func ownParts(body *ast.BlockStmt) (parts []ast.Node) {
	ast.Inspect(body, func(inner ast.Node) bool {
		_, isLiteral := inner.(*ast.FuncLit)
		if inner != nil && !isLiteral {
			parts = append(parts, inner)
		}
		return !isLiteral
	})
	return parts
}

func own[T ast.Node](body *ast.BlockStmt) (found []T) {
	for _, part := range ownParts(body) {
		if wanted, ok := part.(T); ok {
			found = append(found, wanted)
		}
	}
	return found
}

func gotosIn(body *ast.BlockStmt) []*ast.BranchStmt {
	return slices.DeleteFunc(own[*ast.BranchStmt](body), func(jump *ast.BranchStmt) bool { return jump.Tok != token.GOTO })
}

func labelIn(body *ast.BlockStmt, name string) *ast.LabeledStmt {
	labels := own[*ast.LabeledStmt](body)
	if at := slices.IndexFunc(labels, func(label *ast.LabeledStmt) bool { return label.Label.Name == name }); at >= 0 {
		return labels[at]
	}
	return nil
}

func (f file) addSites(s *survey, body *ast.BlockStmt) {
	live := liveIn(body)
	for _, jump := range gotosIn(body) {
		s.sites = append(s.sites, site{f, body, jump, labelIn(body, jump.Label.Name), live})
	}
}

// reasons has what must be so of the printed code, for each thing that the report may say of a goto.
// In a pattern, # is the line of its label. The function is given the name that the pattern matched.
var reasons = map[string]func(s site, name string) bool{
	`it's within a loop that has several entrances`: func(s site, _ string) bool {
		return slices.ContainsFunc(knotsOf(s.body), func(k knot) bool { return k.from <= s.jump.Pos() && s.jump.Pos() < k.to })
	},
	`it enters a loop that has several entrances, at line #`:                                  site.hasKnot,
	`its path to line # crosses a goto of a loop that has several entrances`:                  site.hasKnot,
	`removing it would change a break or a continue within a loop that has several entrances`: site.hasKnot,

	`it can never run`: func(s site, _ string) bool { return !s.canRun(s.jump) },
	`it only skips code that can never run`: func(s site, _ string) bool {
		skipped := s.statementsAt(s.isSkipped)
		return skipped != nil && !slices.ContainsFunc(skipped, s.canRun)
	},
	`code that can never run stands in its way to line #`: func(s site, _ string) bool {
		all := s.statementsAt(func(token.Pos) bool { return true })
		return slices.ContainsFunc(all, func(statement ast.Stmt) bool { return !s.canRun(statement) })
	},

	`moving the code around it would change what the name (\w+) refers to`:           site.declares,
	`moving the code around it would make a goto jump over the declaration of (\w+)`: site.declares,
	`the declaration of (\w+) stands in its way to line #`:                           site.declares,

	`its path to line # passes the label (\w+) at line \d+, where another goto that remains comes in`: func(s site, name string) bool {
		isOther := func(jump *ast.BranchStmt) bool { return jump != s.jump && jump.Label.Name == name }
		return slices.ContainsFunc(gotosIn(s.body), isOther) && s.isSkipped(labelIn(s.body, name).Pos())
	},
	`its path to line # is tangled with those of other gotos that remain`: func(s site, _ string) bool {
		return len(gotosIn(s.body)) > 1
	},

	`none of the rules fits its path to line #`: func(s site, _ string) bool { return len(gotosIn(s.body)) == 1 },

	`it goes back to line #, and the code in between doesn't form a loop of its own`: func(s site, _ string) bool {
		return s.goesBack()
	},
	`it leaves a loop for line #, skipping code that a break would run`: func(s site, _ string) bool {
		return leaves[*ast.ForStmt](s) || leaves[*ast.RangeStmt](s)
	},
	`it leaves a switch or a select for line #, skipping code that a break would run`: func(s site, _ string) bool {
		return leaves[*ast.SwitchStmt](s) || leaves[*ast.TypeSwitchStmt](s) || leaves[*ast.SelectStmt](s)
	},
	`its path to line # crosses another`: func(s site, _ string) bool { return s.isCrossed() },
}

func (s site) isExplainedBy(reason string) bool {
	for pattern, holds := range reasons {
		if !strings.HasPrefix(reason, pattern[:strings.IndexAny(pattern+"#", "#(")]) {
			continue // That saves compiling it.
		}
		pattern = strings.Replace(pattern, "#", fmt.Sprint(s.line(s.label.Pos()), `\b`), 1)
		if match := regexp.MustCompile("^" + pattern).FindStringSubmatch(reason); match != nil {
			return holds(s, match[len(match)-1])
		}
	}
	return false
}

func (s site) goesBack() bool              { return s.label.Pos() < s.jump.Pos() }
func (s site) isSkipped(at token.Pos) bool { return s.jump.Pos() < at && at < s.label.Pos() }
func (s site) hasKnot(string) bool         { return knotsOf(s.body) != nil }

func (s site) canRun(statement ast.Stmt) bool { return s.live[statement.Pos()] }

func (s site) statementsAt(isWanted func(token.Pos) bool) (found []ast.Stmt) {
	for _, part := range ownParts(s.body) {
		for _, statement := range statementsOf(part) {
			if hasNode(statement) && isWanted(statement.Pos()) {
				found = append(found, statement)
			}
		}
	}
	return found
}

// declares says whether the name is declared in a block around the label, or in a statement of one
// that has a goto. No other declaration could be passed by moving code.
func (s site) declares(name string) bool {
	isDeclaration := func(statement ast.Stmt) bool {
		declared, _, _ := strings.Cut(s.tokens(s.body, statement.Pos(), statement.End()), "=")
		return declares(statement) && slices.Contains(strings.Fields(declared), name)
	}
	for _, part := range ownParts(s.body) {
		holdsLabel := part.Pos() < s.label.Pos() && s.label.Pos() < part.End()
		for _, statement := range statementsOf(part) {
			for label, ok := statement.(*ast.LabeledStmt); ok; label, ok = statement.(*ast.LabeledStmt) {
				statement = label.Stmt
			}
			whole := &ast.BlockStmt{List: []ast.Stmt{statement}}
			if holdsLabel && (isDeclaration(statement) || gotosIn(whole) != nil && slices.ContainsFunc(own[ast.Stmt](whole)[1:], isDeclaration)) {
				return true
			}
		}
	}
	return false
}

// leaves says whether the goto is in a statement of this type, and skips some code after that.
func leaves[T ast.Stmt](s site) bool {
	return slices.ContainsFunc(own[T](s.body), func(outer T) bool {
		isAfter := func(at token.Pos) bool { return at > outer.End() && s.isSkipped(at) }
		return outer.Pos() < s.jump.Pos() && s.jump.Pos() < outer.End() && s.statementsAt(isAfter) != nil
	})
}

// isCrossed says whether the code that a goto skips has several ways in, or one by another goto.
func (s site) isCrossed() bool {
	waysIn := 0
	for from := range liveNodes(entryOf(s.body, true)) {
		for _, next := range from.next {
			if !s.isSkipped(from.at) && s.isSkipped(next.at) {
				waysIn++
			}
		}
	}
	return waysIn > 1 || slices.ContainsFunc(gotosIn(s.body), func(other *ast.BranchStmt) bool {
		return !s.isSkipped(other.Pos()) && s.isSkipped(labelIn(s.body, other.Label.Name).Pos())
	})
}

// falseReasons returns each line of the report that isn't true of the printed code.
func falseReasons(report string, sites []site) (wrong []string) {
	lines := map[string]string{}
	for _, line := range strings.Split(report, "\n") {
		start, reason, _ := strings.Cut(line, " remains: ")
		lines[start] = reason
	}
	for _, s := range sites {
		start := fmt.Sprintf("output line %d: goto %s", s.line(s.jump.Pos()), s.jump.Label.Name)
		if !s.isExplainedBy(lines[start]) {
			wrong = append(wrong, start+" remains: "+lines[start])
		}
	}
	return wrong
}
