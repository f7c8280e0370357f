// Judges a run of the untangler by the rules about gotos, knots and empty ifs, for the scripts in test/.
//
//	judge OLD NEW REPORT [PLAIN]
//
// If the run had --flags, PLAIN is what's printed without that.
//
// It shares no code with the untangler, and mustn't, since a slip would then be in both. It prints
// the number of knots, or else what's wrong.
package main

import (
	"fmt"
	"go/ast"
	"go/parser"
	"go/scanner"
	"go/token"
	"go/types"
	"log"
	"os"
	"regexp"
	"slices"
	"strings"
)

// survey is what's in a declaration, including its function literals.
type survey struct {
	line    int
	gotos   map[string]int // By label.
	knots   []string       // The tokens of each.
	guarded []string       // The labels that lead into a knot.
	notes   []string       // What the report has to say, without its reasons.
	sites   []site

	flagged   []string // The labels that have flags.
	hasExcuse bool
	emptyIfs  []emptyIf

	lastMentions []string // The conditions of the empty ifs that hold one.
}

type file struct {
	*token.File
	source []byte
	uses   map[*ast.Ident]types.Object // These are only of the file's own names.
}

func must[T any](value T, err error) T {
	if err != nil {
		log.Fatal(err)
	}
	return value
}

func surveyFile(path string) []survey {
	source, files := must(os.ReadFile(path)), token.NewFileSet()
	tree := must(parser.ParseFile(files, path, source, parser.SkipObjectResolution))
	info := &types.Info{Uses: map[*ast.Ident]types.Object{}}
	config := types.Config{Error: func(error) {}} // It loads no import, and so has complaints.
	config.Check("main", files, []*ast.File{tree}, info)

	var surveys []survey
	for _, declaration := range tree.Decls {
		surveys = append(surveys, file{files.File(tree.Pos()), source, info.Uses}.survey(declaration))
	}
	return surveys
}

func (f file) line(at token.Pos) int { return f.PositionFor(at, false).Line }

func (f file) survey(declaration ast.Decl) survey {
	s := survey{line: f.line(declaration.Pos()), gotos: map[string]int{}}
	for inner := range ast.Preorder(declaration) {
		switch n := inner.(type) {
		case *ast.BranchStmt:
			if n.Tok == token.GOTO {
				s.gotos[n.Label.Name]++
				s.notes = append(s.notes, fmt.Sprintf("%d: goto %s remains", f.line(n.Pos()), n.Label.Name))
			}
		case *ast.FuncDecl:
			if n.Body != nil {
				f.addFunction(&s, n.Body)
			}
		case *ast.FuncLit:
			f.addFunction(&s, n.Body)
		}
	}
	f.addEmptyIfs(&s, declaration)
	slices.Sort(s.knots)
	return s
}

func (f file) addFunction(s *survey, body *ast.BlockStmt) {
	f.addKnots(s, body)
	f.addFlags(s, body)
	f.addSites(s, body)
	s.hasExcuse = s.hasExcuse || hasExcuse(body)
}

func (f file) addKnots(s *survey, body *ast.BlockStmt) {
	for _, knot := range knotsOf(body) {
		s.knots = append(s.knots, f.tokens(body, knot.from, knot.to))
		var lines []string
		for _, entrance := range knot.entrances {
			lines = append(lines, fmt.Sprint(f.line(entrance)))
		}
		s.notes = append(s.notes, fmt.Sprintf("%d: this loop has %d entrances, at lines %s and %s",
			f.line(knot.from), len(lines), strings.Join(lines[:len(lines)-1], ", "), lines[len(lines)-1]))

		ast.Inspect(body, func(inner ast.Node) bool {
			label, ok := inner.(*ast.LabeledStmt)
			if ok && label.Pos() < knot.to && f.tokens(body, min(label.Colon+1, knot.from), knot.from) == "" {
				s.guarded = append(s.guarded, label.Label.Name)
			}
			_, isLiteral := inner.(*ast.FuncLit)
			return !isLiteral
		})
	}
}

// tokens leaves out semicolons, and the bodies of function literals, which are judged separately.
func (f file) tokens(body *ast.BlockStmt, from, to token.Pos) string {
	source := slices.Clone(f.source[f.Offset(from):f.Offset(to)])
	for inner := range ast.Preorder(body) {
		if literal, ok := inner.(*ast.FuncLit); ok && from <= literal.Pos() && literal.End() <= to {
			for at := literal.Body.Pos(); at < literal.End(); at++ {
				source[at-from] = ' '
			}
		}
	}

	var input scanner.Scanner
	input.Init(token.NewFileSet().AddFile("", -1, len(source)), source, nil, 0)
	var words []string
	for _, kind, text := input.Scan(); kind != token.EOF; _, kind, text = input.Scan() {
		if !kind.IsLiteral() {
			text = kind.String()
		}
		if kind != token.SEMICOLON {
			words = append(words, text)
		}
	}
	return strings.Join(words, " ")
}

func (s survey) gotoCount() (count int) {
	for _, some := range s.gotos {
		count += some
	}
	return count
}

func compare(before, after survey) {
	if after.gotoCount() > before.gotoCount() {
		log.Fatalf("the function at line %d gained gotos", before.line)
	}
	if !slices.Equal(before.knots, after.knots) {
		log.Fatalf("a knot in the function at line %d was changed:\n%q\n%q", before.line, before.knots, after.knots)
	}
	for _, label := range before.guarded {
		if after.gotos[label] < before.gotos[label] {
			log.Fatalf("the function at line %d lost a goto into a knot, at %s", before.line, label)
		}
	}
}

var (
	thousands = regexp.MustCompile(`,(\d{3})`)
	note      = regexp.MustCompile(`(?m)^output line (?:(\d+: goto \w+ remains): \w.+|(.+), so it was left as it was|(.+ is a flag .+))$`)
)

// checkReport wants one note for each goto, knot and flag, and no others.
func checkReport(report string, before, after int, added string, wanted []string) {
	summary, _, _ := strings.Cut(report, "\n")
	summary = strings.Replace(thousands.ReplaceAllString(summary, "$1"), " goto ", " gotos ", 1)
	if counts := fmt.Sprintf(": %d gotos before, %d after%s", before, after, added); !strings.HasSuffix(summary, counts) {
		log.Fatalf("the report starts with %q, and not %q", summary, counts)
	}

	missing := map[string]int{}
	for _, text := range wanted {
		missing[text]++
	}
	for _, match := range note.FindAllStringSubmatch(report, -1) {
		missing[match[1]+match[2]+match[3]]--
	}
	for text, count := range missing {
		if count > 0 {
			log.Fatal("the report lacks a note for output line ", text)
		} else if count < 0 {
			log.Fatal("the report has a wrong note for output line ", text)
		}
	}
}

func main() {
	log.SetFlags(0)
	before, after := surveyFile(os.Args[1]), surveyFile(os.Args[2])
	if len(before) != len(after) {
		log.Fatal("the files have different declarations")
	}

	var gotosBefore, gotosAfter, knots int
	var notes []string
	var sites []site
	for i := range before {
		compare(before[i], after[i])
		compareEmptyIfs(before[i], after[i])
		gotosBefore += before[i].gotoCount()
		gotosAfter += after[i].gotoCount()
		knots += len(before[i].knots)
		notes = append(notes, after[i].notes...)
		sites = append(sites, after[i].sites...)
	}

	added := ""
	if len(os.Args) > 4 {
		flags := 0
		for i, plain := range surveyFile(os.Args[4]) {
			compareFlags(before[i], plain, after[i])
			flags += len(after[i].flagged)
		}
		added = strings.Replace(fmt.Sprintf(", %d flags added", flags), " 1 flags", " 1 flag", 1)
	}
	report := string(must(os.ReadFile(os.Args[3])))
	checkReport(report, gotosBefore, gotosAfter, added, notes)
	if wrong := falseReasons(report, sites); wrong != nil {
		log.Fatalf("%d reasons aren't true of the printed code:\n%s", len(wrong), strings.Join(wrong, "\n"))
	}
	fmt.Println(knots)
}
