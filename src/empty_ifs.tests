import ./golang { SourceFile }
import ./main { expect_printed }
import ./missing_imports/imports { Import }
import ./samples { explained, explained_with_flags, flagged, untangled }
import ./untangle { untangle }

// These hide the package's variables, whose last mention would keep an if.
const parameters = "(a, b, c, d bool, i, j int, x, y float64)"

// What's printed for a function that needs no flag, which is the same with the option.
fn printed(body: Str, signature: Str = parameters) -> Text {
  expect flagged(body, signature) == untangled(body, signature) and explained(body, signature) == ""
  untangled(body, signature)
}

test "an empty if goes, and the code around it closes up" {
  (before, after) = each(
    (`if a { goto L }; L: j++`, `j++`),
    (`if a || b && x < y { goto L }; L:`, ""),
    (`if a { i++ } else if b { goto L }; L: j++`, `if a { i++ }; j++`),
    (`if a { i++ } else { if b { goto L }; L: if c { j++ } }`, `if a { i++ } else if c { j++ }`),
    (`if x < y { if b { goto L }; L: } else { i++; j++ }`, `if !(x < y) { i++; j++ }`),
    (`if a { if b { if c { goto L }; L: } } else if d { goto M }; M: j++`, `j++`),
    (`if a { i++; if b { goto L } }; if c { goto M }; M: ; L: j++`, `if a { i++ }; j++`),
    (`return; if a { goto L }; L:`, `return`),
    (`do(func() { if a { goto L }; L: i++ })`, `do(func() { i++ })`),
  )

  expect printed(before) == after
}

test "its setup stays" {
  (before, after) = each(
    (`if do(i); i < 0 { goto L }; L: j++`, `do(i); j++`),
    (`if a { i++ } else if i--; i < 0 { goto L }; L:`, `if a { i++ } else { i-- }`),
    (`if do(func() { goto M; M: i++ }); a { goto L }; L:`, `do(func() { i++ })`),
    (`if p := i; a { if j = p; p < 0 { goto L } }; L:`, `if p := i; a { j = p }`),
  )

  expect printed(before) == after
}

test "its comments stay in its place" {
  (before, after) = each(
    (
      "// 1\nif a \{ // 2\n// 3\ngoto L // 4\n} // 5\n// 6\nL: j++",
      `// 1; // 2; // 3; // 4; // 5; // 6; j++`,
    ),
    ("// 1\nif i++; a \{ // 2\ngoto L\n} // 3\nL: j++", `// 1; i++; // 2; // 3; j++`),
    ("if a \{ // 1\ngoto L\n} else \{ // 2\ngoto L\n}\nL: j++", `// 1; // 2; j++`),
    ("if a \{ i++ } else if b \{ // 1\ngoto L\n}\nL: j++", `if a { i++ }; // 1; j++`),
    (
      "if a \{ i++ } else if b \{ k++ } else if c \{ // 1\ngoto L\n}\nL: j++",
      `if a { i++ } else if b { k++ }; // 1; j++`,
    ),
    ("for a \{ if b \{ // 1\ngoto L\n}\nL: }", `for a { // 1 }`),
  )

  expect printed(before) == after
}

test "an if that was empty in the source stays, and so does one that holds it" {
  meant =
    each(`if a { }`, `if a { i++ } else if b { }`, `if a { if b { } }`, `if a { } else { i++ }`)
  expect printed("{meant}; if c \{ goto L }; L: j++") == "{meant}; j++"
  expect printed("if a \{} else \{ // later\n}; goto L; L:") == `if a { } else { // later }`
}

test "one that had an else wasn't empty" {
  expect printed(`if a {} else if b { goto L }; L: j++`) == `j++`
  expect printed(`if a {} else {}; goto L; L: j++`) == `j++`
}

test "a function that isn't rewritten keeps its ifs" {
  expect printed(`if a {} else {}; if b { _: }`) == `if a { } else { }; if b { _: }`
}

test "loops, switches, cases and blocks stay when they're left empty" {
  around = each(
    `for a { #}`,
    `for { #}`,
    `for range iterator { #}`,
    `switch i { case 1: default: #}`,
    `{ #}`,
  )

  expect printed(around.replace("#", "if b \{ goto L }; L: ")) == around.replace("#", "")
}

test "an if stays if its test may act or panic" {
  condition = each(`recover() != nil`, `<-make(chan bool)`, `[]int{}[i] < 0`, `a && i/j < 0`)
  expect printed("if i++; ({condition}) == c \{ goto L }; L: j++").contains(" == c \{ }; j++")
}

test "the second test of an arithmetic IF goes, even if the first may panic" {
  arithmetic = `if i/j < 0 { goto K } else if i/j == 0 { goto L } else { goto L }; K: #; L: m++`
  expect printed(arithmetic.replace("#", "k++")) == `if i/j < 0 { k++ }; m++`
  expect printed(arithmetic.replace("#", "")) == `if i/j >= 0 { }; m++`
}

test "an if stays if it has the last use of a variable" {
  (before, after) = each(
    (`p := i; if p < 0 { goto L }; L: if p == 0 { goto M }; M:`, `p := i; if p < 0 { }`),
    (`var p int; if p = i; p < 0 { goto L }; L:`, `var p int; if p = i; p < 0 { }`),
    (`if p := i; p < 0 { goto L } else if p == 0 { goto L }; L:`, `if p := i; p >= 0 { }`),
    (`p := i; do(func() { if p < 0 { goto L }; L: })`, `p := i; do(func() { if p < 0 { } })`),
  )

  expect printed(before) == after
}

test "or of an import, whichever functions it's in" {
  (imported, name) = each((`"math"`, `math.Pi`), (`"example.org/fortran/v2"`, `fortran.Pi`))
  body = "(x float64) \{ if x < {name} \{ goto L }; L: }"
  text = "package p; import {imported}; func f{body}; func g{body}"
  result = untangle(SourceFile { name: "a.go", text }, [])
  expect result.printed.source.count("if x < ") == 1 and result.report[0].ends_with("0 after")
}

test "or its function's last mention of one of the package's, where a literal is a function too" {
  (before, after) = each(
    (`if a { goto L }; L: if !a { goto M }; M:`, `if a { }`),
    (`if a && b { goto L }; L: do(a)`, `if a && b { }; do(a)`),
    (`if a { goto L }; L: a = true`, `a = true`),
    (`if i++; i < 0 { goto L }; L:`, `i++`),
    (`if a { goto L }; L: return; do(a)`, `return; do(a)`),
    (`if a { goto L }; L: do(func() { do(a) })`, `do(func() { do(a) })`),
    (`do(a, func() { if a { goto L }; L: })`, `do(a, func() { if a { } })`),
  )

  expect printed(before, "()") == after
}

test "a knot stays as it was, beside an if that goes" {
  knot = `if a { goto B }; A: if c { goto M }; M: i++; B: if b { goto A }`
  expect untangled("if d \{ goto L }; L: {knot}", parameters) == knot
}

test "a flag that only skipped an empty if goes with it" {
  before = `if a { i++; if b { goto L } }; if c { goto M }; M: if d { goto N }; N: ; L: k++`
  expect flagged(before, parameters) == `if a { i++ }; k++`
  expect explained_with_flags(before, parameters) == ""
}

test "a goto that an empty if stood in the way of goes too, and gets no flag" {
  (before, after) = each(
    (
      `for range iterator { if a { goto L } }; if b { goto M }; M: ; L: j++`,
      `for range iterator { if a { break } }; j++`,
    ),
    (
      `if a { i++; if b { goto L } }; j++; L: if c { goto M }; M: return`,
      `if a { i++; if b { return } }; j++; return`,
    ),
  )

  expect printed(before) == after
}

test "a flag goes if the code that it guarded has, though other flags stay" {
  crossing = `if c { i--; if d { goto K } }; j--; K: k--`
  expect flagged(
    "if a \{ i++; if b \{ goto L } }; if c \{ goto M }; M: ; L: {crossing}",
    parameters,
  ) == `var toK bool; if a { i++ }; if c { i--; if d { toK = true } }; if !toK { j-- }; k--`
}

test "no empty if is printed, with or without --flags" {
  adds_flags = each(false, true)
  (before, after, message) = each(
    (
      `func Sign(d float64) (t float64) { if d < 0 { goto L10 } else if d == 0 { goto L20 } else { goto L20 }; L10: t = -1; goto L30; L20: t = 1; L30: t = t * d; return }`,
      `func Sign(d float64) (t float64) { if d < 0 { t = -1 } else { t = 1 }; t = t * d; return }`,
      "4 gotos before, 0 after",
    ),
    (
      `func Sum(n int) (t int) { var i int; i = 1; L10: if i > n { goto L40 }; if i-3 < 0 { goto L20 } else if i-3 == 0 { goto L30 } else { goto L30 }; L20: t = t + i; L30: i = i + 1; goto L10; L40: return }`,
      `func Sum(n int) (t int) { var i int; for i = 1; i <= n; i = i + 1 { if i-3 < 0 { t = t + i } }; return }`,
      "5 gotos before, 0 after",
    ),
    (
      `func Same(d float64) (t float64) { t = 1; if d < 0 { goto L10 } else if d == 0 { goto L10 } else { goto L10 }; L10: t = t + d; return }`,
      `func Same(d float64) (t float64) { t = 1; t = t + d; return }`,
      "3 gotos before, 0 after",
    ),
    (
      "func Step(m float64) (t float64) \{ var d float64\n// The correction for small events was withdrawn.\nif d = m - 5; d < 0 \{ goto L10 }\n// t = d * 0.9\nL10: t = t + d; return }",
      `func Step(m float64) (t float64) { var d float64; // The correction for small events was withdrawn.; d = m - 5; // t = d * 0.9; t = t + d; return }`,
      "1 goto before, 0 after",
    ),
    (
      `func Far(d float64, r int) (t float64) { if d < 0 { goto L10 } else if d == 0 { goto L20 } else { goto L20 }; L10: t = -1; goto L30; L20: if r > 50 { goto L30 }; t = 1; L30: t = t * d; return }`,
      `func Far(d float64, r int) (t float64) { if d < 0 { t = -1 } else if r <= 50 { t = 1 }; t = t * d; return }`,
      "5 gotos before, 0 after",
    ),
    (
      `func Site(m float64, n int) (t float64) { if n > 0 { if m < 5 { goto L10 } } else { t = 2 }; L10: t = t + m; return }`,
      `func Site(m float64, n int) (t float64) { if n <= 0 { t = 2 }; t = t + m; return }`,
      "1 goto before, 0 after",
    ),
    (
      `func Mech(m float64, n int) (t float64) { if n == 7 { }; if m < 5 { goto L10 }; L10: switch n { case 1: goto L20; case 2: goto L20 }; L20: t = t + m; return }`,
      `func Mech(m float64, n int) (t float64) { if n == 7 { }; switch n { case 1: case 2: }; t = t + m; return }`,
      "3 gotos before, 0 after",
    ),
  )

  expect_printed(before, after, message, adds_flags)
}

test "nor is one in a function that has a flag" {
  expect_printed(
    `func Taper(m, r float64) (t float64) { if m < 5 { goto L40 }; if r < 0 { goto L10 } else if r == 0 { goto L20 } else { goto L20 }; L10: r = -r; L20: t = m * r; if t > 1 { goto L50 }; L40: t = 0; L50: t = t + r; return }`,
    `func Taper(m, r float64) (t float64) { var toL50 bool; if !(m < 5) { if r < 0 { r = -r }; t = m * r; if t > 1 { toL50 = true } }; if !toL50 { t = 0 }; t = t + r; return }`,
    "5 gotos before, 0 after, 1 flag added",
    adds_flags: true,
  )
}

test "README.md's example of empty ifs" {
  expect_printed(
    "func f(d, m float64) (e, t float64) \{ if d < 0 \{ goto L10 } else if d == 0 \{ goto L20 } else \{ goto L20 }; L10: d = -d; L20: if e = m - 5; e < 0 \{ goto L30 }\n// t = e * 0.9\nL30: t = d + e; return }",
    `func f(d, m float64) (e, t float64) { if d < 0 { d = -d }; e = m - 5; // t = e * 0.9; t = d + e; return }`,
    "4 gotos before, 0 after",
  )
}

test "an empty if stays if it's its function's last mention of a variable of the package" {
  adds_flags = each(false, true)
  (declarations, before, after) = each(
    (
      `var n int; var a = f(); var b = next(); func next() int { n++; return n }`,
      `func f() int { if b > 0 { goto L }; L: return next() }`,
      `func f() int { if b > 0 { }; return next() }`,
    ),
    (
      `const limit = 5; var depth int`,
      `func Last(m int) int { if depth > 0 { goto L10 }; L10: return m }; func Again(m int) int { if depth > 0 { goto L10 }; L10: return m + depth }; func Fixed(m int) int { if m > limit { goto L10 }; L10: return m }`,
      `func Last(m int) int { if depth > 0 { }; return m }; func Again(m int) int { return m + depth }; func Fixed(m int) int { return m }`,
    ),
  )

  expect_printed("{declarations}; {before}", "{declarations}; {after}", "0 after", adds_flags)
}

test "a test that may panic stays, though the one before it takes the length of the same array" {
  adds_flags = each(false, true)
  (start, array) = each(
    (`func Row(c [][4]float64, i, n int) (r int)`, `c[i]`),
    (`type Table struct{ c [4]float64 }; func Field(p *Table, n int) (r int)`, `p.c`),
  )

  expect_printed(
    "{start} \{ if n > len({array}) \{ goto L90 }; if {array}[0] == 0 \{ goto L10 }; L10: r = 1; L90: return }",
    "{start} \{ if n <= len({array}) \{ if {array}[0] == 0 \{ }; r = 1 }; return }",
    "2 gotos before, 0 after",
    adds_flags,
  )
}

test "a search needs no flag once the empty if after its loop has gone" {
  start = `func First(sites func(func(int) bool), m int) (n int)`
  expect_printed(
    start
      + ` { for s := range sites { if s > m { goto L20 }; n++ }; if m < 5 { goto L10 }; L10: L20: println(n); return }`,
    start + ` { for s := range sites { if s > m { break }; n++ }; println(n); return }`,
    "2 gotos before, 0 after, 0 flags added",
    adds_flags: true,
  )
}

test "an undefined name that may be the package's keeps a mention in each function" {
  last = `func Last(m int) int { if Depth < 0 { goto L10 }; L10: return m }`
  again = `func Again() float64 { if Depth < 0 { goto L10 }; L10: return Depth * Pi }`
  expect_printed(
    Import.dot.above("{last}; {again}"),
    Import.dot.above(
      `func Last(m int) int { if Depth < 0 { }; return m }; func Again() float64 { return Depth * Pi }`
    ),
    "2 gotos before, 0 after",
  )
}
