import ./samples { file_with, source_with }
import ./scopes

fn fault_in(before: Str, after: Str) -> Fault? {
  original = file_with(before)
  _ = approve(original, source_with(after), []) catch fault { return fault }
  none
}

test "a faithful rewrite is approved" {
  expect fault_in(`if i >= n { goto L }; j++; L:`, `if i < n { j++ }`) is none
  expect fault_in(`L: p := i; if p < n { goto L }`, `for { p := i; if p >= n { break } }`) is none
  expect fault_in(
    `if a { p := 1; do(p) } else { p := 2; do(p) }`,
    `if !a { p := 2; do(p) } else { p := 1; do(p) }`,
  ) is none
}

test "a change of order, or of a test's sense, is refused" {
  expect fault_in(`i++; j++`, `j++; i++`) == :acts_differently
  expect fault_in(`if a { goto L }; j++; L:`, `if a { j++ }`) == :acts_differently
  expect fault_in(`if a && b { j++ }`, `if b && a { j++ }`) == :acts_differently
  expect fault_in(`if !(x < y) { j++ }`, `if x >= y { j++ }`) == :acts_differently
}

test "a break that's caught by another statement is refused" {
  before = `for { switch { case a: goto L }; i++ }; L:`
  expect fault_in(before, `for { switch { case a: break }; i++ }`) == :acts_differently
  expect fault_in(before, `L: for { switch { case a: break L }; i++ }`) is none
}

test "a name that comes to mean another variable is refused" {
  expect fault_in(`i := 1; do(i); i++`, `{ i := 1; do(i) }; i++`) == :acts_differently
  expect fault_in(
    `p := 1; do(p); p, q := 2, 3; do(p, q)`,
    `p := 1; do(p); { p, q := 2, 3; do(p, q) }`,
  ) == :acts_differently
  expect fault_in(`i := 1; do(i); do(func() { i++ })`, `{ i := 1; do(i) }; do(func() { i++ })`)
    == :acts_differently
}

test "so is one that comes to mean another local name, however that's declared" {
  opening = each(
    `{ var p = 2`,
    `{ const p = 2`,
    `{ type p = int`,
    `if p := 2; a {`,
    `for p := range n { _ = p`,
    `switch p := 2; { default:`,
    `switch p := any(i).(type) { default:`,
    `select { case p := <-make(chan int):`,
  )

  (outer, use) = if opening.contains("type p") {
    (`type p = uint`, `do(p(0))`)
  } else {
    (`const p = 1`, `do(p)`)
  }

  start = "q := 0; do(q); {outer}; {use}; {opening}\n{use}"
  expect fault_in("{start}; goto L }; return; L: {use}", "{start}; {use}; return }; return")
    == :acts_differently

  // It's the name that makes the difference.
  expect fault_in("{start}; goto L }; return; L: do(q)", "{start}; do(q); return }; return") is none
}

test "a changed literal is refused" {
  (before, after) =
    each(("1", "2"), ("1.5", "2.5"), ("1i", "2i"), ("'a'", "'b'"), (`"a b"`, `"a  b"`))
  expect fault_in("do({before})", "do({after})") == :acts_differently
}

test "a change outside the functions is refused" {
  draft = SourceFile { name: "a.go", text: source_with(`do(x)`).text.replace("float64", "float32") }
  expect approve(file_with(`do(x)`), draft, []) fails :acts_differently
}

test "a step isn't the same as the end of the body, if the loop declares its variable" {
  expect fault_in(`for i = 0; a; { do(&i); i++ }`, `for i = 0; a; i++ { do(&i) }`) is none
  expect fault_in(`for i := 0; a; { do(&i); i++ }`, `for i := 0; a; i++ { do(&i) }`)
    == :acts_differently
}

test "code can move into a range's body, unless an iterator has to end first" {
  (over, fault) = each(("n", none), ("iterator", some(Fault.acts_differently)))
  expect fault_in(
    "for range {over} \{ goto L }; return; L: j++",
    "for range {over} \{ j++; return }; return",
  ) == fault
  expect fault_in(
    "for range iterator \{ for range {over} \{ goto L }; return; L: j++ }",
    "for range iterator \{ for range {over} \{ j++; goto L }; return; L: }",
  ) == fault
}

test "only constant cases may change places" {
  expect fault_in(`switch i { case 1: j++; case 2: k++ }`, `switch i { case 2: k++; case 1: j++ }`)
    is none
  expect fault_in(`switch i { case 1: j++; case n: k++ }`, `switch i { case n: k++; case 1: j++ }`)
    == :acts_differently
}

test "cases keep their order wherever two could match, or testing one has an effect" {
  (header, first, second) = each(
    ("switch any(i).(type)", "int", "any"),
    ("switch p := any(i).(type)", "int", "any"),
    ("select", "<-make(chan int)", "make(chan int) <- i"),
    ("switch", "true", "1 < 2"),
    ("switch a", "true", "1 < 2"),
    ("switch complex(x, y)", "1", "1 + 0i"),
    ("switch i", "1, n", "2"),
  )

  use = if header.contains("p :=") { "do(p)" } else { "do()" }
  cases = ["case {first}: {use}", "case {second}: k++"]
  before = "{header} \{ {cases[0]}; {cases[1]} }"
  expect fault_in(before, before) is none
  expect fault_in(before, "{header} \{ {cases[1]}; {cases[0]} }") == :acts_differently
}

test "a select waits unless it has a default, even an empty one" {
  expect fault_in(`select { case <-make(chan int): default: }`, `select { case <-make(chan int): }`)
    == :acts_differently
  expect fault_in(
    `switch any(i).(type) { case int: default: }`,
    `switch any(i).(type) { case int: }`,
  ) is none
}

// Under one type, p is that type. Under several, it's an interface.
test "the cases of a type switch can't be merged" {
  expect fault_in(
    `switch p := any(nil).(type) { case *int: do(p == nil); case []int: do(p == nil) }`,
    `switch p := any(nil).(type) { case *int, []int: do(p == nil) }`,
  ) == :acts_differently
}

test "a change inside a function literal is refused" {
  expect fault_in(`do(func() { i++; j++ })`, `do(func() { j++; i++ })`) == :acts_differently
  expect fault_in(`do(func() {}, func() { i++; j++ })`, `do(func() {}, func() { j++; i++ })`)
    == :acts_differently
}

test "code that doesn't compile, adds a goto or loses something is refused" {
  expect fault_in(`i++`, `L: i++`) == :invalid_go("label L declared and not used")
  expect fault_in(`i++`, `i++ }`) is some(:invalid_go(_))
  expect fault_in(`i++`, `goto L; L: i++`) == :more_gotos
  expect fault_in(`return; i++`, `return`) == :lost_statement
  expect fault_in(`i++ // in seconds`, `i++`) == :lost_comment
  expect fault_in(`i++ // ------`, `i++`) == :lost_comment
  expect fault_in(`i++ /* again */ /* again */`, `i++ /* again */`) == :lost_comment
  expect fault_in(`i++; return; i++`, `i++; return`) == :lost_statement
}

test "a complaint that a missing package may explain is only let pass if the original had it" {
  text = `package p; import . "example.org/fortran"; func f(a bool) Real { if a { return Pi }; for # { } }`
  before = SourceFile { name: "a.go", text: golang.format(text.replace("#", "")) }
  original = golang.read(before, []).file
  expect approve(original, before, []).file.doubts.size == 2

  after = SourceFile { name: "a.go", text: text.replace("#", "true") }
  expect approve(original, after, []) fails :new_doubt
}

test "a rewrite's own mistake is refused, even among complaints that a missing package explains" {
  (before, after) = each(
    (`p := 1; if p < 0 {}`, `p := 1`),
    (`if math.Pi < 0 {}`, `r++`),
    (`if b { if own { r++ } }`, `if b && own { r++ }`),
    (`{ p := 1; r = p }; p := 2; r = p`, `p := 1; r = p; p := 2; r = p`),
    (`if r := 1; r > 0 { goto L }; L:`, `if r := 1; r > 0 { return }`),
    (`if n == func() Count { for {} }() {}`, `if n == func() Count { for b {} }() {}`),
    (`return func() int { for {} }()`, `return func() int { for b {} }()`),
  )

  uses_math = if before.contains("math") { "" } else { "var _ = math.Pi" }
  text = `package p; import ("math"; . "example.org/fortran"); type Count Int; type Own bool; `
    + "func f(n Count, b bool, own Own) (r int) \{ if n == 0 \{ return N }; #; return }; {uses_math}"
  original = golang.read(formatted(text.replace("#", before)), []).file
  expect approve(original, formatted(text.replace("#", after)), []) fails :new_doubt
}

test "a change to a knot is refused, though it acts the same" {
  (before, after) = each(
    (`if c { goto M }; i++; M:`, `if !c { i++ }`),
    (`M: i++; if c { goto M }`, `for { i++; if !c { break } }`),
    (`if c { goto M }; i++; M: j++`, `if c { goto N }; i++; N: j++`),
    (`if i >= n { j++ }`, `if !(i < n) { j++ }`),
    (`for i >= n { j++ }`, `for !(i < n) { j++ }`),
    (`i = 0; for c { j++ }`, `for i = 0; c; { j++ }`),
    (`if c { i++ } else { if d { j++ } }`, `if c { i++ } else if d { j++ }`),
    (`switch i { case 1: case 2: }`, `switch i { case 2: case 1: }`),
    (`M: for range n { break M }`, `for range n { break }`),
    (`if c { break L }`, `if c { break }`),
  )

  around = "L: for d \{ if a \{ goto B }; A: k++; #; B: if b \{ goto A }; continue L }"
  original = around.replace("#", before)
  expect fault_in(original, original) is none
  expect fault_in(original, around.replace("#", after)) == :changed_knot
  expect fault_in(before_knot(around, before), before_knot(around, after)) is none
}

fn before_knot(around: Str, code: Str) -> Text {
  around.replace("#", "m++").replace("if a", "{code}; if a")
}

test "a knot reaches to the end of its last statement" {
  knot = "if a \{ goto B }; A: k++; B: if b \{ goto A } else "
  expect fault_in(knot + `{ goto M; M: i++ }`, knot + `{ i++ }`) == :changed_knot
}

test "a knot can't be untied, or lose a goto that leads into it" {
  expect fault_in(
    `if a { goto B }; A: i++; B: j++; if b { goto A }`,
    `if !a { i++ }; for { j++; if !b { break }; i++ }`,
  ) == :changed_knot

  knot = "A: i++; B: j++; if b \{ goto A }"
  entry = each(`goto A; `, `goto M; M: `)
  expect fault_in("if a \{ goto B }; {entry}{knot}", "if a \{ goto B }; {knot}") == :changed_knot
}

test "a function literal in a knot may be rewritten" {
  expect fault_in(
    `if a { goto B }; A: do(func() { goto M; M: i++ }); B: if b { goto A }`,
    `if a { goto B }; A: do(func() { i++ }); B: if b { goto A }`,
  ) is none
}

// The first statement of `after` is said to declare a flag.
fn fault_with_flag(before: Str, after: Str, signature: Str = "()", more: Str = "") -> Fault? {
  original = golang.read(formatted(source_with(before, signature).text + more), []).file
  draft = formatted(source_with(after, signature).text + more)
  _ = approve(original, draft, [], [1]) catch fault { return fault }
  none
}

fn formatted(text: Str) -> SourceFile { SourceFile { name: "a.go", text: golang.format(text) } }

const crossing = `if a { i++; if b { goto L } }; j++; L: k++`
const flagged = `var toL bool; if a { i++; if b { toL = true } }; if !toL { j++ }; k++`

test "a flag may stand in for a goto, if the check is told of it" {
  expect fault_with_flag(crossing, flagged) is none
  expect fault_in(crossing, flagged) == :acts_differently
}

test "a flag that's wrongly declared, set or tested is refused" {
  (right, wrong) = each(
    ("toL bool", "toL = true"),
    ("toL bool", "toL bool = c"),
    ("toL = true", "toL = false"),
    ("toL = true", "toL = b"),
    ("toL = true", "toL = true; do(&toL)"),
    ("!toL", "toL"),
    ("j++ }; k++", "j++; k++ }"),
  )

  expect fault_with_flag(crossing, flagged.replace(right, wrong)) == :acts_differently
}

test "a flag in a loop has to be cleared, even in an iterator's" {
  header = each("c", "range iterator")
  before = "for {header} \{ {crossing} }"
  after = flagged.replace("bool;", "bool; for {header} \{") + " }"
  expect fault_with_flag(before, after) == :acts_differently
  expect fault_with_flag(before, after.replace("k++", "toL = false; k++")) is none
}

test "a variable of the original can't be passed off as a flag" {
  expect fault_with_flag(flagged, flagged) == :acts_differently
  expect fault_with_flag(
    `toL = true; if toL { i++ }`,
    `var toL bool; toL = true; if toL { i++ }`,
    more: "var toL bool",
  ) == :acts_differently
}

test "a flag can't be set to a `true` that isn't Go's" {
  expect fault_with_flag(crossing, flagged, "(true bool)") == :acts_differently
  expect fault_with_flag(crossing, flagged, more: "const true = 0 > 1") == :acts_differently
  expect fault_with_flag(crossing, flagged, more: "const false = 0 < 1") is none
}

test "a flag doesn't upset which variable is which, though it makes a path longer" {
  other = `else { m++; m++; m++; q := 2; do(q) }`
  before = `if c { if a { if b { goto L } }; { p := 1; do(p) }; L: } ` + other
  after = `var toL bool; if c { toL = false; toL = false; if a { if b { toL = true } }; if !toL { p := 1; do(p) } } `
  expect fault_with_flag(before, after + other) is none
}

// Each test of `before` that's spelled like one of these is said to have been dropped.
fn fault_without(spellings: [Str], before: Str, after: Str) -> Fault? {
  original = file_with(before)
  var ids = List<Size>()
  for spelling in spellings {
    original.functions[0].body.visit(statement => if statement.kind is :branch(branch) {
      scopes.each_test(branch.condition.logic, test => if test.code.text == spelling {
        ids.push(test.id)
      })
    })
  }

  _ = approve(original, source_with(after), [], dropped: [ids]) catch fault { return fault }
  none
}

test "a test that makes no difference may be dropped, if the check is told of it" {
  (before, after) = each(
    (`if a { goto L }; L: j++`, `j++`),
    (`if i++; a || b { goto L }; L: j++`, `i++; j++`),
    (`if a { if b { goto L } }; L: j++`, `j++`),
    (`if a { goto L }; return; L:`, `return`),
    (`L: if a { goto L }; goto L`, `for {}`),
  )

  expect fault_without(["b", "a"], before, after) is none
  expect fault_without([], before, after) == :acts_differently
}

test "so may one that can never run" {
  expect fault_without(["a"], `return; if a { goto L }; L:`, `return`) is none
  expect fault_without([], `return; if a { goto L }; L:`, `return`) == :lost_statement
}

test "a test that decides something can't be dropped, nor can a setup" {
  (before, after) = each(
    (`if a { i++ }; j++`, `j++`),
    (`if a { i++ }; j++`, `i++; j++`),
    (`if a { return }; j++`, `j++`),
    (`L: if a { goto L }; j++`, `j++`),
    (`L: if !a { goto L }; j++`, `j++`),
    (`L: if a { goto M }; if !b { goto L }; M: j++`, `j++`),
    (`if i++; a { goto L }; L: j++`, `j++`),
  )

  expect fault_without(["b", "a", "b", "a"], before, after) == :acts_differently
}

test "nor can one that may act or panic" {
  condition = each(`recover() == nil`, `i/j < 0`)
  expect fault_without([condition], "if {condition} \{ goto L }; L: j++", `j++`)
    == :acts_differently
}

test "a dropped test doesn't upset which variable is which" {
  before = `p, q := 1, 2; if c { if a { goto L }; if b { goto L }; L: r := p; do(r) } else { s := q; do(s) }`
  after = `p, q := 1, 2; if c { r := p; do(r) } else { s := q; do(s) }`
  expect fault_without(["b", "a"], before, after) is none
}
