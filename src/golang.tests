import ./samples { file_with }
import ./scopes
import ./syntax { Code, Exit, Logic, Statement }

fn statements_of(body: Str) -> List<Statement> { file_with(body).functions[0].body.statements }

fn code_of(statement: Statement) -> Code {
  :action(code) = statement.kind else panic("it's a simple statement")
  code
}

fn sketch(logic: Logic) -> Text {
  match logic {
    :test(test) => "[{test.code.text} | {test.opposite}]"
    :negation(inner) => "not {sketch(inner)}"
    :both(left, right) => "({sketch(left)} and {sketch(right)})"
    :either(left, right) => "({sketch(left)} or {sketch(right)})"
  }
}

fn read_condition(text: Str) -> Text {
  statements = statements_of("if {text} \{}")
  :branch(branch) = statements[0].kind else panic("it's an if")
  sketch(branch.condition.logic)
}

test "a condition is split into its tests" {
  expect read_condition("a && !(b || c)") == "([a | !a] and not ([b | !b] or [c | !c]))"
  expect read_condition("i >= n") == "not [i < n | i >= n]"
  expect read_condition("x != y") == "not [x == y | x != y]"
}

test "a test that has braces gets parentheses" {
  expect read_condition(`([]bool{a}[0])`) == `[([]bool{a}[0]) | !([]bool{a}[0])]`
}

test "a comparison of floats isn't reversed, because of NaN" {
  expect read_condition("x >= y") == "[x >= y | !(x >= y)]"
  expect read_condition("1 < x") == "[1 < x | !(1 < x)]"
}

test "a break belongs to the nearest switch or loop, or to the one that it names" {
  statements = statements_of(`L: for { switch { case a: break; continue; break L } }`)
  outer = statements[1]
  inner = outer.arms[0].statements[0]
  expect inner.arms[0].statements.map(statement => statement.kind) == [
    :exit(Exit { continues: false, owner: inner.id }),
    :exit(Exit { continues: true, owner: outer.id }),
    :exit(Exit { continues: false, owner: outer.id, has_label: true }),
  ]
}

test "names are resolved, even inside a function literal" {
  statements = statements_of(`p := 1; p, q := func() int { return p + n }(), 2; do(q)`)
  p = code_of(statements[0]).names.declares[0]
  second = code_of(statements[1])
  expect second.names.reuses == [p] and second.names.declares.map(name => name.text) == ["q"]
  expect second.names.uses.map(name => name.text) == ["p", "int", "p", "n"]
  expect second.tokens == "p , q := func ( ) int \0 ( ) , 2" and second.bodies == [1]
}

test "names are resolved even where a missing package stops the type checker" {
  text = `package p; import "example.org/fortran"; func f(q int) { do(fortran.Table{q: q}) }; func do(any) { }`
  file = read(SourceFile { name: "a.go", text }, []).file
  uses = code_of(file.functions[0].body.statements[0]).names.uses
  expect uses.count(name => name.text == "q" and name.declared_at > 0) == 2
}

test "a type switch declares the variable that its cases use" {
  statement = statements_of(`switch p := any(i).(type) { case int: do(p) }`)[0]
  :choice(choice) = statement.kind else panic("it's a switch")
  expect choice.header.names.declares == [code_of(statement.arms[0].statements[0]).names.uses[1]]
}

test "only the built-in panic stops a function" {
  expect statements_of(`panic(1)`)[0].kind is :stop(_)
  expect statements_of(`panic := do; panic(1)`)[1].kind is :action(_)
}

test "long chains and deep conditions can be read" {
  expect statements_of(`if a { i++ } else `.repeat(600) + `{ j++ }`).size == 1
  expect read_condition("a || ".repeat(600) + "b").count("[") == 601
  expect read_condition("a && (b || ".repeat(300) + "c" + ")".repeat(300)).contains("| !(")
}

fn has_iterator(signature: Str) -> Bool {
  text = `package p; import "example.org/fortran"; var _ fortran.Real; type Items func(func() bool)`
    + "\nfunc f{signature} \{ for range p \{} }"
  file = read(SourceFile { name: "a.go", text }, []).file
  file.functions[0].body.statements[0].has_iterator()
}

test has_iterator {
  "(p int)"                                    => false
  "(p string)"                                 => false
  "(p []float32)"                              => false
  "(p *[3]float32)"                            => false
  "(p map[int]int)"                            => false
  "(p chan int)"                               => false
  "[T ~[]float32](p T)"                        => false
  "(p func(func(int) bool))"                   => true
  "(p Items)"                                  => true
  "[T ~func(func() bool)](p T)"                => true
  "[T interface \{ int | Items; Items }](p T)" => true
  "[T interface \{ ~int | Items; Items } | Items](p T)" => true
  "(p fortran.Values)"                         => true
}

const operands = `
  import ("math"; "example.org/fortran"; "example.org/seis/v2")
  type Site struct { depth float64; next *Site }
  type Nested struct { *Site; value any }
  var (
    a bool; i, j int; u uint; x, y float64; row []float64; three [3]int; table map[int]int
    byAny map[any]int; site Site; nested Nested; p *Site; one, other any; ready chan bool
    grid [][3]int; rows [][]int; unknown []fortran.Row
    f func() int; r fortran.Real; _ = math.Pi
  )
  `

// Whether the last test in this code is harmless.
fn ends_harmless(body: Str) -> Bool {
  text = "package p\n{operands}\nfunc g[F ~float32 | ~float64, N ~int | ~float64, C comparable](v F, n N, c C) \{ {body} }"
  var is_harmless = false
  read(SourceFile { name: "a.go", text }, []).file.functions[0].body.visit(statement => {
    if statement.kind is :branch(branch) {
      scopes.each_test(branch.condition.logic, test => is_harmless = test.is_harmless)
    }
  })

  is_harmless
}

test "a test that only reads and reckons is harmless" {
  condition = each(
    `a`,
    `-x*y+1 < float64(i)`,
    `x/y == 0`,
    `v/v == v`,
    `i/2 == j%3`,
    `i<<u > j>>1`,
    `len(row) > min(i, j)`,
    `math.Abs(x) < math.Pi`,
    `three[2] == table[i]`,
    `site.depth < 0`,
    `site == (Site{depth: 1})`,
    `p == site.next`,
    `one == nil`,
    `one == i`,
    `r == 0`,
    `r < fortran.Limit`,
    `x < seis.Limit`,
  )

  expect ends_harmless("if {condition} \{}")
}

test "one that may act or panic isn't" {
  condition = each(
    `f() < 0`,
    `math.Abs(float64(f())) < 1`,
    `copy(row, row[1:]) > 0`,
    `recover() == nil`,
    `<-ready`,
    `func() bool { return a }()`,
    `fortran.Real(x) < 0`,
    `row[0] < 0`,
    `three[i] < 0`,
    `byAny[one] < 0`,
    `len(row[i:]) > 0`,
    `[3]float64(row)[0] < 0`,
    `i/j < 0`,
    `i%j < 0`,
    `n/n < 0`,
    `r/r < 0`,
    `i<<j < 0`,
    `p.depth < 0`,
    `(*p).depth < 0`,
    `nested.depth < 0`,
    `r.Depth < 0`,
    `one.(bool)`,
    `one == other`,
    `nested == nested`,
    `c == c`,
    `r == r`,
  )

  expect not ends_harmless("if {condition} \{}")
}

// Only one of the two undefined names can be that of seis/v2, so the other may be a nil pointer.
test "nor is one that may use a variable from a file that wasn't named" {
  expect not ends_harmless(`_ = seis.Limit; if x < config.Limit {}`)
}

test ends_harmless {
  `if row[i] < 0 { i++ } else if row[i] == 0 {}`              => true
  `if row[i] < 0 {} else if row[i] == 0 {} else if row[i] > 0 {}` => true
  `L: if p.depth-row[i] < 0 { goto L }; if p.depth == row[i] {}` => true
  `if len(rows[i]) < j {} else if rows[i] == nil {}`          => true
  `if len(grid[i]) < j {} else if len(grid[i]) == j {}`       => true
  `if len(unknown[i]) < j {} else if len(unknown[i]) == j {}` => true
  `if grid[i][j] < 0 {} else if grid[i][0] == 0 {}`           => true
  `if len(grid[i]) < j {} else if grid[i][0] == 0 {}`         => false
  `if cap(unknown[i]) < j {} else if unknown[i] == 0 {}`      => false
  `if row[i] < 0 {} else if row[j] == 0 {}`                   => false
  `if row[i] < 0 {} else if i++; row[i] == 0 {}`              => false
  `if row[i] < float64(f()) {} else if row[i] == 0 {}`        => false
  `if row[i] < 0 {} else if f() > 0 || row[i] == 0 {}`        => false
  `if a && row[i] < 0 {} else if row[i] == 0 {}`              => false
  `if row[i] < 0 { i++ }; if row[i] == 0 {}`                  => false
  `if row[i] < 0 { goto L }; L: if row[i] == 0 {}`            => false
  `L: if i := 0; row[i] < 0 { goto L }; if row[i] == 0 {}`    => false
  `if len := func([]float64) int { return f() }; len(row) > 0 {}` => false
  `if panic(1); a {}`                                         => false
}
