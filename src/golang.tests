import ./samples { file_with }
import ./syntax { Code, Exit, Logic, Statement }

fn statements_of(body: Str) -> List<Statement> { file_with(body).functions[0].body.statements }

fn code_of(statement: Statement) -> Code {
  :action(code) = statement.kind else panic("it's a simple statement")
  code
}

fn sketch(logic: Logic) -> Text {
  match logic {
    :test(test) => "[{test.code.text} | {test.opposite}]"
    :negation(inner) => "not {sketch(inner)}"
    :both(left, right) => "({sketch(left)} and {sketch(right)})"
    :either(left, right) => "({sketch(left)} or {sketch(right)})"
  }
}

fn read_condition(text: Str) -> Text {
  statements = statements_of("if {text} \{}")
  :branch(branch) = statements[0].kind else panic("it's an if")
  sketch(branch.condition.logic)
}

test "a condition is split into its tests" {
  expect read_condition("a && !(b || c)") == "([a | !a] and not ([b | !b] or [c | !c]))"
  expect read_condition("i >= n") == "not [i < n | i >= n]"
  expect read_condition("x != y") == "not [x == y | x != y]"
}

test "a test that has braces gets parentheses" {
  expect read_condition(`([]bool{a}[0])`) == `[([]bool{a}[0]) | !([]bool{a}[0])]`
}

test "a comparison of floats isn't reversed, because of NaN" {
  expect read_condition("x >= y") == "[x >= y | !(x >= y)]"
  expect read_condition("1 < x") == "[1 < x | !(1 < x)]"
}

test "a break belongs to the nearest switch or loop, or to the one that it names" {
  statements = statements_of(`L: for { switch { case a: break; continue; break L } }`)
  outer = statements[1]
  inner = outer.arms[0].statements[0]
  expect inner.arms[0].statements.map(statement => statement.kind) == [
    :exit(Exit { continues: false, owner: inner.id }),
    :exit(Exit { continues: true, owner: outer.id }),
    :exit(Exit { continues: false, owner: outer.id, has_label: true }),
  ]
}

test "names are resolved, even inside a function literal" {
  statements = statements_of(`p := 1; p, q := func() int { return p + n }(), 2; do(q)`)
  p = code_of(statements[0]).names.declares[0]
  second = code_of(statements[1])
  expect second.names.reuses == [p] and second.names.declares.map(name => name.text) == ["q"]
  expect second.names.uses.map(name => name.text) == ["p", "int", "p", "n"]
  expect second.tokens == "p , q := func ( ) int \0 ( ) , 2" and second.bodies == [1]
}

test "names are resolved even where a missing package stops the type checker" {
  text = `package p; import "example.org/fortran"; func f(q int) { do(fortran.Table{q: q}) }; func do(any) { }`
  file = read(SourceFile { name: "a.go", text }, []).file
  uses = code_of(file.functions[0].body.statements[0]).names.uses
  expect uses.count(name => name.text == "q" and name.declared_at > 0) == 2
}

test "a type switch declares the variable that its cases use" {
  statement = statements_of(`switch p := any(i).(type) { case int: do(p) }`)[0]
  :choice(choice) = statement.kind else panic("it's a switch")
  expect choice.header.names.declares == [code_of(statement.arms[0].statements[0]).names.uses[1]]
}

test "only the built-in panic stops a function" {
  expect statements_of(`panic(1)`)[0].kind is :stop(_)
  expect statements_of(`panic := do; panic(1)`)[1].kind is :action(_)
}

test "long chains and deep conditions can be read" {
  expect statements_of(`if a { i++ } else `.repeat(600) + `{ j++ }`).size == 1
  expect read_condition("a || ".repeat(600) + "b").count("[") == 601
  expect read_condition("a && (b || ".repeat(300) + "c" + ")".repeat(300)).contains("| !(")
}

fn has_iterator(signature: Str) -> Bool {
  text = `package p; import "example.org/fortran"; var _ fortran.Real; type Items func(func() bool)`
    + "\nfunc f{signature} \{ for range p \{} }"
  file = read(SourceFile { name: "a.go", text }, []).file
  file.functions[0].body.statements[0].has_iterator()
}

test has_iterator {
  "(p int)"                                    => false
  "(p string)"                                 => false
  "(p []float32)"                              => false
  "(p *[3]float32)"                            => false
  "(p map[int]int)"                            => false
  "(p chan int)"                               => false
  "[T ~[]float32](p T)"                        => false
  "(p func(func(int) bool))"                   => true
  "(p Items)"                                  => true
  "[T ~func(func() bool)](p T)"                => true
  "[T interface \{ int | Items; Items }](p T)" => true
  "[T interface \{ ~int | Items; Items } | Items](p T)" => true
  "(p fortran.Values)"                         => true
}
