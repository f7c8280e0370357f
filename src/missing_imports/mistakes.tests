// Beside an import that can't be loaded, a mistake is refused unless its declaration depends on
// one.
import ./imports { Import }
import ../golang { InvalidGo }
import ../main { expect_printed, run_on, run_on_code }
import ../samples { source_of }

// The files are named 0.go, 1.go and so on.
fn problems_in(texts: [Text]) -> List<Text> {
  files = List.filled_by(texts.size, at => source_of(texts[at], name: "{at}.go"))
  _ = golang.read(files[0], files[1..]) catch InvalidGo(invalid) { return invalid.problems }
  []
}

// Each declares $. It uses another declaration at its @, and may have a mistake at its #. If that
// other depends on the import, the columns say whether the mistake's declaration does, and whether
// those that use $ do.
table Form     | text: Str                               | is_type: Bool               | depends: Bool | passes_on: Bool {
  variable     | `var $ = @ + #`                         | false                       | true          | true
  typed        | `var $ [@ + #]int`                      | false                       | true          | true
  constant     | `const $ = @ + #`                       | false                       | true          | true
  repeated     | `const $0 = @; const ( _ = iota + $0; $ ); var _ = $ + #` | false     | true          | true
  grouped      | `const ( _ = @; $ = 1 / iota + # )`     | false                       | false         | false
  named_type   | `type $ [@ + #]int`                     | true                        | true          | true
  alias        | `type $ = [@ + #]int`                   | true                        | true          | true
  parameter    | `func $([@]int) { _ = # }`              | false                       | true          | true
  answer       | `func $() (_ [@]int) { _ = #; return }` | false                       | true          | true
  body         | `func $() { _ = @ + # }`                | false                       | true          | false
  literal      | `var $ = func() { _ = @ + # }`          | false                       | true          | false
  method       | `type $ [#]int; func (*$) m([@]int) {}` | true                        | true          | true
  method_body  | `type $ [#]int; func ($) m() { _ = @ }` | true                        | false         | false
  other_method | `type $ [0]int; func ($) m([@]int) {}; func ($) n() { _ = # }` | true | true          | true
}

// Each link uses the one before it. The first uses the import, and the last has the mistake.
type Link { form: Form, is_in_other_file: Bool, is_on_top: Bool }
type Chain = List<Link> where 1 <= it.size <= 4

fn spell(chain: Chain, imported: Import, mistake: Str) -> List<Text> {
  var files: List<Text> = ["", ""]
  var used: Text = if imported is :cgo { "C.pi" } else { "{imported.qualifier}Pi" }
  for at, link in chain {
    declaration = link.form.text
      .replace("$", "d{at}")
      .replace("@", "len([1]any\{{used}})")
      .replace("#", if at == chain.size - 1 { mistake } else { "0" })
    edit file = files[if link.is_in_other_file { 1 } else { 0 }]
    file = if link.is_on_top { "{declaration}\n{file}" } else { "{file}{declaration}\n" }
    used = if link.form.is_type { "d{at}\{}" } else { "d{at}" }
  }

  files.map(file => imported.above(file))
}

// go/types keeps quiet about the second, once it has had any other complaint.
const wrong_items: List<Text> = [`"a"`, `"invalid type"`]

fn expect_rule_holds(chain: Chain, imported: Import) {
  expect problems_in(spell(chain, imported, "0")) == []

  last = chain.size - 1
  depends = chain[last].form.depends and chain[..last].all(link => link.form.passes_on)
  for item in wrong_items {
    problems = problems_in(spell(chain, imported, "len([1]int\{{item}})"))
    expect problems.size == (if depends { 0 } else { 1 })
    expect problems.all(problem => problem.contains("cannot use {item}"))
  }
}

test "a mistake is let pass just if a chain of uses leads from it to the import" (
  chain: Chain,
  imported: Import,
) {
  expect_rule_holds(chain, imported)
}

test "that holds for every pair of declarations" {
  forms = [each(Form.all), each(Form.all)]
  expect_rule_holds(
    forms.map(form => Link { form, is_in_other_file: false, is_on_top: true }),
    :plain,
  )
}

const plain = "{Import.plain.line}; "
const dot = "{Import.dot.line}; "

test "a name that can't be the import's excuses nothing" {
  (text, problem) = each(
    (plain + `func f(fortran struct{ N int }) string { return fortran.N }`, "cannot use"),
    (plain + `var v fortran.Real; func f(v int) string { return v }`, "cannot use"),
    (plain + `var v fortran.Real; type T struct{ v int }; var _ string = T{v: 1}.v`, "cannot use"),
    (plain + `var v fortran.Real; var _ = []*struct{}{{v: 1}}`, "unknown field v"),
    (plain + `var v fortran.Real; var _ = struct{}{}.v`, "undefined"),
    (plain + `var _ = site.depth`, "undefined: site"),
    (`import "math"; ` + plain + `var _ string = math.Pi`, "cannot use"),
    (`import f "example.org/fortran"; var _ = fortran.Pi`, "undefined: fortran"),
    (`import _ "example.org/fortran"; var _ = fortran.Pi`, "undefined: fortran"),
    (`import "C"; var _ = fortran.Pi`, "undefined: fortran"),
    (`import . "math"; ` + plain + `var _ = Pi + Tau`, "undefined: Tau"),
    (`import "math"; ` + dot + `var _ = math.Tau`, "undefined: math.Tau"),
    (dot + `type T struct{ N int }; var _ = T{M: 1}`, "unknown field M"),
    (dot + `func F(N int) string { L: goto L; return N }`, "cannot use"),
  )

  expect problems_in([text]).any(line => line.contains(problem))
}

test "nor does an import in another file" {
  (other, value) = each((plain, "fortran.Pi"), (dot, "Pi"))
  expect problems_in(["var _ = {value}", other]).size == 1
}

test "each problem is given, and nothing that the import may explain" {
  expect problems_in([dot + "var a int = `a`\nvar b Real\nvar c int = 0.5", "var d, d int"])
      .map(line => line.cut(' ').0)
      .sorted()
    == ["0.go:3:45:", "0.go:5:13:", "1.go:3:5:", "1.go:3:8:"]
}

test "what doesn't depend on the import gets the problems that it would get alone" {
  mistakes = each(
    `var _ int = "invalid operand"`,
    `const why = "invalid " + "type"; func f() { var _ int = why; var _ int = 0.5 }`,
    `func f[T any]() { f[*T]() }`,
    `func f[T any]() { f[*T]() }; var _ = math.Pi`,
  )

  // It's all the same to them which declarations use the loaded import.
  others =
    each(`var _ = math.Pi`, `var _ = math.Pi * fortran.G`, `func g() { fortran.Write(math.Pi) }`)
  alone = problems_in(["import \"math\"\n{mistakes}\nvar _ = math.Pi"])
  beside = problems_in(["import \"math\"; {plain}\n{mistakes}\n{others}"])
  expect not alone.is_empty() and beside.sorted() == alone.sorted()
}

test "a mistake that spans declarations is refused if one of them doesn't depend on the import" {
  (text, problem) = each(
    (`func f() {}; func f() { fortran.Write() }`, "f redeclared"),
    (`func f() { fortran.Write() }; func f() {}`, "f redeclared"),
    (`var v = f(); func f() int { fortran.Write(); return v }`, "initialization cycle"),
  )

  expect problems_in([plain + text]).any(line => line.contains(problem))
}

test "valid Go is accepted, wherever go/types puts its complaint" {
  expect problems_in([
    each(
      `import "example.org/fortran/v2"; var v2 float64; func f() { v2 = fortran.Pi }; func g() { v2++ }`,
      `import ("example.org/fortran/v2"; "example.org/units/v2"); var _ = fortran.Pi * units.G`,
      `import "example.org/complex/v2"; var _ = complex.Abs(1)`,
      `import "math"; ` + plain + `var _ = make(fortran.Row, math.MaxInt8)`,
      plain + `type A interface{ M(int) }; type B interface{ A; M(fortran.Integer) }`,
      plain
        + `type T[E any] struct{}; func (T[E]) M(fortran.Integer) {}; var _ interface{ M(int) } = T[int]{}`,
      plain
        + `type T int; type A = T; func (A) M(fortran.Integer) {}; var _ interface{ M(int) } = T(0)`,
      plain + `type A struct{ *B }; type B struct{ *A; fortran.Common }; var _ = A{}.Depth`,
      plain + `var a, b = fortran.Pair(); func f() any { n := 1; return b.(map[int]int)[n] }`,
      plain + `func f[T fortran.Number](x T) T { return x + 1 }; var _ = f(1) + 1`,
    ),
  ]) == []
}

test "a type of the import is accepted wherever a type can be, and excuses what's built on it" {
  imported = each(Import.all)
  built = each(
    `#`,
    `= #`,
    `[]#`,
    `map[#]int`,
    `chan #`,
    `func(#)`,
    `func() (_ #)`,
    `struct{ field # }`,
    `struct{ # }`,
    `struct{ *# }`,
    `struct{ #[int] }`,
    `interface{ # }`,
    `interface{ m(#) }`,
    `[P #] int`,
  )

  code = "type T {built.replace("#", "$Block")}; func f(t T) string \{ return 1 }"
  expect problems_in([imported.above(code)]) == []
}

test "a real mistake is let pass where go/types never gets as far as the import's name" {
  expect problems_in([plain + `func f(n int) { _ = n.(fortran.Real) }`]) == []
}

// This is valid Go, but go/types calls the name undefined at b. It's a known limit.
test "a constant can't repeat a name that only may be the import's" {
  expect problems_in([dot + `const ( a = Pi + iota; b )`]) == ["0.go:3:56: undefined: Pi"]
  expect problems_in([plain + `const ( a = fortran.Pi + iota; b )`]) == []
}

// The rest run the whole command.
test "a package that can't be loaded is reported" {
  run = run_on_code(Import.plain.above(`var x = fortran.Pi`))
  expect run.exit_code == 0 and run.has_message("package example.org/fortran couldn't be loaded")
}

test "a complaint that's put down to a missing package is reported, at its line in the input" {
  run = run_on([("a.go", `package p; import . "example.org/fortran"; var x Real = Pi`)])
  expect run.exit_code == 0
  expect run.has_message(
    "that may explain 2 complaints from go/types, such as a.go:1:50: undefined: Real"
  )
}

test "valid Go isn't refused for what a package that can't be loaded declares" {
  (imported, code) = each(
    (Import.dot, `var x Real = Pi`),
    (Import.versioned, `var x = fortran.Pi`),
    (Import.plain, `type Site struct{ fortran.Common }; var x = Site{}.Depth`),
    (Import.plain, `type Row fortran.Array; var x = Row{}[0]`),
    (Import.plain, `var x = fortran.Matrix{{1, 0}, {0, 1}}`),
    (Import.plain, `func g() any { n := 3; return make(fortran.Vector, n) }`),
    (Import.plain, `func g() int { panic(fortran.Stop) }`),
    (Import.cgo, `func g() int { panic(C.stop) }`),
  )

  run = run_on_code(imported.above("{code}; func f() \{ goto L; L: f() }"))
  expect run.exit_code == 0
    and run.has_message("1 goto before, 0 after")
    and run.has_message("couldn't be loaded")
}

test "a function may depend on a missing package without naming it" {
  site = "type site struct\{ fortran.Common }\nfunc here() site \{ return site\{} }"
  depth = `func Depth(n int) int { if n >= 0 { goto L10 }; n = here().Depth; L10: return n }`
  after = `func Depth(n int) int { if n < 0 { n = here().Depth }; return n }`
  expect_printed(
    Import.plain.above("{site}\n{depth}"),
    Import.plain.above("{site}\n{after}"),
    "couldn't be loaded",
  )
}

test "a mistake that no package could explain is still refused" {
  (body, problem) = each(
    (`goto L`, "label L not declared"),
    (`L: f()`, "label L declared and not used"),
    (`goto L; { L: f() }`, "jumps into block"),
    (`goto L; var _ int; L: f()`, "jumps over variable declaration"),
    (`break`, "break"),
    (`for { continue L }`, "L"),
    (`fallthrough`, "fallthrough"),
    (`helper()`, "undefined: helper"),
    (`Helper()`, "undefined: Helper"),
  )

  run = run_on_code(Import.plain.above("var _ fortran.Real; func f() \{ {body} }"))
  expect run.was_refused_for(problem)
}

test "a function isn't rewritten without knowing its variables" {
  literal = `func() int { L: n := 1; if n > 1 { goto L }; return n }`
  text = `package p; import "example.org/fortran"; var x = make(fortran.Row, #())`
  run = run_on([("a.go", text.replace("#", literal))])
  expect run.exit_code == 1 and run.has_message("a.go:1:68: go/types skips this function")
}

const abs = `func Abs(n int) int { if n >= 0 { goto L10 }; n = -n; L10: return n }`
const show = `func Show(n int) { fortran.Write(n) }`

test "a type error that has nothing to do with a missing package is refused" {
  name = `func Name() string { var s string = 3; return s }`
  run = run_on_code(Import.plain.above("{abs}\n{show}\n{name}"))
  expect run.was_refused_for("a.go:7:37: cannot use 3")
}

test "so is one in a function that only calls another that uses the package" {
  sign = `func Sign(n int) int { Show(n); if n >= 0 { goto L10 }; return -1; L10: println(n) }`
  run = run_on_code(Import.plain.above("{show}\n{sign}"))
  expect run.was_refused_for("a.go:6:84: missing return")
}

test "a type error is refused even if go/types would keep quiet about it" {
  fault = `func Fault() int { return "invalid type of fault" }`
  run = run_on_code(Import.plain.above("{show}\n{fault}"))
  expect run.was_refused_for("a.go:6:27: cannot use")
}
