import ./golang { SourceFile }
import ./samples { file_with }
import ./scopes
import ./syntax { File }

// The tests of each if, in the order of the functions.
fn tests_in(file: File) -> List<List<Test>> {
  var all = List<List<Test>>()
  for function in file.functions {
    function.body.visit(statement => if statement.kind is :branch(branch) {
      var tests = List<Test>()
      scopes.each_test(branch.condition.logic, test => tests.push(test))
      all.push(tests)
    })
  }

  all
}

// Tries to give up each if in turn, and has a letter for whether it goes or stays.
fn fates_in(file: File) -> Text {
  var uses = Uses(), fates = ""
  for tests in tests_in(file) {
    fates.add(if uses.give_up(tests) { "G" } else { "S" })
  }

  fates
}

fn fates(body: Str) -> Text {
  fates_in(file_with("{body}; return", "(i, given int) (named int)"))
}

test fates {
  `if i < given && named > 0 {}`                        => "G"
  `const p = 1; type q int; if q(i) < p {}`             => "G"
  `p := 1; if p < 0 {}; do(p)`                          => "G"
  `p := 1; if p < 0 {}; if p == 0 {}; if p > 0 {}`      => "GGS"
  `p := 1; if p < 0 || p*p > 9 {}`                      => "S"
  `p, q := 1, 2; if p < q {}; if p < 0 {}; if q < 0 {}` => "GSS"
  `p := 1; if p < 0 {}; { p := 2; do(p) }`              => "S"
  `p := 1; if p < 0 {}; do(func() { if p < 0 {} })`     => "GS"
  `for p := range n { if p < 0 {} }`                    => "S"
  `switch p := any(i).(type) { case int: if p < 0 {}; case uint: if p > 0 {} }` => "GS"
}

test "a use is whatever Go takes for one" {
  other = each(
    `p = 2`,
    `(p) = 2`,
    `p, q := 2, 3; do(q)`,
    `p++`,
    `p += 2`,
    `for p = range n {}`,
    `for _, p = range []int{} {}`,
    `select { case p = <-make(chan int): }`,
    `do(func() { p = 2 })`,
    `do(func() { do(p) })`,
    `do(&p)`,
    `do(struct{ p int }{p: 1}.p)`,
    `do(map[int]int{p: 1})`,
    `map[int]int{}[p] = 1`,
    `p: for { break p }`,
  )

  without = "package p; var n int; var do func(...any); func f() \{ p := 1; {other} }"
  is_valid = {
    _ = golang.read(SourceFile { name: "a.go", text: without }, [])
    true
  } catch _ {
    false
  }

  expect fates("p := 1; if p < 0 \{}; {other}") == if is_valid { "G" } else { "S" }
}

test "an import keeps a use, even if it can't be loaded" {
  (imported, name) = each(
    (`"math"`, `math.Pi`),
    (`m "math"`, `m.Pi`),
    (`. "math"`, `Pi`),
    (`"example.org/fortran"`, `fortran.Pi`),
    (`"example.org/fortran/v2"`, `fortran.Pi`),
    (`. "example.org/fortran"`, `Pi`),
  )

  body = "(x float64) \{ if x < {name} \{} }"
  text = "package p; import {imported}; func f{body}; func g{body}"
  expect fates_in(golang.read(SourceFile { name: "a.go", text }, []).file) == "GS"
}

const members = `
  const limit = 1; type T int; func (T) m() {}; func h() {}; var v int; var site struct{ N int }
  `

test "a function keeps a mention of the package's variables and functions, and of nothing else" {
  (test, rest, fate) = each(
    (`v < 0`, "", "S"),
    (`site.N < 0`, "", "S"),
    (`h == nil`, "", "S"),
    (`f == nil`, "", "S"),
    (`h == nil`, `h()`, "G"),
    (`T(n) < limit`, "", "G"),
    (`v < 0`, `v = 1`, "G"),
    (`v < 0`, `for v = range n {}`, "G"),
    (`v < 0`, `_ = map[int]int{v: 1}`, "G"),
    (`v < 0`, `_ = make(fortran.Row, v)`, "G"),
    (`v < 0`, `v := 1; _ = v`, "S"),
    (`v < 0`, `v: goto v`, "S"),
    (`v < 0`, `_ = struct{ v int }{v: 1}.v`, "S"),
    (`v < 0`, `_ = fortran.Row{Items: []struct{ v int }{{v: 1}}}`, "S"),
    (`v < 0`, `_ = make(fortran.Row, len([]struct{ v int }{{v: 1}}))`, "S"),
    (`v < 0`, `_ = make(fortran.Row, func() int { v := 1; return v }())`, "S"),
  )

  others = `func g() { h(); f(v + site.N) }; var _ fortran.Row`
  text = "package p; import \"motion/fortran\"; func f(n int) \{ if {test} \{}; {rest} }; {others}"
  expect fates_in(golang.read(SourceFile { name: "a.go", text: "{text}; {members}" }, []).file)
    == fate
}

test "an undefined name may be the package's, unless an import would be unused without it" {
  (imported, name, other, fates) = each(
    (`. "example.org/fortran"`, `Pi`, `Pi`, "G"),
    (`. "example.org/fortran"`, `Depth`, `Depth + Pi`, "S"),
    (`. "example.org/fortran"`, `Depth`, `[]any{Depth, struct{ Block }{}}`, "S"),
    (`(. "example.org/fortran"; "example.org/units/v2")`, `Pi`, `Pi + units.G`, "G"),
  )

  text = "package p; import {imported}; func f() \{ if {name} < 0 \{} }; var _ = {other}"
  expect fates_in(golang.read(SourceFile { name: "a.go", text }, []).file) == fates
}

test "a test that's dropped from two versions of a function only counts once" {
  [first, second, third] = tests_in(file_with(`p := 1; if p < 0 {}; if p == 0 {}; if p > 0 {}`))
    else panic("there are three ifs")
  var uses = Uses()
  expect uses.give_up(first) and uses.give_up(first) and uses.give_up(second)
  expect not uses.give_up(third) and uses.give_up(second)
}
