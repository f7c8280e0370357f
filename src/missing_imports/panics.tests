// What a panic is given makes no difference, so each test compares it with panic("stop").
import ./imports { Import }
import ../golang { InvalidGo, SourceFile }
import ../main { expect_printed }
import ../samples { source_of }
import ../untangle { untangle }

// An import that can't be loaded, and a value that go/types can't work out without it.
const unknowns: List<(Import, Text)> = [
  (:plain, `fortran.Stop`),
  (:plain, `fortran.Errorf("no period %d", n)`),
  (:plain, `fortran.Failure{Code: n}`),
  (:plain, `status`),
  (:plain, `first(codes)`),
  (:versioned, `fortran.Stop`),
  (:dot, `Stop`),
  (:dot, `Errorf("no period")`),
  (:cgo, `C.stop`),
]

// The body is that of a function with a result, and has a # for what each panic is given.
fn function_with(body: Str, is_literal: Bool, given: Str) -> Text {
  start = if is_literal { "var f = func" } else { "func f" }
  "{start}(n int) int \{\n{body.replace("#", given)}\n}\n"
}

// Some of the values need these, which only go with the plain import.
const declarations = `
  var status fortran.Status
  var codes []int
  func first[S fortran.Slice[E], E any](items S) E { return items[0] }
  `

fn source_beside(imported: Import, function: Str) -> SourceFile {
  source_of(imported.above(if imported is :plain { "{function}{declarations}" } else { function }))
}

// A program of up to 6 lines, each of which may jump to another.
type Target = Int where 0 <= it <= 5
type Ending = go_to(Target) | returns | stops
type Line { ending: Ending, is_guarded: Bool }
type Lines = List<Line> where 2 <= it.size <= 6

fn spell(lines: Lines) -> Text {
  var text = ""
  for at, line in lines {
    if lines.any(other => other.ending is :go_to(target) and target % lines.size == at) {
      text.add("L{at}: ")
    }

    ending = match line.ending {
      :go_to(target) => "goto L{target % lines.size}"
      :returns => "return {at}"
      :stops => "panic(#)"
    }

    is_last = at == lines.size - 1
    text.add(
      if line.is_guarded and not is_last {
        "if n > {at} \{ {ending} }\n"
      } else {
        "n++; {ending}\n"
      }
    )
  }

  text
}

// The printed file with a # for what its panics are given, and the count and reasons of its gotos.
fn outcome(imported: Import, body: Str, is_literal: Bool, given: Str) -> (Text, List<Text>) {
  result = untangle(source_beside(imported, function_with(body, is_literal, given)), [])
  (
    result.printed.source.replace("panic({given})", "panic(#)"),
    result.report.filter(line => line.starts_with("a.go: ") or line.starts_with("output line ")),
  )
}

fn expect_no_difference(body: Str, is_literal: Bool) {
  for (imported, given) in unknowns {
    expect outcome(imported, body, is_literal, given)
      == outcome(imported, body, is_literal, `"stop"`)
  }
}

test "any small function is rebuilt and explained alike, whatever its panics are given" (
  lines: Lines,
  is_literal: Bool,
) {
  expect_no_difference(spell(lines), is_literal)
}

test "so is one that comes to end in a panic, or that ends in one already" {
  body = each(
    `if n > 0 { goto L }; panic(#); L: return 1`,
    `switch n { case 1: goto L; case 2: goto M }; panic(#); L: return 5; M: return 7`,
    `if n > 0 { goto L }; n++; L: panic(#)`,
  )

  expect_no_difference(body, each(false, true))
}

// Each wraps a statement, which stands for its @. Some end a function if that does, and some don't.
const wrappers: List<Text> = [
  `@`,
  `@; ;`,
  `@; n++`,
  `n++; { @ }`,
  `if n > 0 { @ }`,
  `if n > 0 { @ } else { panic(#) }`,
  `if n > 0 { n++ } else { @ }`,
  `if n > 0 { return 1 } else if n < 0 { @ } else { goto Top }`,
  `if n > 0 { for { } } else { @ }`,
  `if n > 0 { for { break } } else { @ }`,
  `if n > 0 { for { for range n { break }; select { default: break }; continue } } else { @ }`,
  `if n > 0 { L$: for { switch { default: break L$ } } } else { @ }`,
  `if n > 0 { L$: for { func() { L$: for { break L$ } }(); continue L$ } } else { @ }`,
  `if n > 0 { select { } } else { @ }`,
  `for n > 0 { @ }`,
  `for range n { @ }`,
  `switch n { case 1: @ }`,
  `switch n { case 1: fallthrough; default: @ }`,
  `switch n { case 1: ; default: @ }`,
  `switch n { default: if n > 1 { break }; @ }`,
  `switch n { default: switch { case n > 1: break }; @ }`,
  `L$: _: switch n { default: if n > 1 { goto L$ }; @ }`,
  `L$: switch n { default: for range n { break L$ }; @ }`,
  `switch any(n).(type) { case int: @ }`,
  `switch any(n).(type) { case int: return 1; default: @ }`,
  `select { case <-make(chan int): @ }`,
  `select { case <-make(chan int): break; default: @ }`,
  `func() { panic(#) }(); @`,
  `_ = func() int { n++; panic(#) }; @`,
  `_ = func() int { if n > 0 { panic(#) } }; @`,
  `panic := func(any) {}; _ = panic; @`,
]

const last_statements: List<Text> = [`panic(#)`, `((panic)(#))`, `defer panic(#)`, `println(#)`]

// How many times go/types says "missing return", whether or not the file is refused for it.
fn missing_returns(source: SourceFile) -> Int {
  parsed = golang.read(source, []) catch InvalidGo(invalid) {
    expect invalid.problems.all(problem => problem.ends_with("missing return"))
    return invalid.problems.size
  }

  parsed.file.doubts.count(doubt => doubt.message == "missing return")
}

test "a return is missing just where Go says so with every import loaded" {
  set_time_limit(120s)
  for outer in wrappers {
    for inner in wrappers {
      for last in last_statements {
        nested = outer.replace("$", "1").replace("@", "\{ {inner.replace("$", "2")} }")
        body = "Top: if n > 9 \{ goto Top }; {nested.replace("@", last)}"
        unknown = source_beside(:plain, function_with(body, false, `fortran.Stop`))
        known = source_of(function_with(body, false, `"stop"`))
        expect (body, missing_returns(unknown)) == (body, missing_returns(known))
      }
    }
  }
}

test "a routine that can STOP loses its gotos" {
  (imported, before, after) = each(
    (
      Import.plain,
      `func Kind(mech int) int { switch mech { case 1: goto L10; case 2: goto L20 }; panic(fortran.Stop); L10: return 5; L20: return 7 }`,
      `func Kind(mech int) int { switch mech { case 1: return 5; case 2: return 7 }; panic(fortran.Stop) }`,
    ),
    (
      Import.plain,
      `func Find(period []int, t int) int { var i int; L10: if period[i] == t { goto L20 }; i++; if i < len(period) { goto L10 }; panic(fortran.Errorf("no period %d", t)); L20: return i }`,
      `func Find(period []int, t int) int { var i int; for { if period[i] == t { return i }; i++; if i >= len(period) { break } }; panic(fortran.Errorf("no period %d", t)) }`,
    ),
    (
      Import.plain,
      `func Bin(m, n int) int { if n > 0 { goto L20 }; L10: println("magnitude is out of range"); panic(fortran.Stop); L20: m = m - 4; if m > n { goto L10 }; return m }`,
      `func Bin(m, n int) int { if n > 0 { m = m - 4; if m <= n { return m } }; println("magnitude is out of range"); panic(fortran.Stop) }`,
    ),
    (
      Import.versioned,
      `func Bin(m, n int) int { if n > 0 { goto L20 }; L10: panic(fortran.Stop); L20: m = m - 4; if m > n { goto L10 }; return m }`,
      `func Bin(m, n int) int { if n > 0 { m = m - 4; if m <= n { return m } }; panic(fortran.Stop) }`,
    ),
  )

  expect_printed(imported.above(before), imported.above(after), "0 after")
}

test "a function of our own that's named panic is an ordinary call" {
  own = `func panic(why any) { println("warning") }`
  level = `func Level(n int) int { if n > 0 { goto L20 }; panic(fortran.Stop); L20: println(n); return n }`
  after = `func Level(n int) int { if n <= 0 { panic(fortran.Stop) }; println(n); return n }`
  expect_printed(
    Import.plain.above("{own}\n{level}"),
    Import.plain.above("{own}\n{after}"),
    "0 after",
  )
}
