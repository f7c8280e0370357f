// What go/types says of valid code, for want of a package, never costs a function its rewrite.
import ./imports { Import }
import ../main { expect_printed }
import ../samples { source_of }
import ../untangle { untangle }

const declarations = `
  type Count $Int; type Switch $Logical; type Row $Vector
  type Inner struct{ N int; Ok bool }; type Outer struct{ Inner }
  type Site struct{ $Block; Outer }
  `

const tests: List<Text> = [
  `n == 0`,
  `n != 1 && i > 0`,
  `n < 2`,
  `on`,
  `!on`,
  `on || i > 0`,
  `s.Depth >= 0.5`,
  `s.N > 0.5`,
  `s.Ok && on`,
  `row[i] == 0`,
  `generic`,
  `i < $Limit`,
]

const results: List<Text> = [`0`, `n + 1`, `s.Count`, `s.N`, `$Zero`]

// Each has a # for each test, and an @ for its result. Every goto in them can go.
const bodies: List<Text> = [
  `if # { goto L }; i++; L: return @`,
  `if # { goto L }; if # { goto L }; i++; L: return @`,
  `if # { if # { goto L } }; i++; L: return @`,
  `L: if # { goto M }; i++; goto L; M: return @`,
  `L: i++; if # { goto L }; return @`,
  `if # { i++; if # { goto L } }; i--; L: return @`,
  `if # { if i < 5 { goto L } } else { i++ }; L: return @`,
  `if # { goto L }; L: return @`,
  `switch n { case 1: goto L; case 2: goto M }; i++; L: i--; M: return @`,
  `if x < math.Pi { goto L }; L: row = make($Vector, math.MaxInt8); return @`,
]

fn expect_rewritten(body: Str, test: Str, result: Str, imported: Import, adds_flags: Bool) {
  signature = `[T $Bool](n Count, on Switch, s Site, row Row, generic T, i int, x float64) Count`
  loaded = if body.contains("math") { `import "math"; ` } else { "" }
  code =
    "{loaded}func f{signature} \{ {body.replace("#", test).replace("@", result)} }\n{declarations}"
  report = untangle(source_of(imported.above(code)), [], adds_flags).report
  expect report[0].contains(" before, 0 after")
}

test "a function loses its gotos, whatever it tests and returns" {
  set_time_limit(120s)
  (body, imported) = (bodies[each(0..bodies.size)], each(Import.all))
  for test in tests {
    expect_rewritten(body, test, `n`, imported, adds_flags: false)
  }

  for result in results {
    expect_rewritten(body, `i > 0`, result, imported, adds_flags: false)
  }
}

test "so does one that needs a flag" {
  (test, imported) = (tests[each(0..tests.size)], each(Import.all))
  crossing = `if # { i++; if # { goto L } }; i--; L: i *= 2; return @`
  expect_rewritten(crossing, test, `s.Count`, imported, adds_flags: true)
}

// go/types has no complaint of a wrong join here, so the check wouldn't refuse one.
test "two tests are joined just if their types are the same, however those are named" {
  kinds: List<(Text, Text)> = [
    ("outer", "Switch"),
    ("alias", "Switch"),
    ("inner", "inner Switch"),
    ("again", "inner Switch"),
    ("outerOf", "Of[Switch]"),
    ("innerOf", "Of[inner Switch]"),
    ("plain", "bool"),
    ("own", "inner bool"),
  ]

  (first, second) = (kinds[each(0..kinds.size)], kinds[each(0..kinds.size)])
  code = `type Switch fortran.Logical; type Same = Switch; type Of[T any] fortran.Logical`
    + "\nfunc f(outer Switch, alias Same, outerOf Of[Switch], plain bool) \{ type Switch fortran.Logical; type bool fortran.Logical"
    + "\nvar (inner, again Switch; innerOf Of[Switch]; own bool); _ = []any\{inner, again, innerOf, own}"
    + "\nif {first.0} \{ goto L }; if {second.0} \{ goto L }; println(); L: }"
  source = untangle(source_of(Import.hostless.above(code)), []).printed.source
  expect not source.contains("goto") and source.contains("&&") == (first.1 == second.1)
}

test "a routine loses its gotos though go/types complains of it for want of a package" {
  adds_flags = each(false, true)
  angle = `func Angle(n int) float64 { if n > 0 { n++; if n > 3 { goto L10 } }; n--; println(n); L10: return $Pi }`
  early = `func Angle(n int) float64 { if n > 0 { n++; if n > 3 { return $Pi } }; n--; println(n); return $Pi }`
  (imported, before, after) = each(
    (
      Import.hostless,
      `type Count fortran.Int; func Any(n Count) (r int) { if n == 0 { goto L10 }; r = 1; L10: return }`,
      `type Count fortran.Int; func Any(n Count) (r int) { if n != 0 { r = 1 }; return }`,
    ),
    (
      Import.hostless,
      `type Site struct{ fortran.Block }; func Step(s Site, i int) float64 { if i > 0 { s.N++; if i > 3 { goto L10 } }; s.N--; L10: return s.N }`,
      `type Site struct{ fortran.Block }; func Step(s Site, i int) float64 { if i > 0 { s.N++; if i > 3 { return s.N } }; s.N--; return s.N }`,
    ),
    (
      Import.hostless,
      `type Count fortran.Int; func Skip(n Count, m int) (r int) { if n == 0 { if m < 5 { goto L10 } } else { r = 2 }; L10: r += m; return }`,
      `type Count fortran.Int; func Skip(n Count, m int) (r int) { if n != 0 { r = 2 }; r += m; return }`,
    ),
    (Import.dot, angle, early),
    (Import.prefixed, angle, early),
  )

  expect_printed(
    imported.above(before),
    imported.above(after),
    "1 goto before, 0 after",
    adds_flags,
  )
}
