// These tests run the real main, with the real Go libraries, on a fake disk. Those of one feature
// are in its own file, and use the helpers here.
import system { FakeDisk, FakeEnv, FakeLog, FakeStdout }
import ./missing_imports/imports { Import }
import ./samples { on_one_line, source_of }

pub data Run { exit_code: u8, output: Text, messages: List<Text> }

pub fn Run.has_message(self, part: Str) -> Bool { @messages.any(line => line.contains(part)) }

pub fn Run.was_refused_for(self, problem: Str) -> Bool {
  @exit_code == 1 and @output == "" and @has_message(problem)
}

fn run_command(arguments: [Str], files: [(Str, Str)]) -> Run {
  var env = FakeEnv.new(), disk = FakeDisk.new(), log = FakeLog.new(), stdout = FakeStdout.new()
  for argument in arguments { env.arguments.push(argument) }
  for (name, text) in files { disk.files[name] = copy text.bytes }
  exit_code = with Env = edit env,
      Fs, Disk, FileInfo = edit disk,
      Log = edit log,
      Stdout, Console = edit stdout {
    main()
  }

  Run { exit_code, output: stdout.out.utf8_lossy(), messages: log.lines }
}

// Runs the command with each of these files as an operand.
pub fn run_on(files: [(Str, Str)]) -> Run { run_command(files.map(file => file.0), files) }

// Runs it on just a.go, in which this code starts on line 3.
pub fn run_on_code(code: Str, adds_flags: Bool = false) -> Run {
  arguments: List<Str> = if adds_flags { ["--flags", "a.go"] } else { ["a.go"] }
  run_command(arguments, [("a.go", source_of(code).text)])
}

// The layout of `after` doesn't matter, so it can be on one line.
pub fn expect_printed(before: Str, after: Str, message: Str, adds_flags: Bool = false) {
  run = run_on_code(before, adds_flags)
  expect run.exit_code == 0 and run.has_message(message)
  expect on_one_line(run.output.lines()[2..]) == on_one_line(after.lines())
}

test "a file without gotos is only formatted" {
  run = run_on([("a.go", "package p\nimport \"math\"\nvar x=math.Sqrt( 2 )")])
  expect run.exit_code == 0
  expect run.output == "package p\n\nimport \"math\"\n\nvar x = math.Sqrt(2)\n"
  expect not run.has_message("couldn't be loaded")
}

test "a syntax error is refused" {
  run = run_on([("a.go", "package p\nfunc f( \{")])
  expect run.was_refused_for("a.go:2:9: expected ')'")
}

test "a type error is refused" {
  run = run_on([("a.go", "package p\nimport \"math\"\nvar x = math.Sqrt(\"two\")")])
  expect run.was_refused_for("a.go:3:19: cannot use")
}

test "other files give their declarations, and aren't printed" {
  file = ("a.go", "package p\n\nvar x = y\n")
  run = run_on([file, file, ("b.go", "package p\nvar y = 1")])
  expect run.exit_code == 0
  expect run.output == file.1
}

test "a package that can't be loaded is reported" {
  run = run_on([("a.go", "package p\nimport \"example.org/fortran\"\nvar x = fortran.Pi")])
  expect run.exit_code == 0 and run.has_message("package example.org/fortran couldn't be loaded")
}

test "a missing file is reported" {
  run = run_command(["a.go"], files: [])
  expect run.exit_code == 2 and run.has_message("no such file")
}

test "valid Go isn't refused for what a package that can't be loaded declares" {
  (imported, code) = each(
    (`. "example.org/fortran"`, `var x Real = Pi`),
    (`"example.org/fortran/v2"`, `var x = fortran.Pi`),
    (`"example.org/fortran"`, `type Site struct{ fortran.Common }; var x = Site{}.Depth`),
    (`"example.org/fortran"`, `type Row fortran.Array; var x = Row{}[0]`),
    (`"example.org/fortran"`, `var x = fortran.Matrix{{1, 0}, {0, 1}}`),
    (`"example.org/fortran"`, `func g() any { n := 3; return make(fortran.Vector, n) }`),
    (`"example.org/fortran"`, `func g() int { panic(fortran.Stop) }`),
    (`"C"`, `func g() int { panic(C.stop) }`),
  )

  run = run_on([("a.go", "package p; import {imported}; {code}; func f() \{ goto L; L: f() }")])
  expect run.exit_code == 0
    and run.has_message("1 goto before, 0 after")
    and run.has_message("couldn't be loaded")
}

test "a complaint that's put down to a missing package is reported, at its line in the input" {
  run = run_on([("a.go", `package p; import . "example.org/fortran"; var x Real = Pi`)])
  expect run.exit_code == 0
  expect run.has_message(
    "that may explain 2 complaints from go/types, such as a.go:1:50: undefined: Real"
  )
}

test "a mistake that no package could explain is still refused" {
  (body, problem) = each(
    (`goto L`, "label L not declared"),
    (`L: f()`, "label L declared and not used"),
    (`goto L; { L: f() }`, "jumps into block"),
    (`goto L; var _ int; L: f()`, "jumps over variable declaration"),
    (`break`, "break"),
    (`for { continue L }`, "L"),
    (`fallthrough`, "fallthrough"),
    (`helper()`, "undefined: helper"),
    (`Helper()`, "undefined: Helper"),
  )

  text = "package p; import \"example.org/fortran\"; var _ fortran.Real; func f() \{ {body} }"
  run = run_on([("a.go", text)])
  expect run.was_refused_for(problem)
}

test "a function isn't rewritten without knowing its variables" {
  literal = `func() int { L: n := 1; if n > 1 { goto L }; return n }`
  text = `package p; import "example.org/fortran"; var x = make(fortran.Row, #())`
  run = run_on([("a.go", text.replace("#", literal))])
  expect run.exit_code == 1 and run.has_message("a.go:1:68: go/types skips this function")
}

// This is README.md's `untangle site.go *.go`.
test "a file that Go wouldn't build with FILE is no obstacle" {
  stray = each(
    ("site_test.go", "package p_test"),
    ("gen.go", "//go:build ignore\n\npackage main"),
    ("b_plan9.go", "package p; var y = 2"),
  )

  file = ("site.go", "package p\n\nvar x = y\n")
  run = run_on([file, ("b.go", "//go:build !plan9\n\npackage p; var y = 1"), stray])
  expect run.exit_code == 0
  expect run.output == file.1
}

test "such a file is still used if FILE needs it" {
  double = ("real_double.go", "//go:build double\n\npackage p; type Real float64")
  run = run_on([("site.go", "package p; var x Real"), double])
  expect run.exit_code == 0
}

test "the types are those that Go would build with, even beside an import that can't be loaded" {
  imported = each("", `import _ "example.org/fortran";`)
  run = run_on([
    ("site.go", "package p; {imported} func f() \{ if x < 1 \{ goto L }; f(); L: }"),
    ("old.go", "//go:build ignore\n\npackage p; var x int"),
    ("x.go", "package p; var x float64"),
  ])
  expect run.exit_code == 0
  expect run.output.contains("if !(x < 1) \{")
}

test "a mistake in a file that Go would build with FILE is refused" {
  text = each("", "package p; func (", "package p; var x int = 0.5")
  run = run_on([("a.go", "package p"), ("b.go", text)])
  expect run.exit_code == 1 and run.has_message("b.go:1:")
}

test "a routine that can STOP loses its gotos" {
  (imported, before, after) = each(
    (
      Import.plain,
      `func Kind(mech int) int { switch mech { case 1: goto L10; case 2: goto L20 }; panic(fortran.Stop); L10: return 5; L20: return 7 }`,
      `func Kind(mech int) int { switch mech { case 1: return 5; case 2: return 7 }; panic(fortran.Stop) }`,
    ),
    (
      Import.plain,
      `func Find(period []int, t int) int { var i int; L10: if period[i] == t { goto L20 }; i++; if i < len(period) { goto L10 }; panic(fortran.Errorf("no period %d", t)); L20: return i }`,
      `func Find(period []int, t int) int { var i int; for { if period[i] == t { return i }; i++; if i >= len(period) { break } }; panic(fortran.Errorf("no period %d", t)) }`,
    ),
    (
      Import.plain,
      `func Bin(m, n int) int { if n > 0 { goto L20 }; L10: println("magnitude is out of range"); panic(fortran.Stop); L20: m = m - 4; if m > n { goto L10 }; return m }`,
      `func Bin(m, n int) int { if n > 0 { m = m - 4; if m <= n { return m } }; println("magnitude is out of range"); panic(fortran.Stop) }`,
    ),
    (
      Import.versioned,
      `func Bin(m, n int) int { if n > 0 { goto L20 }; L10: panic(fortran.Stop); L20: m = m - 4; if m > n { goto L10 }; return m }`,
      `func Bin(m, n int) int { if n > 0 { m = m - 4; if m <= n { return m } }; panic(fortran.Stop) }`,
    ),
  )

  expect_printed(imported.above(before), imported.above(after), "0 after")
}

test "a function of our own that's named panic is an ordinary call" {
  own = `func panic(why any) { println("warning") }`
  level = `func Level(n int) int { if n > 0 { goto L20 }; panic(fortran.Stop); L20: println(n); return n }`
  after = `func Level(n int) int { if n <= 0 { panic(fortran.Stop) }; println(n); return n }`
  expect_printed(
    Import.plain.above("{own}\n{level}"),
    Import.plain.above("{own}\n{after}"),
    "0 after",
  )
}

const abs = `func Abs(n int) int { if n >= 0 { goto L10 }; n = -n; L10: return n }`
const show = `func Show(n int) { fortran.Write(n) }`

test "a type error that has nothing to do with a missing package is refused" {
  name = `func Name() string { var s string = 3; return s }`
  run = run_on_code(Import.plain.above("{abs}\n{show}\n{name}"))
  expect run.was_refused_for("a.go:7:37: cannot use 3")
}

test "so is one in a function that only calls another that uses the package" {
  sign = `func Sign(n int) int { Show(n); if n >= 0 { goto L10 }; return -1; L10: println(n) }`
  run = run_on_code(Import.plain.above("{show}\n{sign}"))
  expect run.was_refused_for("a.go:6:84: missing return")
}

test "a function may depend on a missing package without naming it" {
  site = "type site struct\{ fortran.Common }\nfunc here() site \{ return site\{} }"
  depth = `func Depth(n int) int { if n >= 0 { goto L10 }; n = here().Depth; L10: return n }`
  after = `func Depth(n int) int { if n < 0 { n = here().Depth }; return n }`
  expect_printed(
    Import.plain.above("{site}\n{depth}"),
    Import.plain.above("{site}\n{after}"),
    "couldn't be loaded",
  )
}

test "a type error is refused even if go/types would keep quiet about it" {
  fault = `func Fault() int { return "invalid type of fault" }`
  run = run_on_code(Import.plain.above("{show}\n{fault}"))
  expect run.was_refused_for("a.go:6:27: cannot use")
}

test "Brent's method gets a flag, which is cleared for the next turn" {
  expect_printed(
    `func Steps(p []int, half int) (x int) { var i, d int; for i = 0; i < len(p); i++ { if p[i] == 0 { goto L70 }; d = 100 / p[i]; if d >= half { goto L70 }; println("interpolate"); goto L80; L70:`
      + "\n// Bisect.\n"
      + `d = half; L80: x = x + d }; return }`,
    `func Steps(p []int, half int) (x int) { var toL80 bool; var i, d int; for i = 0; i < len(p); i++ { if p[i] != 0 { d = 100 / p[i]; if d < half { println("interpolate"); toL80 = true } }; if !toL80 { // Bisect.; d = half }; toL80 = false; x = x + d }; return }`,
    "3 gotos before, 0 after, 1 flag added",
    adds_flags: true,
  )
}

test "a shared tail goes under its flag" {
  expect_printed(
    `func Fault(mech, m int) (y int) { var f int; switch mech { case 1: goto L20; case 2: goto L30; case 3: goto L40 }; f = 0; goto L50; L20: f = 5; goto L45; L30: f = -1; goto L50; L40: f = 10; L45: f = f * (m - 5); L50: y = f + m; return }`,
    `func Fault(mech, m int) (y int) { var toL45 bool; var f int; switch mech { case 1: f = 5; toL45 = true; case 2: f = -1; case 3: f = 10; toL45 = true; default: f = 0 }; if toL45 { f = f * (m - 5) }; y = f + m; return }`,
    "6 gotos before, 0 after, 1 flag added",
    adds_flags: true,
  )
}

test "error exits share one flag" {
  expect_printed(
    `func Check(m, r, vs30 int) (y, ierr int) { if m < 4 { goto L910 }; if r < 0 { goto L920 }; y = m - r; if vs30 < 150 { goto L930 }; y = y - vs30/760; if y > 3 { goto L910 }; return; L910: ierr = 1; goto L990; L920: ierr = 2; goto L990; L930: ierr = 3; L990: println("bad argument", ierr); y = 0; return }`,
    `func Check(m, r, vs30 int) (y, ierr int) { var toL990 bool; if m >= 4 { if r < 0 { ierr = 2; toL990 = true } else { y = m - r; if vs30 < 150 { ierr = 3; toL990 = true } else { y = y - vs30/760; if y <= 3 { return } } } }; if !toL990 { ierr = 1 }; println("bad argument", ierr); y = 0; return }`,
    "output line 4: toL990 is a flag for the gotos to L990",
    adds_flags: true,
  )
}

test "a flag may be set in an iterator's loop" {
  expect_printed(
    `func Grid(sites, levels func(func(int) bool), limit int) (n int) { for s := range sites { for v := range levels { if s*v > limit { goto found }; n++ } }; println("no level is exceeded"); n = -1; found: println("done", n); return }`,
    `func Grid(sites, levels func(func(int) bool), limit int) (n int) { var toFound bool; outer: for s := range sites { for v := range levels { if s*v > limit { toFound = true; break outer }; n++ } }; if !toFound { println("no level is exceeded"); n = -1 }; println("done", n); return }`,
    "1 goto before, 0 after, 1 flag added",
    adds_flags: true,
  )
}

test "a flag doesn't hide a name that its function uses" {
  expect_printed(
    `var toL60 = 7; func Sum(n, m int) (s int) { if m == 0 { goto L40 }; s = m; if n < 3 { goto L60 }; L40: s = s + n; L60: s = s * toL60; return }; func Abs(x int) int { if x >= 0 { goto L10 }; x = -x; L10: println(x); return x }`,
    `var toL60 = 7; func Sum(n, m int) (s int) { var toL60_2 bool; if m != 0 { s = m; if n < 3 { toL60_2 = true } }; if !toL60_2 { s = s + n }; s = s * toL60; return }; func Abs(x int) int { if x < 0 { x = -x }; println(x); return x }`,
    "output line 6: toL60_2 is a flag for the gotos to L60",
    adds_flags: true,
  )
}

test "a knot stays, and the rest of its function gets flags" {
  expect_printed(
    `func Both(n, m int) (s int) { if m == 0 { goto L40 }; s = m; if n < 3 { goto L60 }; L40: s = s + n; L60: s = s * 2; if s > 9 { goto L80 }; L70: s = s + 3; L80: n--; if n > 0 { goto L70 }; return }`,
    `func Both(n, m int) (s int) { var toL60 bool; if m != 0 { s = m; if n < 3 { toL60 = true } }; if !toL60 { s = s + n }; s = s * 2; if s > 9 { goto L80 }; L70: s = s + 3; L80: n--; if n > 0 { goto L70 }; return }`,
    "4 gotos before, 2 after, 1 flag added",
    adds_flags: true,
  )
}

test "a function literal declares its own flags, in the labels' order" {
  expect_printed(
    `func Scaler(k int) func(int, int) int { return func(m, r int) (y int) { if m < 5 { goto L10 }; y = m * k; if m > 7 { goto L20 }; L10: y = y + 1; L20: y = y * 2; if r < 10 { goto L30 }; y = y - r; if r > 200 { goto L40 }; L30: y = y + k; L40: println(y); return } }`,
    `func Scaler(k int) func(int, int) int { return func(m, r int) (y int) { var toL20 bool; var toL40 bool; if m >= 5 { y = m * k; if m > 7 { toL20 = true } }; if !toL20 { y = y + 1 }; y = y * 2; if r >= 10 { y = y - r; if r > 200 { toL40 = true } }; if !toL40 { y = y + k }; println(y); return } }`,
    "4 gotos before, 0 after, 2 flags added",
    adds_flags: true,
  )
}

test "a variable of ours isn't taken for a flag" {
  steps = `func Steps(p []int, half int) (x int) { var toL80 bool; var i, d int; for i = 0; i < len(p); i++ { if p[i] != 0 { d = 100 / p[i]; if d < half { println("interpolate"); toL80 = true } }; if !toL80 {`
    + "\n// Bisect.\n"
    + `d = half }; toL80 = false; x = x + d }; return }`
  expect_printed(steps, steps, "0 gotos before, 0 after, 0 flags added", adds_flags: true)
}

test "no empty if is printed, with or without --flags" {
  adds_flags = each(false, true)
  (before, after, message) = each(
    (
      `func Sign(d float64) (t float64) { if d < 0 { goto L10 } else if d == 0 { goto L20 } else { goto L20 }; L10: t = -1; goto L30; L20: t = 1; L30: t = t * d; return }`,
      `func Sign(d float64) (t float64) { if d < 0 { t = -1 } else { t = 1 }; t = t * d; return }`,
      "4 gotos before, 0 after",
    ),
    (
      `func Sum(n int) (t int) { var i int; i = 1; L10: if i > n { goto L40 }; if i-3 < 0 { goto L20 } else if i-3 == 0 { goto L30 } else { goto L30 }; L20: t = t + i; L30: i = i + 1; goto L10; L40: return }`,
      `func Sum(n int) (t int) { var i int; for i = 1; i <= n; i = i + 1 { if i-3 < 0 { t = t + i } }; return }`,
      "5 gotos before, 0 after",
    ),
    (
      `func Same(d float64) (t float64) { t = 1; if d < 0 { goto L10 } else if d == 0 { goto L10 } else { goto L10 }; L10: t = t + d; return }`,
      `func Same(d float64) (t float64) { t = 1; t = t + d; return }`,
      "3 gotos before, 0 after",
    ),
    (
      "func Step(m float64) (t float64) \{ var d float64\n// The correction for small events was withdrawn.\nif d = m - 5; d < 0 \{ goto L10 }\n// t = d * 0.9\nL10: t = t + d; return }",
      `func Step(m float64) (t float64) { var d float64; // The correction for small events was withdrawn.; d = m - 5; // t = d * 0.9; t = t + d; return }`,
      "1 goto before, 0 after",
    ),
    (
      `func Far(d float64, r int) (t float64) { if d < 0 { goto L10 } else if d == 0 { goto L20 } else { goto L20 }; L10: t = -1; goto L30; L20: if r > 50 { goto L30 }; t = 1; L30: t = t * d; return }`,
      `func Far(d float64, r int) (t float64) { if d < 0 { t = -1 } else if r <= 50 { t = 1 }; t = t * d; return }`,
      "5 gotos before, 0 after",
    ),
    (
      `func Site(m float64, n int) (t float64) { if n > 0 { if m < 5 { goto L10 } } else { t = 2 }; L10: t = t + m; return }`,
      `func Site(m float64, n int) (t float64) { if n <= 0 { t = 2 }; t = t + m; return }`,
      "1 goto before, 0 after",
    ),
    (
      `func Mech(m float64, n int) (t float64) { if n == 7 { }; if m < 5 { goto L10 }; L10: switch n { case 1: goto L20; case 2: goto L20 }; L20: t = t + m; return }`,
      `func Mech(m float64, n int) (t float64) { if n == 7 { }; switch n { case 1: case 2: }; t = t + m; return }`,
      "3 gotos before, 0 after",
    ),
  )

  expect_printed(before, after, message, adds_flags)
}

test "nor is one in a function that has a flag" {
  expect_printed(
    `func Taper(m, r float64) (t float64) { if m < 5 { goto L40 }; if r < 0 { goto L10 } else if r == 0 { goto L20 } else { goto L20 }; L10: r = -r; L20: t = m * r; if t > 1 { goto L50 }; L40: t = 0; L50: t = t + r; return }`,
    `func Taper(m, r float64) (t float64) { var toL50 bool; if !(m < 5) { if r < 0 { r = -r }; t = m * r; if t > 1 { toL50 = true } }; if !toL50 { t = 0 }; t = t + r; return }`,
    "5 gotos before, 0 after, 1 flag added",
    adds_flags: true,
  )
}

test "README.md's example of empty ifs" {
  expect_printed(
    "func f(d, m float64) (e, t float64) \{ if d < 0 \{ goto L10 } else if d == 0 \{ goto L20 } else \{ goto L20 }; L10: d = -d; L20: if e = m - 5; e < 0 \{ goto L30 }\n// t = e * 0.9\nL30: t = d + e; return }",
    `func f(d, m float64) (e, t float64) { if d < 0 { d = -d }; e = m - 5; // t = e * 0.9; t = d + e; return }`,
    "4 gotos before, 0 after",
  )
}

test "an empty if stays if it's its function's last mention of a variable of the package" {
  adds_flags = each(false, true)
  (declarations, before, after) = each(
    (
      `var n int; var a = f(); var b = next(); func next() int { n++; return n }`,
      `func f() int { if b > 0 { goto L }; L: return next() }`,
      `func f() int { if b > 0 { }; return next() }`,
    ),
    (
      `const limit = 5; var depth int`,
      `func Last(m int) int { if depth > 0 { goto L10 }; L10: return m }; func Again(m int) int { if depth > 0 { goto L10 }; L10: return m + depth }; func Fixed(m int) int { if m > limit { goto L10 }; L10: return m }`,
      `func Last(m int) int { if depth > 0 { }; return m }; func Again(m int) int { return m + depth }; func Fixed(m int) int { return m }`,
    ),
  )

  expect_printed("{declarations}; {before}", "{declarations}; {after}", "0 after", adds_flags)
}

test "a test that may panic stays, though the one before it takes the length of the same array" {
  adds_flags = each(false, true)
  (start, array) = each(
    (`func Row(c [][4]float64, i, n int) (r int)`, `c[i]`),
    (`type Table struct{ c [4]float64 }; func Field(p *Table, n int) (r int)`, `p.c`),
  )

  expect_printed(
    "{start} \{ if n > len({array}) \{ goto L90 }; if {array}[0] == 0 \{ goto L10 }; L10: r = 1; L90: return }",
    "{start} \{ if n <= len({array}) \{ if {array}[0] == 0 \{ }; r = 1 }; return }",
    "2 gotos before, 0 after",
    adds_flags,
  )
}

test "a float of a missing package isn't taken for the integer of ours that it hides" {
  adds_flags = each(false, true)
  types = `type Count struct{ N int }; type Stats struct{ Count }; type Site struct { fortran.Block; Stats }`
  sign = `func Sign(s Site) (r int) { if s.N < 0 { goto L10 }; r = 1; L10: return }`
  after = `func Sign(s Site) (r int) { if !(s.N < 0) { r = 1 }; return }`
  expect_printed(
    Import.hostless.above("{types}; {sign}"),
    Import.hostless.above("{types}; {after}"),
    "1 goto before, 0 after",
    adds_flags,
  )
}

test "a routine loses its gotos though go/types complains of it for want of a package" {
  adds_flags = each(false, true)
  angle = `func Angle(n int) float64 { if n > 0 { n++; if n > 3 { goto L10 } }; n--; println(n); L10: return $Pi }`
  early = `func Angle(n int) float64 { if n > 0 { n++; if n > 3 { return $Pi } }; n--; println(n); return $Pi }`
  (imported, before, after) = each(
    (
      Import.hostless,
      `type Count fortran.Int; func Any(n Count) (r int) { if n == 0 { goto L10 }; r = 1; L10: return }`,
      `type Count fortran.Int; func Any(n Count) (r int) { if n != 0 { r = 1 }; return }`,
    ),
    (
      Import.hostless,
      `type Site struct{ fortran.Block }; func Step(s Site, i int) float64 { if i > 0 { s.N++; if i > 3 { goto L10 } }; s.N--; L10: return s.N }`,
      `type Site struct{ fortran.Block }; func Step(s Site, i int) float64 { if i > 0 { s.N++; if i > 3 { return s.N } }; s.N--; return s.N }`,
    ),
    (
      Import.hostless,
      `type Count fortran.Int; func Skip(n Count, m int) (r int) { if n == 0 { if m < 5 { goto L10 } } else { r = 2 }; L10: r += m; return }`,
      `type Count fortran.Int; func Skip(n Count, m int) (r int) { if n != 0 { r = 2 }; r += m; return }`,
    ),
    (Import.dot, angle, early),
    (Import.prefixed, angle, early),
  )

  expect_printed(
    imported.above(before),
    imported.above(after),
    "1 goto before, 0 after",
    adds_flags,
  )
}

test "a goto that code which can never run keeps is explained by that, with or without --flags" {
  adds_flags = each(false, true)
  dead = `func Dead(m int) (y int) { if m < 4 { goto L10; y = 9 }; y = 1; L10: println(y); return }`
  expect_printed(
    dead,
    dead,
    "goto L10 remains: code that can never run stands in its way to line 9",
    adds_flags,
  )
}

test "a goto gets its flag if the code that could never run has gone with an empty if" {
  expect_printed(
    `func Find(x []int) (y int) { for y = range x { if x[y] < 0 { goto L20 } }; y = -1; goto L20; if y > 0 { goto L20 }; L20: println(y); return }`,
    `func Find(x []int) (y int) { var toL20 bool; for y = range x { if x[y] < 0 { toL20 = true; break } }; if !toL20 { y = -1 }; println(y); return }`,
    "3 gotos before, 0 after, 1 flag added",
    adds_flags: true,
  )
}
