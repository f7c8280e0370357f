// These tests run the real main, with the real Go libraries, on a fake disk. Those of one feature
// are in its own file, and use the helpers here.
import system { FakeDisk, FakeEnv, FakeLog, FakeStdout }
import ./samples { on_one_line, source_of }

pub data Run { exit_code: u8, output: Text, messages: List<Text> }

pub fn Run.has_message(self, part: Str) -> Bool { @messages.any(line => line.contains(part)) }

pub fn Run.was_refused_for(self, problem: Str) -> Bool {
  @exit_code == 1 and @output == "" and @has_message(problem)
}

fn run_command(arguments: [Str], files: [(Str, Str)]) -> Run {
  var env = FakeEnv.new(), disk = FakeDisk.new(), log = FakeLog.new(), stdout = FakeStdout.new()
  for argument in arguments { env.arguments.push(argument) }
  for (name, text) in files { disk.files[name] = copy text.bytes }
  exit_code = with Env = edit env,
      Fs, Disk, FileInfo = edit disk,
      Log = edit log,
      Stdout, Console = edit stdout {
    main()
  }

  Run { exit_code, output: stdout.out.utf8_lossy(), messages: log.lines }
}

// Runs the command with each of these files as an operand.
pub fn run_on(files: [(Str, Str)]) -> Run { run_command(files.map(file => file.0), files) }

// Runs it on just a.go, in which this code starts on line 3.
pub fn run_on_code(code: Str, adds_flags: Bool = false) -> Run {
  arguments: List<Str> = if adds_flags { ["--flags", "a.go"] } else { ["a.go"] }
  run_command(arguments, [("a.go", source_of(code).text)])
}

// The layout of `after` doesn't matter, so it can be on one line.
pub fn expect_printed(before: Str, after: Str, message: Str, adds_flags: Bool = false) {
  run = run_on_code(before, adds_flags)
  expect run.exit_code == 0 and run.has_message(message)
  expect on_one_line(run.output.lines()[2..]) == on_one_line(after.lines())
}

test "a file without gotos is only formatted" {
  run = run_on([("a.go", "package p\nimport \"math\"\nvar x=math.Sqrt( 2 )")])
  expect run.exit_code == 0
  expect run.output == "package p\n\nimport \"math\"\n\nvar x = math.Sqrt(2)\n"
  expect not run.has_message("couldn't be loaded")
}

test "a loop that's entered at its test is printed as a for" {
  expect_printed(
    `func Halve(n int) (k int) { goto L20; L10: n = n / 2; k++; L20: if n > 1 { goto L10 }; return }`,
    `func Halve(n int) (k int) { for n > 1 { n = n / 2; k++ }; return }`,
    "2 gotos before, 0 after",
  )
}

test "a syntax error is refused" {
  run = run_on([("a.go", "package p\nfunc f( \{")])
  expect run.was_refused_for("a.go:2:9: expected ')'")
}

test "a type error is refused" {
  run = run_on([("a.go", "package p\nimport \"math\"\nvar x = math.Sqrt(\"two\")")])
  expect run.was_refused_for("a.go:3:19: cannot use")
}

test "other files give their declarations, and aren't printed" {
  file = ("a.go", "package p\n\nvar x = y\n")
  run = run_on([file, file, ("b.go", "package p\nvar y = 1")])
  expect run.exit_code == 0
  expect run.output == file.1
}

test "a missing file is reported" {
  run = run_command(["a.go"], files: [])
  expect run.exit_code == 2 and run.has_message("no such file")
}

// This is README.md's `untangle site.go *.go`.
test "a file that Go wouldn't build with FILE is no obstacle" {
  stray = each(
    ("site_test.go", "package p_test"),
    ("gen.go", "//go:build ignore\n\npackage main"),
    ("b_plan9.go", "package p; var y = 2"),
  )

  file = ("site.go", "package p\n\nvar x = y\n")
  run = run_on([file, ("b.go", "//go:build !plan9\n\npackage p; var y = 1"), stray])
  expect run.exit_code == 0
  expect run.output == file.1
}

test "such a file is still used if FILE needs it" {
  double = ("real_double.go", "//go:build double\n\npackage p; type Real float64")
  run = run_on([("site.go", "package p; var x Real"), double])
  expect run.exit_code == 0
}

test "the types are those that Go would build with, even beside an import that can't be loaded" {
  imported = each("", `import _ "example.org/fortran";`)
  run = run_on([
    ("site.go", "package p; {imported} func f() \{ if x < 1 \{ goto L }; f(); L: }"),
    ("old.go", "//go:build ignore\n\npackage p; var x int"),
    ("x.go", "package p; var x float64"),
  ])
  expect run.exit_code == 0
  expect run.output.contains("if !(x < 1) \{")
}

test "or beside FILE itself, a generator and a file that's ignored" {
  text = source_of(`func Deep() (r int) { if depth < 1 { goto L10 }; r = 1; L10: return }`).text
  run = run_on([
    ("a.go", text),
    ("a.go", text),
    ("depth.go", "package p; var depth float64"),
    ("gen.go", "//go:build ignore\n\npackage main; func main() \{}"),
    ("old.go", "//go:build ignore\n\npackage p; var depth int"),
  ])
  expect run.exit_code == 0 and run.has_message("1 goto before, 0 after")
  expect on_one_line(run.output.lines())
    == `package p; func Deep() (r int) { if !(depth < 1) { r = 1 }; return }`
}

test "a mistake in a file that Go would build with FILE is refused" {
  text = each("", "package p; func (", "package p; var x int = 0.5")
  run = run_on([("a.go", "package p"), ("b.go", text)])
  expect run.exit_code == 1 and run.has_message("b.go:1:")
}
