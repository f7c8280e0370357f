// These tests run the real main, with the real Go libraries, on a fake disk.
import system { FakeDisk, FakeEnv, FakeLog, FakeStdout }

with Env = FakeEnv.new(),
  Fs, Disk, FileInfo = FakeDisk.new(),
  Log = FakeLog.new(),
  Stdout, Console = FakeStdout.new()

// Runs the command with each of these files as an operand.
fn run_on(files: [(Str, Str)]) -> u8 {
  for (name, text) in files {
    Fs.files[name] = copy text.bytes
    Env.arguments.push(name)
  }

  main()
}

fn has_message(part: Str) -> Bool { Log.lines.any(line => line.contains(part)) }

test "a file without gotos is only formatted" {
  expect run_on([("a.go", "package p\nimport \"math\"\nvar x=math.Sqrt( 2 )")]) == 0
  expect Stdout.out == "package p\n\nimport \"math\"\n\nvar x = math.Sqrt(2)\n"
  expect not has_message("couldn't be loaded")
}

test "a syntax error is refused" {
  expect run_on([("a.go", "package p\nfunc f( \{")]) == 1
  expect Stdout.out == "" and has_message("a.go:2:9: expected ')'")
}

test "a type error is refused" {
  expect run_on([("a.go", "package p\nimport \"math\"\nvar x = math.Sqrt(\"two\")")]) == 1
  expect Stdout.out == "" and has_message("a.go:3:19: cannot use")
}

test "other files give their declarations, and aren't printed" {
  file = ("a.go", "package p\n\nvar x = y\n")
  expect run_on([file, file, ("b.go", "package p\nvar y = 1")]) == 0
  expect Stdout.out == file.1
}

test "a package that can't be loaded is reported" {
  expect run_on([("a.go", "package p\nimport \"example.org/fortran\"\nvar x = fortran.Pi")]) == 0
  expect has_message("package example.org/fortran couldn't be loaded")
}

test "a missing file is reported" {
  Env.arguments = ["a.go"]
  expect main() == 2 and has_message("no such file")
}

test "valid Go isn't refused for what a package that can't be loaded declares" {
  (imported, code) = each(
    (`. "example.org/fortran"`, `var x Real = Pi`),
    (`"example.org/fortran/v2"`, `var x = fortran.Pi`),
    (`"example.org/fortran"`, `type Site struct{ fortran.Common }; var x = Site{}.Depth`),
    (`"example.org/fortran"`, `type Row fortran.Array; var x = Row{}[0]`),
    (`"example.org/fortran"`, `var x = fortran.Matrix{{1, 0}, {0, 1}}`),
    (`"example.org/fortran"`, `func g() any { n := 3; return make(fortran.Vector, n) }`),
    (`"example.org/fortran"`, `func g() int { panic(fortran.Stop) }`),
    (`"C"`, `func g() int { panic(C.stop) }`),
  )

  expect run_on([("a.go", "package p; import {imported}; {code}; func f() \{ goto L; L: f() }")])
    == 0
  expect has_message("1 goto before, 0 after") and has_message("couldn't be loaded")
}
