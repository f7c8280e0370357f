// These tests run the real main, with the real Go libraries, on a fake disk.
import system { FakeDisk, FakeEnv, FakeLog, FakeStdout }

with Env = FakeEnv.new(),
  Fs, Disk, FileInfo = FakeDisk.new(),
  Log = FakeLog.new(),
  Stdout, Console = FakeStdout.new()

// Runs the command with each of these files as an operand.
fn run_on(files: [(Str, Str)]) -> u8 {
  for (name, text) in files {
    Fs.files[name] = copy text.bytes
    Env.arguments.push(name)
  }

  main()
}

fn has_message(part: Str) -> Bool { Log.lines.any(line => line.contains(part)) }

test "a file without gotos is only formatted" {
  expect run_on([("a.go", "package p\nimport \"math\"\nvar x=math.Sqrt( 2 )")]) == 0
  expect Stdout.out == "package p\n\nimport \"math\"\n\nvar x = math.Sqrt(2)\n"
  expect not has_message("couldn't be loaded")
}

test "a syntax error is refused" {
  expect run_on([("a.go", "package p\nfunc f( \{")]) == 1
  expect Stdout.out == "" and has_message("a.go:2:9: expected ')'")
}

test "a type error is refused" {
  expect run_on([("a.go", "package p\nimport \"math\"\nvar x = math.Sqrt(\"two\")")]) == 1
  expect Stdout.out == "" and has_message("a.go:3:19: cannot use")
}

test "other files give their declarations, and aren't printed" {
  file = ("a.go", "package p\n\nvar x = y\n")
  expect run_on([file, file, ("b.go", "package p\nvar y = 1")]) == 0
  expect Stdout.out == file.1
}

test "a package that can't be loaded is reported" {
  expect run_on([("a.go", "package p\nimport \"example.org/fortran\"\nvar x = fortran.Pi")]) == 0
  expect has_message("package example.org/fortran couldn't be loaded")
}

test "a missing file is reported" {
  Env.arguments = ["a.go"]
  expect main() == 2 and has_message("no such file")
}
