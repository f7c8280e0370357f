// Helpers for tests that start from a few lines of Go.
import ./golang { SourceFile }
import ./syntax { File }
import ./untangle { untangle }

const declarations = `
  var (
    a, b, c, d    bool
    i, j, k, m, n int
    x, y          float64
    do            func(...any)
    iterator      func(func() bool)
  )
  `

// A file of the package p. The code starts on line 3.
pub fn source_of(code: Str, name: Str = "a.go") -> SourceFile {
  SourceFile { name, text: "package p\n\n{code}\n" }
}

// A file whose first function has this body, which starts on line 4.
pub fn source_with(body: Str, signature: Str = "()") -> SourceFile {
  source_of("func f{signature} \{\n{body}\n}\n\n{declarations}")
}

pub fn file_with(body: Str, signature: Str = "()") -> File {
  golang.read(source_with(body, signature), []).file
}

// Formatted code, with "; " between statements and no other layout.
pub fn on_one_line(lines: [Str]) -> Text {
  joined = lines.map(line => line.trim()).filter(line => not line.is_empty()).join("; ")
  joined.replace("\{; ", "\{ ").replace("; }", " }").replace(":; ", ": ")
}

// The first function's body, on one line.
fn one_line(source: Str) -> Text {
  lines = source.lines()
  end = lines.find("}") else panic("the function has a closing brace")
  on_one_line(lines[3..end])
}

pub fn untangled(body: Str, signature: Str = "()") -> Text {
  one_line(untangle(source_with(body, signature), []).printed.source)
}

// The same, in a file that imports a package `fortran`, which can't be loaded.
pub fn untangled_with_import(body: Str) -> Text {
  text = source_with(body).text.replace("p\n\nfunc", "p\nimport \"example.org/fortran\"\nfunc")
  printed = untangle(SourceFile { name: "a.go", text }, []).printed.source
  one_line(printed.replace("import \"example.org/fortran\"\n\n", ""))
}

// The report's notes, without its first line.
pub fn explained(body: Str, signature: Str = "()") -> Text {
  untangle(source_with(body, signature), []).report[1..].join("\n")
}

// The same two, with --flags.
pub fn flagged(body: Str, signature: Str = "()") -> Text {
  one_line(untangle(source_with(body, signature), [], adds_flags: true).printed.source)
}

pub fn explained_with_flags(body: Str, signature: Str = "()") -> Text {
  untangle(source_with(body, signature), [], adds_flags: true).report[1..].join("\n")
}
