// Helpers for tests that start from a few lines of Go.
import ./golang { Golang, SourceFile }
import ./syntax { File }

const declarations = `
  var (
    a, b, c, d    bool
    i, j, k, m, n int
    x, y          float64
    do            func(...any)
  )
  `

// A file whose first function has this body, which starts on line 4.
pub fn source_with(body: Str, signature: Str = "()") -> SourceFile {
  SourceFile {
    name: "a.go",
    text: "package p\n\nfunc f{signature} \{\n{body}\n}\n\n{declarations}\n",
  }
}

pub fn file_with(body: Str, signature: Str = "()") -> File {
  Golang.read(source_with(body, signature), []).file
}
