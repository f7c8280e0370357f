// The tests in this folder are about files with an import that can't be loaded. These are its
// kinds.

pub table Import | line: Str                         | qualifier: Str {
  plain          | `import "example.org/fortran"`    | "fortran."
  hostless       | `import "motion/fortran"`         | "fortran."
  prefixed       | `import "example.org/go-fortran"` | "fortran."
  versioned      | `import "example.org/fortran/v2"` | "fortran."
  renamed        | `import f "example.org/fortran"`  | "f."
  dot            | `import . "example.org/fortran"`  | ""
  cgo            | `import "C"`                      | "C."
}

// Puts the import two lines above some code, in which a $ comes before each name of the package.
pub fn Import.above(self, code: Str) -> Text { "{@line}\n\n{code.replace("$", @qualifier)}" }
