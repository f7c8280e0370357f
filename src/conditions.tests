// The check reads both versions with one reader, so it can't notice a comparison that's negated
// wrongly. These tests look at the printed text instead.
import ./golang { SourceFile }
import ./untangle { untangle }

const declarations = `
  type Real float32
  type Double = float64
  type Count int32
  type Word string
  `

// The condition that's printed for code that a goto skips. `signature` declares p and q.
fn negation_of(test: Str, signature: Str, imports: Str = "") -> Text {
  function = "func f{signature} \{ if {test} \{ goto L }; println(); L: }"
  input = SourceFile { name: "a.go", text: "package p\n{imports}\n{function}\n{declarations}" }
  line = untangle(input, []).printed.source.lines().first_where(line => line.starts_with("\tif "))
    else panic("the if is still there")
  line.trim_prefix("\tif ").trim_suffix(" \{")
}

test "a comparison that may involve a NaN keeps its operator" {
  signature = each(
    "(p, q float32)",
    "(p, q float64)",
    "(p, q Real)",
    "(p, q Double)",
    "[T float32](p, q T)",
    "[T ~float32 | ~float64](p, q T)",
    "[T int | float64](p, q T)",
  )

  operator = each("<", "<=", ">", ">=")
  test = each("p {operator} q", "p {operator} 1", "1 {operator} q", "2*p {operator} -q")
  expect negation_of(test, signature) == "!({test})"
}

test "so does one whose type is from a package that can't be loaded" {
  test = each("p < q", "p < 1", "1 < q", "fortran.Max < 1")
  expect negation_of(test, "(p, q fortran.Real)", `import "example.org/fortran"`) == "!({test})"
}

test "a comparison of integers or strings takes the opposite operator" {
  name = each("int", "int8", "uint64", "uintptr", "rune", "string", "Count", "Word")
  (test, opposite) =
    each(("p < q", "p >= q"), ("p <= q", "p > q"), ("p > q", "p <= q"), ("p >= q", "p < q"))
  expect negation_of(test, "(p, q {name})") == opposite
}

test "== and != are opposites for every type" {
  name = each("int", "float32", "complex128", "bool", "*int", "any")
  (test, opposite) = each(("p == q", "p != q"), ("p != q", "p == q"))
  expect negation_of(test, "(p, q {name})") == opposite
}
