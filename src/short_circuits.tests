import ./samples { untangled, untangled_with_import }

test "tests with a shared else are joined, in their order" {
  expect untangled(`if !a { goto F }; if !b { goto F }; i++; goto E; F: j++; E:`)
    == `if a && b { i++ } else { j++ }`
  expect untangled(`if a { goto T }; if i >= n { goto F }; T: i++; goto E; F: j++; E:`)
    == `if a || i < n { i++ } else { j++ }`
}

test "a mix of && and || gets its parentheses" {
  before = `if a { goto N }; if !b { goto F }; N: if c { goto T }; if !d { goto F }; T: i++; goto E; F: j++; E:`
  expect untangled(before) == `if (a || b) && (c || d) { i++ } else { j++ }`
}

test "bools of different types aren't joined" {
  declarations = `type logical bool; var p logical`
  expect untangled(declarations + `; if p { goto L }; if a { goto L }; i++; L:`)
    == declarations + `; if !p { if !a { i++ } }`
  expect untangled(declarations + `; if p { goto L }; if i < n { goto L }; i++; L:`)
    == declarations + `; if !p && i >= n { i++ }`
}

test "a bool whose type couldn't be loaded is only joined with a comparison" {
  other = each("a", "fortran.IsNaN(x)")
  expect untangled_with_import("if fortran.Done \{ goto L }; if {other} \{ goto L }; i++; L:")
    == "if !fortran.Done \{ if !{other} \{ i++ } }"
  expect untangled_with_import(`if fortran.Done { goto L }; if i < n { goto L }; i++; L:`)
    == `if !fortran.Done && i >= n { i++ }`
}
