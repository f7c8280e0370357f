import ./samples { untangled }

test "the arms are ordered to save a negation" {
  expect untangled(`if x > y { goto L }; i++; goto E; L: j++; E:`)
    == `if x > y { j++ } else { i++ }`
}

test "tests that each jump to their own code become a chain" {
  expect untangled(`if a { goto A }; if b { goto B }; k++; goto E; A: i++; goto E; B: j++; E:`)
    == `if a { i++ } else if b { j++ } else { k++ }`
}

test "a short error path becomes the guard" {
  before = `if a { goto F }; i++; j++; k++; return 0; F: do(); return 1`
  expect untangled(before, "() int") == `if a { do(); return 1 }; i++; j++; k++; return 0`
}

test "a loop's body may keep its declarations" {
  expect untangled(`i = 0; L: if i < n { p := i; do(p); i++; goto L }`)
    == `for i = 0; i < n; i++ { p := i; do(p) }`
}

test "an if that never had a goto is left as it was" {
  plain = `if !a { return } else { i++ }`
  expect untangled(`goto L; L: ` + plain) == plain
}
