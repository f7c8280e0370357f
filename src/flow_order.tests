import ./samples { untangled }

test "a loop that's entered by a goto to its test isn't a knot" {
  expect untangled(`i = 0; goto T; B: do(i); i++; T: if i < n { goto B }; j++`)
    == `for i = 0; i < n; i++ { do(i) }; j++`
}

test "a part of a loop that was patched in at the end comes home, and the rest stays out" {
  before = `L: i++; if a { goto P }; R: j++; if b { goto L }; do(1); return; P: k++; goto R`
  expect untangled(before) == `for { i++; if a { k++ }; j++; if !b { break } }; do(1); return`
}

test "a goto back to shared code isn't taken for a loop" {
  expect untangled(`if a { goto B }; i++; S: do(); return; B: j++; goto S`)
    == `if a { j++ } else { i++ }; do(); return`
}

test "nothing is moved past a declaration" {
  before = `if a { i++; if b { goto L } }; j++; L: do(k); if c { return }; k := 1; do(k); goto L`
  expect untangled(before).ends_with(`for { do(k); if c { return }; k := 1; do(k) }`)

  // The exit isn't part of the loop, but it would see the inner k if it were moved after it.
  exit_first = `L: if a { goto M }; do(k); return; M: k := 1; do(k); goto L`
  expect untangled(exit_first) == `for { if !a { do(k); return }; k := 1; do(k) }`
}
