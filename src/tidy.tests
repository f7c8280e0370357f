import ./samples { untangled }

test "a goto to the next statement is dropped" {
  expect untangled(`i++; goto L; L: j++`) == `i++; j++`
  expect untangled(`if a { i++; goto L }; L: j++`) == `if a { i++ }; j++`
}

test "a test that may act is still made when its goto is dropped" {
  expect untangled(`if recover() == nil { goto L }; L: j++`) == `if recover() == nil { }; j++`
}

test "an empty first arm is swapped with the second" {
  expect untangled(`if i < n { goto L } else { j++ }; L: k++`) == `if i >= n { j++ }; k++`
}

test "a chain of gotos is followed, and a goto that can't run is dropped" {
  expect untangled(`goto A; B: goto C; A: goto B; C: i++`) == `i++`
}

test "a goto that ends every arm is written once" {
  expect untangled(`if a { i++; goto L } else { j++; goto L }; goto L; L: k++`)
    == `if a { i++ } else { j++ }; k++`
}

test "a label that a break uses is kept" {
  expect untangled(`goto L; L: for { for { break L } }`) == `L: for { for { break L } }`
}

test "the comments of a goto and a label stay" {
  expect untangled("i++\ngoto L // one\n// two\nL: // three\nj++")
    == `i++; // one; // two; // three; j++`
}

test "a label at the end of an arm leads on to the loop's next turn" {
  expect untangled(`L: k++; if a { if b { i++; if c { goto M } }; j++; M: }; goto L`)
    == `for { k++; if a { if b { i++; if c { continue } }; j++ } }`
}

test "no goto is sent on to a blank label" {
  expect untangled(`L: _: i++; if a { goto L }`) == `for { i++; if !a { break } }`
  expect untangled(`switch { default: if a { goto L }; _: i++; L: }; _:`)
    == `switch { default: if !a { i++ } }`
}
