import ./samples { explained, untangled }

test "a goto back becomes a loop" {
  expect untangled(`L: i++; if i < n { goto L }; j++`) == `for { i++; if i >= n { break } }; j++`
  expect untangled(`L: i++; goto L`) == `for { i++ }`
  expect untangled(`L: goto M; M: goto L`) == `for { }`
}

test "a goto out of the middle becomes a break" {
  expect untangled(`L: i++; if a { goto E }; j++; goto L; E: k++`)
    == `for { i++; if a { break }; j++ }; k++`
}

test "a goto round again is an if around short code, and a continue before long code" {
  expect untangled(`L: i++; if a { goto L }; do(); goto L`) == `for { i++; if !a { do() } }`
  expect untangled(`L: i++; if a { goto L }; do(1); do(2); do(3); do(4); goto L`)
    == `for { i++; if a { continue }; do(1); do(2); do(3); do(4) }`
}

test "an exit from an outer loop uses that loop's old label" {
  expect untangled(`A: i++; B: j++; if a { goto E }; k++; if b { goto B }; do(); goto A; E:`)
    == `A: for { i++; for { j++; if a { break A }; k++; if !b { break } }; do() }`
}

test "a break in a switch names its loop" {
  expect untangled(`for range n { switch { case a: goto E }; i++ }; E:`)
    == `outer: for range n { switch { case a: break outer }; i++ }`
}

test "an old break or continue isn't caught by a new loop" {
  expect untangled(`for c { L: i++; if a { break }; if b { continue }; if d { goto L }; j++ }`)
    == `outer: for c { for { i++; if a { break outer }; if b { continue outer }; if !d { break } }; j++ }`
}

test "a goto that restarts a while loop is a continue" {
  expect untangled(`L: for a { for b { goto L }; i++ }`) == `L: for a { for b { continue L }; i++ }`
}

test "a goto that restarts a counted loop isn't" {
  expect untangled(`L: for i = 0; i < n; i++ { if a { goto L } }`)
    == `L: for { for i = 0; i < n; i++ { if a { continue L } }; break }`
}

test "a function with results still ends in a terminating statement" {
  expect untangled(`L: i++; if a { return i }; goto L`, "() int")
    == `for { i++; if a { return i } }`
}

test "a variable that's declared in a loop keeps its meaning" {
  expect untangled(`L: p := i; if p < n { goto L }`) == `for { p := i; if p >= n { break } }`
  expect untangled(`L: i := j; if i < n { goto L }; do(i); j++`)
    == `for { i := j; if i >= n { do(i); break } }; j++`
  expect explained(`p := 0; L: p, q := p+1, 1; if p < q { goto L }`).contains("the name p")
}

test "a goto back that can't run doesn't hide the loop" {
  expect untangled(`L: i++; goto L; if a { goto L }`) == `L: for { i++ }; if a { goto L }`
}
