import ./samples { untangled }

test "a test at the top becomes the condition, however it was written" {
  expect untangled(`L: if !a { goto E }; do(); goto L; E:`) == `for a { do() }`
  expect untangled(`L: if a { do(); goto L }`) == `for a { do() }`
}

test "a DO loop gets all of its header" {
  expect untangled(`i = 1; L: if i > n { goto E }; do(i); i = i + 1; goto L; E:`)
    == `for i = 1; i <= n; i = i + 1 { do(i) }`
}

test "a declaration stays outside, so that every turn shares its variable" {
  expect untangled(`p := 1; L: if p > n { goto E }; do(&p); p++; goto L; E:`)
    == `p := 1; for ; p <= n; p++ { do(&p) }`
}

test "a goto to the step becomes a continue" {
  before =
    `i = 1; A: if i > n { goto E }; for range m { if a { goto N } }; do(i); N: i++; goto A; E:`
  expect untangled(before)
    == `A: for i = 1; i <= n; i++ { for range m { if a { continue A } }; do(i) }`
  expect untangled(`for a { for b { goto N }; do(); N: k = j }`)
    == `outer: for ; a; k = j { for b { continue outer }; do() }`
}

test "an assignment isn't the step if a way round skips it, or if it needs the body's variables" {
  expect untangled(`L: if i > n { goto E }; for b { goto L }; i++; goto L; E:`)
    == `L: for i <= n { for b { continue L }; i++ }`
  expect untangled(`L: if i <= n { p := 2; i += p; goto L }`) == `for i <= n { p := 2; i += p }`
}
