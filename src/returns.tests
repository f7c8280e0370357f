import ./samples { explained, untangled }

test "a guard that skips a lot of code to reach a bare return returns" {
  expect untangled(`if a { goto R }; i++; j++; k++; m++; R: return`)
    == `if a { return }; i++; j++; k++; m++; return`
  expect untangled(`if a { goto R }; i++; j++; k++; m++; R:`)
    == `if a { return }; i++; j++; k++; m++`
  expect untangled(`if a { goto R }; i++; R: return`) == `if !a { i++ }; return`
}

test "a return with a value is only copied if an if won't do" {
  expect untangled(`if a { goto R }; i++; R: return i`, "() int") == `if !a { i++ }; return i`
  expect untangled(`for range n { if a { goto R } }; i++; R: return i`, "() int")
    == `for range n { if a { return i } }; i++; return i`
}

test "a return that's no longer reached is removed" {
  before =
    `for range n { if a { goto R } }; for range m { if b { goto R } }; return 0; R: return -1`
  expect untangled(before, "() int")
    == `for range n { if a { return -1 } }; for range m { if b { return -1 } }; return 0`
}

test "a loop that ends before a return still breaks" {
  expect untangled(`L: i++; if a { goto R }; j++; goto L; R: return`)
    == `for { i++; if a { break }; j++ }; return`
}

test "a return isn't copied to where its result is hidden" {
  before = `for p := range n { if p > 1 { goto R } }; i++; R: return`
  expect untangled(before, "() (p int)") == before
  expect untangled(before, "() (q int)") == `for p := range n { if p > 1 { return } }; i++; return`
}

test "a call isn't copied" {
  expect explained(`for range n { if a { goto R } }; i++; R: panic(i)`).contains("goto R remains")
}

test "only a bare return is copied into an iterator's loop" {
  before = `for range iterator { if a { goto R } }; i++; R: return i`
  expect untangled(before, "() int") == before
  expect untangled(`for range iterator { if a { goto R } }; i++; R: return`, "() (i int)")
    == `for range iterator { if a { return } }; i++; return`
}
