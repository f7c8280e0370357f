import ./samples { explained, untangled }

test "the code for each outcome moves to its test" {
  before =
    `if i < 0 { goto A } else if i == 0 { goto B } else { goto C }; A: j++; goto C; B: k++; C:`
  expect untangled(before) == `if i < 0 { j++ } else if i == 0 { k++ }`
}

test "a detour comes back to the code that followed it" {
  before = `for c { if a { i++; if b { goto D } }; j++; break; D: k++ }`
  expect untangled(before) == `for c { if a { i++; if b { k++; continue } }; j++; break }`
}

test "a detour from the end of a function moves into its if" {
  before = `if a { i++; if b { goto D } }; j++; return 0; D: k++; return 1`
  expect untangled(before, "() int") == `if a { i++; if b { k++; return 1 } }; j++; return 0`
}

test "a detour that lies before its goto moves too" {
  before = `goto S; D: k++; return; S: if a { i++; if b { goto D } }; j++`
  expect untangled(before) == `if a { i++; if b { k++; return } }; j++`
}

test "a detour isn't moved to where one of its names is hidden" {
  before = `if a { k := 1; if k > n { goto D } }; j++; return; D: k++; return`
  expect untangled(before) == before and explained(before).contains("the name k")
}

test "the code at a loop's second exit moves into the loop" {
  expect untangled(`for range n { if a { goto D } }; i++; return; D: do(j); return`)
    == `for range n { if a { do(j); return } }; i++; return`
}

test "the longer exit stays outside, whichever comes first" {
  long = `do(1); do(2); do(3); return`
  expect untangled(`L: i++; if a { goto A }; if b { goto B }; goto L; A: do(); return; B: ` + long)
    == `for { i++; if a { do(); return }; if b { break } }; ` + long
}

test "a search skips the code for not finding anything" {
  expect untangled(`for i = 0; i < n; i++ { if a { goto F } }; i = -1; F: do(i)`)
    == `for i = 0; ; i++ { if i >= n { i = -1; break }; if a { break } }; do(i)`
}

test "a long way to the cleanup isn't moved into a loop" {
  before = `for b { if a { goto C } }; ` + "i++; ".repeat(9) + `C: do(i)`
  expect untangled(before) == before and explained(before).contains("it leaves a loop")
}

test "the end of a counted loop moves into it, if that keeps a long path outside" {
  long = "i++; ".repeat(8) + "return"
  expect untangled(`for b { if a { goto S } }; j++; return; S: ` + long)
    == `for { if !b { j++; return }; if a { break } }; ` + long
}

test "a loop isn't turned inside out for a label that has to stay" {
  before = `for b { if a { goto S } }; `
    + "k++; ".repeat(8)
    + `for c { if d { goto S } }; j++; return; S: i++`
  expect untangled(before) == before
}

test "a detour isn't put where its goto would jump over a declaration" {
  before = each(
    `if a { if b { goto D }; p := 1; do(p); if c { goto D }; return }; j++; return; D: k++`,
    `{ goto D; p := 1; do(p) }; L: if a { goto L }; D: if b { goto D }; i++`,
  )

  expect not explained(before).contains("the rewritten one")
}

test "a detour stays after an iterator's loop, so that it runs once the iterator has ended" {
  before = `for range iterator { if a { goto D } }; i++; return; D: do(j); return`
  expect untangled(before) == before and explained(before).contains("it leaves a loop")
}

test "every kind of declaration hides a name from a detour" {
  opening = each(
    `if a { var k = 1; do(k)`,
    `if a { const k = 1`,
    `if a { type k int`,
    `for k := range n { do(k)`,
    `for _, k := range "ab" { do(k)`,
    `switch k := any(i).(type) { case int: do(k)`,
    `select { default: m++; case k := <-make(chan int): do(k)`,
  )

  notes = explained("{opening}; if b \{ goto D } }; j++; return; D: k++; return")
  expect notes.contains("the name k")
}

test "the report tells a declaration that would be jumped over from a name that would be hidden" {
  (declaration, name) = each((`p := k; do(p)`, "p"), (`var _ = k`, "_"))
  before = `if a { #; for range n { if b { goto M } }; i++ } else { goto L }; j++; M: k++; L: k--`
  notes = explained(before.replace("#", declaration))
  expect notes.contains("would make a goto jump over the declaration of {name}.")
  expect not notes.contains("renaming")
}
