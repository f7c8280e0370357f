import ./samples { explained_with_flags, flagged, untangled }

const crossing = `if a { i++; if b { goto L } }; j++; L: k++`
const uncrossed = `if a { i++; if b { toL = true } }; if !toL { j++ }; k++`

test "a flag stands in for a goto whose path crosses another" {
  expect flagged(crossing) == "var toL bool; {uncrossed}"
  expect explained_with_flags(crossing) == "output line 4: toL is a flag for the gotos to L"
}

test "a goto that needs no flag gets none" {
  expect flagged(`if a { goto L }; i++; L: j++`) == `if !a { i++ }; j++`
}

test "a flag is cleared only if its label's place can be reached again" {
  expect flagged("for c \{ {crossing}; do() }")
    == "var toL bool; for c \{ {uncrossed.replace("k++", "toL = false; k++")}; do() }"
  expect flagged("for c \{ if d \{ continue }; {crossing}; do(); break }")
    == "var toL bool; for c \{ if d \{ continue }; {uncrossed}; do(); break }"
}

test "a flag is named after its label" {
  (label, name) = each(("found", "toFound"), ("L80", "toL80"), ("_9", "to_9"), ("échec", "toÉchec"))
  expect flagged(crossing.replace("L", label))
    == "var {name} bool; {uncrossed.replace("toL", name)}"
}

test "a name that the function uses or declares is passed over" {
  (signature, more, name) = each(
    ("(toL int)", `do()`, "toL_2"),
    ("[toL any](toL_2 int)", `do()`, "toL_3"),
    ("()", `{ const toL = 1 }`, "toL_2"),
    ("()", `do(func() { toL := 1; do(toL) })`, "toL_2"),
    ("()", `do("toL") // toL`, "toL"),
  )

  expect flagged("{crossing}; {more}", signature).starts_with("var {name} bool; if a")
}

test "two labels never share a flag" {
  both = flagged("{crossing.replace("L", "x")}; {crossing.replace("L", "X")}")
  expect both.starts_with("var toX bool; var toX_2 bool; if a")
}

test "a version that fails the check leaves the function as it is without flags" {
  (signature, why) = each(
    ("(true bool)", "couldn't be shown to act like the original"),
    ("(bool int)", "isn't valid Go"),
  )

  before = "if c \{ goto M }; m++; M: {crossing}"
  expect flagged(before, signature) == untangled(before, signature)
  expect explained_with_flags(before, signature).contains(
    "goto L remains: its function was left without flags, because the rewritten one {why}"
  )
}

test "a goto that goes back, but makes no loop, is turned to go forward first" {
  before = `if a { goto S }; T: i++; return; S: for range iterator { if b { goto T } }; j++; return`
  expect untangled(before).contains("goto") and not flagged(before).contains("goto")
}

test "a declaration doesn't stand in the way of a goto that's nowhere near it" {
  back = `for range iterator { if c { goto S } }; T: i++; return; S: #for range iterator { if b { goto T } }`
  stuck = back.replace("S", "U").replace("T", "V").replace("#", "p := 1; do(p); ")
  after = flagged("{stuck}; {back.replace("#", "")}; j++")
  expect after.contains("goto U") and after.contains("goto V") and after.count("goto") == 2
}

test "a statement that performs nothing doesn't give a loop a second entrance" {
  idle = each(`{}`, `{ {} }; {}`, `{ goto B }`, `for { break }`, `for { { goto B } }`)
  expect flagged("if a \{ goto B }; A: {idle}; B: i++; if b \{ goto A }", "(a bool)")
    == `for { i++; if !b { break } }`
}

test "an empty if that can never run doesn't stand in a flag's way, once it has gone" {
  before = crossing.replace("goto L", `goto L; if p { goto M }; M:`)
  expect flagged(before, "(p bool)") == "var toL bool; {uncrossed}"
}

test "a goto that can only run once the function is rebuilt gets its flag" {
  before = `for range iterator { i++; if a { goto L } else { j++; goto L }; goto L }; j++; L: k++`
  expect not flagged(before).contains("goto")
}
