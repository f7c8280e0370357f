import ./samples { explained_with_flags, flagged }

test "guards follow each other, unless they share a declaration" {
  before = `for range iterator { goto L }; #; for range iterator { goto L }; do(i); L: k++`
  leave = `for range iterator { toL = true; break }`
  expect flagged(before.replace("#", "i++"))
    == "var toL bool; {leave}; if !toL \{ i++; {leave} }; if !toL \{ do(i) }; k++"
  expect flagged(before.replace("#", "const i = 1"))
    == "var toL bool; {leave}; if !toL \{ const i = 1; {leave}; if !toL \{ do(i) } }; k++"
}

test "a break gets a label where it needs one" {
  expect flagged(`for range iterator { switch { case a: goto L }; i++ }; j++; L: k++`)
    == `var toL bool; outer: for range iterator { switch { case a: toL = true; break outer }; i++ }; if !toL { j++ }; k++`
}

test "a fallthrough is skipped by a break" {
  expect flagged(
    `switch { case a: if b { goto L }; fallthrough; case c: i++; case d: m++ }; j++; L: k++`
  )
    == `var toL bool; switch { case a: if b { toL = true; break }; fallthrough; case c: i++; case d: m++ }; if !toL { j++ }; k++`
}

const knot = `if c { goto B }; A: m++; B: if d { goto A }`

test "a knot is skipped whole, along with the gotos into it" {
  expect flagged("for range iterator \{ goto L }; {knot}; L: k++")
    == "var toL bool; for range iterator \{ toL = true; break }; if !toL \{ {knot} }; k++"
}

test "a label that a knot leaves for stays, and is no bar to a flag" {
  leaky = knot.replace("m++", `if a { goto K }`)
  expect flagged("{leaky}; for range iterator \{ goto L }; i++; K: j++; L: k++")
    == "var toL bool; {leaky}; for range iterator \{ toL = true; break }; if !toL \{ i++ }; K: if !toL \{ j++ }; k++"
  expect flagged("{leaky}; for range iterator \{ goto K }; i++; K: j++")
    == "var toK bool; {leaky}; for range iterator \{ toK = true; break }; if !toK \{ i++ }; K: j++"
}

test "skipped code goes in an else, or a default case, where that's enough" {
  (before, after) = each(
    (`if b { i++; goto L }; m++`, `if b { i++; toL = true } else { m++ }`),
    (
      `switch i { case 1: i++; goto L; case 2: return }; m++`,
      `switch i { case 1: i++; toL = true; case 2: return; default: m++ }`,
    ),
    (
      `if b { i++; goto L } else if c { i--; goto L }; m++`,
      `if b { i++; toL = true } else if c { i--; toL = true } else { m++ }`,
    ),
    (`if m := i; m > 0 { goto L }; m++`, `if m := i; m > 0 { toL = true }; if !toL { m++ }`),
  )

  expect flagged("if a \{ {before} }; j++; L: k++")
    == "var toL bool; if a \{ {after} }; if !toL \{ j++ }; k++"
}

test "a guard never makes a loop seem to have several entrances" {
  before = `if a { goto K }; T: for range iterator { goto L }; K: return; goto L; L: if b { goto T }; if c { goto K }`
  expect not explained_with_flags(
    before.replace("K: return; goto L", "K: \{ panic(0); i++; goto L }")
  ).contains("entrances")
}

test "nor does one at the top of the loop" {
  before = `for range iterator { goto K }; if a { return; i++; goto L }; K: if b { goto L }; j++; return; L: k++; goto K`
  expect not explained_with_flags(before).contains("entrances")
}
