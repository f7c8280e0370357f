import ./main { expect_printed }
import ./samples { explained_with_flags, flagged, untangled }

const crossing = `if a { i++; if b { goto L } }; j++; L: k++`
const uncrossed = `if a { i++; if b { toL = true } }; if !toL { j++ }; k++`

test "a flag stands in for a goto whose path crosses another" {
  expect flagged(crossing) == "var toL bool; {uncrossed}"
  expect explained_with_flags(crossing) == "output line 4: toL is a flag for the gotos to L"
}

test "a goto that needs no flag gets none" {
  expect flagged(`if a { goto L }; i++; L: j++`) == `if !a { i++ }; j++`
}

test "a flag is cleared only if its label's place can be reached again" {
  expect flagged("for c \{ {crossing}; do() }")
    == "var toL bool; for c \{ {uncrossed.replace("k++", "toL = false; k++")}; do() }"
  expect flagged("for c \{ if d \{ continue }; {crossing}; do(); break }")
    == "var toL bool; for c \{ if d \{ continue }; {uncrossed}; do(); break }"
}

test "a flag is named after its label" {
  (label, name) = each(("found", "toFound"), ("L80", "toL80"), ("_9", "to_9"), ("échec", "toÉchec"))
  expect flagged(crossing.replace("L", label))
    == "var {name} bool; {uncrossed.replace("toL", name)}"
}

test "a name that the function uses or declares is passed over" {
  (signature, more, name) = each(
    ("(toL int)", `do()`, "toL_2"),
    ("[toL any](toL_2 int)", `do()`, "toL_3"),
    ("()", `{ const toL = 1 }`, "toL_2"),
    ("()", `do(func() { toL := 1; do(toL) })`, "toL_2"),
    ("()", `do("toL") // toL`, "toL"),
  )

  expect flagged("{crossing}; {more}", signature).starts_with("var {name} bool; if a")
}

test "two labels never share a flag" {
  both = flagged("{crossing.replace("L", "x")}; {crossing.replace("L", "X")}")
  expect both.starts_with("var toX bool; var toX_2 bool; if a")
}

test "a version that fails the check leaves the function as it is without flags" {
  (signature, why) = each(
    ("(true bool)", "couldn't be shown to act like the original"),
    ("(bool int)", "isn't valid Go"),
  )

  before = "if c \{ goto M }; m++; M: {crossing}"
  expect flagged(before, signature) == untangled(before, signature)
  expect explained_with_flags(before, signature).contains(
    "goto L remains: its function was left without flags, because the rewritten one {why}"
  )
}

test "a goto that goes back, but makes no loop, is turned to go forward first" {
  before = `if a { goto S }; T: i++; return; S: for range iterator { if b { goto T } }; j++; return`
  expect untangled(before).contains("goto") and not flagged(before).contains("goto")
}

test "a declaration doesn't stand in the way of a goto that's nowhere near it" {
  back = `for range iterator { if c { goto S } }; T: i++; return; S: #for range iterator { if b { goto T } }`
  stuck = back.replace("S", "U").replace("T", "V").replace("#", "p := 1; do(p); ")
  after = flagged("{stuck}; {back.replace("#", "")}; j++")
  expect after.contains("goto U") and after.contains("goto V") and after.count("goto") == 2
}

test "a statement that performs nothing doesn't give a loop a second entrance" {
  idle = each(`{}`, `{ {} }; {}`, `{ goto B }`, `for { break }`, `for { { goto B } }`)
  expect flagged("if a \{ goto B }; A: {idle}; B: i++; if b \{ goto A }", "(a bool)")
    == `for { i++; if !b { break } }`
}

test "an empty if that can never run doesn't stand in a flag's way, once it has gone" {
  before = crossing.replace("goto L", `goto L; if p { goto M }; M:`)
  expect flagged(before, "(p bool)") == "var toL bool; {uncrossed}"
}

test "a goto that can only run once the function is rebuilt gets its flag" {
  before = `for range iterator { i++; if a { goto L } else { j++; goto L }; goto L }; j++; L: k++`
  expect not flagged(before).contains("goto")
}

test "a goto gets its flag if the code that could never run has gone with an empty if" {
  expect_printed(
    `func Find(x []int) (y int) { for y = range x { if x[y] < 0 { goto L20 } }; y = -1; goto L20; if y > 0 { goto L20 }; L20: println(y); return }`,
    `func Find(x []int) (y int) { var toL20 bool; for y = range x { if x[y] < 0 { toL20 = true; break } }; if !toL20 { y = -1 }; println(y); return }`,
    "3 gotos before, 0 after, 1 flag added",
    adds_flags: true,
  )
}

test "Brent's method gets a flag, which is cleared for the next turn" {
  expect_printed(
    `func Steps(p []int, half int) (x int) { var i, d int; for i = 0; i < len(p); i++ { if p[i] == 0 { goto L70 }; d = 100 / p[i]; if d >= half { goto L70 }; println("interpolate"); goto L80; L70:`
      + "\n// Bisect.\n"
      + `d = half; L80: x = x + d }; return }`,
    `func Steps(p []int, half int) (x int) { var toL80 bool; var i, d int; for i = 0; i < len(p); i++ { if p[i] != 0 { d = 100 / p[i]; if d < half { println("interpolate"); toL80 = true } }; if !toL80 { // Bisect.; d = half }; toL80 = false; x = x + d }; return }`,
    "3 gotos before, 0 after, 1 flag added",
    adds_flags: true,
  )
}

test "a shared tail goes under its flag" {
  expect_printed(
    `func Fault(mech, m int) (y int) { var f int; switch mech { case 1: goto L20; case 2: goto L30; case 3: goto L40 }; f = 0; goto L50; L20: f = 5; goto L45; L30: f = -1; goto L50; L40: f = 10; L45: f = f * (m - 5); L50: y = f + m; return }`,
    `func Fault(mech, m int) (y int) { var toL45 bool; var f int; switch mech { case 1: f = 5; toL45 = true; case 2: f = -1; case 3: f = 10; toL45 = true; default: f = 0 }; if toL45 { f = f * (m - 5) }; y = f + m; return }`,
    "6 gotos before, 0 after, 1 flag added",
    adds_flags: true,
  )
}

test "error exits share one flag" {
  expect_printed(
    `func Check(m, r, vs30 int) (y, ierr int) { if m < 4 { goto L910 }; if r < 0 { goto L920 }; y = m - r; if vs30 < 150 { goto L930 }; y = y - vs30/760; if y > 3 { goto L910 }; return; L910: ierr = 1; goto L990; L920: ierr = 2; goto L990; L930: ierr = 3; L990: println("bad argument", ierr); y = 0; return }`,
    `func Check(m, r, vs30 int) (y, ierr int) { var toL990 bool; if m >= 4 { if r < 0 { ierr = 2; toL990 = true } else { y = m - r; if vs30 < 150 { ierr = 3; toL990 = true } else { y = y - vs30/760; if y <= 3 { return } } } }; if !toL990 { ierr = 1 }; println("bad argument", ierr); y = 0; return }`,
    "output line 4: toL990 is a flag for the gotos to L990",
    adds_flags: true,
  )
}

test "a flag may be set in an iterator's loop" {
  expect_printed(
    `func Grid(sites, levels func(func(int) bool), limit int) (n int) { for s := range sites { for v := range levels { if s*v > limit { goto found }; n++ } }; println("no level is exceeded"); n = -1; found: println("done", n); return }`,
    `func Grid(sites, levels func(func(int) bool), limit int) (n int) { var toFound bool; outer: for s := range sites { for v := range levels { if s*v > limit { toFound = true; break outer }; n++ } }; if !toFound { println("no level is exceeded"); n = -1 }; println("done", n); return }`,
    "1 goto before, 0 after, 1 flag added",
    adds_flags: true,
  )
}

test "a flag doesn't hide a name that its function uses" {
  expect_printed(
    `var toL60 = 7; func Sum(n, m int) (s int) { if m == 0 { goto L40 }; s = m; if n < 3 { goto L60 }; L40: s = s + n; L60: s = s * toL60; return }; func Abs(x int) int { if x >= 0 { goto L10 }; x = -x; L10: println(x); return x }`,
    `var toL60 = 7; func Sum(n, m int) (s int) { var toL60_2 bool; if m != 0 { s = m; if n < 3 { toL60_2 = true } }; if !toL60_2 { s = s + n }; s = s * toL60; return }; func Abs(x int) int { if x < 0 { x = -x }; println(x); return x }`,
    "output line 6: toL60_2 is a flag for the gotos to L60",
    adds_flags: true,
  )
}

test "a knot stays, and the rest of its function gets flags" {
  expect_printed(
    `func Both(n, m int) (s int) { if m == 0 { goto L40 }; s = m; if n < 3 { goto L60 }; L40: s = s + n; L60: s = s * 2; if s > 9 { goto L80 }; L70: s = s + 3; L80: n--; if n > 0 { goto L70 }; return }`,
    `func Both(n, m int) (s int) { var toL60 bool; if m != 0 { s = m; if n < 3 { toL60 = true } }; if !toL60 { s = s + n }; s = s * 2; if s > 9 { goto L80 }; L70: s = s + 3; L80: n--; if n > 0 { goto L70 }; return }`,
    "4 gotos before, 2 after, 1 flag added",
    adds_flags: true,
  )
}

test "a function literal declares its own flags, in the labels' order" {
  expect_printed(
    `func Scaler(k int) func(int, int) int { return func(m, r int) (y int) { if m < 5 { goto L10 }; y = m * k; if m > 7 { goto L20 }; L10: y = y + 1; L20: y = y * 2; if r < 10 { goto L30 }; y = y - r; if r > 200 { goto L40 }; L30: y = y + k; L40: println(y); return } }`,
    `func Scaler(k int) func(int, int) int { return func(m, r int) (y int) { var toL20 bool; var toL40 bool; if m >= 5 { y = m * k; if m > 7 { toL20 = true } }; if !toL20 { y = y + 1 }; y = y * 2; if r >= 10 { y = y - r; if r > 200 { toL40 = true } }; if !toL40 { y = y + k }; println(y); return } }`,
    "4 gotos before, 0 after, 2 flags added",
    adds_flags: true,
  )
}

test "a variable of ours isn't taken for a flag" {
  steps = `func Steps(p []int, half int) (x int) { var toL80 bool; var i, d int; for i = 0; i < len(p); i++ { if p[i] != 0 { d = 100 / p[i]; if d < half { println("interpolate"); toL80 = true } }; if !toL80 {`
    + "\n// Bisect.\n"
    + `d = half }; toL80 = false; x = x + d }; return }`
  expect_printed(steps, steps, "0 gotos before, 0 after, 0 flags added", adds_flags: true)
}
