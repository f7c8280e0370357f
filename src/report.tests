// Which reason the report gives for a goto. A rule's own tests say when that rule gives up.
import ./golang { SourceFile }
import ./main { expect_printed }
import ./samples { explained_with_flags, file_with, source_with }
import ./untangle { untangle }

// The notes on a body as it is, without rebuilding it. It starts on line 4.
fn explain(body: Str) -> List<Text> {
  file = file_with(body.replace(" | ", "\n"))
  notes(file, file.functions.map(_ => History {})).map(note => "{note.line}: {note.text}")
}

test "a knot is reported with its entrances" {
  expect explain(`if a { goto B } | A: i++ | B: j++ | if b { goto A }`) == [
    "4: goto B remains: it enters a loop that has several entrances, at line 6",
    "5: this loop has 2 entrances, at lines 5 and 6, so it was left as it was",
    "7: goto A remains: it's within a loop that has several entrances",
  ]
}

test "any other goto gets a reason, even in a function literal" {
  (body, reason) = each(
    (`if a { i++; if b { goto L } } | j++ | L: k++`, "its path to line 6 crosses another"),
    (`do(func() { for range n { goto L } | j++ | L: })`, "it leaves a loop for line 6"),
    (`if a { i++; if b { goto M } } | L: return | M: goto L`, "it goes back to line 5"),
    (`goto L | i++ | L: j++`, "it only skips code that can never run"),
    (`return | goto L | L:`, "it can never run"),
    (`if a { goto L } | j++ | L: k++`, "none of the rules fits"),
    (`switch any(i).(type) { case int: goto L } | j++ | L: k++`, "it leaves a switch or a select"),
    (
      `select { case <-make(chan int): goto L; default: break } | {} | L: k++`,
      "it leaves a switch",
    ),
    (`switch { case a: goto L; case b: i++ } | j++ | L: k++`, "crosses another"),
    (`if a { i++; if b { goto L } } | j++ | L: return; k++`, "crosses another"),
  )

  expect explain(body).size == file_with(body.replace(" | ", "\n")).goto_count()
  expect explain(body).any(note => note.contains(reason))
}

test "code that can never run is named if that's what keeps a goto, wherever it is" {
  body = each(
    `if a { goto L; i++ } | j++ | L: k++`,
    `if a { goto L; {} } | j++ | L: k++`,
    `if a { if b { goto L }; return; i++ } | j++ | L: k++`,
    `for { if a { goto L }; i++ } | j++ | L: k++`,
    `switch i { case 1: goto L; fallthrough; case 2: default: i++ } | j++ | L: k++`,
    `if a { return; i++; goto M } | L: i++ | M: if b { goto L }`,
  )

  notes = explain(body)
  expect notes.any(
    note => note.contains("goto L remains: code that can never run stands in its way")
  )
}

test "a goto that code which can never run keeps is explained by that, with or without --flags" {
  adds_flags = each(false, true)
  dead = `func Dead(m int) (y int) { if m < 4 { goto L10; y = 9 }; y = 1; L10: println(y); return }`
  expect_printed(
    dead,
    dead,
    "goto L10 remains: code that can never run stands in its way to line 9",
    adds_flags,
  )
}

fn reasons_for_l(body: Str) -> List<Text> {
  explained_with_flags(body)
    .lines()
    .filter_map(note => note.cut_text("goto L remains: ").1.map(reason => "{reason}"))
}

test "a goto that flags can't remove is explained by what keeps it" {
  (body, reason) = each(
    (`goto L; i++; L: j++`, "it only skips code that can never run"),
    (
      `if a { goto L; i++ }; for range iterator { goto M }; j++; L: k++; M:`,
      "code that can never run",
    ),
    (`if a { goto L }; const p = 1; i++; L: do(p)`, "the declaration of p stands in its way"),
    (
      `if a { p := 1; if b { goto L }; p, q := 2, 3; do(p, q) }; i++; L: j++`,
      "the declaration of p stands in its way",
    ),
    (
      `if a { goto B }; if b { goto L }; A: i++; B: if c { goto A }; L: j++`,
      "crosses a goto of a loop that has several entrances",
    ),
    (
      `for range iterator { if c { goto L } }; K: i++; return; L: p := 1; do(p); for range iterator { goto K }`,
      "passes the label K",
    ),
    (
      `for range iterator { if c { goto K } }; L: i++; return; K: p := 1; do(p); for range iterator { goto L }`,
      "the declaration of p stands in its way",
    ),
    (
      `if a { return; i++; goto M }; L: i++; M: if b { goto L }`,
      "code that can never run stands in its way",
    ),
  )

  expect reasons_for_l(body) is [only] and only.contains(reason) and not only.contains("flag")
}

test "two gotos to one label each have their own reason" {
  declaring = `if a { p := 1; if b { goto L }; p, q := 2, 3; do(p, q) }`
  reasons = reasons_for_l("{declaring}; if c \{ goto L; m++ }; i++; L: j++")
  expect reasons is [first, second]
    and first.contains("declaration of p")
    and second.contains("can never run")
}

test "a name isn't blamed once the goto that it stood in the way of has become a break" {
  body =
    `switch any(i).(type) { case int: goto L }; for a { k := 1; if k > 0 { goto L } }; L: return k`
  notes = untangle(source_with(body, "() int"), []).report
  expect notes.size == 2 and notes[1].contains("it leaves a switch")
}

test "a name isn't blamed if no goto is where it means something else" {
  body = `for range n { if b { k := 1; do(k) }; if a { goto L } }; j++; L: return k`
  notes = untangle(source_with(body, "() int"), []).report
  expect notes.size == 2 and notes[1].contains("it leaves a loop")
}

test "a goto that's only held up by another isn't said to cross it" {
  body = `if k := 1; k > 0 { goto L } else if b { goto M }; k++; M: j++; L: m++`
  notes = untangle(source_with(body), []).report
  expect notes.size == 3 and notes[1].contains("tangled") and notes[2].contains("the name k")
}

test "a goto doesn't get the reason for one in another function of the same name" {
  (first, second) = each(("(T) m", "(U) m"), ("init", "init"))
  hidden = `if a { k := 1; if k > 0 { goto L } }; k++; return; L: k--`
  crossing = `if a { k++; if a { goto L } }; k--; L: k++`
  text = "package p; type T int; type U int; var a bool; var k int\n"
    + "func {first}() \{ {hidden} }\nfunc {second}() \{ {crossing} }"
  notes = untangle(SourceFile { name: "a.go", text }, []).report
  expect notes.size == 3
    and notes[1].contains("the name k")
    and notes[2].contains("crosses another")
}

test "nor the reason for one in a function literal that uses the same label" {
  hidden = `if a { k := 1; if k > 0 { goto L } }; k++; return; L: k--`
  crossing = `if a { k++; if a { goto L } }; k--; L: k++`
  notes = untangle(source_with("do(func() \{ {hidden} }); {crossing}"), []).report
  expect notes.size == 3
    and notes[1].contains("the name k")
    and notes[2].contains("crosses another")
}

// Each of these keeps one goto to L, for a different reason.
const stubborn: List<Text> = [
  `if a { k := 1; if k > 0 { goto L } }; k++; return; L: k--`,
  `if a { m := 1; if m > 0 { goto L } }; m++; return; L: m--`,
  `if a { k++; if a { goto L } }; k--; L: k++`,
]

// Its reason, without any line numbers.
fn reason_in(note: Str) -> Text {
  reason = note.cut_text(" remains: ").1 else panic("it's about a goto")
  reason.bytes.filter(byte => not byte.is_digit()).utf8_lossy()
}

test "a goto has the reason that it would have alone, wherever its function is or moves to" {
  (first, second) = (stubborn[each(0..3)], stubborn[each(0..3)])
  (layout, is_swapped) = each(
    (`do(func() { #1 }); #2`, false),
    (`do(func() { #1 }, func() { #2 })`, false),
    (`do(func() { do(func() { #1 }); #2 })`, false),
    (`goto S; T: do(func() { #1 }); return; S: do(func() { #2 }); goto T`, true),
    (
      `goto S; T: if func() bool { func() { #1 }(); return a }() { i++ }; return; S: do(func() { #2 }); goto T`,
      true,
    ),
  )

  var alone = [first, second].map(body => reason_in(untangle(source_with(body), []).report[1]))
  if is_swapped { alone.reverse() }
  together = untangle(source_with(layout.replace("#1", first).replace("#2", second)), [])
  expect together.report[1..].map(note => reason_in(note)) == alone
}

test "a //line directive doesn't change the lines that are reported" {
  expect explain(`return | //line motion.f:90 | goto L | L:`)
    == ["6: goto L remains: it can never run"]
}

test "the command gives each goto's line in what it printed, and the reason" {
  (code, adds_flags, message) = each(
    (
      `func Pick(n int) (k int) { if n > 0 { k := n - 1; if k > 0 { goto L10 } }; k++; return; L10: k--; return }`,
      false,
      "output line 7: goto L10 remains: moving the code around it would change what the name k refers to",
    ),
    (
      `func Scale(n int) (y int) { if n > 0 { goto L10 }; const c = 2; y = n; L10: y = y + c; return }`,
      true,
      "output line 5: goto L10 remains: the declaration of c stands in its way to line 9",
    ),
    (
      `func Kind(v any) (k int) { switch v.(type) { case int: goto L10 }; k = 2; L10: k++; return }`,
      false,
      "output line 6: goto L10 remains: it leaves a switch or a select for line 9",
    ),
  )

  expect_printed(code, code, message, adds_flags)
}

test "so it does if a version with flags was refused" {
  rest = `if m != 0 { s = m; if n < 3 { goto L60 } }; s = s + n; L60: s = s * true; return }`
  expect_printed(
    `func Sum(n, m, true int) (s int) { if n >= 0 { goto L10 }; n = -n; L10: ` + rest,
    `func Sum(n, m, true int) (s int) { if n < 0 { n = -n }; ` + rest,
    "output line 10: goto L60 remains: its function was left without flags",
    adds_flags: true,
  )
}
