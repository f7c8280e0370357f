import ./samples { explained, file_with, untangled }

fn body_of(lines: Str) -> Arm { file_with(lines.replace(" | ", "\n")).functions[0].body }

// The lines are counted from the start of the body.
fn entrances(lines: Str) -> List<List<Int>> {
  find(body_of(lines)).map(knot => knot.entrances.map(line => line - 3))
}

test "a loop that can be entered at two statements is a knot" {
  expect entrances(`if a { goto B } | A: i++ | B: j++ | if b { goto A }`) == [[2, 3]]
}

test "a knot is found inside another loop" {
  expect entrances(`H: k++ | if a { goto B } | A: i++ | B: j++ | if b { goto A } | goto H`)
    == [[3, 4]]
  expect entrances(`for c { | if a { goto B } | A: i++ | B: j++ | if b { goto A } }`) == [[3, 4]]
}

test "several ways to one statement are one entrance" {
  expect entrances(`goto B | A: i++ | B: if b { goto A }`) == []
  expect entrances(`if a { goto T } | A: i++ | if b { return } | T: goto A`) == []
  expect entrances(`if a { goto B } | A: goto B | B: goto A`) == []
}

test "code that never runs isn't an entrance" {
  expect entrances(`goto A | goto B | A: i++ | B: j++ | goto A`) == []
}

test "pinning marks the gotos in a knot and into it, and can be undone" {
  var body =
    body_of(`if c { goto E } | if a { goto B } | A: i++ | B: if d { goto E } | goto A | E:`)
  pin(edit body)
  var pinned = List<Bool>()
  body.visit(statement => if statement.kind is :goto(jump) { pinned.push(jump.is_pinned) })
  expect pinned == [false, true, true, true]
  expect body.statements.size == 4 and body.statements[2].labels() == ["A", "B"]

  unwrap(edit body)
  expect body.statements.size == 8
}

// A knot around some code.
fn knot(inside: Str) -> Text { "if a \{ goto B }; A: {inside}; B: if b \{ goto A }" }

test "an else keeps its braces in a knot, though not outside one" {
  (code, elsewhere) = each(
    (`if c { i++ } else { if d { j++ } }`, `if c { i++ } else if d { j++ }`),
    (`if c { i++ } else { }`, `if c { i++ }`),
  )

  expect untangled("goto S; S: {code}; {knot(code)}") == "{elsewhere}; {knot(code)}"
}

test "a knot isn't put in a loop or a switch that would catch its break" {
  before = each(
    "for c \{ H: i++; {knot("if d \{ break }")}; if d \{ goto H }; do() }",
    "for c \{ H: i++; {knot("if d \{ continue }")}; if d \{ goto H }; do() }",
    "for c \{ switch i \{ case 1: goto H; default: }; {knot("if d \{ break }")}; H: do() }",
    "for c \{ for range n \{ if d \{ goto H } }; return; H: {knot("if d \{ break }")} }",
  )

  expect untangled(before) == before
  expect explained(before).contains("goto H remains: removing it would change a break or")
}

test "it is, if nothing in it has to change" {
  continues = knot("if d \{ continue }")
  expect untangled("for c \{ switch i \{ case 1: goto H; default: }; {continues}; H: do() }")
    == "for c \{ switch i \{ case 1: default: {continues} }; do() }"

  breaks = knot("for d \{ break }")
  expect untangled("H: i++; {breaks}; if d \{ goto H }")
    == "for \{ i++; {breaks}; if !d \{ break } }"
}

test "a loop keeps the label that a knot leaves it by" {
  inside = knot("if d \{ break L }")
  before = each(
    "if c \{ i++; if d \{ goto M } }; j++; M: L: for range n \{ {inside} }",
    "if c \{ i++; if d \{ goto L } }; j++; L: for range n \{ {inside} }; if d \{ goto L }",
  )

  expect untangled("goto S; S: k++; {before}").contains("L: for range n \{ {inside} }")
}

test "a goto to a label just before a knot leads into it" {
  before = `if c { goto M }; if a { goto B }; M: A: i++; B: if b { goto A }`
  expect untangled("goto S; S: k++; {before}") == "k++; {before}"
  expect explained(before).contains("goto M remains: it enters a loop that has several entrances")
}

// Go allows any number of these, and no goto to one.
test "the label _ doesn't make a loop" {
  before = `if a { goto B }; _: i++; B: j++; _: k++`
  expect entrances(before) == []
  expect untangled(before) == `if !a { i++ }; j++; k++`
  expect untangled("goto S; S: k++; {knot("_: i++; _: j++")}") == "k++; {knot("_: i++; _: j++")}"
}
