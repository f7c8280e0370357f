import ./samples { file_with }

fn body_of(lines: Str) -> Arm { file_with(lines.replace(" | ", "\n")).functions[0].body }

// The lines are counted from the start of the body.
fn entrances(lines: Str) -> List<List<Int>> {
  find(body_of(lines)).map(knot => knot.entrances.map(line => line - 3))
}

test "a loop that can be entered at two statements is a knot" {
  expect entrances(`if a { goto B } | A: i++ | B: j++ | if b { goto A }`) == [[2, 3]]
}

test "a knot is found inside another loop" {
  expect entrances(`H: k++ | if a { goto B } | A: i++ | B: j++ | if b { goto A } | goto H`)
    == [[3, 4]]
  expect entrances(`for c { | if a { goto B } | A: i++ | B: j++ | if b { goto A } }`) == [[3, 4]]
}

test "several ways to one statement are one entrance" {
  expect entrances(`goto B | A: i++ | B: if b { goto A }`) == []
  expect entrances(`if a { goto T } | A: i++ | if b { return } | T: goto A`) == []
  expect entrances(`if a { goto B } | A: goto B | B: goto A`) == []
}

test "code that never runs isn't an entrance" {
  expect entrances(`goto A | goto B | A: i++ | B: j++ | goto A`) == []
}

test "pinning marks the gotos in a knot and into it, and can be undone" {
  var body =
    body_of(`if c { goto E } | if a { goto B } | A: i++ | B: if d { goto E } | goto A | E:`)
  pin(edit body)
  var pinned = List<Bool>()
  body.visit(statement => if statement.kind is :goto(jump) { pinned.push(jump.is_pinned) })
  expect pinned == [false, true, true, true]
  expect body.statements.size == 4 and body.statements[2].labels() == ["A", "B"]

  unwrap(edit body)
  expect body.statements.size == 8
}
