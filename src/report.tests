import ./samples { file_with }

// The body starts on line 4.
fn explain(body: Str) -> List<Text> {
  file = file_with(body.replace(" | ", "\n"))
  notes(file, file.functions.map(_ => History {})).map(note => "{note.line}: {note.text}")
}

test "a knot is reported with its entrances" {
  expect explain(`if a { goto B } | A: i++ | B: j++ | if b { goto A }`) == [
    "4: goto B remains: it enters a loop that has several entrances, at line 6",
    "5: this loop has 2 entrances, at lines 5 and 6, so it was left as it was",
    "7: goto A remains: it's within a loop that has several entrances",
  ]
}

test "any other goto gets a reason, even in a function literal" {
  (body, reason) = each(
    (`if a { i++; if b { goto L } } | j++ | L: k++`, "its path to line 6 crosses another"),
    (`do(func() { for range n { goto L } | j++ | L: })`, "it leaves a loop for line 6"),
    (`if a { i++; if b { goto M } } | L: return | M: goto L`, "it goes back to line 5"),
    (`goto L | i++ | L: j++`, "it only skips code that can never run"),
    (`return | goto L | L:`, "it can never run"),
    (`if a { goto L } | j++ | L: k++`, "none of the rules fits"),
    (`switch any(i).(type) { case int: goto L } | j++ | L: k++`, "it leaves a switch or a select"),
    (
      `select { case <-make(chan int): goto L; default: break } | {} | L: k++`,
      "it leaves a switch",
    ),
    (`switch { case a: goto L; case b: i++ } | j++ | L: k++`, "crosses another"),
    (`if a { i++; if b { goto L } } | j++ | L: return; k++`, "crosses another"),
  )

  expect explain(body).size == file_with(body.replace(" | ", "\n")).goto_count()
  expect explain(body).any(note => note.contains(reason))
}

test "code that can never run is named if that's what keeps a goto, wherever it is" {
  body = each(
    `if a { goto L; i++ } | j++ | L: k++`,
    `if a { goto L; {} } | j++ | L: k++`,
    `if a { if b { goto L }; return; i++ } | j++ | L: k++`,
    `for { if a { goto L }; i++ } | j++ | L: k++`,
    `switch i { case 1: goto L; fallthrough; case 2: default: i++ } | j++ | L: k++`,
    `if a { return; i++; goto M } | L: i++ | M: if b { goto L }`,
  )

  notes = explain(body)
  expect notes.any(
    note => note.contains("goto L remains: code that can never run stands in its way")
  )
}

test "a //line directive doesn't change the lines that are reported" {
  expect explain(`return | //line motion.f:90 | goto L | L:`)
    == ["6: goto L remains: it can never run"]
}
