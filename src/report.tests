import ./samples { file_with }

// The body starts on line 4.
fn explain(body: Str) -> List<Text> {
  notes(file_with(body.replace(" | ", "\n")), Map()).map(note => "{note.line}: {note.text}")
}

test "a knot is reported with its entrances" {
  expect explain(`if a { goto B } | A: i++ | B: j++ | if b { goto A }`) == [
    "4: goto B remains: it enters a loop that has several entrances, at line 6",
    "5: this loop has 2 entrances, at lines 5 and 6, so it was left as it was",
    "7: goto A remains: it's within a loop that has several entrances",
  ]
}

test "any other goto gets a reason, even in a function literal" {
  (body, reason) = each(
    (`if a { i++; if b { goto L } } | j++ | L: k++`, "its path to line 6 crosses another"),
    (`do(func() { for range n { goto L } | j++ | L: })`, "it leaves a loop for line 6"),
    (`if a { i++; if b { goto M } } | L: return | M: goto L`, "it goes back to line 5"),
    (`goto L | i++ | L: j++`, "it only skips code that can never run"),
    (`return | goto L | L:`, "it can never run"),
  )

  expect explain(body).size == file_with(body.replace(" | ", "\n")).goto_count()
  expect explain(body).any(note => note.contains(reason))
}

test "a //line directive doesn't change the lines that are reported" {
  expect explain(`return | //line motion.f:90 | goto L | L:`)
    == ["6: goto L remains: it can never run"]
}
