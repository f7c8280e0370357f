import ./samples { explained_with_flags }

fn reasons_for_l(body: Str) -> List<Text> {
  explained_with_flags(body)
    .lines()
    .filter_map(note => note.cut_text("goto L remains: ").1.map(reason => "{reason}"))
}

test "a goto that flags can't remove is explained by what keeps it" {
  (body, reason) = each(
    (`goto L; i++; L: j++`, "it only skips code that can never run"),
    (
      `if a { goto L; i++ }; for range iterator { goto M }; j++; L: k++; M:`,
      "code that can never run",
    ),
    (`if a { goto L }; const p = 1; i++; L: do(p)`, "the declaration of p stands in its way"),
    (
      `if a { p := 1; if b { goto L }; p, q := 2, 3; do(p, q) }; i++; L: j++`,
      "the declaration of p stands in its way",
    ),
    (
      `if a { goto B }; if b { goto L }; A: i++; B: if c { goto A }; L: j++`,
      "crosses a goto of a loop that has several entrances",
    ),
    (
      `for range iterator { if c { goto L } }; K: i++; return; L: p := 1; do(p); for range iterator { goto K }`,
      "passes the label K",
    ),
    (
      `for range iterator { if c { goto K } }; L: i++; return; K: p := 1; do(p); for range iterator { goto L }`,
      "the declaration of p stands in its way",
    ),
    (
      `if a { return; i++; goto M }; L: i++; M: if b { goto L }`,
      "code that can never run stands in its way",
    ),
  )

  expect reasons_for_l(body) is [only] and only.contains(reason) and not only.contains("flag")
}

test "two gotos to one label each have their own reason" {
  declaring = `if a { p := 1; if b { goto L }; p, q := 2, 3; do(p, q) }`
  reasons = reasons_for_l("{declaring}; if c \{ goto L; m++ }; i++; L: j++")
  expect reasons is [first, second]
    and first.contains("declaration of p")
    and second.contains("can never run")
}
