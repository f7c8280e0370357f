import ./samples { source_with }

test "a function literal is rewritten along with the function that it's in" {
  result = untangle(source_with(`goto L; L: do(func() { goto M; M: i++ })`), [])
  expect not result.printed.source.contains("goto")
    and result.report == ["a.go: 2 gotos before, 0 after"]
}

test "a wrong rewrite is refused and explained, and the others are kept" {
  text = golang.format(`package p; func f() { goto L; L: f() }; func g() { goto M; M: g() }`)
  original = golang.read(SourceFile { name: "a.go", text }, []).file
  right = rewrite(original.functions[1].body).body else panic("g has a needless goto")

  var job = Job { name: "a.go", original, others: [] }
  printed = job.finish([Proposal { index: 0, body: Arm {} }, Proposal { index: 1, body: right }])
  expect printed.source.contains("goto L") and not printed.source.contains("goto M")
  expect report.notes(printed.file, job.reasons).map(note => note.text) == [
    "goto L remains: its function was left as it was, because the rewritten one couldn't be shown to act like the original",
  ]
}
