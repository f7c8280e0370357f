import ./samples { source_with }
import ./syntax { Arm }

test "a function literal is rewritten along with the function that it's in" {
  result = untangle(source_with(`goto L; L: do(func() { goto M; M: i++ })`), [])
  expect not result.printed.source.contains("goto")
    and result.report == ["a.go: 2 gotos before, 0 after"]
}

test "a wrong rewrite is refused and explained, and the others are kept" {
  text = golang.format(`package p; func f() { goto L; L: f() }; func g() { goto M; M: g() }`)
  original = golang.read(SourceFile { name: "a.go", text }, []).file
  var uses = Uses()
  wrong = Proposal { plain: Version { body: Arm {} } }
  right = rewrite(original.functions[1], edit uses)

  var job = Job { name: "a.go", original, others: [], proposals: [wrong, right] }
  printed = job.finish()
  expect printed.source.contains("goto L") and not printed.source.contains("goto M")
  expect report.notes(printed.file, job.histories()).map(note => note.text) == [
    "goto L remains: its function was left as it was, because the rewritten one couldn't be shown to act like the original",
  ]
}

test "if a retry is refused, the first rewrite is kept, with its own reasons" {
  body = `if a { goto K }; K: if a { i++; if b { goto L } }; i--; L: if b { goto M }; M: return i`
  text = golang.format("package p; func f(a, b bool, i int) int \{ {body} }")
  original = golang.read(SourceFile { name: "a.go", text }, []).file
  var uses = Uses()
  plain = rewrite(original.functions[0], edit uses).plain else panic("two gotos are needless")
  proposal = Proposal { plain, plain_retry: Version { body: Arm {} } }

  var job = Job { name: "a.go", original, others: [], proposals: [proposal] }
  printed = job.finish()
  expect printed.file.goto_count() == 1 and printed.source.count("if ") == 2
  expect not report.notes(printed.file, job.histories())
    .any(note => note.text.contains("the rewritten one"))
}

// The first pass takes these lines for code, and the second for prose, whose quotes it respells.
test "a comment that go/format changes twice doesn't fail the check" {
  text = "package p\n\n//\tSLIP\n//  \n//\tin ``cm''\nfunc f() \{ goto L; L: f() }\n"
  expect golang.format(golang.format(text)) != golang.format(text)

  result = untangle(SourceFile { name: "a.go", text }, [])
  expect result.report == ["a.go: 1 goto before, 0 after"]
  expect golang.format(result.printed.source) == result.printed.source
}

// A program of up to 8 lines, each of which may jump to another. The rest of the jumps return.
type Target = Int where 0 <= it <= 8
type Line = act | branch(Target) | jump(Target)
type Lines = List<Line> where 2 <= it.size <= 8

fn spell(lines: Lines) -> List<Text> {
  List.filled_by(lines.size, at => {
    is_target = lines.has(:branch(at)) or lines.has(:jump(at))
    leave = match lines[at] {
      :branch(target) | :jump(target) if target < lines.size => "goto L{target}"
      else => "return"
    }

    code = match lines[at] {
      :act => "do({at})"
      :branch(_) => "if i == {at} \{ {leave} }"
      :jump(_) => "do({at}); {leave}"
    }

    if is_target { "L{at}: {code}" } else { code }
  })
}

fn successors(lines: Lines, at: Int) -> List<Int> {
  next: List<Int> = match lines[at] {
    :act => [at + 1]
    :branch(target) => [target, at + 1]
    :jump(target) => [target]
  }

  next.filter(line => line < lines.size)
}

// The textbook test: fold each line into the only other line that leads to it, for as long as that
// works. If more than the first line is left, some loop has several entrances.
fn has_knot(lines: Lines) -> Bool {
  var live: List<Int> = [0], edges = List<(Int, Int)>()
  for _ in 0..lines.size {
    for from in copy live {
      for to in successors(lines, from) {
        live.push_unique(to)
        edges.push_unique((from, to))
      }
    }
  }

  for _ in 0..lines.size {
    for line in copy live {
      sources =
        Set.of(edges.filter(((from, to)) => to == line and from != line).map(edge => edge.0))
      if line == 0 or sources.size != 1 { continue }
      edges = edges.map(((from, to)) => {
        (
          if from == line { sources.keys()[0] } else { from },
          if to == line { sources.keys()[0] } else { to },
        )
      })

      live.retain(other => other != line)
    }
  }

  live.size > 1
}

// The lines that a path from `start` can get to, if it avoids some.
fn reached(lines: Lines, start: Int, avoided: [Int]) -> List<Int> {
  var found = List<Int>(), waiting: List<Int> = [start]
  while waiting.pop() is some(line) {
    if found.has(line) or avoided.has(line) { continue }
    found.push(line)
    waiting.append(successors(lines, line))
  }

  found
}

// Two lines are in one knot if each leads to the other, even without the lines that every path to
// both has to pass. In a loop with one entrance, that entrance is such a line.
fn knotted_pairs(lines: Lines) -> List<(Int, Int)> {
  live = reached(lines, 0, [])
  without = List.filled_by(lines.size, line => reached(lines, 0, [line]))
  var pairs = List<(Int, Int)>()
  for first in live {
    for last in live.filter(line => line > first) {
      gates = live.filter(line => not without[line].has(first) and not without[line].has(last))
      if reached(lines, first, gates).has(last) and reached(lines, last, gates).has(first) {
        pairs.push((first, last))
      }
    }
  }

  pairs
}

fn squeezed(text: Str) -> Text { text.words().list().join("").replace(";", "") }

fn expect_rules_hold(lines: Lines) {
  source = spell(lines)
  input = source_with(source.join("\n"))
  Untangled { printed, report: notes } = untangle(input, [])

  remaining = printed.source.count("goto ")
  expect remaining <= input.text.count("goto ")
  expect notes.count(note => note.contains(" remains: ")) == remaining
  expect not notes.any(note => note.contains("the rewritten one"))
  expect notes.any(note => note.contains("entrances, at lines")) == has_knot(lines)

  pairs = knotted_pairs(lines)
  expect pairs.is_empty() != has_knot(lines)
  for (first, last) in pairs {
    expect squeezed(printed.source).contains(squeezed(source[first..last + 1].join("")))
  }
}

test "any small program keeps its knots, and has each other goto explained or removed" (
  lines: Lines,
) {
  expect_rules_hold(lines)
}

// Generated programs seldom have a knot, so this tries every one of four lines.
test "so does every program of four lines that branch" {
  set_time_limit(120s)
  var knot_count = 0
  for code in 0..625 {
    lines = List.filled_by(4, at => Line.branch(code / 5.pow(at) % 5))
    expect_rules_hold(lines)
    if has_knot(lines) { knot_count += 1 }
  }

  expect knot_count > 50
}

// go/format takes these for a doc comment, once its first pass has moved the label to the margin.
test "a rewritten function is fully formatted, even with a //line directive above a label" {
  body = "i++\n//line motion.f:90\n\tgoto S\n\t// Search.\nS: for range n \{ for range m \{ goto L } }; L:"
  source = untangle(source_with(body), []).printed.source
  expect source.contains("break S") and golang.format(source) == source
}
