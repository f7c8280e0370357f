// Spells out what has to stay of each loop that has several entrances, for the check to compare.
// This shares knots.find with the rewriting, but none of the pinning or the printing.
import ./knots
import ./syntax { Arm, Code, File, Statement }

// A text for each knot, and one for each goto that leads into one.
pub fn knot_parts(file: File) -> List<Text> {
  file.functions.flat_map(function => {
    parts_of(function.body).map(part => "{function.declaration}: {part}")
  })
}

fn parts_of(body: Arm) -> List<Text> {
  if body.goto_count() == 0 { return [] }

  var found = Found { last_ids: Map.of(knots.find(body), knot => (knot.first, knot.last)) }
  if found.last_ids.is_empty() { return [] }

  body.visit(statement => if statement.name is some(name) { found.names[statement.id] = name })
  found.search(body)
  body.visit(statement => for arm in statement.arms { found.search(arm) })
  body.visit(statement => {
    if statement.kind is :goto(jump) and found.labels.has(jump.label) {
      found.parts.push("goto {jump.label}")
    }
  })

  found.parts
}

type Found {
  last_ids: Map<Size, Size>,       // By the id of each knot's first statement.
  names: Map<Size, Text> = Map(),  // The label of each statement that has one, by its id.
  parts: List<Text> = [],
  labels: Set<Text> = Set(),  // A goto to one of these leads into a knot.
}

// Adds the knots that start in this arm. Each ends in it too, since no goto can enter a block.
fn Found.search(edit self, arm: Arm) {
  for from, first in arm.statements {
    last_id = @last_ids.get(first.id) else continue
    to = arm.statements.partition_point(statement => statement.id <= last_id)
    @parts.push(@spell_all(arm.statements[from..to]))

    start = arm.statements[..from].find_last_where(earlier => earlier.kind is not :label(_))
    for statement in arm.statements[(start else 0)..to] { @labels.extend(statement.labels()) }
  }
}

fn Found.spell_all(self, statements: [Statement]) -> Text {
  statements.map(statement => @spell(statement)).join("\n")
}

// All of a statement but its layout, its comments and the bodies of its function literals.
fn Found.spell(self, statement: Statement) -> Text {
  var text = match statement.kind {
    :action(code) | :stop(code) => code.tokens
    :label(name) => "{name}:"
    :goto(jump) => "goto {jump.label}"
    :exit(exit) => {
      word = if exit.continues { "continue" } else { "break" }
      if exit.has_label { "{word} {@names[exit.owner]}" } else { word }
    }
    :fall_through => "fallthrough"
    :branch(branch) => "if {tokens(branch.setup)}; {squeezed(branch.condition.written)}"
    :for_loop(header) =>
      "for {tokens(header.setup)}; {squeezed(header.condition?.written)}; {tokens(header.step)}"
    :range_loop(range) => range.header.tokens
    :choice(choice) => choice.header.tokens
    :block | :knot => ""
  }

  for arm in statement.arms {
    values = arm.values.map(value => value.tokens).join(", ")
    opening = if arm.keeps_braces { "else \{" } else { "\{" }
    text.add(" {values} {opening}\n{@spell_all(arm.statements)}\n}")
  }

  text
}

fn tokens(code: Code?) -> Text { code?.tokens else "" }

// A condition as it's written, without spaces or the indexes of bodies. Its tests' tokens won't
// do, since they're the same for `i >= n` as for `!(i < n)`.
fn squeezed(written: Str?) -> Text {
  var text = ""
  for position, part in (written else "").split('\0').list() {
    if position % 2 == 0 { text.add(part.words().list().join("")) }
  }

  text
}
