// Finds the gotos that remain on account of code that can never run, by taking that code out.
import ./context { goes_on }
import ./draft { Draft }
import ./reason { Reason }
import ./skipped { Liveness }
import ./syntax { Arm }

// By the id of the goto.
pub fn reasons(body: Arm) -> Map<Size, Reason> {
  var live = copy body, found = Map<Size, Reason>()
  if remove_from(edit live, Liveness.of(body)) {
    for id in Set.of(gotos_in(body)).difference(Set.of(gotos_in(live))) { found[id] = :never_runs }
    for id in freed_gotos(body, live) { found[id] = :held_by_dead_code }
  }

  for id in idle_gotos(live) { found[id] = :skips_dead_code }
  found
}

// Those that the rules remove from the live code, and wouldn't from the whole body.
fn freed_gotos(body: Arm, live: Arm) -> Set<Size> {
  // The rules may swap one goto for another, or remove one at a second try whatever is there.
  (before, left) = (gotos_in(live), gotos_in(Draft.of(live).body))
  if left.size >= before.size or left.size >= Draft.of(body).body.goto_count() { return Set() }
  Set.of(before).difference(Set.of(left))
}

// Those whose label is the very next statement.
fn idle_gotos(body: Arm) -> List<Size> {
  var ids = List<Size>(), previous: (Size, Text)? = none
  body.visit(statement => {
    if previous is some((id, label)) and statement.kind is :label(name) and name == label {
      ids.push(id)
    }

    previous = if statement.kind is :goto(jump) { (statement.id, jump.label) } else { none }
  })

  ids
}

fn gotos_in(body: Arm) -> List<Size> {
  var ids = List<Size>()
  body.visit(statement => if statement.kind is :goto(_) { ids.push(statement.id) })
  ids
}

// Returns whether there was any.
fn remove_from(edit arm: Arm, liveness: Liveness) -> Bool {
  var has_any = false
  for statement in take arm.statements.take() {
    // Liveness only knows of the statements that have a place in the graph.
    is_cut_off = statement.kind is :block | :fall_through
      and arm.statements.last() is some(previous)
      and not goes_on(previous)
    if is_cut_off or liveness.is_dead(statement) {
      has_any = true
      continue
    }

    arm.statements.push(statement)
    for edit inner in arm.statements[arm.statements.size - 1].arms {
      if remove_from(edit inner, liveness) { has_any = true }
    }
  }

  has_any
}
