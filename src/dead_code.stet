// Finds what a function would be without its code that can never run, for the report.
import ./context { goes_on }
import ./draft { Draft }
import ./skipped { Liveness }
import ./syntax { Arm }

pub data DeadCode {
  live: List<Size>,  // The ids of all the other statements, in order.
  kept: Set<Size>,   // The ids of the gotos that the rules would remove, but for that code.
}

pub fn DeadCode.of(body: Arm) -> DeadCode {
  var rest = copy body, found = DeadCode { live: [], kept: Set() }
  has_any = remove_from(edit rest, Liveness.of(body))
  rest.visit(statement => found.live.push(statement.id))
  if not has_any { return found }

  // The rules may swap one goto for another, or remove one at a second try whatever is there.
  (before, left) = (gotos_in(rest), gotos_in(Draft.of(rest).body))
  if left.size < before.size and left.size < Draft.of(body).body.goto_count() {
    found.kept = Set.of(before).difference(Set.of(left))
  }

  found
}

fn gotos_in(body: Arm) -> List<Size> {
  var ids = List<Size>()
  body.visit(statement => if statement.kind is :goto(_) { ids.push(statement.id) })
  ids
}

// Returns whether there was any.
fn remove_from(edit arm: Arm, liveness: Liveness) -> Bool {
  var has_any = false
  for statement in take arm.statements.take() {
    // Liveness only knows of the statements that have a place in the graph.
    is_cut_off = statement.kind is :block | :fall_through
      and arm.statements.last() is some(previous)
      and not goes_on(previous)
    if is_cut_off or liveness.is_dead(statement) {
      has_any = true
      continue
    }

    arm.statements.push(statement)
    for edit inner in arm.statements[arm.statements.size - 1].arms {
      if remove_from(edit inner, liveness) { has_any = true }
    }
  }

  has_any
}
