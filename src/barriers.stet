// Finds what there is on each goto's path that can't go in a block, be that an if, a loop or the
// test of a flag. The report asks this with or without --flags.
import ./outline { Outline }
import ./reason { Reason }
import ./scopes
import ./skipped { Liveness }
import ./syntax { Arm }

// By the id of the goto. The body's knots have to be pinned.
pub fn reasons(body: Arm) -> Map<Size, Reason> {
  var found = Map<Size, Reason>()
  search(body, Set(), Liveness.of(body), edit found)
  found
}

// A goto to a label that's `beyond` the arm would have to skip the rest of it, and not break out.
fn search(arm: Arm, beyond: Set<Text>, liveness: Liveness, edit found: Map<Size, Reason>) {
  outline = Outline.of(arm)
  for position, statement in arm.statements {
    var unhindered = Set<Text>()
    for label in Set.of(statement.targets()) {
      place = outline.position_of(label) else arm.statements.size
      if place == arm.statements.size and not beyond.has(label) { continue }
      barrier = if place < position {
        going_back(arm, outline, position, place, liveness)
      } else {
        going_forward(arm, position, place, liveness)
      }

      if barrier is some(cause) {
        statement.visit(inner => if inner.free_target() == label { found[inner.id] = cause })
      } else if place > position {
        unhindered.add(label)
      }
    }

    if not statement.can_look_into() { continue }
    for inner in statement.arms {
      if statement.is_loop() or inner.falls_through() {
        search(inner, Set(), liveness, edit found)
      } else {
        search(inner, unhindered, liveness, edit found)
      }
    }
  }
}

fn going_forward(arm: Arm, from: Size, to: Size, liveness: Liveness) -> Reason? {
  _ = skipped.runs(arm, from + 1, to, liveness) catch barrier { return barrier }
  none
}

// Why the code that a goto goes back over was neither made a loop nor put in another order.
fn going_back(arm: Arm, outline: Outline, from: Size, to: Size, liveness: Liveness) -> Reason? {
  passed = arm.statements[to..from + 1]
  if scopes.declared_by(passed).first() is some(name) { return :passes_declaration(name.text) }

  // The statements that seem to lead into it count too.
  var involved = Set<Size>()
  for position in to..=from {
    involved.add(position)
    involved.extend(outline.users_of(position))
  }

  if to > 0 { involved.add(to - 1) }
  var barrier: Reason? = none
  for position in involved {
    arm.statements[position].visit(statement => {
      if statement.kind is :knot and barrier is none { barrier = :passes_knot }
      if liveness.is_dead(statement) { barrier = :held_by_dead_code }
    })
  }

  barrier else scopes.declared_by(arm.statements[from..])
    .first()
    .map(name => Reason.passes_declaration(name.text))
}
