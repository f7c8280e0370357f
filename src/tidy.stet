// Clears away the gotos and labels that make no difference. The other rules rely on this to finish
// their work, so it runs again after each of them.
import ./conditions
import ./context { Context, goes_on, has_exit, runs_on }
import ./syntax { Arm, Loop, Statement }

// Returns whether it changed anything.
pub fn tidy(edit arm: Arm, context: Context) -> Bool {
  var is_changed = shorten_chains(edit arm, context)
  for position in reverse 0..arm.statements.size {
    if is_needless_goto(arm, position, context) {
      arm.remove(position)
      is_changed = true
    } else if arm.statements[position].can_look_into() {
      inner_context = context.inside(arm, position)
      if tidy_inside(edit arm.statements[position], inner_context) { is_changed = true }
    }
  }

  remove_unused_labels(edit arm) or is_changed
}

// This comes before any other change, or a goto might be sent on to one of them.
pub fn remove_blank_labels(edit arm: Arm) {
  for position in reverse 0..arm.statements.size {
    if arm.statements[position].kind is :label("_") {
      arm.remove(position)
    } else if arm.statements[position].can_look_into() {
      for edit inner in arm.statements[position].arms { remove_blank_labels(edit inner) }
    }
  }
}

// Takes the braces from a labeled statement that performs nothing, since they can hide that two
// labels are one entrance to a loop. Returns whether it changed anything.
pub fn unwrap_idle(edit arm: Arm) -> Bool {
  var is_changed = false
  for position in reverse 0..arm.statements.size {
    if arm.statements[position].can_look_into() {
      for edit inner in arm.statements[position].arms {
        if unwrap_idle(edit inner) { is_changed = true }
      }
    }

    if arm.statements[position].kind is not :label(_) { continue }
    while arm.statements.get(position + 1) is some(next) and is_idle(next) {
      if has_exit(next, continues: false) {
        remove_only_jump(edit arm.statements[position + 1].arms[0])
      }

      arm.splice(position + 1)
      is_changed = true
    }
  }

  is_changed
}

// Whether it's a block, or a loop that never goes round, with nothing in it but jumps.
fn is_idle(statement: Statement) -> Bool {
  if statement.kind is not :block | :for_loop(Loop { setup: none, condition: none, step: none }) {
    return false
  }

  body = statement.arms[0]
  if statement.is_loop() and (runs_on(body) or has_exit(statement, continues: true)) {
    return false
  }

  if has_exit(statement, continues: false) { return has_only_jump(body) }

  body.statements.all(inner => inner.kind is :goto(_) | :exit(_) or is_idle(inner))
}

fn has_only_jump(arm: Arm) -> Bool {
  arm.statements is [only]
    and (only.kind is :exit(_) or (is_idle(only) and has_only_jump(only.arms[0])))
}

fn remove_only_jump(edit arm: Arm) {
  if arm.statements[0].can_look_into() {
    remove_only_jump(edit arm.statements[0].arms[0])
  } else {
    arm.remove(0)
  }
}

fn tidy_inside(edit statement: Statement, context: Context) -> Bool {
  var is_changed = false
  for edit arm in statement.arms {
    if arm.statements.last()?.kind is some(:goto(_)) { statement.is_rebuilt = true }
    if tidy(edit arm, context) { is_changed = true }
  }

  if statement.is_rebuilt
      and statement.kind is :branch(_)
      and statement.arms[0].statements.is_empty()
      and not statement.arms[1].statements.is_empty() {
    statement.above.append(statement.arms[0].closing.take())
    conditions.swap_arms(edit statement)
    is_changed = true
  }

  is_changed
}

fn is_needless_goto(arm: Arm, position: Int, context: Context) -> Bool {
  label = arm.statements[position].free_target() else return false
  if context.labels_at(arm, position + 1).has(label) { return true }

  // One that can't run is still useful if it shows the gotos before it where they can go instead.
  previous = arm.statements.get(position - 1) else return false
  not goes_on(previous) and not (previous.can_look_into() and previous.targets().has(label))
}

// Sends a goto straight on, if its label only leads to another label or goto, or to an exit.
fn shorten_chains(edit arm: Arm, context: Context) -> Bool {
  var onward = Map<Text, Text>()
  for position in 1..arm.statements.size {
    first = arm.statements[position - 1]
    second = arm.statements[position]
    :label(name) = first.kind else continue
    if second.free_target() is some(target) { onward[name] = target }
    if second.kind is :label(other) {
      // A label from the source means more to its reader than a new one.
      if second.id == 0 and first.id != 0 { onward[other] = name } else { onward[name] = other }
    }
  }

  if arm.statements.last()?.kind is some(:label(name))
      and context.after.first_where(label => context.exit_to(label) is not none) is some(exit) {
    onward[name] = exit
  }

  // Only the last link of a chain is taken each time, so a ring of gotos is left alone.
  links = copy onward
  onward.retain((_, target) => not links.has(target))
  not onward.is_empty() and arm.retarget(onward)
}

fn remove_unused_labels(edit arm: Arm) -> Bool {
  if not arm.statements.any(statement => statement.kind is :label(_)) { return false }

  var used = Set<Text>()
  arm.visit(statement => if statement.kind is :goto(jump) { used.add(jump.label) })
  size = arm.statements.size
  for position in reverse 0..size {
    if arm.statements[position].kind is :label(name) and not used.has(name) { arm.remove(position) }
  }

  arm.statements.size < size
}
