// Rebuilds early exits: a goto that leaves a loop or a switch, or goes on to a loop's next turn.
import ./sweep { Site }
import ./syntax { Arm, Statement }
import ./work { Work }

pub fn make_exit(edit arm: Arm, site: Site) -> Bool {
  label = arm.statements[site.position].free_target() else return false
  exit = site.context.exit_to(label) else return false
  arm.statements[site.position].kind = :exit(exit)
  true
}

// Gives a label to each break and continue that needs one.
// This comes last, when it's known which loops and switches lie between an exit and its owner.
pub fn add_labels(edit body: Arm, edit work: Work) {
  var owners = Set<Size>()
  mark_far_exits(edit body, Nearest {}, edit owners)

  var in_use = Set<Text>()
  body.visit(statement => if statement.kind is :label(name) { in_use.add(name) })
  label_owners(edit body, owners, edit in_use, edit work)
}

// The ids of the statements that a plain break and a plain continue would belong to.
data Nearest { for_break: Size? = none, for_continue: Size? = none }

fn mark_far_exits(edit arm: Arm, nearest: Nearest, edit owners: Set<Size>) {
  for edit statement in arm.statements {
    if edit statement.kind is :exit(exit) {
      if exit.owner != if exit.continues { nearest.for_continue } else { nearest.for_break } {
        exit.has_label = true
      }

      if exit.has_label { owners.add(exit.owner) }
    }

    var inner = copy nearest
    if statement.is_loop() { inner.for_continue = statement.id }
    if statement.is_loop() or statement.kind is :choice(_) { inner.for_break = statement.id }
    for edit inner_arm in statement.arms { mark_far_exits(edit inner_arm, inner, edit owners) }
  }
}

fn label_owners(edit arm: Arm, owners: Set<Size>, edit in_use: Set<Text>, edit work: Work) {
  for position in reverse 0..arm.statements.size {
    for edit inner in arm.statements[position].arms {
      label_owners(edit inner, owners, edit in_use, edit work)
    }

    if not owners.has(arm.statements[position].id) { continue }

    // Its old label comes first, since a knot inside it may use that.
    old_name = copy arm.statements[position].name
    is_free = old_name is some(name) and not in_use.has(name)
    if not is_free and arm.statements.get(position - 1)?.kind is some(:label(name)) {
      arm.statements[position].name = copy name
      continue
    }

    edit owner = arm.statements[position]
    name = if is_free and old_name is some(free) { free } else { work.new_label("outer") }
    in_use.add(name)
    owner.name = name
    above = owner.above.take()
    arm.statements.insert(position, Statement { ..Statement.label(name), above })
  }
}
