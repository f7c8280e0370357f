// Says where control goes from a place in a tree, so that rules can tell when two ways are the
// same.
import ./syntax { Arm, Exit, Statement }

// What lies around an arm.
pub data Context {
  after: List<Text> = [],  // Going past the arm's end is the same as a goto to any of these.
  exits: List<(Text, Exit)> = [],  // Labels that a break or a continue would reach, innermost last.
  is_function: Bool = false,  // The arm is the function's whole body.
}

// The labels that control reaches from a position without performing anything.
pub fn Context.labels_at(self, arm: Arm, position: Int) -> List<Text> {
  var labels = List<Text>()
  for statement in arm.statements[position..] {
    match statement.kind {
      :label(name) => labels.push(name)
      :goto(jump) => return labels + [jump.label]
      else => return labels
    }
  }

  labels + @after
}

// The break or continue that could stand in for a goto to this label.
pub fn Context.exit_to(self, label: Str) -> Exit? {
  @exits.last_where(((target, _)) => target == label).map(((_, exit)) => exit)
}

// The context of the arms of the statement at this position.
pub fn Context.inside(self, arm: Arm, position: Int) -> Context {
  owner = arm.statements[position]
  following = @labels_at(arm, position + 1)
  var exits = copy @exits
  if owner.is_loop() or owner.kind is :choice(_) {
    for label in following {
      exits.push((label, Exit { continues: false, owner: owner.id }))
    }
  }

  if not owner.is_loop() { return Context { after: following, exits } }

  for statement in reverse owner.arms[0].statements {
    :label(label) = statement.kind else break
    exits.push((label, Exit { continues: true, owner: owner.id }))
  }

  Context { exits }
}

// Whether control can run off the end. This follows Go's rules for terminating statements, so that
// a rewrite doesn't cause a "missing return".
pub fn runs_on(arm: Arm) -> Bool {
  last = arm.statements.last() else return true
  goes_on(last)
}

pub fn goes_on(statement: Statement) -> Bool {
  match statement.kind {
    :action(_) | :label(_) | :range_loop(_) => true
    :stop(_) | :goto(_) | :exit(_) | :fall_through => false
    :branch(_) | :block | :knot => statement.arms.any(arm => runs_on(arm))
    :for_loop(header) => header.condition is not none or has_exit(statement, continues: false)
    :choice(_) => can_match_nothing(statement)
      or statement.arms.any(arm => runs_on(arm))
      or has_exit(statement, continues: false)
  }
}

pub fn can_match_nothing(statement: Statement) -> Bool {
  statement.kind is :choice(choice)
    and choice.kind is not :select
    and statement.arms.all(arm => not arm.values.is_empty())
}

// Whether a loop or a switch has a continue, or a break, of its own.
pub fn has_exit(owner: Statement, continues: Bool) -> Bool {
  var is_found = false
  owner.visit(statement => {
    if statement.kind is :exit(exit) and exit.owner == owner.id and exit.continues == continues {
      is_found = true
    }
  })

  is_found
}
