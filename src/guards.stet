// Replaces the gotos to one label with a flag, and guards the code that they skipped.
//
//     for c { goto L }; B; L:   becomes   for c { toL = true; break }; if !toL { B }; L:
import ./branches { only_open_arm }
import ./context { can_match_nothing }
import ./flag_code
import ./knots
import ./scopes
import ./skipped { Liveness, Run }
import ./syntax { Arm, Exit, Statement }

pub type Guards {
  label: Text,
  flag: Text,
  liveness: read Liveness,
  pub readonly is_set: Bool = false,
  pub readonly is_tested: Bool = false,
}

pub fn Guards.new(label: Str, flag: Str, liveness: Liveness) -> Guards {
  Guards { label, flag, liveness }
}

// Has the gotos before `end` set the flag and run on to there. Returns whether any could.
pub fn Guards.lead_to(edit self, edit arm: Arm, end: Size) -> Bool {
  kept = arm.statements.size - end
  var is_changed = false
  for position in reverse 0..end {
    if not arm.statements[position].leads_to(@label) { continue }
    runs = skipped.runs(arm, position + 1, arm.statements.size - kept, @liveness) catch _ {
      continue
    }

    moved = @fill_else(edit arm, runs[0])
    if not @leave(edit arm.statements[position]) { continue }
    for run in reverse runs[Int(moved > 0)..] {
      @guard(edit arm, Run { from: run.from - moved, to: run.to - moved })
    }

    is_changed = true
  }

  is_changed
}

// Moves a run into the statement before it, if it needs no test there. Returns how many moved.
fn Guards.fill_else(self, edit arm: Arm, run: Run) -> Size {
  if run.from == run.to { return 0 }

  position = run.from - 1
  needs_default = can_match_nothing(arm.statements[position])
  if needs_default { arm.statements[position].arms.push(Arm {}) }
  index = @else_for(arm.statements[position], arm.statements[run.from..run.to]) else {
    if needs_default { _ = arm.statements[position].arms.pop() }
    return 0
  }

  statements = arm.cut(run.from, run.to)
  arm.statements[position].arms[index].add(statements)
  arm.statements[position].is_rebuilt = true
  run.to - run.from
}

// The one arm through which control comes to a run without passing a goto, if the run can go there.
fn Guards.else_for(self, statement: Statement, run: [Statement]) -> Size? {
  if statement.kind is not :branch(_) | :choice(_) | :block { return none }
  index = try only_open_arm(statement, [])
  if scopes.obstacle_to_move(run, scopes.declared_in(statement, index)) is not none
      or (statement.kind is :choice(_) and knots.would_catch_exit(run, is_loop: false)) {
    return none
  }

  is_enough = statement.arms[index].statements.all(
    inner => not inner.leads_to(@label) or @else_for(inner, run) is not none
  )
  if is_enough { index } else { none }
}

// Has a statement's gotos set the flag and run on to its end. Returns whether any could.
fn Guards.leave(edit self, edit statement: Statement) -> Bool {
  if not statement.can_look_into() { return @replace_goto(edit statement) }

  (is_loop, owner) = (statement.is_loop(), statement.id)
  var is_changed = false
  for edit arm in statement.arms {
    needs_break = is_loop or arm.falls_through()
    if (if needs_break {
      @break_out(edit arm, owner)
    } else {
      @lead_to(edit arm, arm.statements.size)
    }) {
      is_changed = true
    }
  }

  is_changed
}

fn Guards.break_out(edit self, edit arm: Arm, owner: Size) -> Bool {
  var is_changed = false
  for position in reverse 0..arm.statements.size {
    if @replace_goto(edit arm.statements[position]) {
      arm.statements.insert(position + 1, Statement {
        kind: :exit(Exit { continues: false, owner }),
      })

      is_changed = true
    }

    for edit inner in arm.statements[position].arms {
      if @break_out(edit inner, owner) { is_changed = true }
    }
  }

  is_changed
}

fn Guards.replace_goto(edit self, edit statement: Statement) -> Bool {
  if statement.free_target() != @label or @liveness.is_dead(statement) { return false }
  statement.kind = flag_code.assignment(@flag, true).kind
  @is_set = true
  true
}

// What's skipped already is left out at both ends, so that guards follow each other and don't nest.
fn Guards.guard(edit self, edit arm: Arm, run: Run) {
  var from = run.from, to = run.to
  while from < to and @is_skipped(arm.statements[from]) { from += 1 }
  while from < to and @is_skipped(arm.statements[to - 1]) { to -= 1 }
  if from == to { return }

  // Those ends may need a label or a name that's between them.
  if arm.statements[from..to].any(statement => not statement.labels().is_empty())
      or scopes.obstacle_to_block(arm, from, to) is not none {
    from = run.from
    to = run.to
  }

  statements = arm.cut(from, to)
  arm.statements.insert(from, flag_code.guard(@flag, statements))
  @is_tested = true
}

// Another flag's tail is skipped too, since a goto only sets one flag.
fn Guards.is_skipped(self, statement: Statement) -> Bool {
  flag_code.is_guard(statement, @flag)
    or (flag_code.holds_tail(statement) and statement.arms[1].statements.is_empty())
}
