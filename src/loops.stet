// Rebuilds loops.
import graph { Graph }
import ./branches { skipped_code }
import ./conditions
import ./context { goes_on, has_exit, runs_on }
import ./detours { far_targets, max_skipped }
import ./knots
import ./outline { Outline }
import ./scopes
import ./sweep { Site }
import ./syntax { Arm, Branch, Loop, Statement, size_of }
import ./work { Work }

// Wraps the code between a label and the last goto back to it. The ways round and out are still
// gotos, so the other rules treat them like any others until they become continue and break.
//
//     L: A; if c { goto L }   becomes   for { A; if c { goto again }; goto done; again: }; done:
pub fn wrap_loop(edit arm: Arm, site: Site, edit work: Work) -> Bool {
  :label(label) = copy arm.statements[site.position].kind else return false
  start = site.position + 1
  var end = loop_end(arm, site, label) else return false

  // A variable that's declared in the loop can't be seen after it, so its last use comes inside.
  while scopes.obstacle_to_block(arm, start, end) is some(name) {
    offset = arm.statements[end..].find_last_where(later => scopes.used_by([later]).has(name))
      else return work.give_up(label, name)
    end = closed_end(site, end + offset) else return work.give_up(label, name)
  }

  // The new loop would come between a knot and what it leaves, or between that and its label.
  if knots.would_catch_exit(arm.statements[start..end], is_loop: true)
      or knots.uses_label_of(arm.statements[start]) {
    return work.give_up_for_knot(label)
  }

  var body = Arm { statements: arm.cut(start, end) }
  again = work.new_label("again")
  _ = body.retarget(Map.of_pairs([(label, again)]))
  if body.statements is [only] and can_restart(only) {
    // It's a loop already, whose gotos are really continues.
    body.statements[0].arms[0].add([Statement.label(again)])
    arm.statements.replace_range(start, start, body.statements)
    return true
  }

  if runs_on(body) {
    done = work.new_label("done")
    body.add([Statement.goto(done)])
    arm.statements.insert(start, Statement.label(done))
  }

  body.add([Statement.label(again)])
  rebuilt = Statement {
    kind: :for_loop(Loop {}),
    arms: [body],
    id: work.new_id(),
    name: label,
    is_rebuilt: true,
  }

  arm.statements.insert(start, rebuilt)
  true
}

fn can_restart(statement: Statement) -> Bool {
  statement.kind is :for_loop(Loop { setup: none, step: none, .. })
}

// Where the loop that starts at a label ends. A goto back that the loop never reaches isn't in it.
fn loop_end(arm: Arm, site: Site, label: Text) -> Size? {
  start = site.position + 1
  for user in reverse site.outline.users_of(site.position) {
    if user >= start
        and arm.statements[user].targets().has(label)
        and closed_end(site, user) is some(end) {
      // allow(slow-guard): It only tests the one start.
      if steps_between(arm, site.outline, start, end).reached([0])[user - start] { return end }
    }
  }

  none
}

// A loop that includes the statement at `last` grows until every goto into it comes from inside.
fn closed_end(site: Site, last: Size) -> Size? {
  start = site.position + 1
  var end = last + 1, position = start
  while position < end {
    if site.outline.is_entered_before(position, start) { return none }
    if site.outline.users_of(position).last() is some(user) { end = max(end, user + 1) }
    position += 1
  }

  end
}

// A search often jumps over the code for "not found". Spelling out the loop's condition gives that
// code a place in the loop, as a detour.
//
//     for c { A }   becomes   for { if !c { goto done }; A }; done:
pub fn spell_out_condition(edit arm: Arm, site: Site, edit work: Work) -> Bool {
  start = site.position + 1
  :for_loop(Loop { condition: some(condition), .. }) =
    copy arm.statements[site.position].kind else return false
  (end, label) = skipped_code(arm, site) else return false
  if not far_targets(arm, site).has(label)
      or not site.outline.is_closed(start, end)
      or has_exit(arm.statements[site.position], continues: false)
      or not 0 < size_of(arm.statements[start..end]) <= max_skipped {
    return false
  }

  hidden = scopes.declared_in(arm.statements[site.position], 0)
  if scopes.obstacle_to_move(arm.statements[start..end], hidden) is some(name) {
    return work.give_up(label, name)
  }

  done = work.new_label("done")
  leave = Statement {
    kind: :branch(Branch { setup: none, condition: conditions.negated(condition) }),
    arms: [Arm { statements: [Statement.goto(done)] }, Arm {}],
  }

  arm.statements.insert(start, Statement.label(done))
  edit opened = arm.statements[site.position]
  opened.arms[0].statements.insert(0, leave)
  opened.is_rebuilt = true
  if edit opened.kind is :for_loop(header) { header.condition = none }
  true
}

// Which statement of a run can follow which. The run's first statement is node 0.
pub fn steps_between(arm: Arm, outline: Outline, from: Int, to: Int) -> Graph {
  var successors = List.filled(to - from, List<Int>())
  for position in from..to {
    if position + 1 < to and goes_on(arm.statements[position]) {
      successors[position - from].push(position + 1 - from)
    }

    for user in outline.users_of(position) {
      if from <= user < to { successors[user - from].push(position - from) }
    }
  }

  Graph.of_lists(successors)
}
