// Rebuilds two-way choices.
import ./conditions
import ./context { can_match_nothing, has_exit, runs_on }
import ./flag_code { holds_tail }
import ./knots
import ./scopes
import ./sweep { Site }
import ./syntax { Arm, Statement, size_of }
import ./work { Work }

// If a statement's gotos skip the code after it, and only one of its arms leads into that code,
// the code belongs in that arm. Tidying then drops the gotos.
//
//     if c { A; goto L }; B; L:   becomes   if c { A; goto L } else { B }; L:
pub fn absorb_skipped_code(edit arm: Arm, site: Site, edit work: Work) -> Bool {
  statement = arm.statements[site.position]
  if statement.kind is not :branch(_) | :choice(_) | :block { return false }
  (end, label) = skipped_code(arm, site) else return false
  start = site.position + 1
  labels = arm.statements[start..end].flat_map(skipped => skipped.labels())
  index = only_open_arm(statement, labels) else return false

  // Go doesn't let a goto jump over a declaration, as it would if its label joined this arm.
  if labels.any(inner => statement.leads_to(inner))
      and scopes.declared_by(statement.arms[index].statements).first() is some(name) {
    return work.give_up_for_declaration(label, name)
  }

  obstacle = scopes.obstacle_to_block(arm, start, end)
    else scopes.obstacle_to_move(arm.statements[start..end], scopes.declared_in(statement, index))
  if obstacle is some(name) { return work.give_up(label, name) }
  if statement.kind is :choice(_)
      and knots.would_catch_exit(arm.statements[start..end], is_loop: false) {
    return work.give_up_for_knot(label)
  }

  skipped = arm.cut(start, end)
  edit grown = arm.statements[site.position]
  grown.arms[index].add(skipped)
  grown.is_rebuilt = true
  true
}

// Finds the nearest position that a goto in the statement leads to, and that goto's label. It's
// none if the code up to there can be reached in any way but through the statement.
pub fn skipped_code(arm: Arm, site: Site) -> (Size, Text)? {
  statement = arm.statements[site.position]
  targets = statement.targets()
  if targets.is_empty() { return none }

  start = site.position + 1
  for end in start + 1..=arm.statements.size {
    if site.outline.is_entered_before(end - 1, site.position) { return none }
    if arm.statements[end - 1].kind is :fall_through { return none }
    label = site.context.labels_at(arm, end).first_where(label => targets.has(label)) else continue
    if site.context.exit_to(label) is not none
        and is_better_as_exit(statement, label, arm, start, end) {
      continue
    }

    if site.outline.is_closed(site.position, end) { return (end, label) }
  }

  none
}

// The most statements that go into an `if` to save a lone break, continue or return.
pub const max_guarded = 3

// For a goto that could be a break or a continue, says whether that would be easier to read.
fn is_better_as_exit(statement: Statement, label: Text, arm: Arm, start: Int, end: Int) -> Bool {
  ends_an_arm = statement.arms.any(inner => inner.statements.last()?.free_target() == label)
  leads_to_another_exit = arm.statements.get(end)?.kind is some(:goto(_))
  is_lone = statement.kind is :branch(_) and only_target(statement.arms[0]) is not none
  not ends_an_arm
    or leads_to_another_exit
    or (is_lone and size_of(arm.statements[start..end]) > max_guarded)
}

// The arm that runs on to the next statement or leads to these labels, if there's no other way
// there.
pub fn only_open_arm(statement: Statement, labels: [Text]) -> Size? {
  if can_match_nothing(statement) or has_exit(statement, continues: false) { return none }
  is_open = statement.arms.map(arm => {
    runs_on(arm) or labels.any(label => arm.statements.any(inner => inner.leads_to(label)))
  })

  index = try is_open.find(true)
  if statement.arms[index].falls_through() or is_open[index + 1..].has(true) { none } else { index }
}

// The other rules expect a conditional goto to have no else.
//
//     if c { goto L } else { A }   becomes   if c { goto L }; A
pub fn lift_else(edit arm: Arm, site: Site) -> Bool {
  statement = arm.statements[site.position]
  :branch(branch) = statement.kind else return false
  guard = statement.arms.find_where(inner => only_target(inner) is not none) else return false
  lifted = statement.arms[1 - guard].statements
  if branch.setup is not none or lifted.is_empty() or not scopes.declared_by(lifted).is_empty() {
    return false
  }

  if guard == 1 and holds_tail(statement) { return false }
  make_guard(edit arm, site.position, guard)
  true
}

// The label, if the arm is nothing but a goto that may be rewritten.
pub fn only_target(arm: Arm) -> Text? {
  if arm.statements is [only] { only.free_target() } else { none }
}

// Makes one arm of an if its only arm, and puts the other's statements after the if.
pub fn make_guard(edit arm: Arm, position: Size, guard: Size) {
  edit statement = arm.statements[position]
  if guard == 1 { conditions.swap_arms(edit statement) }
  lifted = replace(edit statement.arms[1], Arm {})
  arm.statements.insert(position + 1, Statement { kind: :block, arms: [lifted] })
  arm.splice(position + 1)
}
