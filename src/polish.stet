// Arranges each rebuilt if as a person would. None of this changes the number of gotos.
// Code that's under `if flag` stays there.
import ./branches { make_guard }
import ./conditions
import ./context { runs_on }
import ./flag_code { holds_tail }
import ./scopes
import ./short_circuits { plain_test }
import ./sweep { Site }
import ./syntax { Arm, Condition, Statement, size_of }

// An arm that ends in an exit needs no else. If both do, the shorter is the guard.
//
//     if c { A } else { B; break }   becomes   if !c { B; break }; A
pub fn drop_else(edit arm: Arm, site: Site) -> Bool {
  statement = arm.statements[site.position]
  :branch(branch) = statement.kind else return false
  if not statement.is_rebuilt
      or branch.setup is not none
      or statement.arms[1].statements.is_empty() {
    return false
  }

  closed = [Size(0), 1].filter(index => {
    not runs_on(statement.arms[index]) and (index == 0 or not holds_tail(statement))
  })

  guard = closed.min_by(index => size_of(statement.arms[index].statements)) else return false
  if not can_lift(statement.arms[1 - guard], arm, site.position + 1, site) { return false }

  make_guard(edit arm, site.position, guard)
  true
}

// Whether an inner arm's statements can join an outer arm, ahead of its statements from `next` on.
fn can_lift(inner: Arm, outer: Arm, next: Int, site: Site) -> Bool {
  declared = scopes.declared_by(inner.statements)
  if declared.is_empty() { return true }

  // A function's body shares its block with the parameters, and a case may share its own too.
  taken = scopes.declared_by(outer.statements).map(name => name.text)
  next == outer.statements.size
    and not site.context.is_function
    and outer.values.is_empty()
    and not declared.any(name => taken.has(name.text))
}

// The same goes for an if whose else is the rest of its arm.
//
//     if c { long; return }; short; return   becomes   if !c { short; return }; long; return
pub fn shorten_guard(edit arm: Arm, site: Site) -> Bool {
  statement = arm.statements[site.position]
  if not statement.is_rebuilt
      or holds_tail(statement)
      or plain_test(statement) is none
      or runs_on(statement.arms[0])
      or runs_on(arm) {
    return false
  }

  (start, end) = (site.position + 1, arm.statements.size)
  if size_of(statement.arms[0].statements) <= size_of(arm.statements[start..]) + 1
      or arm.statements[end - 1].kind is :fall_through
      or not site.outline.is_closed(start, end)
      or scopes.obstacle_to_block(arm, start, end) is not none
      or not scopes.declared_by(statement.arms[0].statements).is_empty() {
    return false
  }

  rest = arm.cut(start, end)
  arm.statements[site.position].arms[1].add(rest)
  make_guard(edit arm, site.position, 1)
  true
}

// Swaps the arms if that saves a `!`, or makes an `else if`. Otherwise they keep the source's
// order.
pub fn order_arms(edit arm: Arm, site: Site) -> Bool {
  statement = arm.statements[site.position]
  :branch(branch) = statement.kind else return false
  if not statement.is_rebuilt or holds_tail(statement) or statement.arms[1].statements.is_empty() {
    return false
  }

  swapped = awkwardness(conditions.negated(branch.condition), statement.arms[0])
  if swapped >= awkwardness(branch.condition, statement.arms[1]) { return false }

  conditions.swap_arms(edit arm.statements[site.position])
  true
}

fn awkwardness(condition: Condition, otherwise: Arm) -> Int {
  text = conditions.text(condition)
  text.count("!") - text.count("!=") - chain_length(otherwise)
}

// How many more branches an else would add to its chain.
fn chain_length(otherwise: Arm) -> Int {
  [Statement { kind: :branch(_), arms, .. }] = otherwise.statements else return 0
  if arms[1].statements.is_empty() { 1 } else { 2 + chain_length(arms[1]) }
}
