// Rebuilds && and ||, which a translator spells out as a goto for each test.
import ./branches { only_target }
import ./context { runs_on }
import ./scopes
import ./sweep { Site }
import ./syntax { Arm, BoolType, Condition, Logic, Statement }

//     if a { goto L }; if b { goto L }   becomes   if a || b { goto L }
pub fn join_with_or(edit arm: Arm, site: Site) -> Bool {
  first = arm.statements[site.position]
  second = arm.statements.get(site.position + 1) else return false
  left = plain_test(first) else return false
  right = plain_test(second) else return false
  label = only_target(first.arms[0]) else return false
  if only_target(second.arms[0]) != label or not can_join(left, right) { return false }

  logic = Logic.either(left, right)
  dropped = arm.statements.remove(site.position + 1)
  edit joined = arm.statements[site.position]
  joined.above.append(dropped.comments())
  set_test(edit joined, logic)
  true
}

// It then has one arm that runs on, where it had two.
//
//     if a { if b { A; goto L } }   becomes   if a && b { A; goto L }
pub fn join_with_and(edit arm: Arm, site: Site) -> Bool {
  outer = arm.statements[site.position]
  left = plain_test(outer) else return false
  [inner] = outer.arms[0].statements else return false
  right = plain_test(inner) else return false
  if runs_on(inner.arms[0]) or inner.targets().is_empty() or not can_join(left, right) {
    return false
  }

  logic = Logic.both(left, right)
  edit joined = arm.statements[site.position]
  var dropped = joined.arms[0].statements.remove(0)
  swap(edit joined.arms[0], edit dropped.arms[0])
  joined.above.append(dropped.comments())
  set_test(edit joined, logic)
  true
}

// The condition of an if that has no setup and no else.
pub fn plain_test(statement: Statement) -> read Logic? {
  :branch(branch) = statement.kind else return none
  if branch.setup is not none or not statement.arms[1].statements.is_empty() { return none }
  branch.condition.logic
}

fn set_test(edit statement: Statement, take logic: Logic) {
  :branch(branch) = edit statement.kind else panic("only an if has a test to set")
  branch.condition = Condition { logic }
  statement.is_rebuilt = true
}

// Go won't join a bool with a value of a type such as `type logical bool`.
fn can_join(left: Logic, right: Logic) -> Bool {
  (first, second) = (types_in(left), types_in(right))
  first.all(one => second.all(other => one == other and one is not :unknown))
}

fn types_in(logic: Logic) -> List<BoolType> {
  var types = List<BoolType>()
  scopes.each_test(logic, test => if test.bool_type is not :untyped {
    types.push_unique(test.bool_type)
  })

  types
}
