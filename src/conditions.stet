// Spells and changes the conditions of ifs and loops.
import ./syntax { Condition, Logic, Statement }

pub fn text(condition: Condition) -> Text {
  condition.written else spell(condition.logic, is_negated: false, is_inside_and: false)
}

// Negations are pushed down to the tests, which leaves the order of the tests as it was.
fn spell(logic: Logic, is_negated: Bool, is_inside_and: Bool) -> Text {
  match logic {
    :test(test) => if is_negated { test.opposite } else { test.code.text }
    :negation(inner) => spell(inner, not is_negated, is_inside_and)
    :both(left, right) | :either(left, right) => {
      is_and = (logic is :both(_, _)) != is_negated
      operator = if is_and { "&&" } else { "||" }
      joined = "{spell(left, is_negated, is_and)} {operator} {spell(right, is_negated, is_and)}"
      if is_inside_and and not is_and { "({joined})" } else { joined }
    }
  }
}

pub fn negated(take condition: Condition) -> Condition {
  logic = match take condition.logic {
    :negation(inner) => inner
    other => :negation(other)
  }

  Condition { logic }
}

// Turns `if c { A } else { B }` into `if !c { B } else { A }`.
pub fn swap_arms(edit statement: Statement) {
  :branch(branch) = edit statement.kind else panic("only an if has its arms swapped")
  branch.condition = negated(branch.condition)
  statement.arms.swap(0, 1)
}
