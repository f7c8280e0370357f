// Rebuilds a computed goto, in which several cases often lead to the same code.
import ./branches { absorb_skipped_code, skipped_code }
import ./context { can_match_nothing, has_exit, runs_on }
import ./sweep { Site }
import ./syntax { Arm, Choice, Statement, size_of }
import ./work { Work }

// Moves the code that a switch's gotos skip into the switch, even if several cases run on into it.
pub fn gather_cases(edit arm: Arm, site: Site, edit work: Work) -> Bool {
  if arm.statements[site.position].kind is not :choice(_) { return false }
  (end, _) = skipped_code(arm, site) else return false
  if size_of(arm.statements[site.position + 1..end]) == 0 { return false }

  gathered = with_one_open_arm(arm.statements[site.position]) else return false
  original = replace(edit arm.statements[site.position], gathered)
  if absorb_skipped_code(edit arm, site, edit work) { return true }
  arm.statements[site.position] = original
  false
}

// A default case whose goto was dropped has nothing left to say.
pub fn drop_empty_default(edit arm: Arm, site: Site) -> Bool {
  edit statement = arm.statements[site.position]
  if not statement.is_rebuilt
      or statement.kind is not :choice(Choice { kind: :values | :constants, .. }) {
    return false
  }

  index = statement.arms.find_where(inner => inner == Arm {}) else return false
  if not is_idle(statement.arms, index) { return false }
  _ = statement.arms.remove(index)
  true
}

// Rearranges a switch so that all the cases that run on do so through one arm. That works if at
// most one of them does anything.
//
//     case 1: case 2: goto L; case 3:   becomes   case 1, 3: fallthrough; default: case 2: goto L
fn with_one_open_arm(original: Statement) -> Statement? {
  :choice(choice) = original.kind else return none
  if choice.kind is :types | :select or has_exit(original, continues: false) { return none }

  var statement = copy original
  edit arms = statement.arms
  if can_match_nothing(original) { arms.push(Arm {}) }
  open = List.filled_by(arms.size, index => index).filter(index => runs_on(arms[index]))
  busy = open.filter(index => not is_idle(arms, index))
  if busy.size > 1 { return none }

  first = try (busy.first() else open.min_by(index => Int(arms[index].values.is_empty())))
  others = open.filter(index => index != first)
  if choice.kind is not :constants and not keeps_order(arms, first, others) { return none }

  var cases = Arm {}, default: Arm? = none
  for index in reverse others {
    idle = arms.remove(index)
    if idle.values.is_empty() { default = idle } else { cases = merged(idle, cases) }
  }

  var at = first - others.count(index => index < first)
  if is_idle(arms, at) and not arms[at].values.is_empty() {
    arms[at] = merged(copy arms[at], cases)
  } else if not cases.values.is_empty() {
    fall_into(edit arms, at, cases)
    at += 1
  }

  if default is some(arm) { fall_into(edit arms, at, arm) }
  statement
}

// It does nothing, and no other case falls into it.
fn is_idle(arms: [Arm], index: Int) -> Bool {
  arms[index].statements.is_empty()
    and arms.get(index - 1)?.statements.last()?.kind is not some(:fall_through)
}

// Whether the values are still tested in the same order once the others follow the first. The
// default case is tested last wherever it is.
fn keeps_order(arms: [Arm], first: Int, others: [Int]) -> Bool {
  moved = others.filter(index => not arms[index].values.is_empty())
  last = moved.last() else return true
  moved[0] > first and last - first == moved.size
}

fn merged(take first: Arm, take second: Arm) -> Arm {
  Arm {
    values: first.values + second.values,
    heading: first.heading + second.heading,
    closing: first.closing + second.closing,
  }
}

fn fall_into(edit arms: List<Arm>, index: Int, take next: Arm) {
  arms[index].add([Statement { kind: :fall_through }])
  arms.insert(index + 1, next)
}
