// Finds the loops that have several entrances, and protects them from being rewritten.
import ./flow { Flow }
import ./graphs { components_within }
import ./syntax { Arm, Exit, Statement }

pub data Knot {
  first: Size,  // These are the ids of its first and last statements.
  last: Size,
  line: Size,             // Where it starts.
  entrances: List<Size>,  // These are lines too.
}

// A loop with one entrance may hide a knot, so each is searched again without that entrance.
pub fn find(body: Arm) -> List<Knot> {
  flow = Flow.of(body)
  reached = Set.of(flow.reached())
  steps = flow.graph()
  sources = steps.reversed()

  var knots = List<Knot>()
  var regions: List<List<Size>> = [reached.keys()]
  while regions.pop() is some(region) {
    for cycle in components_within(steps, region) {
      if cycle.size == 1 { continue }
      members = Set.of(cycle)
      var entrances = List<Size>()
      for node in cycle {
        is_entered = node == flow.entry
          or sources.successors(node).any(source => reached.has(source) and not members.has(source))
        if is_entered { entrances.push_unique(flow.landing(node)) }
      }

      if entrances is [only] {
        // If it isn't a member, the loop is all jumps, and there's nothing inside it.
        if members.has(only) { regions.push(cycle.filter(node => node != only)) }
      } else {
        nodes = cycle.map(node => (flow.nodes[node].statement, flow.nodes[node].line)).sorted()
        (first, line) = nodes[0]
        lines = entrances.map(node => flow.nodes[node].line).sorted()
        knots.push(Knot { first, last: nodes[nodes.size - 1].0, line, entrances: lines })
      }
    }
  }

  knots
}

// Wraps each knot in one statement, which no rule looks into, and pins the gotos in it and into it.
pub fn pin(edit body: Arm) {
  for knot in find(body) { wrap(edit body, knot) }

  var labels = Set<Text>()
  body.visit(statement => labels.extend(pinned_labels(statement)))
  pin_parts(edit body, labels, is_inside: false)
}

fn pinned_labels(statement: Statement) -> List<Text> {
  if statement.kind is :knot { statement.labels() } else { [] }
}

fn wrap(edit arm: Arm, knot: Knot) {
  var from = position_of(arm, knot.first)
  to = position_of(arm, knot.last) + 1
  edit arms = arm.statements[from].arms
  if to == from + 1
      and arms.find_last_where(
        inner => inner.statements.first() is some(first) and first.id <= knot.first
      ) is some(index) {
    return wrap(edit arms[index], knot)
  }

  while from > 0 and arm.statements[from - 1].kind is :label(_) { from -= 1 }
  statements = arm.cut(from, to)
  Statement { id, line, .. } = statements[0]
  arm.statements.insert(from, Statement { kind: :knot, id, line, arms: [Arm { statements }] })
}

// The position of the statement that is, or holds, the one with this id.
fn position_of(arm: Arm, id: Size) -> Size {
  arm.statements.find_last_where(statement => statement.id <= id) else panic("it's in this arm")
}

fn pin_parts(edit arm: Arm, labels: Set<Text>, is_inside: Bool) {
  if not is_inside { arm.keeps_braces = false }
  for edit statement in arm.statements {
    if edit statement.kind is :goto(jump) { jump.is_pinned = is_inside or labels.has(jump.label) }
    is_knot = statement.kind is :knot
    for edit inner in statement.arms { pin_parts(edit inner, labels, is_inside or is_knot) }
  }
}

// Whether a break or a continue in a knot would need a label if this run were put in a loop, or
// else in a switch.
pub fn would_catch_exit(run: [Statement], is_loop: Bool) -> Bool {
  exits = exits_in_knots(run).filter(exit => not exit.has_label and (is_loop or not exit.continues))
  if exits.is_empty() { return false }

  var ids = Set<Size>()
  for outer in run { outer.visit(statement => ids.add(statement.id)) }
  exits.any(exit => not ids.has(exit.owner))
}

// Whether a knot in this loop or switch leaves it by its label.
pub fn uses_label_of(owner: Statement) -> Bool {
  exits_in_knots([owner]).any(exit => exit.has_label and exit.owner == owner.id)
}

fn exits_in_knots(run: [Statement]) -> List<Exit> {
  var exits = List<Exit>()
  for outer in run {
    outer.visit(statement => {
      if statement.kind is :knot {
        statement.visit(inner => if inner.kind is :exit(exit) { exits.push(exit) })
      }
    })
  }

  exits
}

// Puts the statements of each knot back among their neighbors.
pub fn unwrap(edit arm: Arm) {
  for edit statement in arm.statements {
    for edit inner in statement.arms { unwrap(edit inner) }
  }

  for position in reverse 0..arm.statements.size {
    if arm.statements[position].kind is :knot { arm.splice(position) }
  }
}
