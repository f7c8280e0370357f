// Divides the code that a goto skips into runs that can each go in a block, or says why it can't.
import ./flow { Flow }
import ./outline { Outline }
import ./reason { Reason }
import ./scopes
import ./syntax { Arm, Statement }

// Whether each statement can run, by its id.
pub type Liveness { can_run: Map<Size, Bool> }

pub fn Liveness.of(body: Arm) -> Liveness {
  flow = Flow.of(body)
  var can_run = Map.of(flow.nodes, node => (node.statement, false))
  for node in flow.reached() { can_run[flow.nodes[node].statement] = true }
  _ = can_run.swap_remove(0)  // Many nodes share that id.
  Liveness { can_run }
}

pub fn Liveness.is_dead(self, statement: Statement) -> Bool { @can_run.get(statement.id) == false }

pub fn Liveness.has_dead_code(self) -> Bool { @can_run.any((_, can_run) => not can_run) }

// Whether the first statement that it knows of can run.
fn Liveness.can_start(self, statements: [Statement]) -> Bool? {
  for statement in statements {
    if @can_run.get(statement.id) is some(answer) { return answer }
    for arm in statement.arms {
      if @can_start(arm.statements) is some(answer) { return answer }
    }
  }

  none
}

pub data Run { from: Size, to: Size }

// A label that an earlier goto leads to stays between two runs. A run may be empty.
pub fn runs(arm: Arm, from: Size, to: Size, liveness: Liveness) -> List<Run> {
  var found: List<Run> = [Run { from, to }]
  if from == to { return found }

  outline = Outline.of(arm)
  for position in from..to {
    if arm.statements[position].kind is :label(label)
        and outline.is_entered_before(position, found[found.size - 1].from) {
      // A way past its code would look like another entrance to a loop around it.
      if outline.is_passed_going_back(position) { fail Reason.passes_label(label) }
      found[found.size - 1].to = position
      found.push(Run { from: position + 1, to })
    }
  }

  for run in found {
    if barrier_in(arm, run, outline, liveness) is some(barrier) { fail barrier }
  }

  found
}

fn barrier_in(arm: Arm, run: Run, outline: Outline, liveness: Liveness) -> Reason? {
  // Under a test, it would look as if it could run.
  if liveness.can_start(arm.statements[run.from..run.to]) == false { return :held_by_dead_code }
  if outline.first_entered(run.from, run.to) is some(position) {
    return if arm.statements[position].kind is :label(name) {
      :passes_label(name)
    } else {
      :passes_knot
    }
  }

  scopes.obstacle_to_block(arm, run.from, run.to).map(name => Reason.passes_declaration(name.text))
}
