// Gives flags to the labels of one function, from first to last.
import ./flag_code
import ./flow { Flow }
import ./guards { Guards }
import ./skipped { Liveness }
import ./syntax { Arm, Flag, Function, Statement }
import ./tails { Ending }
import ./work { Work }

pub type Flags {
  had_dead_code: Bool,
  taken: Set<Text>,  // The names that a flag can't have.
  order: Set<Text>,  // The labels, as they come without flags.
  tried: Set<Text> = Set(),
  added: List<Flag> = [],
}

pub fn Flags.new(original: Function, rebuilt: Arm) -> Flags {
  Flags {
    had_dead_code: Liveness.of(original.body).has_dead_code(),
    taken: Set.of(original.identifiers),
    order: Set.of(rebuilt.all_labels()),
  }
}

// Removes the gotos to the first label for which it can, and returns false if there's none.
pub fn Flags.take_next_label(edit self, edit body: Arm, edit work: Work) -> Bool {
  give_ids(edit body, edit work)
  liveness = Liveness.of(body)
  if not @had_dead_code and remove_leftovers(edit body, liveness) { return true }

  labels = body.all_labels()
  for label in labels {
    if @tried.add(label) and @take_label(edit body, label, liveness) { return true }
  }

  // What stood in a label's way may have gone since its turn.
  for label in labels {
    has_flag = @added.any(flag => flag.label == label)
    if not has_flag and @take_label(edit body, label, liveness) { return true }
  }

  false
}

// The rules may leave a jump, or a return that they copied, where it can never run. That mustn't
// stand in a goto's way. Returns whether there was any.
fn remove_leftovers(edit arm: Arm, liveness: Liveness) -> Bool {
  var is_changed = false
  for position in reverse 0..arm.statements.size {
    statement = arm.statements[position]
    if statement.kind is :goto(_) | :exit(_) | :stop(_) and liveness.is_dead(statement) {
      arm.remove(position)
      is_changed = true
    } else if statement.can_look_into() {
      for edit inner in arm.statements[position].arms {
        if remove_leftovers(edit inner, liveness) { is_changed = true }
      }
    }
  }

  is_changed
}

// Liveness knows a statement by its id. A new label has to stay known as new, and needs none.
fn give_ids(edit arm: Arm, edit work: Work) {
  for edit statement in arm.statements {
    if statement.id == 0 and statement.kind is not :label(_) { statement.id = work.new_id() }
    for edit inner in statement.arms { give_ids(edit inner, edit work) }
  }
}

fn Flags.take_label(edit self, edit body: Arm, label: Text, liveness: Liveness) -> Bool {
  name = flag_code.name_for(label, @taken)
  clearing = flag_code.assignment(name, false)
  var guards = Guards(label, name, liveness)
  at_label(edit body, Ending { is_return: true }, label, (edit arm, position, ending) => {
    following = arm.statements.size - position
    if guards.lead_to(edit arm, position) and guards.is_tested {
      place = arm.statements.size - following
      arm.statements.insert(place, clearing)
      tails.put_under_flag(edit arm, place, name, ending)
    }
  })

  if not guards.is_tested {
    remove_all(edit body, flag_code.assignment(name, true))
    return guards.is_set
  }

  if not can_run_again(body, clearing) { remove_all(edit body, clearing) }
  @taken.add(name)
  @order.add(label)
  @added.push(Flag { name, label })
  true
}

// The flags, in the order that they're to be declared.
pub fn Flags.in_order(self) -> List<Flag> {
  @added.sorted_by(flag => @order.position(flag.label) else panic("it was added"))
}

// Removes each flag whose tests have all been dropped, since Go would call it unused.
pub fn remove_untested(edit body: Arm, edit flags: List<Flag>) {
  if flags.is_empty() { return }
  steps = Set.of(Flow.of(body).nodes.filter_map(node => node.step?.text))
  for flag in flags {
    if steps.has(flag.name) { continue }
    for value in [true, false] {
      remove_all(edit body, flag_code.assignment(flag.name, value))
    }
  }

  flags.retain(flag => steps.has(flag.name))
}

fn at_label(edit arm: Arm, ending: Ending, label: Text, change: fn(edit Arm, Size, Ending)) {
  if arm.statements.find_where(statement => statement.kind is :label(name) and name == label)
      is some(position) {
    return change(edit arm, position, ending)
  }

  for position in 0..arm.statements.size {
    if not arm.statements[position].can_look_into() { continue }
    inner_ending = ending.inside(arm, position)
    for edit inner in arm.statements[position].arms {
      at_label(edit inner, inner_ending, label, change)
    }
  }
}

// The flag's name is its own, so no other statement has the same text.
fn can_run_again(body: Arm, assignment: Statement) -> Bool {
  :action(code) = assignment.kind else panic("it's an assignment")
  flow = Flow.of(body)
  place = flow.nodes.find_where(node => node.step is some(step) and step.text == code.text)
    else panic("it's in the body")

  // allow(slow-guard): It only tests the one start.
  flow.graph().reached([flow.nodes[place].next[0]])[place]
}

fn remove_all(edit arm: Arm, unwanted: Statement) {
  for position in reverse 0..arm.statements.size {
    for edit inner in arm.statements[position].arms { remove_all(edit inner, unwanted) }
    if arm.statements[position].kind == unwanted.kind { arm.remove(position) }
  }
}
