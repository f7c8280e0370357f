// Chooses a reason for each goto of a printed function. Several are often true, and the one to give
// is the one that the user would have to deal with first.
import ./barriers
import ./dead_code
import ./draft { Draft }
import ./flow { Flow }
import ./knots
import ./reason { Reason }
import ./syntax { Arm, Flag, Goto, Statement }

// What was done to a function, as far as its printed code doesn't show that.
pub data History {
  flags: List<Flag> = [],
  held_up: Set<Text> = Set(),           // The labels for which a rule gave up.
  refusals: Map<Text, Reason> = Map(),  // For each label that it had when a rewrite was refused.
}

// By the id of the goto. `adds_flags` says whether flags were asked for.
pub fn reasons(body: Arm, history: History, adds_flags: Bool) -> Map<Size, Reason> {
  var pinned = copy body, found = Map<Size, Reason>()
  knots.pin(edit pinned)
  survey = Survey.of(body, pinned, history)
  pinned.visit(statement => if statement.kind is :goto(jump) {
    found[statement.id] = survey.reason(statement.id, jump, adds_flags)
  })

  found
}

// What's known about a function's gotos. A statement is known by its id, and a label by its name.
type Survey {
  refusals: Map<Text, Reason>,
  obstacles: Map<Text, Reason>,
  dead_code: Map<Size, Reason>,
  barriers: Map<Size, Reason>,
  steps: Set<(Size, Size)>,  // From a statement that can run to the next.
  label_ids: Map<Text, Size> = Map(),
  gotos: Set<Size> = Set(),
  in_knot: Set<Size> = Set(),
  leaves_loop: Set<Size> = Set(),
  leaves_choice: Set<Size> = Set(),
}

fn Survey.of(body: Arm, pinned: Arm, history: History) -> Survey {
  flow = Flow.of(pinned)
  steps = flow.reached().flat_map(at => {
    flow.nodes[at].next.map(next => (flow.nodes[at].statement, flow.nodes[next].statement))
  })

  var survey = Survey {
    refusals: history.refusals,
    obstacles: lasting_obstacles(body, history),
    dead_code: dead_code.reasons(body),
    barriers: barriers.reasons(pinned),
    steps: Set.of(steps),
  }

  pinned.visit(statement => match statement.kind {
    :label(name) => survey.label_ids[name] = statement.id
    :goto(_) => survey.gotos.add(statement.id)
    :knot => statement.visit(inner => survey.in_knot.add(inner.id))
    :for_loop(_) | :range_loop(_) => survey.leaves_loop.extend(gotos_out_of(statement))
    :choice(_) => survey.leaves_choice.extend(gotos_out_of(statement))
    else => {}
  })

  survey
}

// A rule may have given up on account of a goto or of code that has since gone, so the rules are
// asked again about the printed function. That's slow, so it's only done if it could matter.
fn lasting_obstacles(body: Arm, history: History) -> Map<Text, Reason> {
  labels = body.all_labels()
  if not labels.any(label => history.held_up.has(label) and not history.refusals.has(label)) {
    return Map()
  }

  var obstacles = Draft.of(body).work.obstacles
  obstacles.retain((label, _) => history.held_up.has(label))
  obstacles
}

fn gotos_out_of(outer: Statement) -> List<Size> {
  var labels = Set<Text>(), ids = List<Size>()
  outer.visit(statement => if statement.kind is :label(name) { labels.add(name) })
  outer.visit(statement => {
    if statement.kind is :goto(jump) and not labels.has(jump.label) { ids.push(statement.id) }
  })

  ids
}

fn Survey.reason(self, id: Size, jump: Goto, adds_flags: Bool) -> Reason {
  // Nothing else about these gotos matters, since they'd stay even if it were mended.
  if @in_knot.has(id) { return :in_knot }
  if jump.is_pinned { return :enters_knot }
  if @refusals.get(jump.label) is some(refusal) { return refusal }

  // These have no path to explain.
  if @dead_code.get(id) is some(reason) and reason is :never_runs | :skips_dead_code {
    return reason
  }

  found = if adds_flags { @despite_flags(id, jump.label) } else { @without_flags(id, jump.label) }
  found else if @gotos.size == 1 { :fits_no_rule } else { :tangled }
}

// A flag can stand for a path of any shape, so only what's on the path can keep a goto.
fn Survey.despite_flags(self, id: Size, label: Str) -> Reason? {
  // It moves no code either. So what kept code from moving only matters to a goto that goes back,
  // which has to be turned to go forward first.
  if @label_id(label) < id and @obstacles.get(label) is some(obstacle) { return obstacle }
  @barriers.get(id) else @dead_code.get(id)
}

// The shape of the path comes last, since its reasons say that a flag may help.
fn Survey.without_flags(self, id: Size, label: Str) -> Reason? {
  if @obstacles.get(label) is some(obstacle) { return obstacle }

  // Of the barriers to a flag, just this one is sure to stop the rules too.
  label_id = @label_id(label)
  if id < label_id and @barriers.get(id) is some(:held_by_dead_code) { return :held_by_dead_code }
  @dead_code.get(id) else @shape(id, label_id)
}

// What there is about a goto's path that no if or loop can stand for.
fn Survey.shape(self, id: Size, label_id: Size) -> Reason? {
  if label_id < id { return :goes_back }
  if @leaves_loop.has(id) { return :leaves_loop }

  ways_in = @steps.filter(((from, to)) => id < to < label_id and not id < from < label_id)
  if ways_in.size > 1 or ways_in.any(((from, _)) => @gotos.has(from)) { return :crosses_another }

  // The rules can often take a goto out of a switch, so that's only blamed if nothing crosses it.
  if @leaves_choice.has(id) { :leaves_choice } else { none }
}

fn Survey.label_id(self, label: Str) -> Size {
  @label_ids.get(label) else panic("go/types found each goto's label")
}
