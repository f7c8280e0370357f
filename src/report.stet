// Explains the gotos that remain. It works from the printed file, so it can't miss one.
import ./barriers { barriers }
import ./check { Fault }
import ./dead_code { DeadCode }
import ./draft { Draft }
import ./flow { Flow }
import ./knots { Knot }
import ./skipped { Barrier }
import ./syntax { Arm, File, Flag, Function, Goto, Statement }
import ./work { Obstacle }

pub data Note { line: Size, text: Text }

// Reasons that only the rewriting knows, by a function's index and a label in it.
pub type Reasons = Map<(Size, Text), Reason>

pub data Reason { text: Text, is_refusal: Bool = false }

pub fn obstacle_text(obstacle: Obstacle) -> Text {
  match obstacle {
    :name(name) => "moving the code around it would change what the name {name} refers to. Try renaming {name}, or declaring it at the top of the function"
    :declaration(name) => "moving the code around it would make a goto jump over the declaration of {name}. Try declaring it at the top of the function"
    :knot_exit =>
      "removing it would change a break or a continue within a loop that has several entrances"
  }
}

pub fn refusal(fault: Fault, has_flags: Bool) -> Text {
  why = match fault {
    :invalid_go(problems) => "isn't valid Go ({problems})"
    :new_doubt => "draws a new complaint from go/types"
    :acts_differently => "couldn't be shown to act like the original"
    :more_gotos => "has more gotos"
    :changed_knot => "changes a loop that has several entrances"
    :lost_statement => "lacks a statement"
    :lost_comment => "lacks a comment"
  }

  left = if has_flags { "without flags" } else { "as it was" }
  "its function was left {left}, because the rewritten one {why}"
}

pub fn notes(printed: File, reasons: Reasons, flags: List<List<Flag>>? = none) -> List<Note> {
  var all = List<Note>()
  for index, function in printed.functions {
    if flags is some(added) { all.append(flag_notes(function, added[index])) }
    all.append(notes_on(function, index, reasons, has_flags: flags is not none))
  }

  all.sorted_by(note => note.line)
}

fn flag_notes(function: Function, flags: [Flag]) -> List<Note> {
  List.filled_by(flags.size, position => Note {
    line: function.body.statements[position].line,
    text: "{flags[position].name} is a flag for the gotos to {flags[position].label}",
  })
}

fn notes_on(function: Function, index: Size, reasons: Reasons, has_flags: Bool) -> List<Note> {
  if function.body.goto_count() == 0 { return [] }

  var notes = knots.find(function.body).map(knot => knot_note(knot))
  var body = copy function.body
  knots.pin(edit body)
  survey = Survey.of(body, DeadCode.of(function.body), has_flags)
  known = still_true(function.body, index, reasons)
  body.visit(statement => {
    if statement.kind is :goto(jump) {
      reason = survey.reason(jump, statement, known.get(jump.label))
      notes.push(Note { line: statement.line, text: "goto {jump.label} remains: {reason}" })
    }
  })

  notes
}

// By label. An obstacle may have been that of a goto or of code that has since gone, so the rules
// are asked again about the printed function.
fn still_true(body: Arm, index: Size, reasons: Reasons) -> Map<Text, Reason> {
  var known = Map<Text, Reason>()
  for label in body.all_labels() {
    if reasons.get((index, label)) is some(reason) { known[label] = reason }
  }

  if known.all((_, reason) => reason.is_refusal) { return known }
  obstacles = Draft.of(body).work.obstacles
  known.retain((label, reason) => reason.is_refusal or obstacles.has(label))
  for label, edit reason in known {
    if not reason.is_refusal { reason.text = obstacle_text(obstacles[label]) }
  }

  known
}

fn knot_note(knot: Knot) -> Note {
  lines = knot.entrances.map(line => "{line}")
  listed = "{lines[..lines.size - 1].join(", ")} and {lines[lines.size - 1]}"
  Note {
    line: knot.line,
    text: "this loop has {lines.size} entrances, at lines {listed}, so it was left as it was",
  }
}

// What's known about a function's gotos. Each goto is known by its id.
type Survey {
  has_flags: Bool,  // They were asked for.
  dead_code: DeadCode,
  barriers: Map<Size, Barrier>,
  steps: Set<(Size, Size)>,  // From the id of a statement that can run to the next's.
  labels: Map<Text, (Size, Size)> = Map(),  // Each label's id and line.
  gotos: Set<Size> = Set(),
  in_knot: Set<Size> = Set(),
  leaves_loop: Set<Size> = Set(),
  leaves_choice: Set<Size> = Set(),
}

fn Survey.of(body: Arm, take dead_code: DeadCode, has_flags: Bool) -> Survey {
  flow = Flow.of(body)
  steps = flow.reached().flat_map(at => {
    flow.nodes[at].next.map(next => (flow.nodes[at].statement, flow.nodes[next].statement))
  })

  var survey = Survey { has_flags, dead_code, barriers: barriers(body), steps: Set.of(steps) }
  body.visit(statement => match statement.kind {
    :label(name) => survey.labels[name] = (statement.id, statement.line)
    :goto(_) => survey.gotos.add(statement.id)
    :knot => statement.visit(inner => survey.in_knot.add(inner.id))
    :for_loop(_) | :range_loop(_) => survey.leaves_loop.extend(gotos_out_of(statement))
    :choice(_) => survey.leaves_choice.extend(gotos_out_of(statement))
    else => {}
  })

  survey
}

fn gotos_out_of(outer: Statement) -> List<Size> {
  var labels = Set<Text>(), ids = List<Size>()
  outer.visit(statement => if statement.kind is :label(name) { labels.add(name) })
  outer.visit(statement => {
    if statement.kind is :goto(jump) and not labels.has(jump.label) { ids.push(statement.id) }
  })

  ids
}

fn Survey.reason(self, jump: Goto, statement: Statement, known: Reason?) -> Text {
  (label_id, line) = @labels.get(jump.label) else panic("go/types found its label")
  if @in_knot.has(statement.id) { return "it's within a loop that has several entrances" }
  if jump.is_pinned {
    return "it enters a loop that has several entrances, at line {line}"
  }

  if known is some(reason) and reason.is_refusal { return reason.text }

  live = @dead_code.live
  after = live.partition_point(id => id <= statement.id)
  if live.get(after - 1) != statement.id { return "it can never run" }
  if live.get(after) == label_id {
    return "it only skips code that can never run, which isn't deleted for you"
  }

  // A flag moves no code, so what kept code from moving doesn't keep a goto that goes forward.
  goes_back = label_id < statement.id
  if known is some(reason) and (goes_back or not @has_flags) { return reason.text }

  if @barriers.get(statement.id) is some(barrier)
      and (@has_flags or (barrier is :dead_code and not goes_back)) {
    return @barrier_text(barrier, line)
  }

  if @dead_code.kept.has(statement.id) { return @barrier_text(:dead_code, line) }
  if not @has_flags and @shape_text(statement.id, label_id, line) is some(text) {
    return "{text}. Removing it may take a flag or a copy of some code"
  }

  if @gotos.size == 1 { return "none of the rules fits its path to line {line}" }
  "its path to line {line} is tangled with those of other gotos that remain"
}

// What there is about a goto's path that no if or loop can stand for.
fn Survey.shape_text(self, id: Size, label_id: Size, line: Size) -> Text? {
  if label_id < id {
    return "it goes back to line {line}, and the code in between doesn't form a loop of its own"
  }

  if @leaves_loop.has(id) {
    return "it leaves a loop for line {line}, skipping code that a break would run"
  }

  ways_in = @steps.filter(((from, to)) => id < to < label_id and not id < from < label_id)
  if ways_in.size > 1 or ways_in.any(((from, _)) => @gotos.has(from)) {
    return "its path to line {line} crosses another, so the two don't nest as an if and an else"
  }

  if not @leaves_choice.has(id) { return none }
  "it leaves a switch or a select for line {line}, skipping code that a break would run"
}

fn Survey.barrier_text(self, barrier: Barrier, line: Size) -> Text {
  match barrier {
    :dead_code =>
      "code that can never run stands in its way to line {line}, and isn't deleted for you"
    :declaration(name) => "the declaration of {name} stands in its way to line {line}. Try declaring it at the top of the function"
    :knot => "its path to line {line} crosses a goto of a loop that has several entrances"
    :label(name) => "its path to line {line} passes the label {name} at line {@labels[name].1}, where another goto that remains comes in"
  }
}
