// Words the report. It works from the printed file, so it can't miss a goto.
import ./check { Approved, Fault }
import ./golang { Parsed }
import ./knots { Knot }
import ./reason { Reason }
import ./survey { History }
import ./syntax { Arm, File, Flag }

// `histories` has one for each function, in the order that they're printed.
pub fn lines(
  name: Str,
  printed: Approved,
  warnings: [Text],
  histories: [History],
  adds_flags: Bool,
) -> List<Text> {
  before = printed.original.goto_count().with_noun("goto", "gotos")
  var summary = "{name}: {before} before, {printed.file.goto_count().with_commas()} after"
  if adds_flags {
    summary.add(", {histories.sum(history => history.flags.size).with_noun("flag", "flags")} added")
  }

  var all: List<Text> = [summary]
  all.extend(warnings)
  for note in notes(printed.file, histories, adds_flags) {
    all.push("output line {note.line}: {note.text}")
  }

  all
}

pub fn warnings_on(input: Parsed) -> List<Text> {
  var warnings = input.missing_imports.map(
    path => "package {path} couldn't be loaded, so its uses weren't type-checked"
  )
  if input.file.doubts is [first, ..] {
    count = input.file.doubts.size.with_noun("complaint", "complaints")
    warnings.push("that may explain {count} from go/types, such as {first.place}: {first.message}")
  }

  warnings
}

pub data Note { line: Size, text: Text }

pub fn notes(printed: File, histories: [History], adds_flags: Bool = false) -> List<Note> {
  var all = List<Note>()
  for index, function in printed.functions {
    all.append(flag_notes(function.body, histories[index].flags))
    if function.body.goto_count() == 0 { continue }
    all.append(knots.find(function.body).map(knot => knot_note(knot)))
    all.append(goto_notes(function.body, histories[index], adds_flags))
  }

  all.sorted_by(note => note.line)
}

fn flag_notes(body: Arm, flags: [Flag]) -> List<Note> {
  List.filled_by(flags.size, position => Note {
    line: body.statements[position].line,
    text: "{flags[position].name} is a flag for the gotos to {flags[position].label}",
  })
}

fn knot_note(knot: Knot) -> Note {
  entrances = knot.entrances.map(line => "{line}")
  listed = "{entrances[..entrances.size - 1].join(", ")} and {entrances[entrances.size - 1]}"
  Note {
    line: knot.line,
    text: "this loop has {entrances.size} entrances, at lines {listed}, so it was left as it was",
  }
}

fn goto_notes(body: Arm, history: History, adds_flags: Bool) -> List<Note> {
  reasons = survey.reasons(body, history, adds_flags)
  var label_lines = Map<Text, Size>(), found = List<Note>()
  body.visit(statement => if statement.kind is :label(name) { label_lines[name] = statement.line })
  body.visit(statement => if statement.kind is :goto(jump) {
    why = reason_text(reasons[statement.id], label_lines[jump.label], label_lines)
    found.push(Note { line: statement.line, text: "goto {jump.label} remains: {why}" })
  })

  found
}

const try_a_flag = "Removing it may take a flag or a copy of some code"

// `line` is that of the goto's own label.
fn reason_text(reason: Reason, line: Size, label_lines: Map<Text, Size>) -> Text {
  match reason {
    :in_knot => "it's within a loop that has several entrances"
    :enters_knot => "it enters a loop that has several entrances, at line {line}"
    :refused(fault, had_flags) => {
      left = if had_flags { "without flags" } else { "as it was" }
      "its function was left {left}, because the rewritten one {fault_text(fault)}"
    }
    :never_runs => "it can never run"
    :skips_dead_code => "it only skips code that can never run, which isn't deleted for you"
    :held_by_dead_code =>
      "code that can never run stands in its way to line {line}, and isn't deleted for you"
    :changes_name(name) => "moving the code around it would change what the name {name} refers to. Try renaming {name}, or declaring it at the top of the function"
    :jumps_declaration(name) => "moving the code around it would make a goto jump over the declaration of {name}. Try declaring it at the top of the function"
    :changes_knot_exit =>
      "removing it would change a break or a continue within a loop that has several entrances"
    :passes_declaration(name) => "the declaration of {name} stands in its way to line {line}. Try declaring it at the top of the function"
    :passes_knot => "its path to line {line} crosses a goto of a loop that has several entrances"
    :passes_label(name) => "its path to line {line} passes the label {name} at line {label_lines[name]}, where another goto that remains comes in"
    :goes_back => "it goes back to line {line}, and the code in between doesn't form a loop of its own. {try_a_flag}"
    :leaves_loop =>
      "it leaves a loop for line {line}, skipping code that a break would run. {try_a_flag}"
    :crosses_another => "its path to line {line} crosses another, so the two don't nest as an if and an else. {try_a_flag}"
    :leaves_choice => "it leaves a switch or a select for line {line}, skipping code that a break would run. {try_a_flag}"
    :tangled => "its path to line {line} is tangled with those of other gotos that remain"
    :fits_no_rule => "none of the rules fits its path to line {line}"
  }
}

fn fault_text(fault: Fault) -> Text {
  match fault {
    :invalid_go(problems) => "isn't valid Go ({problems})"
    :new_doubt => "draws a new complaint from go/types"
    :acts_differently => "couldn't be shown to act like the original"
    :more_gotos => "has more gotos"
    :changed_knot => "changes a loop that has several entrances"
    :lost_statement => "lacks a statement"
    :lost_comment => "lacks a comment"
  }
}
