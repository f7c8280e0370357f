// Decides whether a rewritten file may be printed. It reads the finished text afresh, so it takes
// nothing on trust from the rewriting or the printer.
import ./flow { Flow }
import ./golang { InvalidGo, SourceFile }
import ./knot_parts { knot_parts }
import ./lockstep { State, act_alike, performed }
import ./syntax { Code, File }

// Formatted source that go/types accepts, apart from any doubts. `file` is what was read from it.
pub type Approved {
  pub readonly source: Text,
  pub readonly file: File,
  pub readonly original: File,
}
  // Whichever way each test goes, it performs the original's statements in the same order.
  claim every outcomes: List<Int> {
    performed(states_of(@original), 0, outcomes) == performed(states_of(@file), 0, outcomes)
  }

  claim @file.goto_count() <= @original.goto_count()

  // Each loop with several entrances is as it was, and the same gotos still lead into it.
  claim includes(knots_of(@file), knots_of(@original))

  // No statement or comment is missing.
  claim includes(steps_of(@file), steps_of(@original))
  claim includes(comments_of(@file), comments_of(@original))

  // go/types has no doubt about it that it didn't have about the original.
  claim includes(doubts_of(@original), doubts_of(@file))

pub type Fault =
  | invalid_go(Text)
  | new_doubt
  | acts_differently
  | more_gotos
  | changed_knot
  | lost_statement
  | lost_comment

// `original` has to be read from formatted source too, since formatting respells some numbers.
pub fn approve(original: File, draft: SourceFile, others: [SourceFile]) -> Approved {
  claim if succeeds { result.original == original }
  claim if succeeds { golang.was_formatted(result.source) }
  claim if succeeds { golang.was_read(result.source, result.file) }

  (source, file) = {
    formatted = golang.format_fully(draft.text)
    (formatted, golang.read(SourceFile { name: draft.name, text: formatted }, others).file)
  } catch InvalidGo(invalid) {
    fail Fault.invalid_go(without_place(invalid.problems[0]))
  }

  if not has_all(doubts_of(original), doubts_of(file)) { fail Fault.new_doubt }
  if not act_alike(states_of(original), states_of(file)) { fail Fault.acts_differently }
  if file.goto_count() > original.goto_count() { fail Fault.more_gotos }
  if not has_all(knots_of(file), knots_of(original)) { fail Fault.changed_knot }
  if not has_all(steps_of(file), steps_of(original)) { fail Fault.lost_statement }
  if not has_all(comments_of(file), comments_of(original)) { fail Fault.lost_comment }

  Approved { source, file, original }
}

// The place is in a draft that nobody will see.
fn without_place(problem: Str) -> Text { problem.cut_text(": ").1 else problem }

// The whole file as one program. Its first step is all that's outside the functions, and a step
// that holds a function has one more outcome, which enters it.
//
// A step names its variables by number, in the order that a breadth-first search meets them. That
// order doesn't depend on the layout, so equal steps use the same variables.
fn states_of(file: File) -> List<State> {
  var walk = Walk { flows: file.functions.map(function => Flow.of(function.body)) }
  var states: List<State> = [walk.state(file.code, [])]
  while walk.waiting.pop_front() is some(place) {
    node = walk.flows[place.function].nodes[place.node]
    step = node.step else panic("a landing performs something")
    states.push(walk.state(step, node.next.map(next => Place { ..place, node: next })))
  }

  states
}

data Place { function: Size, node: Size }

type Walk {
  flows: List<Flow>,
  waiting: Deque<Place> = Deque(),
  state_numbers: Map<Place, Size> = Map(),
  variable_numbers: Map<Size, Size> = Map(),
}

fn Walk.state(edit self, code: Code, take places: List<Place>) -> State {
  var step = code.tokens
  for variable in code.variables {
    unused = @variable_numbers.size
    step.add(
      if variable == 0 {
        "\nglobal"
      } else {
        "\n{@variable_numbers.get_or_insert(variable, unused)}"
      }
    )
  }

  for function in code.bodies {
    places.push(Place { function, node: @flows[function].entry })
  }

  State { step, next: places.map(place => @state_number(place)) }
}

fn Walk.state_number(edit self, start: Place) -> Size {
  place = Place { ..start, node: @flows[start.function].landing(start.node) }
  if @state_numbers.get(place) is some(number) { return number }
  number = @state_numbers.size + 1
  @state_numbers[place] = number
  @waiting.push_back(place)
  number
}

// How many times each text occurs.
type Tally = Map<Text, Int>

spec fn includes(tally: Tally, wanted: Tally) -> Bool {
  every text, count in wanted { tally.has(text) and tally[text] >= count }
}

fn has_all(tally: Tally, wanted: Tally) -> Bool {
  claim result == includes(tally, wanted)

  wanted.all((text, count) => tally.get(text) is some(found) and found >= count)
}

// A message may end with the place of a declaration, which moves when the code above it is rebuilt.
fn doubts_of(file: File) -> Tally {
  var tally = Tally()
  for doubt in file.doubts { tally.increment(doubt.message.cut_text(" (declared at ").0) }
  tally
}

fn knots_of(file: File) -> Tally {
  var tally = Tally()
  for part in knot_parts(file) { tally.increment(part) }
  tally
}

// Unlike the states, this includes code that can never run.
fn steps_of(file: File) -> Tally {
  var tally = Tally()
  for function in file.functions {
    for node in Flow.of(function.body).nodes {
      if node.step is some(step) { tally.increment(step.tokens) }
    }
  }

  tally
}

// Only the words count, because go/format may change a comment's spaces and bullets. If there are
// none, as in a rule of dashes, the marks count instead.
fn comments_of(file: File) -> Tally {
  var tally = Tally()
  for comment in file.comments {
    words = comment.bytes.filter(byte => byte.is_letter() or byte.is_digit() or byte > 127)
    text = if words.is_empty() { comment.words().list().join("") } else { words.utf8_lossy() }
    if text != "//" { tally.increment(text) }
  }

  tally
}
