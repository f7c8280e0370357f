// Decides whether a rewritten file may be printed. It reads the finished text afresh, so it takes
// nothing on trust from the rewriting or the printer.
import ./flag_states { FlagState, performed_with_flags, steps_in_order, without_flags }
import ./flag_uses { flag_uses }
import ./flow { Flow }
import ./golang { InvalidGo, SourceFile }
import ./knot_parts { knot_parts }
import ./lockstep { act_alike }
import ./syntax { Code, File }

// Formatted source that go/types accepts, apart from any doubts. `file` is what was read from it.
pub type Approved {
  pub readonly source: Text,
  pub readonly file: File,
  pub readonly original: File,
  flag_counts: List<Size>,  // How many flags each function of `file` starts by declaring.
  dropped: Dropped,
}
  // Whichever way each test goes, it performs the original's statements in the same order.
  // All that it does besides is to set and test its flags, and all that it leaves out is tests
  // that make no difference.
  claim every outcomes: List<Int> {
    performed_with_flags(states_of(@original, [], @dropped), outcomes)
      == performed_with_flags(states_of(@file, @flag_counts, []), outcomes)
  }

  claim @file.goto_count() <= @original.goto_count()

  // Each loop with several entrances is as it was, and the same gotos still lead into it.
  claim includes(knots_of(@file), knots_of(@original))

  // No statement or comment is missing, apart from those tests.
  claim includes(steps_of(@file, @flag_counts, []), steps_of(@original, [], @dropped))
  claim includes(comments_of(@file), comments_of(@original))

  // go/types has no doubt about it that it didn't have about the original, apart from those that
  // may vary.
  claim includes(doubts_of(@original), doubts_of(@file))

// For each function of the original, the ids of the tests that are said to have been dropped, in
// the order that they were. It needn't be trusted, since a test that makes a difference stays in
// its graph.
pub type Dropped = List<List<Size>>

pub type Fault =
  | invalid_go(Text)
  | new_doubt
  | acts_differently
  | more_gotos
  | changed_knot
  | lost_statement
  | lost_comment

// `original` has to be read from formatted source too, since formatting respells some numbers.
pub fn approve(
  original: File,
  draft: SourceFile,
  others: [SourceFile],
  flag_counts: List<Size> = [],
  dropped: Dropped = [],
) -> Approved {
  claim if succeeds { result.original == original }
  claim if succeeds { golang.was_formatted(result.source) }
  claim if succeeds { golang.was_read(result.source, result.file) }

  (source, file) = {
    formatted = golang.format_fully(draft.text)
    (formatted, golang.read(SourceFile { name: draft.name, text: formatted }, others).file)
  } catch InvalidGo(invalid) {
    fail Fault.invalid_go(without_place(invalid.problems[0]))
  }

  if not has_all(doubts_of(original), doubts_of(file)) { fail Fault.new_doubt }
  before = without_flags(states_of(original, [], dropped)) else panic("the original has no flags")
  after = without_flags(states_of(file, flag_counts, [])) else fail Fault.acts_differently
  if not act_alike(before, after) { fail Fault.acts_differently }
  if file.goto_count() > original.goto_count() { fail Fault.more_gotos }
  if not has_all(knots_of(file), knots_of(original)) { fail Fault.changed_knot }
  if not has_all(steps_of(file, flag_counts, []), steps_of(original, [], dropped)) {
    fail Fault.lost_statement
  }

  if not has_all(comments_of(file), comments_of(original)) { fail Fault.lost_comment }

  Approved { source, file, original, flag_counts, dropped }
}

// The place is in a draft that nobody will see.
fn without_place(problem: Str) -> Text { problem.cut_text(": ").1 else problem }

fn flows_of(file: File, dropped: Dropped) -> List<Flow> {
  var flows = file.functions.map(function => Flow.of(function.body))
  for index, ids in dropped { flows[index].drop_tests(ids) }
  flows
}

// The whole file as one program. Its first step is all that's outside the functions, and a step
// that holds a function has one more outcome, which enters it.
//
// A step names its variables by number, in the order that a breadth-first search meets them. That
// order doesn't depend on the layout or the flags, so equal steps use the same variables.
fn states_of(file: File, flag_counts: [Size], dropped: Dropped) -> List<FlagState> {
  flags = flag_uses(file, flag_counts)
  var walk = Walk { flows: flows_of(file, dropped) }
  var states: List<FlagState> = [walk.state(file.code, [])]
  var variables: List<List<Size>> = [file.code.variables]
  while walk.waiting.pop_front() is some(place) {
    node = walk.flows[place.function].nodes[place.node]
    step = node.step else panic("a landing performs something")
    var state = walk.state(step, node.next.map(next => Place { ..place, node: next }))
    if flags[place.function].operation(step) is some(operation) { state.operation = operation }
    states.push(state)
    variables.push(step.variables)
  }

  number_variables(edit states, variables)
  states
}

fn number_variables(edit states: List<FlagState>, variables: [List<Size>]) {
  var numbers = Map<Size, Size>()
  for at in steps_in_order(states) {
    :perform(step) = edit states[at].operation else panic("it's a step")
    for variable in variables[at] {
      unused = numbers.size
      step.add(
        if variable == 0 { "\nglobal" } else { "\n{numbers.get_or_insert(variable, unused)}" }
      )
    }
  }
}

data Place { function: Size, node: Size }

type Walk {
  flows: List<Flow>,
  waiting: Deque<Place> = Deque(),
  state_numbers: Map<Place, Size> = Map(),
}

fn Walk.state(edit self, code: Code, take places: List<Place>) -> FlagState {
  for function in code.bodies {
    places.push(Place { function, node: @flows[function].entry })
  }

  FlagState { operation: :perform(code.tokens), next: places.map(place => @state_number(place)) }
}

fn Walk.state_number(edit self, start: Place) -> Size {
  place = Place { ..start, node: @flows[start.function].landing(start.node) }
  if @state_numbers.get(place) is some(number) { return number }
  number = @state_numbers.size + 1
  @state_numbers[place] = number
  @waiting.push_back(place)
  number
}

// How many times each text occurs.
type Tally = Map<Text, Int>

spec fn includes(tally: Tally, wanted: Tally) -> Bool {
  every text, count in wanted { tally.has(text) and tally[text] >= count }
}

fn has_all(tally: Tally, wanted: Tally) -> Bool {
  claim result == includes(tally, wanted)

  wanted.all((text, count) => tally.get(text) is some(found) and found >= count)
}

// A message may end with the place of a declaration, which moves when the code above it is rebuilt.
fn doubts_of(file: File) -> Tally {
  var tally = Tally()
  for doubt in file.doubts {
    if not doubt.may_vary { tally.increment(doubt.message.cut_text(" (declared at ").0) }
  }

  tally
}

fn knots_of(file: File) -> Tally {
  var tally = Tally()
  for part in knot_parts(file) { tally.increment(part) }
  tally
}

// Unlike the states, this includes code that can never run.
fn steps_of(file: File, flag_counts: [Size], dropped: Dropped) -> Tally {
  flows = flows_of(file, dropped)
  var tally = Tally()
  for index, flags in flag_uses(file, flag_counts) {
    for node in flows[index].nodes {
      if node.step is some(step) and flags.operation(step) is none { tally.increment(step.tokens) }
    }
  }

  tally
}

// Only the words count, because go/format may change a comment's spaces and bullets. If there are
// none, as in a rule of dashes, the marks count instead.
fn comments_of(file: File) -> Tally {
  var tally = Tally()
  for comment in file.comments {
    words = comment.bytes.filter(byte => byte.is_letter() or byte.is_digit() or byte > 127)
    text = if words.is_empty() { comment.words().list().join("") } else { words.utf8_lossy() }
    if text != "//" { tally.increment(text) }
  }

  tally
}
