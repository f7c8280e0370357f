// The graph of which statement can follow which. This is the one place that says what Go's control
// flow means to the check, so it shares no code with the rewriting.
import graph { Graph }
import ./syntax { Arm, Choice, Code, Logic, Loop, RangeLoop, Statement }

pub data Node {
  step: Code?,       // What's performed here. A label or a jump performs nothing.
  next: List<Size>,  // A node for each outcome. A test has true first.
  statement: Size,   // The id of the statement that it's a part of.
  line: Size,
  harmless_test: Size? = none,  // Its id, if it's a test that changes nothing and can't panic.
}

pub type Flow { pub readonly nodes: List<Node>, pub readonly entry: Size }

const returned: Size = 0  // The end of a function acts as a bare return.
const stuck: Size = 1     // A loop that performs nothing, or a select that has nothing to do.

pub fn Flow.of(body: Arm) -> Flow {
  ends = ["return", "stuck"].map(word => {
    Node { step: Code { text: word, tokens: word }, next: [], statement: 0, line: 0 }
  })

  var builder = Builder { nodes: ends }
  entry = builder.arm(body, returned, none)
  Flow { nodes: builder.nodes, entry }
}

pub fn Flow.graph(self) -> Graph {
  Graph.of_lists(@nodes.map(node => node.next.map(next => Int(next))))
}

// The nodes that can be reached from the entry.
pub fn Flow.reached(self) -> List<Size> {
  // allow(slow-guard): It only tests the one start.
  @graph().reachable([@entry]).map(node => Size(node))
}

// The first node that performs something, from this one on.
pub fn Flow.landing(self, start: Size) -> Size {
  var at = start
  for _ in 0..@nodes.size {
    if @nodes[at].step is not none { return at }
    at = @nodes[at].next[0]
  }

  stuck
}

// Takes out the tests with these ids, in turn, but only those that make no difference by then.
pub fn Flow.drop_tests(edit self, ids: [Size]) {
  // Nothing but a harmless test is ever taken out.
  claim @entry == old @entry and @nodes.size == (old @nodes).size
  claim every at, node in old @nodes { node.harmless_test is not none or @nodes[at] == node }

  if ids.is_empty() { return }
  var places = Map<Size, Size>()
  for at, node in @nodes {
    if node.harmless_test is some(id) { places[id] = at }
  }

  for id in ids {
    if places.get(id) is some(at) { @drop_test(at) }
  }
}

// The test becomes a jump to where both of its outcomes led.
fn Flow.drop_test(edit self, at: Size) {
  claim @entry == old @entry and @nodes.size == (old @nodes).size
  claim every other, node in old @nodes {
    @nodes[other] == node
      or (other == at
        and node.harmless_test is not none
        and @nodes[at].next is [target]
        and node.next.has(target)
        and every next in node.next { (old self).outcome(next) == (old self).outcome(target) })
  }

  [if_true, if_false] = copy @nodes[at].next else return
  if @nodes[at].harmless_test is none or @outcome(if_true) != @outcome(if_false) { return }
  @nodes[at].step = none
  @nodes[at].next = [if_true]
}

// Like a landing, but all bare returns count as one.
fn Flow.outcome(self, start: Size) -> Size {
  at = @landing(start)
  if @nodes[at].step?.tokens == "return" { returned } else { at }
}

// Works from the last statement to the first. Each method is given the node that comes after its
// code, and returns the node at which that code starts.
type Builder {
  nodes: List<Node>,
  labels: Map<Text, Size> = Map(),
  break_targets: Map<Size, Size> = Map(),  // These two are by the id of the loop or switch.
  continue_targets: Map<Size, Size> = Map(),
  iterators: Int = 0,  // How many loops with an iterator are around the current statement.
}

fn Builder.add(edit self, take step: Code?, take next: List<Size>, statement: Statement) -> Size {
  // A step in an iterator's loop runs before the iterator ends, so it differs from one after it.
  // A bare return works nothing out, and so is the same in both places.
  if @iterators > 0 and edit step is some(code) and code.tokens != "return" {
    code.tokens.add(" in iterator {@iterators}")
  }

  @nodes.push(Node { step, next, statement: statement.id, line: statement.line })
  @nodes.size - 1
}

fn Builder.perform(edit self, code: Code?, after: Size, statement: Statement) -> Size {
  if code is none { after } else { @add(code, [after], statement) }
}

fn Builder.arm(edit self, arm: Arm, after: Size, next_case: Size?) -> Size {
  var start = after
  for statement in reverse arm.statements { start = @statement(statement, start, next_case) }
  start
}

// A goto may be met before its label, so the label's node is filled in later.
fn Builder.label(edit self, name: Str, statement: Statement) -> Size {
  if @labels.get(name) is some(node) { return node }
  node = @add(none, [], statement)
  @labels[name] = node
  node
}

fn Builder.statement(edit self, statement: Statement, after: Size, next_case: Size?) -> Size {
  match statement.kind {
    :action(code) => @add(code, [after], statement)
    :stop(code) => @add(code, [], statement)
    :label("_") => @add(none, [after], statement)  // It may be repeated, and no goto can use it.
    :label(name) => {
      node = @label(name, statement)
      @nodes[node] = Node {
        step: none,
        next: [after],
        statement: statement.id,
        line: statement.line,
      }

      node
    }
    :goto(jump) => {
      target = @label(jump.label, statement)
      @add(none, [target], statement)
    }
    :exit(exit) => {
      target = (if exit.continues { @continue_targets } else { @break_targets }).get(exit.owner)
        else panic("an exit is inside its owner")
      @add(none, [target], statement)
    }
    :fall_through => next_case else panic("go/types only allows fallthrough before another case")
    :branch(branch) => {
      if_true = @arm(statement.arms[0], after, none)
      if_false = @arm(statement.arms[1], after, none)
      first_test = @tests(branch.condition.logic, if_true, if_false, statement)
      @perform(branch.setup, first_test, statement)
    }
    :for_loop(header) => @for_loop(header, statement, after)
    :range_loop(range) => @range_loop(range, statement, after)
    :choice(choice) => @choice(choice, statement, after)
    :block | :knot => @arm(statement.arms[0], after, none)
  }
}

fn Builder.tests(
  edit self,
  logic: Logic,
  if_true: Size,
  if_false: Size,
  statement: Statement,
) -> Size {
  match logic {
    :test(test) => {
      node = @add(test.code, [if_true, if_false], statement)
      if test.is_harmless { @nodes[node].harmless_test = test.id }
      node
    }
    :negation(inner) => @tests(inner, if_false, if_true, statement)
    :both(left, right) => {
      second = @tests(right, if_true, if_false, statement)
      @tests(left, second, if_false, statement)
    }
    :either(left, right) => {
      second = @tests(right, if_true, if_false, statement)
      @tests(left, if_true, second, statement)
    }
  }
}

fn Builder.for_loop(edit self, header: Loop, statement: Statement, after: Size) -> Size {
  top = @add(none, [], statement)
  var step = @perform(header.step, top, statement)
  if header.setup is some(setup) and not setup.names.declares.is_empty() {
    // Each turn gets its own copy of these variables, which a closure can notice.
    step = @add(Code { text: "", tokens: "copy the loop's variables" }, [step], statement)
  }

  var start = @loop_body(statement, step, after)
  if header.condition is some(condition) {
    start = @tests(condition.logic, start, after, statement)
  }

  @nodes[top].next = [start]
  @perform(header.setup, top, statement)
}

fn Builder.range_loop(edit self, range: RangeLoop, statement: Statement, after: Size) -> Size {
  top = @add(range.header, [], statement)
  @iterators += Int(range.has_iterator)
  body = @loop_body(statement, top, after)
  @iterators -= Int(range.has_iterator)
  @nodes[top].next = [body, after]
  @add(range.header, [top], statement)  // Starting a range again differs from going on with it.
}

fn Builder.loop_body(edit self, statement: Statement, again: Size, after: Size) -> Size {
  @break_targets[statement.id] = after
  @continue_targets[statement.id] = again
  @arm(statement.arms[0], again, none)
}

// Each value of each case is a test, and the default case comes after them all.
fn Builder.choice(edit self, choice: Choice, statement: Statement, after: Size) -> Size {
  @break_targets[statement.id] = after
  var start = if choice.kind is :select { stuck } else { after }
  var next_case: Size? = none
  var last_first = List<(Code, Size)>()
  for arm in reverse statement.arms {
    body = @arm(arm, after, next_case)
    next_case = body
    if arm.values.is_empty() { start = body }

    // The variable of a type switch only has a case's type if that case has no other.
    word = if choice.kind is :types and arm.values.size > 1 { "shared case" } else { "case" }
    for value in reverse arm.values {
      last_first.push((Code { ..value, tokens: "{word} {value.tokens}" }, body))
    }
  }

  if choice.kind is :constants { last_first.sort_by(((value, _)) => value.tokens[..]) }
  for (value, body) in last_first { start = @add(value, [body, start], statement) }
  @add(choice.header, [start], statement)
}
