// Turns trees back into Go source. Spacing is left to go/format.
import ./conditions
import ./syntax { Arm, Branch, Code, Exit, File, Loop, Statement, Version }

// `order` has the index of each function as it comes in the text, since a literal may have moved.
pub data Printed { text: Text, order: List<Size> }

// A function that isn't in `versions` is copied as it was written.
pub fn source(file: File, versions: Map<Size, Version>) -> Printed {
  var order = List<Size>()
  text = with_bodies(file.code.text, file, versions, edit order)
  Printed { text, order }
}

fn with_bodies(
  text: Str,
  file: File,
  versions: Map<Size, Version>,
  edit order: List<Size>,
) -> Text {
  var filled = ""
  for position, part in text.split('\0').list() {
    if position % 2 == 0 {
      filled.add(part)
      continue
    }

    index = Size(part.to_int() else panic("only an index stands between two zero bytes"))
    body = if versions.get(index) is some(new) {
      braced(new.body)
    } else {
      file.functions[index].text
    }

    order.push(index)
    filled.add(with_bodies(body, file, versions, edit order))
  }

  filled
}

fn braced(body: Arm) -> Text {
  var printer = Printer { text: "\{" }
  printer.arm(body, 1)
  printer.line("}", 0)
  printer.text
}

type Printer {
  text: Text,
  labels: Map<Size, Text> = Map(),  // By the id of the statement that has the label.
}

// A line is ended by the start of the next one, so that more can be added to it.
fn Printer.line(edit self, text: Str, depth: Int) {
  @text.push('\n')
  @text.add("\t".repeat(depth))
  @text.add(text)
}

fn Printer.comments(edit self, lines: [Text], depth: Int) {
  // A //line directive only works in the first column.
  for line in lines {
    @line(line, if line.starts_with("//line ") { 0 } else { depth })
  }
}

// Blank lines are left out at both ends of an arm.
fn Printer.arm(edit self, arm: Arm, depth: Int) {
  for position, statement in arm.statements {
    @comments(
      if position == 0 { from_first_comment(statement.above) } else { statement.above },
      depth,
    )
    @line("", depth)
    @statement(statement, depth)
    for comment in statement.beside { @text.add(" {comment}") }
  }

  last = arm.closing.find_last_where(line => not line.is_empty()) else return
  @comments(arm.closing[..last + 1], depth)
}

fn from_first_comment(lines: [Text]) -> [Text] {
  lines[(lines.find_where(line => not line.is_empty()) else lines.size)..]
}

fn Printer.statement(edit self, statement: Statement, depth: Int) {
  if statement.name is some(name) { @labels[statement.id] = name }
  match statement.kind {
    :action(code) | :stop(code) => @text.add(code.text)
    :label(name) => @text.add("{name}:")
    :goto(jump) => @text.add("goto {jump.label}")
    :exit(exit) => @exit(exit)
    :fall_through => @text.add("fallthrough")
    :branch(branch) => @branch(branch, statement.arms, [], depth)
    :for_loop(header) => @block("for {loop_header(header)}", statement.arms[0], depth)
    :range_loop(range) => @block(range.header.text, statement.arms[0], depth)
    :choice(choice) => @cases(choice.header, statement.arms, depth)
    :block => @block("", statement.arms[0], depth)
    :knot => panic("knots are unwrapped before they're printed")
  }
}

fn Printer.exit(edit self, exit: Exit) {
  @text.add(if exit.continues { "continue" } else { "break" })
  if exit.has_label {
    label = @labels.get(exit.owner) else panic("the owner of a labeled exit has a label")
    @text.add(" {label}")
  }
}

fn Printer.block(edit self, header: Str, body: Arm, depth: Int) {
  @text.add("{header} \{")
  @arm(body, depth + 1)
  @line("}", depth)
}

// An `else if` has no line above it, so its `comments` go inside it.
fn Printer.branch(edit self, branch: Branch, arms: [Arm], comments: [Text], depth: Int) {
  setup = if branch.setup is some(code) { "{code.text}; " } else { "" }
  @text.add("if {setup}{conditions.text(branch.condition)} \{")
  @comments(comments.filter(line => not line.is_empty()), depth + 1)
  @arm(arms[0], depth + 1)
  @line("}", depth)

  other = arms[1]
  if other.keeps_braces {
    @block(" else", other, depth)
  } else if other.statements is [only] and only.kind is :branch(next) {
    @text.add(" else ")
    @branch(next, only.arms, only.above + only.beside + other.closing, depth)
  } else if not other.statements.is_empty() or other.closing.any(line => not line.is_empty()) {
    @block(" else", other, depth)
  }
}

fn loop_header(header: Loop) -> Text {
  condition = header.condition.map(condition => conditions.text(condition)) else ""
  if header.setup is none and header.step is none { return condition }
  "{header.setup?.text else ""}; {condition}; {header.step?.text else ""}"
}

fn Printer.cases(edit self, header: Code, arms: [Arm], depth: Int) {
  @text.add("{header.text}\{")
  for arm in arms {
    @comments(arm.heading, depth)
    values = arm.values.map(value => value.text).join(", ")
    @line(if arm.values.is_empty() { "default:" } else { "case {values}:" }, depth)
    @arm(arm, depth + 1)

    // Only a closing brace may follow a label that has no statement.
    if arm.statements.last()?.kind is some(:label(_)) { @line(";", depth + 1) }
  }

  @line("}", depth)
}
