// Fills in the setup, condition and step of a loop, as in `for i = 1; i <= n; i++`.
import ./conditions
import ./context { has_exit }
import ./scopes
import ./short_circuits { plain_test }
import ./sweep { Site }
import ./syntax { Arm, Code, Condition, Exit, Loop, Name, Statement }

// The last statement is the step if it advances a variable that the loop starts by testing.
pub fn take_counter(edit arm: Arm, site: Site) -> Bool {
  statement = arm.statements[site.position]
  step = possible_step(statement) else return false
  counter = step.assigns else return false
  if not statement.is_rebuilt
      or not advances(step, counter)
      or not tests_first(statement, counter) {
    return false
  }

  move_step(edit arm.statements[site.position])
  true
}

// Any assignment is worth making the step if gotos lead to it, since they can then be continues.
pub fn take_target_as_step(edit arm: Arm, site: Site) -> Bool {
  statement = arm.statements[site.position]
  if possible_step(statement) is none { return false }
  body = statement.arms[0].statements
  if body.get(body.size - 2)?.kind is not some(:label(_)) { return false }

  move_step(edit arm.statements[site.position])
  true
}

// The assignment that ends a loop's body, if every way round the loop runs it. A loop with a setup
// is left alone, because Go copies the variables that one declares just before the step.
fn possible_step(statement: Statement) -> read Code? {
  :for_loop(Loop { setup: none, step: none, .. }) = statement.kind else return none
  body = statement.arms[0].statements
  :action(code) = (try body.last()).kind else return none
  if code.assigns is none or has_exit(statement, continues: true) { return none }
  if scopes.declared_by(body).any(name => code.names.uses.has(name)) { return none }
  code
}

fn advances(assignment: Code, variable: Name) -> Bool {
  not assignment.tokens.starts_with("{variable.text} = ")
    or assignment.names.uses.count(name => name == variable) > 1
}

fn tests_first(statement: Statement, variable: Name) -> Bool {
  :for_loop(header) = statement.kind else return false
  logic = header.condition?.logic else plain_test(statement.arms[0].statements[0]) else return false
  var is_tested = false
  scopes.each_test(logic, test => if test.code.names.uses.has(variable) { is_tested = true })
  is_tested
}

fn move_step(edit statement: Statement) {
  step = statement.arms[0].statements.pop() else panic("the body ends with the step")
  :action(code) = step.kind else panic("a step is an assignment")
  statement.above.append(step.comments())
  if edit statement.kind is :for_loop(header) { header.step = code }
}

//     for { if c { break }; A }   becomes   for !c { A }
pub fn take_condition(edit arm: Arm, site: Site) -> Bool {
  statement = arm.statements[site.position]
  :for_loop(Loop { condition: none, .. }) = statement.kind else return false
  first = statement.arms[0].statements.first() else return false
  logic = plain_test(first) else return false
  [only] = first.arms[0].statements else return false
  if not statement.is_rebuilt
      or only.kind != :exit(Exit { continues: false, owner: statement.id }) {
    return false
  }

  condition = conditions.negated(Condition { logic })
  edit owner = arm.statements[site.position]
  owner.above.append(owner.arms[0].statements.remove(0).comments())
  if edit owner.kind is :for_loop(header) { header.condition = condition }
  true
}

// An assignment to the step's variable, just before the loop, is its setup.
pub fn take_setup(edit arm: Arm, site: Site) -> Bool {
  statement = arm.statements[site.position]
  :for_loop(Loop { setup: none, step: some(step), .. }) = statement.kind else return false
  previous = arm.statements.get(site.position - 1) else return false
  :action(setup) = copy previous.kind else return false
  if not statement.is_rebuilt or setup.assigns is none or setup.assigns != step.assigns {
    return false
  }

  comments = previous.above + previous.beside
  _ = arm.statements.remove(site.position - 1)
  arm.add_comments(site.position - 1, comments)
  if edit arm.statements[site.position - 1].kind is :for_loop(header) { header.setup = setup }
  true
}
