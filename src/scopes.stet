// Finds a name whose meaning would change if some statements were moved.
import ./syntax { Arm, Code, Logic, Name, Statement, Test }

// The names that these statements add to their own block.
pub fn declared_by(statements: [Statement]) -> List<Name> {
  var names = List<Name>()
  each_action(statements, code => names.extend(code.names.declares))
  names
}

// The names that can be seen in an arm of a statement, and not outside it.
pub fn declared_in(statement: Statement, index: Int) -> List<Name> {
  var names = declared_by(statement.arms[index].statements)
  each_header(statement, code => names.extend(code.names.declares))
  names
}

pub fn used_by(statements: [Statement]) -> Set<Name> {
  var names = Set<Name>()
  each_code(statements, code => names.extend(code.names.uses))
  names
}

// What stops a run of statements from going into a new block where it is.
pub fn obstacle_to_block(arm: Arm, from: Int, to: Int) -> Name? {
  run = arm.statements[from..to]
  declared = declared_by(run)
  if declared.is_empty() { return none }

  // In a new block, `:=` would declare a second variable where it had assigned to the first.
  var reused = List<Name>()
  each_action(run, code => reused.extend(code.names.reuses))
  if reused.first_where(name => not declared.has(name)) is some(name) { return name }

  used_later = used_by(arm.statements[to..])
  declared.first_where(name => used_later.has(name))
}

// What stops a run from being moved past some declarations, into their scope or out of it.
pub fn obstacle_to_move(run: [Statement], passed: [Name]) -> Name? {
  if passed.is_empty() { return none }

  var inner = Set<Name>()
  each_code(run, code => inner.extend(code.names.declares))
  var spellings = Set.of(declared_by(run).map(name => name.text))
  for name in used_by(run) {
    if not inner.has(name) { spellings.add(name.text) }
  }

  passed.first_where(name => name.text != "_" and spellings.has(name.text))
}

// Visits the simple statements that aren't in an inner block.
fn each_action(statements: [Statement], visitor: fn(Code)) {
  for statement in statements {
    if statement.kind is :action(code) { visitor(code) }
    if statement.kind is :knot { each_action(statement.arms[0].statements, visitor) }
  }
}

fn each_code(statements: [Statement], visitor: fn(Code)) {
  for outer in statements {
    outer.visit(statement => {
      if statement.kind is :action(code) | :stop(code) { visitor(code) }
      each_header(statement, visitor)
    })
  }
}

fn each_header(statement: Statement, visitor: fn(Code)) {
  match statement.kind {
    :branch(branch) => {
      if branch.setup is some(code) { visitor(code) }
      each_test(branch.condition.logic, test => visitor(test.code))
    }
    :for_loop(header) => {
      if header.setup is some(code) { visitor(code) }
      if header.condition is some(condition) {
        each_test(condition.logic, test => visitor(test.code))
      }

      if header.step is some(code) { visitor(code) }
    }
    :range_loop(range) => visitor(range.header)
    :choice(choice) => {
      visitor(choice.header)
      for arm in statement.arms {
        for value in arm.values { visitor(value) }
      }
    }
    :action(_) | :stop(_) | :label(_) | :goto(_) | :exit(_) | :fall_through | :block | :knot => {}
  }
}

pub fn each_test(logic: Logic, visitor: fn(Test)) {
  match logic {
    :test(test) => visitor(test)
    :negation(inner) => each_test(inner, visitor)
    :both(left, right) | :either(left, right) => {
      each_test(left, visitor)
      each_test(right, visitor)
    }
  }
}
