// Drops the ifs that the rebuilding has left with nothing in them.
//
//     if c { A } else if d = m - 5; d < 0 {}   becomes   if c { A } else { d = m - 5 }
import ./scopes
import ./syntax { Arm, Branch, Statement, Test }
import ./uses { Uses }
import ./work { Work }

pub type EmptyIfs {
  meant: Set<Size>,  // The ids of those that were empty in the source.
}

pub fn EmptyIfs.new(original: Arm) -> EmptyIfs {
  var meant = Set<Size>()
  original.visit(statement => {
    // An else without comments isn't printed, so the rebuilding would have made that if empty.
    if is_empty(statement)
        and (not statement.arms[1].keeps_braces
          or not trimmed(statement.arms[1].closing).is_empty()) {
      meant.add(statement.id)
    }
  })

  EmptyIfs { meant }
}

fn is_empty(statement: Statement) -> Bool {
  statement.kind is :branch(_) and statement.arms.all(arm => arm.statements.is_empty())
}

// Returns whether it dropped any. It goes from the last test to the first, as the check needs.
pub fn EmptyIfs.drop(self, edit arm: Arm, edit work: Work, edit uses: Uses) -> Bool {
  var is_changed = false
  for position in reverse 0..arm.statements.size {
    if not arm.statements[position].can_look_into() { continue }
    for index in reverse 0..arm.statements[position].arms.size {
      edit inner = arm.statements[position].arms[index]
      sizes = (inner.statements.size, inner.closing.size)
      if @drop(edit inner, edit work, edit uses) { is_changed = true }
      if sizes != (inner.statements.size, inner.closing.size) {
        close_up(edit arm, position, index)
      }
    }

    statement = arm.statements[position]
    if statement.kind is :branch(branch)
        and is_empty(statement)
        and not @meant.has(statement.id)
        and give_up_tests(branch, edit work, edit uses) {
      leave_setup(edit arm, position)
      is_changed = true
    }
  }

  is_changed
}

// Returns false if the package might act differently without them, or Go would refuse it.
fn give_up_tests(branch: Branch, edit work: Work, edit uses: Uses) -> Bool {
  if branch.setup is some(setup) and not setup.names.declares.is_empty() { return false }

  var tests = List<Test>()
  scopes.each_test(branch.condition.logic, test => if not test.is_flag { tests.push(test) })
  if not tests.all(test => test.is_harmless) or not uses.give_up(tests) { return false }
  for test in reverse tests { work.dropped.push(test.id) }
  true
}

// Replaces an empty if with its setup and its comments.
fn leave_setup(edit arm: Arm, position: Size) {
  edit statement = arm.statements[position]
  :branch(branch) = copy statement.kind else panic("it's an if")
  comments =
    statement.arms.take().flat_map(inner => trimmed(inner.closing)) + statement.beside.take()
  if branch.setup is some(setup) { statement.kind = :action(setup) }
  arm.add_comments(position + 1, comments)
  if branch.setup is none { arm.remove(position) }
}

// Sees to a statement, one of whose arms has just lost something.
fn close_up(edit arm: Arm, position: Size, index: Size) {
  edit statement = arm.statements[position]
  if statement.kind is not :branch(_) { return }

  edit inner = statement.arms[index]
  if index == 0 {
    // Tidying then turns it round, if it has an else.
    if inner.statements.is_empty() { statement.is_rebuilt = true }
  } else if inner.statements is [] | [Statement { kind: :branch(_), .. }] {
    // This else won't have braces to hold its last comments.
    comments = trimmed(inner.closing.take())
    arm.add_comments(position + 1, comments)
  }
}

// Comments, without the blank lines before and after them.
fn trimmed(lines: [Text]) -> List<Text> {
  first = lines.find_where(line => not line.is_empty()) else return []
  last = lines.find_last_where(line => not line.is_empty()) else panic("there's a first")
  copy lines[first..last + 1]
}
