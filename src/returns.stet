// Replaces a goto with the return, break or continue that it lands on. Nothing else is ever copied.
import ./branches { max_guarded, only_target }
import ./context { goes_on }
import ./scopes
import ./sweep { Site, sweep }
import ./syntax { Arm, Code, Kind, Name, Statement, size_of }
import ./work { Work }

// A guard that skips a lot of code is better as a bare return than as an if around all of it.
//
//     if c { goto L }; A; L: return   becomes   if c { return }; A; return
pub fn return_from_guards(edit arm: Arm, site: Site, edit work: Work) -> Bool {
  (label, landing) = landing_at(arm, site, edit work) else return false
  if landing is :stop(code) and code.tokens != "return" { return false }

  var is_changed = false
  for user in site.outline.users_of(site.position) {
    if user < site.position
        and arm.statements[user].kind is :branch(_)
        and only_target(arm.statements[user].arms[0]) == label
        and size_of(arm.statements[user + 1..site.position]) > max_guarded {
      arm.statements[user].arms[0].statements[0].kind = landing
      is_changed = true
    }
  }

  if is_changed { remove_if_dead(edit arm, site.position + 1, label) }
  is_changed
}

// This is for any goto that couldn't become an if, and isn't a break or a continue as it stands.
pub fn return_early(edit arm: Arm, site: Site, edit work: Work) -> Bool {
  (label, landing) = landing_at(arm, site, edit work) else return false
  is_changed = sweep(edit arm, site.context, (edit inner, place) => {
    is_wanted = inner.statements[place.position].free_target() == label
      and place.context.exit_to(label) is none
    if is_wanted { inner.statements[place.position].kind = landing }
    is_wanted
  })

  if is_changed { remove_if_dead(edit arm, site.position + 1, label) }
  is_changed
}

// The label at this site and what follows it, if that can be copied to the label's gotos.
fn landing_at(arm: Arm, site: Site, edit work: Work) -> (Text, Kind)? {
  :label(label) = arm.statements[site.position].kind else return none
  next = arm.statements.get(site.position + 1) else {
    if not site.context.is_function { return none }
    return (label, :stop(Code { text: "return", tokens: "return" }))
  }

  if not (next.kind is :exit(_) or (next.kind is :stop(code) and is_simple_return(code))) {
    return none
  }

  // An iterator may change a result as it ends, which is after a return in its loop has read it.
  if next.kind is :stop(code) and code.tokens != "return" and leaves_iterator(arm, site, label) {
    return none
  }

  if obstacle(arm, site, next, _ => true) is none { return (label, next.kind) }

  // The report only blames a name that's declared around one of the gotos.
  if obstacle(arm, site, next, inner => inner.statements.any(own => own.leads_to(label)))
      is some(name) {
    _ = work.give_up(label, name)
  }

  none
}

// It has no call, function literal or composite literal.
fn is_simple_return(code: Code) -> Bool {
  code.tokens.starts_with("return") and not code.tokens.has('(') and not code.tokens.has('{')
}

// Whether one of the label's gotos leaves a loop that has an iterator.
fn leaves_iterator(arm: Arm, site: Site, label: Text) -> Bool {
  var is_found = false
  for user in site.outline.users_of(site.position) {
    arm.statements[user].visit(statement => {
      if statement.has_iterator() and statement.leads_to(label) { is_found = true }
    })
  }

  is_found
}

// A name that may mean something else at one of the gotos, going by the inner arms that count.
fn obstacle(arm: Arm, site: Site, landing: Statement, counts: fn(Arm) -> Bool) -> Name? {
  :stop(code) = landing.kind else return none
  if code.names.uses.is_empty() { return none }

  users = site.outline.users_of(site.position)
  from = min(site.position, try users.first())
  to = max(site.position, try users.last()) + 1
  var passed = scopes.declared_by(arm.statements[from..to])
  for user in users {
    arm.statements[user].visit(statement => {
      for index, inner in statement.arms {
        if counts(inner) { passed.append(scopes.declared_in(statement, index)) }
      }
    })
  }

  scopes.obstacle_to_move([landing], passed)
}

fn remove_if_dead(edit arm: Arm, position: Int, label: Text) {
  if 2 <= position < arm.statements.size
      and not goes_on(arm.statements[position - 2])
      and not arm.statements.any(statement => statement.leads_to(label)) {
    arm.remove(position)
  }
}
