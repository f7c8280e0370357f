// Rewrites one function. This only proposes: the check module decides what's printed.
import ./context { Context }
import ./exits
import ./knots
import ./syntax { Arm }
import ./tidy { tidy }
import ./work { Work }

// Returns none unless it finds a body with fewer gotos.
pub fn rewrite(original: Arm) -> Arm? {
  claim if result is some(body) { body.goto_count() < original.goto_count() }

  if original.goto_count() == 0 { return none }
  body = restructure(original)
  if body.goto_count() < original.goto_count() { body } else { none }
}

fn restructure(take body: Arm) -> Arm {
  var work = Work.new(body)
  knots.pin(edit body)
  while tidy(edit body, Context {}) {}
  knots.unwrap(edit body)
  exits.add_labels(edit body, edit work)
  body
}
