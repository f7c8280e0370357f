// Rewrites one function. This only proposes: the check module decides what's printed.
import ./branches
import ./context { Context }
import ./exits
import ./knots
import ./loops
import ./sweep { Site, sweep }
import ./syntax { Arm }
import ./tidy { tidy }
import ./work { Work }

pub data Rewritten {
  body: Arm?,                          // This is none unless it has fewer gotos.
  obstacles: Map<Text, Text> = Map(),  // For a label, a name that a rewrite would harm.
}

pub fn rewrite(original: Arm) -> Rewritten {
  claim if result.body is some(body) { body.goto_count() < original.goto_count() }

  if original.goto_count() == 0 { return Rewritten { body: none } }
  (body, work) = restructure(original)
  is_better = body.goto_count() < original.goto_count()
  Rewritten { body: if is_better { body } else { none }, obstacles: work.obstacles }
}

fn restructure(take body: Arm) -> (Arm, Work) {
  var work = Work.new(body)
  knots.pin(edit body)
  simplify(edit body, [:wrap_loop, :lift_else, :absorb_skipped_code], edit work)
  simplify(edit body, [:make_exit], edit work)
  knots.unwrap(edit body)
  exits.add_labels(edit body, edit work)
  (body, work)
}

type Rule = wrap_loop | lift_else | absorb_skipped_code | make_exit

fn Rule.apply(self, edit arm: Arm, site: Site, edit work: Work) -> Bool {
  match self {
    :wrap_loop => loops.wrap_loop(edit arm, site, edit work)
    :make_exit => exits.make_exit(edit arm, site)
    :lift_else => branches.lift_else(edit arm, site)
    :absorb_skipped_code => branches.absorb_skipped_code(edit arm, site, edit work)
  }
}

// Applies rules until none has anything to do. Each is only tried once those before it are done.
fn simplify(edit body: Arm, rules: [Rule], edit work: Work) {
  context = Context {}
  loop {
    while tidy(edit body, context) {}
    is_changed = rules.any(rule => {
      sweep(edit body, context, (edit arm, site) => rule.apply(edit arm, site, edit work))
    })

    if not is_changed { return }
  }
}
