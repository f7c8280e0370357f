// Rewrites one function. This only proposes: the check module decides what's printed.
import ./branches
import ./context { Context }
import ./exits
import ./knots
import ./sweep { Site, sweep }
import ./syntax { Arm }
import ./tidy { tidy }
import ./work { Work }

pub data Rewritten {
  body: Arm?,                          // This is none unless it has fewer gotos.
  obstacles: Map<Text, Text> = Map(),  // For a label, a name that a rewrite would harm.
}

pub fn rewrite(original: Arm) -> Rewritten {
  claim if result.body is some(body) { body.goto_count() < original.goto_count() }

  if original.goto_count() == 0 { return Rewritten { body: none } }
  (body, work) = restructure(original)
  is_better = body.goto_count() < original.goto_count()
  Rewritten { body: if is_better { body } else { none }, obstacles: work.obstacles }
}

fn restructure(take body: Arm) -> (Arm, Work) {
  var work = Work.new(body)
  knots.pin(edit body)
  simplify(edit body, Rule.all, edit work)
  knots.unwrap(edit body)
  exits.add_labels(edit body, edit work)
  (body, work)
}

// A rule is only tried once those before it have nothing left to do.
type Rule = lift_else | absorb_skipped_code

fn Rule.apply(self, edit arm: Arm, site: Site, edit work: Work) -> Bool {
  match self {
    :lift_else => branches.lift_else(edit arm, site)
    :absorb_skipped_code => branches.absorb_skipped_code(edit arm, site, edit work)
  }
}

fn simplify(edit body: Arm, rules: [Rule], edit work: Work) {
  context = Context {}
  loop {
    while tidy(edit body, context) {}
    is_changed = rules.any(rule => {
      sweep(edit body, context, (edit arm, site) => rule.apply(edit arm, site, edit work))
    })

    if not is_changed { return }
  }
}
