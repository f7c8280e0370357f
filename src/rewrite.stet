// Chooses one function's versions. This only proposes: the check module decides what's printed.
import ./draft { Draft }
import ./syntax { Arm, Function, Version }
import ./uses { Uses }

pub data Rewritten {
  plain: Version? = none,    // This is none unless it has fewer gotos.
  flagged: Version? = none,  // And this is none unless it has fewer still.
  held_up: List<Text> = [],  // The labels for which a rule gave up.
}

// `retry` has no versions unless the rules could remove more gotos once the empty ifs had gone.
pub data Rewrites { first: Rewritten = Rewritten {}, retry: Rewritten = Rewritten {} }

spec fn removes_gotos(rewritten: Rewritten, original: Arm, adds_flags: Bool) -> Bool {
  (if rewritten.plain is some(plain) { plain.body.goto_count() < original.goto_count() })
    and if rewritten.flagged is some(flagged) {
      adds_flags and flagged.body.goto_count() < (rewritten.plain?.body else original).goto_count()
    }
}

// `uses` is shared by all the functions of a file.
pub fn rewrite(original: Function, edit uses: Uses, adds_flags: Bool = false) -> Rewrites {
  claim removes_gotos(result.first, original.body, adds_flags)
  claim removes_gotos(result.retry, original.body, adds_flags)

  if original.body.goto_count() == 0 { return Rewrites {} }
  rebuilt = Draft.of(original.body)
  var rewrites = Rewrites { first: versions_of(original, rebuilt, edit uses, adds_flags) }
  if rewrites.first.plain is some(plain)
      and plain.body.goto_count() > 0
      and not plain.dropped.is_empty()
      and retried(original, rebuilt, edit uses) is some(draft) {
    rewrites.retry = versions_of(original, draft, edit uses, adds_flags)
  }

  rewrites
}

fn versions_of(original: Function, rebuilt: Draft, edit uses: Uses, adds_flags: Bool) -> Rewritten {
  claim removes_gotos(result, original.body, adds_flags)

  plain = version_with_fewer(original.body.goto_count(), original, rebuilt, edit uses)
  var rewritten = Rewritten { plain, held_up: rebuilt.work.obstacles.keys() }
  fewest = (plain?.body else original.body).goto_count()
  if adds_flags and fewest > 0 {
    rewritten.flagged = flagged_with_fewer(fewest, original, rebuilt, edit uses)
  }

  rewritten
}

// An empty if may have been all that stood in a flag's way, as code that can never run.
fn flagged_with_fewer(gotos: Int, original: Function, rebuilt: Draft, edit uses: Uses) -> Version? {
  claim if result is some(version) { version.body.goto_count() < gotos }

  first = version_with_fewer(gotos, original, rebuilt.with_flags(original), edit uses)
  fewest = first?.body.goto_count() else gotos
  if fewest == 0 { return first }

  closed_up = rebuilt.without_empty_ifs(original, edit uses)
  if closed_up.work.dropped.size == rebuilt.work.dropped.size { return first }
  version_with_fewer(fewest, original, closed_up.with_flags(original), edit uses) else first
}

// Empty ifs go last, so that they make no difference to which functions are rewritten, or how.
fn version_with_fewer(
  gotos: Int,
  original: Function,
  take draft: Draft,
  edit uses: Uses,
) -> Version? {
  claim if result is some(version) { version.body.goto_count() < gotos }

  if draft.body.goto_count() >= gotos { return none }
  version = draft.without_empty_ifs(original, edit uses).finished()
  if version.body.goto_count() < gotos { version } else { none }
}

// An empty if may have been all that kept a goto from becoming a break or a return, say.
fn retried(original: Function, take draft: Draft, edit uses: Uses) -> Draft? {
  closed_up = draft.without_empty_ifs(original, edit uses)
  gotos = closed_up.body.goto_count()
  again = closed_up.after_rules()
  if again.body.goto_count() >= gotos { return none }
  retried(original, again, edit uses) else again
}
