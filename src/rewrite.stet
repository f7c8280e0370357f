// Rewrites one function. This only proposes: the check module decides what's printed.
import ./branches
import ./context { Context }
import ./detours
import ./empty_ifs { EmptyIfs }
import ./exits
import ./flag_code
import ./flags { Flags, remove_untested }
import ./flow_order
import ./knots
import ./loop_headers
import ./loops
import ./polish
import ./returns
import ./short_circuits
import ./sweep { Site, sweep }
import ./switches
import ./syntax { Arm, Flag, Function, Version }
import ./tidy { remove_blank_labels, tidy, unwrap_idle }
import ./uses { Uses }
import ./work { Obstacle, Work }

pub data Rewritten {
  plain: Version? = none,                  // This is none unless it has fewer gotos.
  flagged: Version? = none,                // And this is none unless it has fewer still.
  obstacles: Map<Text, Obstacle> = Map(),  // By label.
}

// A body whose knots are still wrapped, and whose flags and exits' labels aren't yet declared.
data Draft { body: Arm, work: Work, flags: List<Flag> = [] }

// `retry` has no versions unless the rules could remove more gotos once the empty ifs had gone.
pub data Rewrites { first: Rewritten = Rewritten {}, retry: Rewritten = Rewritten {} }

spec fn removes_gotos(rewritten: Rewritten, original: Arm, adds_flags: Bool) -> Bool {
  (if rewritten.plain is some(plain) { plain.body.goto_count() < original.goto_count() })
    and if rewritten.flagged is some(flagged) {
      adds_flags and flagged.body.goto_count() < (rewritten.plain?.body else original).goto_count()
    }
}

// `uses` is shared by all the functions of a file.
pub fn rewrite(original: Function, edit uses: Uses, adds_flags: Bool = false) -> Rewrites {
  claim removes_gotos(result.first, original.body, adds_flags)
  claim removes_gotos(result.retry, original.body, adds_flags)

  if original.body.goto_count() == 0 { return Rewrites {} }
  rebuilt = best_attempt(original.body)
  var rewrites = Rewrites { first: versions_of(original, rebuilt, edit uses, adds_flags) }
  if rewrites.first.plain is some(plain)
      and plain.body.goto_count() > 0
      and not plain.dropped.is_empty()
      and retried(original, rebuilt, edit uses) is some(draft) {
    rewrites.retry = versions_of(original, draft, edit uses, adds_flags)
  }

  rewrites
}

fn versions_of(original: Function, rebuilt: Draft, edit uses: Uses, adds_flags: Bool) -> Rewritten {
  claim removes_gotos(result, original.body, adds_flags)

  plain = version_with_fewer(original.body.goto_count(), original, rebuilt, edit uses)
  var rewritten = Rewritten { plain, obstacles: rebuilt.work.obstacles }
  fewest = (plain?.body else original.body).goto_count()
  if adds_flags and fewest > 0 {
    rewritten.flagged = flagged_with_fewer(fewest, original, rebuilt, edit uses)
  }

  rewritten
}

// An empty if may have been all that stood in a flag's way, as code that can never run.
fn flagged_with_fewer(gotos: Int, original: Function, rebuilt: Draft, edit uses: Uses) -> Version? {
  claim if result is some(version) { version.body.goto_count() < gotos }

  first = version_with_fewer(gotos, original, with_flags(original, rebuilt), edit uses)
  fewest = first?.body.goto_count() else gotos
  if fewest == 0 { return first }

  var closed_up = copy rebuilt
  drop_empty_ifs(edit closed_up, original, edit uses)
  if closed_up.work.dropped.size == rebuilt.work.dropped.size { return first }
  version_with_fewer(fewest, original, with_flags(original, closed_up), edit uses) else first
}

// Empty ifs go last, so that they make no difference to which functions are rewritten, or how.
fn version_with_fewer(
  gotos: Int,
  original: Function,
  take draft: Draft,
  edit uses: Uses,
) -> Version? {
  claim if result is some(version) { version.body.goto_count() < gotos }

  if draft.body.goto_count() >= gotos { return none }
  drop_empty_ifs(edit draft, original, edit uses)
  version = finished(draft)
  if version.body.goto_count() < gotos { version } else { none }
}

// These two are for the report: what the rules make of a body, and what holds them up, by label.
pub fn apply_rules(take body: Arm) -> Arm { best_attempt(body).body }

pub fn obstacles_in(take body: Arm) -> Map<Text, Obstacle> { best_attempt(body).work.obstacles }

// Reordering frees the loops whose parts are scattered, but it takes gotos of its own. So if any
// remain, the source's order gets a try too.
fn best_attempt(take body: Arm) -> Draft {
  var work = Work.new(body)
  knots.pin(edit body)
  remove_blank_labels(edit body)
  while tidy(edit body, whole_function) {}

  var reordered = copy body, reordered_work = copy work
  if not flow_order.reorder(edit reordered, edit reordered_work) { return restructure(body, work) }
  first = restructure(reordered, reordered_work)
  if first.body.goto_count() == 0 { return first }
  second = restructure(body, work)
  if first.body.goto_count() < second.body.goto_count() { first } else { second }
}

fn restructure(take body: Arm, take work: Work) -> Draft {
  for phase in Phase.all { simplify(edit body, phase, edit work) }
  Draft { body, work }
}

// A flag only stands in for a goto that goes forward, so the rest may need another order first.
fn with_flags(original: Function, rebuilt: Draft) -> Draft {
  flags = Flags(original, rebuilt.body)
  var reordered = copy rebuilt.body, reordered_work = copy rebuilt.work
  is_unwrapped = unwrap_idle(edit reordered)
  while tidy(edit reordered, whole_function) {}
  if not flow_order.reorder(edit reordered, edit reordered_work, by_parts: true)
      and not is_unwrapped {
    return add_flags(rebuilt.body, flags, rebuilt.work)
  }

  remove_gotos(edit reordered, edit reordered_work)
  first = add_flags(reordered, flags, reordered_work)
  if first.body.goto_count() == 0 { return first }
  second = add_flags(rebuilt.body, flags, rebuilt.work)
  if first.body.goto_count() < second.body.goto_count() { first } else { second }
}

// The rules get a turn after each flag, since it may let the gotos to later labels go without one.
fn add_flags(take body: Arm, take flags: Flags, take work: Work) -> Draft {
  while flags.take_next_label(edit body, edit work) { remove_gotos(edit body, edit work) }
  simplify(edit body, :polish, edit work)
  Draft { body, work, flags: flags.in_order() }
}

fn remove_gotos(edit body: Arm, edit work: Work) {
  simplify(edit body, :structure, edit work)
  simplify(edit body, :exits, edit work)
}

// A goto or a flag that only skipped an empty if goes with it, which may empty another.
fn drop_empty_ifs(edit draft: Draft, original: Function, edit uses: Uses) {
  empty_ifs = EmptyIfs(original.body)
  while empty_ifs.drop(edit draft.body, edit draft.work, edit uses) {
    remove_untested(edit draft.body, edit draft.flags)
    while tidy(edit draft.body, whole_function) {}
  }
}

// An empty if may have been all that kept a goto from becoming a break or a return, say.
fn retried(original: Function, take draft: Draft, edit uses: Uses) -> Draft? {
  drop_empty_ifs(edit draft, original, edit uses)
  gotos = draft.body.goto_count()
  again = restructure(take draft.body, take draft.work)
  if again.body.goto_count() >= gotos { return none }
  retried(original, again, edit uses) else again
}

fn finished(take draft: Draft) -> Version {
  draft.body.statements.replace_range(
    0,
    0,
    draft.flags.map(flag => flag_code.declaration(flag.name)),
  )
  knots.unwrap(edit draft.body)
  exits.add_labels(edit draft.body, edit draft.work)
  Version { body: take draft.body, flags: take draft.flags, dropped: draft.work.dropped }
}

const whole_function = Context { is_function: true }

type Phase =
  | structure  // Gotos become loops and branches, or come to have the effect of an exit.
  | exits      // Those become break and continue.
  | polish     // What was rebuilt is put as a person would write it.

// In each phase, a rule is only tried once those above it have nothing left to do.
table Rule              | phase: Phase {
  wrap_loop             | :structure
  lift_else             | :structure
  take_counter          | :structure
  join_with_or          | :structure
  join_with_and         | :structure
  return_from_guards    | :structure
  fill_arm              | :structure
  gather_cases          | :structure
  take_target_as_step   | :structure
  return_early          | :structure
  spell_out_condition   | :structure
  move_detour_into_loop | :structure
  make_exit             | :exits
  drop_else             | :polish
  shorten_guard         | :polish
  order_arms            | :polish
  drop_empty_default    | :polish
  take_condition        | :polish
  take_last_counter     | :polish
  take_setup            | :polish
}

fn Rule.apply(self, edit arm: Arm, site: Site, edit work: Work) -> Bool {
  match self {
    :wrap_loop => loops.wrap_loop(edit arm, site, edit work)
    :lift_else => branches.lift_else(edit arm, site)
    :join_with_or => short_circuits.join_with_or(edit arm, site)
    :join_with_and => short_circuits.join_with_and(edit arm, site)
    :return_from_guards => returns.return_from_guards(edit arm, site, edit work)
    // These share a sweep. Otherwise a long run of tests would nest first, and then each of their
    // detours would sink through it one level at a time.
    :fill_arm => branches.absorb_skipped_code(edit arm, site, edit work)
      or detours.move_detour(edit arm, site, edit work)
    :return_early => returns.return_early(edit arm, site, edit work)
    :move_detour_into_loop => detours.move_detour_into_loop(edit arm, site, edit work)
    :spell_out_condition => loops.spell_out_condition(edit arm, site, edit work)
    :take_counter | :take_last_counter => loop_headers.take_counter(edit arm, site)
    :take_target_as_step => loop_headers.take_target_as_step(edit arm, site)
    :take_condition => loop_headers.take_condition(edit arm, site)
    :take_setup => loop_headers.take_setup(edit arm, site)
    :drop_else => polish.drop_else(edit arm, site)
    :shorten_guard => polish.shorten_guard(edit arm, site)
    :order_arms => polish.order_arms(edit arm, site)
    :gather_cases => switches.gather_cases(edit arm, site, edit work)
    :drop_empty_default => switches.drop_empty_default(edit arm, site)
    :make_exit => exits.make_exit(edit arm, site)
  }
}

fn simplify(edit body: Arm, phase: Phase, edit work: Work) {
  loop {
    while tidy(edit body, whole_function) {}
    is_changed = Rule.all.any(rule => {
      rule.phase == phase
        and sweep(
          edit body,
          whole_function,
          (edit arm, site) => rule.apply(edit arm, site, edit work),
        )
    })

    if not is_changed { return }
  }
}
