// The rules that turn gotos into loops, branches and exits, in the order that they're tried.
import ./branches
import ./context { Context }
import ./detours
import ./exits
import ./loop_headers
import ./loops
import ./polish
import ./returns
import ./short_circuits
import ./sweep { Site, sweep }
import ./switches
import ./syntax { Arm }
import ./tidy { tidy }
import ./work { Work }

const whole_function = Context { is_function: true }

pub type Phase =
  | structure  // Gotos become loops and branches, or come to have the effect of an exit.
  | exits      // Those become break and continue.
  | polish     // What was rebuilt is put as a person would write it.

// In each phase, a rule is only tried once those above it have nothing left to do.
table Rule              | phase: Phase {
  wrap_loop             | :structure
  lift_else             | :structure
  take_counter          | :structure
  join_with_or          | :structure
  join_with_and         | :structure
  return_from_guards    | :structure
  fill_arm              | :structure
  gather_cases          | :structure
  take_target_as_step   | :structure
  return_early          | :structure
  spell_out_condition   | :structure
  move_detour_into_loop | :structure
  make_exit             | :exits
  drop_else             | :polish
  shorten_guard         | :polish
  order_arms            | :polish
  drop_empty_default    | :polish
  take_condition        | :polish
  take_last_counter     | :polish
  take_setup            | :polish
}

fn Rule.apply(self, edit arm: Arm, site: Site, edit work: Work) -> Bool {
  match self {
    :wrap_loop => loops.wrap_loop(edit arm, site, edit work)
    :lift_else => branches.lift_else(edit arm, site)
    :join_with_or => short_circuits.join_with_or(edit arm, site)
    :join_with_and => short_circuits.join_with_and(edit arm, site)
    :return_from_guards => returns.return_from_guards(edit arm, site, edit work)
    // These share a sweep. Otherwise a long run of tests would nest first, and then each of their
    // detours would sink through it one level at a time.
    :fill_arm => branches.absorb_skipped_code(edit arm, site, edit work)
      or detours.move_detour(edit arm, site, edit work)
    :return_early => returns.return_early(edit arm, site, edit work)
    :move_detour_into_loop => detours.move_detour_into_loop(edit arm, site, edit work)
    :spell_out_condition => loops.spell_out_condition(edit arm, site, edit work)
    :take_counter | :take_last_counter => loop_headers.take_counter(edit arm, site)
    :take_target_as_step => loop_headers.take_target_as_step(edit arm, site)
    :take_condition => loop_headers.take_condition(edit arm, site)
    :take_setup => loop_headers.take_setup(edit arm, site)
    :drop_else => polish.drop_else(edit arm, site)
    :shorten_guard => polish.shorten_guard(edit arm, site)
    :order_arms => polish.order_arms(edit arm, site)
    :gather_cases => switches.gather_cases(edit arm, site, edit work)
    :drop_empty_default => switches.drop_empty_default(edit arm, site)
    :make_exit => exits.make_exit(edit arm, site)
  }
}

// Applies a phase's rules from the inside out, until none has anything left to do.
pub fn apply(edit body: Arm, phase: Phase, edit work: Work) {
  loop {
    tidy_up(edit body)
    is_changed = Rule.all.any(rule => {
      rule.phase == phase
        and sweep(
          edit body,
          whole_function,
          (edit arm, site) => rule.apply(edit arm, site, edit work),
        )
    })

    if not is_changed { return }
  }
}

pub fn tidy_up(edit body: Arm) {
  while tidy(edit body, whole_function) {}
}
