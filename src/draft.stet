// Takes a function's body through the stages of rebuilding: the rules, flags and empty ifs.
import ./empty_ifs { EmptyIfs }
import ./exits
import ./flag_code
import ./flags { Flags, remove_untested }
import ./flow_order
import ./knots
import ./rules { Phase, tidy_up }
import ./syntax { Arm, Flag, Function, Version }
import ./tidy { remove_blank_labels, unwrap_idle }
import ./uses { Uses }
import ./work { Work }

// A body that can't be printed yet, since its knots are still wrapped, and its flags and its exits'
// labels aren't declared. Once that's finished, it's a Version.
pub data Draft { body: Arm, work: Work, flags: List<Flag> = [] }

// What the rules make of a body.
pub fn Draft.of(take body: Arm) -> Draft {
  var draft = Draft { work: Work.new(body), body }
  knots.pin(edit draft.body)
  remove_blank_labels(edit draft.body)
  tidy_up(edit draft.body)

  // Reordering frees the loops whose parts are scattered.
  var reordered = copy draft
  if not flow_order.reorder(edit reordered.body, edit reordered.work) { return draft.after_rules() }
  best_of_both_orders(reordered, draft, (take start) => start.after_rules())
}

pub fn Draft.after_rules(take self) -> Draft {
  for phase in Phase.all { rules.apply(edit @body, phase, edit @work) }
  self
}

pub fn Draft.with_flags(take self, original: Function) -> Draft {
  flags = Flags(original, @body)

  // A flag only stands in for a goto that goes forward, so the rest may need another order first.
  var reordered = copy self
  is_unwrapped = unwrap_idle(edit reordered.body)
  tidy_up(edit reordered.body)
  is_moved = flow_order.reorder(edit reordered.body, edit reordered.work, by_parts: true)
  if not is_moved and not is_unwrapped { return add_flags(self, flags) }

  reordered.remove_gotos()
  best_of_both_orders(reordered, self, (take start) => add_flags(start, flags))
}

// Reordering takes gotos of its own. So if any remain, the order that was there gets a try too, and
// it wins a tie.
fn best_of_both_orders(
  take reordered: Draft,
  take unmoved: Draft,
  rebuild: fn(take Draft) -> Draft,
) -> Draft {
  first = rebuild(reordered)
  if first.body.goto_count() == 0 { return first }
  second = rebuild(unmoved)
  if first.body.goto_count() < second.body.goto_count() { first } else { second }
}

// The rules get a turn after each flag, since it may let the gotos to later labels go without one.
fn add_flags(take draft: Draft, take flags: Flags) -> Draft {
  while flags.take_next_label(edit draft.body, edit draft.work) { draft.remove_gotos() }
  rules.apply(edit draft.body, :polish, edit draft.work)
  draft.flags = flags.in_order()
  draft
}

fn Draft.remove_gotos(edit self) {
  rules.apply(edit @body, :structure, edit @work)
  rules.apply(edit @body, :exits, edit @work)
}

// A goto or a flag that only skipped an empty if goes with it, which may empty another.
pub fn Draft.without_empty_ifs(take self, original: Function, edit uses: Uses) -> Draft {
  empty_ifs = EmptyIfs(original.body)
  while empty_ifs.drop(edit @body, edit @work, edit uses) {
    remove_untested(edit @body, edit @flags)
    tidy_up(edit @body)
  }

  self
}

pub fn Draft.finished(take self) -> Version {
  @body.statements.replace_range(0, 0, @flags.map(flag => flag_code.declaration(flag.name)))
  knots.unwrap(edit @body)
  exits.add_labels(edit @body, edit @work)
  Version { body: take @body, flags: take @flags, dropped: @work.dropped }
}
