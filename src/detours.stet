// A detour is code that's only reached by the gotos of one statement. It's moved into that
// statement, to just after those gotos.
//
//     if c { goto L }; A; return; L: B; return   becomes   if c { goto L; L: B; return }; A; return
import ./context { goes_on }
import ./knots
import ./scopes
import ./sweep { Site }
import ./syntax { Arm, Name, Statement, size_of }
import ./work { Work }

pub fn move_detour(edit arm: Arm, site: Site, edit work: Work) -> Bool {
  labels_in(arm.statements[site.position]).any(label => {
    move_for(arm, site, label) is some(move)
      and not move.gap.is_in_loop
      and apply(edit arm, site, move, edit work)
  })
}

// The most statements that are moved into a loop just to be skipped by its other exits. With any
// more, the goto is easier to read.
pub const max_skipped = 8

// A loop can only break to one place, so the code at each of its other exits goes inside it. The
// shortest goes first, which leaves the main path outside.
pub fn move_detour_into_loop(edit arm: Arm, site: Site, edit work: Work) -> Bool {
  var moves =
    labels_in(arm.statements[site.position]).filter_map(label => move_for(arm, site, label))
  if moves.is_empty() { return false }

  far = far_targets(arm, site)
  has_choice = moves.any(move => far.has(move.label))
  moves.retain(move => {
    uncovers_far = site.context.labels_at(arm, move.to).any(label => far.has(label))
    is_short = size_of(arm.statements[move.from..move.to]) <= max_skipped
    is_worth_it = has_choice or (is_short and not is_shared(arm, site, move.to))
    far.has(move.label) or (uncovers_far and is_worth_it)
  })

  moves.sort_by(move => size_of(arm.statements[move.from..move.to]) + move.gap.reluctance())
  moves.any(move => apply(edit arm, site, move, edit work))
}

// Whether an earlier statement leads there too, so that a goto would remain all the same.
fn is_shared(arm: Arm, site: Site, position: Size) -> Bool {
  position < arm.statements.size and site.outline.is_entered_before(position, site.position)
}

// The labels of a statement's gotos that no break or continue would reach.
pub fn far_targets(arm: Arm, site: Site) -> List<Text> {
  near = site.context.labels_at(arm, site.position + 1)
  arm.statements[site.position].targets()
    .filter(label => not near.has(label) and site.context.exit_to(label) is none)
}

// A loop's first test can only become its condition if its exit stays bare.
fn Gap.reluctance(self) -> Int {
  if @path is [(_, 0), _] { max_skipped / 2 } else { 0 }
}

// A detour's label and statements, and where they would go.
data Move { label: Text, from: Size, to: Size, gap: Gap }

// A place that control doesn't run into. `path` has the arm to enter and the position in it, for
// each level down.
data Gap {
  path: List<(Size, Size)>,
  is_at_end: Bool,
  is_in_loop: Bool = false,
  is_in_switch: Bool = false,
  declared: List<Name> = [],
}

fn labels_in(statement: Statement) -> Set<Text> {
  if statement.can_look_into() { Set.of(statement.targets()) } else { Set() }
}

fn move_for(arm: Arm, site: Site, label: Text) -> Move? {
  from = try site.outline.position_of(label)
  to = try detour_end(arm, site, from)
  Move { label, from, to, gap: try find_gap(arm.statements[site.position], label) }
}

// Where the detour that starts at a label ends, if it is one.
fn detour_end(arm: Arm, site: Site, from: Size) -> Size? {
  if from == 0 or goes_on(arm.statements[from - 1]) { return none }

  var to = from + 1
  while to < arm.statements.size
      and to != site.position
      and not site.outline.is_entered_before(to, from) {
    if arm.statements[to].kind is :fall_through { return none }
    to += 1
  }

  for position in reverse from + 1..to {
    is_entered_after = site.outline.users_of(position).any(user => user >= to)
    is_continue =
      arm.statements[position].kind is :label(label) and site.context.exit_to(label) is not none
    if is_entered_after or is_continue { to = position }
  }

  is_private = site.outline.users_of(from).all(user => user == site.position or from <= user < to)
  if is_private and site.outline.is_closed(from + 1, to) and size_of(arm.statements[from..to]) > 0 {
    to
  } else {
    none
  }
}

// The outermost gap that comes right after all of a statement's gotos to a label.
fn find_gap(statement: Statement, label: Text) -> Gap? {
  if not statement.can_look_into() or statement.has_iterator() { return none }
  index = try statement.arms.find_where(arm => arm.statements.any(inner => inner.leads_to(label)))
  if statement.arms[index + 1..].any(arm => arm.statements.any(inner => inner.leads_to(label))) {
    return none
  }

  var gap = try find_gap_in(statement.arms[index], label)
  gap.path[0].0 = index
  gap.is_in_loop = gap.is_in_loop or statement.is_loop()
  gap.is_in_switch = gap.is_in_switch or statement.kind is :choice(_)
  gap.declared.append(scopes.declared_in(statement, index))
  gap
}

fn find_gap_in(arm: Arm, label: Text) -> Gap? {
  first = try arm.statements.find_where(statement => statement.leads_to(label))
  last = try arm.statements.find_last_where(statement => statement.leads_to(label))
  if first == last
      and not is_gap(arm, last + 1)
      and find_gap(arm.statements[last], label) is some(gap) {
    return Gap { ..gap, path: [(0, last)] + gap.path }
  }

  for position in last + 1..=arm.statements.size {
    if is_gap(arm, position) {
      // Go doesn't let a goto jump over a declaration in its label's block.
      if not scopes.declared_by(arm.statements[first..position]).is_empty() { return none }
      return Gap { path: [(0, position)], is_at_end: position == arm.statements.size }
    }
  }

  none
}

// A statement mustn't be parted from the label or goto that its breaks would lead to.
fn is_gap(arm: Arm, position: Int) -> Bool {
  previous = arm.statements[position - 1]
  if goes_on(previous) or previous.kind is :fall_through { return false }
  next = arm.statements.get(position) else return true
  label = next.free_target() else next.labels().first() else return true
  not previous.leads_to(label)
}

fn apply(edit arm: Arm, site: Site, move: Move, edit work: Work) -> Bool {
  // Go doesn't let a goto jump over a declaration, as one that's before the gap might.
  if not move.gap.is_at_end
      and scopes.declared_by(arm.statements[move.from..move.to]).first() is some(name) {
    return work.give_up_for_declaration(move.label, name)
  }

  if obstacle(arm, site, move) is some(name) { return work.give_up(move.label, name) }
  if (move.gap.is_in_loop or move.gap.is_in_switch)
      and knots.would_catch_exit(arm.statements[move.from..move.to], move.gap.is_in_loop) {
    return work.give_up_for_knot(move.label)
  }

  // The detour has to get back to whatever came after it.
  last = arm.statements[move.to - 1]
  next_label = arm.statements.get(move.to)?.labels().first()
  needs_goto =
    goes_on(last) or (last.can_look_into() and next_label is some(name) and last.leads_to(name))
  var detour = arm.cut(move.from, move.to)
  if needs_goto {
    rest = work.new_label("rest")
    detour.push(Statement.goto(rest))
    arm.statements.insert(move.from, Statement.label(rest))
  }

  shift = if move.from < site.position { detour.size - 2 * Int(needs_goto) } else { 0 }
  insert(edit arm.statements[site.position - shift], move.gap.path, detour)
  true
}

fn obstacle(arm: Arm, site: Site, move: Move) -> Name? {
  detour = arm.statements[move.from..move.to]
  between = if site.position < move.from {
    arm.statements[site.position..move.from]
  } else {
    arm.statements[move.to..site.position]
  }

  scopes.obstacle_to_block(arm, move.from, move.to)
    else scopes.obstacle_to_move(detour, move.gap.declared + scopes.declared_by(between))
}

fn insert(edit statement: Statement, path: [(Size, Size)], take detour: List<Statement>) {
  (index, position) = path[0]
  statement.is_rebuilt = statement.is_rebuilt or not statement.is_loop()
  edit arm = statement.arms[index]
  if path.size > 1 {
    insert(edit arm.statements[position], path[1..], detour)
  } else if position == arm.statements.size {
    arm.add(detour)
  } else {
    arm.statements.replace_range(position, position, detour)
  }
}
