// Puts statements in the order that control reaches them, so that each loop is in one piece and
// starts at its entrance. Statements that are in such an order already stay as they are.
import graph { Graph }
import ./context { goes_on }
import ./graphs { components_within }
import ./loops { steps_between }
import ./outline { Outline }
import ./scopes
import ./syntax { Arm, Statement }
import ./work { Work }

// Returns whether it moved anything. A part that can't move keeps its whole arm as it is, unless
// this goes `by_parts`.
pub fn reorder(edit arm: Arm, edit work: Work, by_parts: Bool = false) -> Bool {
  var is_changed = false
  for edit statement in arm.statements {
    if not statement.can_look_into() { continue }
    for edit inner in statement.arms {
      if reorder(edit inner, edit work, by_parts) { is_changed = true }
    }
  }

  size = arm.statements.size
  if size == 0 { return is_changed }
  steps = steps_between(arm, Outline.of(arm), 0, size)
  is_reached = steps.reached([0])  // allow(slow-guard): It only tests the one start.
  live = Graph.filled_by(size, (edit graph, from) => {
    if is_reached[from] { graph.add_all(steps.successors(from).map(to => Int(to))) }
  })

  wanted = arrange(live, live.reversed(), List.filled_by(size, position => Size(position)))
  order = allowed_parts(arm, wanted)
  if order.is_sorted() or (order != wanted and not by_parts) { return is_changed }
  rearrange(edit arm, order, edit work)
  true
}

// Each loop among the members counts as one, and comes after everything that leads to it. Ties go
// to whichever was first in the source.
fn arrange(steps: Graph, sources: Graph, members: [Size]) -> List<Size> {
  groups = components_within(steps, members).map(group => group.sorted()).sorted()
  var group_of = Map<Size, Size>()
  for index, group in groups {
    for member in group { group_of[member] = index }
  }

  var followers = List.filled(groups.size, List<Size>()), waits = List.filled(groups.size, 0)
  for member, index in group_of {
    for next in steps.successors(member) {
      if group_of.get(next) is some(follower) and follower != index {
        followers[index].push(follower)
        waits[follower] += 1
      }
    }
  }

  var ready = Heap<Size>(), order = List<Size>()
  for index, count in waits {
    if count == 0 { ready.push(index, (a, b) => a < b) }
  }

  while ready.pop((a, b) => a < b) is some(index) {
    order.append(arrange_group(steps, sources, groups[index]))
    for follower in followers[index] {
      waits[follower] -= 1
      if waits[follower] == 0 { ready.push(follower, (a, b) => a < b) }
    }
  }

  order
}

fn arrange_group(steps: Graph, sources: Graph, group: [Size]) -> List<Size> {
  if group.size == 1 { return group }
  members = Set.of(group)
  entrances = group.filter(
    member => member == 0 or sources.successors(member).any(source => not members.has(source))
  )
  [entrance] = entrances else return group
  [entrance] + arrange(steps, sources, group.filter(member => member != entrance))
}

// Nothing may be moved past a declaration or a fallthrough. So a run of statements that change
// places among themselves keeps its old order if it has one.
fn allowed_parts(arm: Arm, take order: List<Size>) -> List<Size> {
  var start = 0, farthest = 0
  for position in 0..order.size {
    farthest = max(farthest, order[position])
    if farthest > position { continue }
    run = arm.statements[start..position + 1]
    if run.any(statement => statement.kind is :fall_through)
        or not scopes.declared_by(run).is_empty() {
      order[start..position + 1].sort()
    }

    start = position + 1
  }

  order
}

// A statement that's parted from the one that it ran on into gets a goto there.
fn rearrange(edit arm: Arm, order: [Size], edit work: Work) {
  size = arm.statements.size
  var labels = Map<Size, Text>()
  for position, old_position in order {
    if goes_on(arm.statements[old_position])
        and (order.get(position + 1) else size) != old_position + 1 {
      labels[old_position + 1] = work.new_label("next")
    }
  }

  statements = arm.statements.take()
  for old_position in order {
    if labels.get(old_position) is some(label) { arm.statements.push(Statement.label(label)) }
    arm.statements.push(statements[old_position])
    if labels.get(old_position + 1) is some(label) { arm.statements.push(Statement.goto(label)) }
  }

  if labels.get(size) is some(label) { arm.statements.push(Statement.label(label)) }
}
