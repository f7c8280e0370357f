// Says which statements of an arm lead to which of its labels. Go has no goto into a block, so
// every way to a label is inside the label's own arm.
import ./syntax { Arm }

pub type Outline {
  positions: Map<Text, Size>,
  users: List<List<Size>>,  // For each statement, the positions that hold a goto to it, in order.
}

pub fn Outline.of(arm: Arm) -> Outline {
  var positions = Map<Text, Size>()
  for position, statement in arm.statements {
    for label in statement.labels() { positions[label] = position }
  }

  var users = List.filled(arm.statements.size, List<Size>())
  if positions.is_empty() { return Outline { positions, users } }

  for position, statement in arm.statements {
    statement.visit(inner => {
      if inner.kind is :goto(jump) and positions.get(jump.label) is some(target) {
        users[target].push(position)
      }
    })
  }

  Outline { positions, users }
}

pub fn Outline.position_of(self, label: Str) -> Size? { @positions.get(label) }

pub fn Outline.users_of(self, position: Int) -> [Size] { @users[position] }

pub fn Outline.is_entered_before(self, position: Int, from: Int) -> Bool {
  @users[position].first() is some(user) and user < from
}

// Whether no goto from outside a run of statements leads into it.
pub fn Outline.is_closed(self, from: Int, to: Int) -> Bool {
  @users[from..to].all(users => users.all(user => from <= user < to))
}

// The first statement of a run that such a goto leads to.
pub fn Outline.first_entered(self, from: Size, to: Size) -> Size? {
  from + try @users[from..to].find_where(users => users.any(user => not from <= user < to))
}

// Whether a goto after this position leads to it, or to a label before it.
pub fn Outline.is_passed_going_back(self, position: Size) -> Bool {
  @users[..position + 1].any(users => users.last() is some(user) and user > position)
}
