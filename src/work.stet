// What the rules share while they rewrite one function.
import ./syntax { Arm, Name }

// Why a goto couldn't be rewritten.
pub type Obstacle =
  | name(Text)         // It would come to mean something else.
  | declaration(Text)  // A goto would jump over it, which Go doesn't allow.
  | knot_exit          // A break or a continue in a knot would need a new label.

pub type Work {
  labels: Set<Text>,
  last_id: Size,
  next_numbers: Map<Text, Int> = Map(),
  pub readonly obstacles: Map<Text, Obstacle> = Map(),  // By label.
  pub dropped: List<Size> = [],  // The id of each test that went with an empty if, in that order.
}

pub fn Work.new(body: Arm) -> Work {
  var work = Work { labels: Set(), last_id: 0 }
  body.visit(statement => {
    if statement.kind is :label(name) { work.labels.add(name) }
    work.last_id = max(work.last_id, statement.id)
  })

  work
}

// Returns an id for a new loop, so that its breaks and continues can name it.
pub fn Work.new_id(edit self) -> Size {
  @last_id += 1
  @last_id
}

// Returns a label that the function has never had.
pub fn Work.new_label(edit self, stem: Str) -> Text {
  edit number = @next_numbers.get_or_insert(stem, 1)
  loop {
    label: Text = if number == 1 { stem } else { "{stem}{number}" }
    number += 1
    if not @labels.has(label) {
      @labels.add(label)
      return label
    }
  }
}

// Notes why a rule didn't apply, for the report. It returns false, for the rule to return.
pub fn Work.give_up(edit self, label: Str, name: Name) -> Bool {
  @obstacles[label] = :name(name.text)
  false
}

pub fn Work.give_up_for_declaration(edit self, label: Str, name: Name) -> Bool {
  @obstacles[label] = :declaration(name.text)
  false
}

pub fn Work.give_up_for_knot(edit self, label: Str) -> Bool {
  @obstacles[label] = :knot_exit
  false
}
