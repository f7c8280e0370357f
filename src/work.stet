// What the rules share while they rewrite one function.
import ./reason { Reason }
import ./syntax { Arm, Name }

pub type Work {
  labels: Set<Text>,
  last_id: Size,
  next_numbers: Map<Text, Int> = Map(),
  pub readonly obstacles: Map<Text, Reason> = Map(),  // Why a rule gave up, by label.
  pub dropped: List<Size> = [],  // The id of each test that went with an empty if, in that order.
}

pub fn Work.new(body: Arm) -> Work {
  var work = Work { labels: Set(), last_id: 0 }
  body.visit(statement => {
    if statement.kind is :label(name) { work.labels.add(name) }
    work.last_id = max(work.last_id, statement.id)
  })

  work
}

// Returns an id for a new loop, so that its breaks and continues can name it.
pub fn Work.new_id(edit self) -> Size {
  @last_id += 1
  @last_id
}

// Returns a label that the function has never had.
pub fn Work.new_label(edit self, stem: Str) -> Text {
  edit number = @next_numbers.get_or_insert(stem, 1)
  loop {
    label: Text = if number == 1 { stem } else { "{stem}{number}" }
    number += 1
    if not @labels.has(label) {
      @labels.add(label)
      return label
    }
  }
}

// Notes why a rule didn't apply, for the report. It returns false, for the rule to return.
pub fn Work.give_up(edit self, label: Str, name: Name) -> Bool {
  @obstacles[label] = :changes_name(name.text)
  false
}

pub fn Work.give_up_for_declaration(edit self, label: Str, name: Name) -> Bool {
  @obstacles[label] = :jumps_declaration(name.text)
  false
}

pub fn Work.give_up_for_knot(edit self, label: Str) -> Bool {
  @obstacles[label] = :changes_knot_exit
  false
}
