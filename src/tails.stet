// A tail is code that only a flag's gotos reached. It goes under a test of that flag.
//
//     if !toL { A; goto M }; L: B; M:   becomes   if toL { L: B } else { A; goto M }; M:
import ./branches { make_guard }
import ./conditions
import ./context { runs_on }
import ./flag_code
import ./outline { Outline }
import ./scopes
import ./syntax { Arm, Exit }

// What's the same as running off the end of an arm.
pub data Ending { exits: List<Exit> = [], is_return: Bool = false }

// The ending of the arms of the statement at this position.
pub fn Ending.inside(self, arm: Arm, position: Size) -> Ending {
  owner = arm.statements[position]
  own_exit = Exit { continues: owner.is_loop(), owner: owner.id }
  if owner.is_loop() { return Ending { exits: [own_exit] } }

  var ending = if position + 1 == arm.statements.size { copy self } else { Ending {} }
  if owner.kind is :choice(_) { ending.exits.push(own_exit) }
  ending
}

// `start` is the place that the flag's gotos led to.
pub fn put_under_flag(edit arm: Arm, start: Size, flag: Str, ending: Ending) {
  position = start - 1
  if not flag_code.is_guard(arm.statements[position], flag)
      or runs_on(arm.statements[position].arms[0]) {
    return
  }

  end = tail_end(arm, start) else return
  tail = arm.cut(start, end)
  edit choice = arm.statements[position]
  choice.arms[1].add(tail)
  conditions.swap_arms(edit choice)
  if not runs_on(choice.arms[0]) {
    make_guard(edit arm, position, 0)
  } else if start == arm.statements.size {
    end_together(edit arm, ending)
  }
}

// A tail starts with the flag's clearing and its label, and ends where other gotos come in.
fn tail_end(arm: Arm, start: Size) -> Size? {
  outline = Outline.of(arm)
  var end = arm.statements.size - Int(arm.falls_through())
  while outline.first_entered(start, end) is some(position) { end = position }
  is_tail = end > start + 2 and scopes.obstacle_to_block(arm, start, end) is none
  if is_tail { end } else { none }
}

// The arm ends with the tail and its else, so the else needn't jump over the tail any more.
fn end_together(edit arm: Arm, ending: Ending) {
  edit otherwise = arm.statements[arm.statements.size - 1].arms[1]
  last = otherwise.statements.size - 1
  match copy otherwise.statements[last].kind {
    :exit(exit) if ending.exits.has(Exit { ..exit, has_label: false }) => otherwise.remove(last)
    :stop(code) if ending.is_return and code.tokens == "return" => {
      bare_return = otherwise.statements.remove(last)
      arm.statements.push(bare_return)
    }
    else => {}
  }
}
