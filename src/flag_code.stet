// The name of a flag, and the statements that declare, set and test one.
import unicode
import ./syntax { Arm, Branch, Code, Condition, Logic, Statement, Test }

// `taken` has the names that the function uses or declares.
pub fn name_for(label: Str, taken: Set<Text>) -> Text {
  first = label.char_list()[0]
  stem = "to{unicode.upper_char(first)}{label[first.utf8_size()..]}"
  var name = copy stem, number = 1
  while taken.has(name) {
    number += 1
    name = "{stem}_{number}"
  }

  name
}

pub fn declaration(flag: Str) -> Statement { action("var {flag} bool") }

pub fn assignment(flag: Str, value: Bool) -> Statement { action("{flag} = {value}") }

fn action(text: Str) -> Statement { Statement { kind: :action(Code { text, tokens: text }) } }

// Puts statements under `if !flag`.
pub fn guard(flag: Str, take statements: List<Statement>) -> Statement {
  test = Test {
    code: Code { text: flag, tokens: flag },
    opposite: "!{flag}",
    bool_type: :known(0),
    is_flag: true,
  }

  Statement {
    kind: :branch(Branch { setup: none, condition: Condition { logic: :negation(:test(test)) } }),
    arms: [Arm { statements }, Arm {}],
    is_rebuilt: true,
  }
}

// If this is an if that only tests a flag, that flag and the value that enters its first arm.
fn tested_by(statement: Statement) -> (Text, Bool)? {
  :branch(branch) = statement.kind else return none
  match branch.condition.logic {
    :test(test) if test.is_flag => (test.code.text, true)
    :negation(:test(test)) if test.is_flag => (test.code.text, false)
    else => none
  }
}

// Whether it's `if !flag`, with no else.
pub fn is_guard(statement: Statement, flag: Str) -> Bool {
  tested_by(statement) is some((name, false))
    and name == flag
    and statement.arms[1].statements.is_empty()
}

// Whether it's `if flag`, for any flag.
pub fn holds_tail(statement: Statement) -> Bool { tested_by(statement) is some((_, true)) }
