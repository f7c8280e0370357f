// Tells the check which steps of a printed function only set or test a flag. This shares no code
// with the rewriting.
import ./flag_states { Operation, Write }
import ./syntax { Code, File }

// The flags of one function.
pub type FlagUses {
  names: Map<Size, Text> = Map(),  // By where each is declared.
  redeclared: List<Text> = [],
}

// The flags of each function. `counts` says how many of its first statements should declare one.
// It needn't be trusted, since a variable that's taken for a flag by mistake loses its steps.
pub fn flag_uses(file: File, counts: [Size]) -> List<FlagUses> {
  var all = List.filled(file.functions.size, FlagUses {})
  for index, count in counts {
    for statement in file.functions[index].body.statements.first_items(count) {
      if statement.kind is :action(code)
          and code.names.declares is [name]
          and code.tokens == "var {name.text} bool" {
        all[index].names[name.declared_at] = name.text
        all[index].redeclared = file.redeclared
      }
    }
  }

  all
}

// What a step of the function's graph does to a flag, if that's all that it does.
pub fn FlagUses.operation(self, step: Code) -> Operation? {
  flag = try step.variables.first()
  name = try @names.get(flag)
  tokens = step.tokens.cut_text(" in iterator ").0
  if tokens == name { return :test(flag) }
  if tokens == "var {name} bool" { return :write(Write { flag, value: false }) }

  value = try [true, false].first_where(value => tokens == "{name} = {value}")
  is_built_in = step.variables == [flag, 0] and not @redeclared.has("{value}")
  if is_built_in { :write(Write { flag, value }) } else { none }
}
