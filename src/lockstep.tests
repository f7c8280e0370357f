fn state(step: Str, take next: List<Size>) -> State { State { step, next } }

fn while_loop() -> List<State> {
  [state("test", [1, 2]), state("work", [0]), state("end", [])]
}

test "a loop acts like the same loop with its first test copied" {
  unrolled = [state("test", [2, 1]), state("end", []), state("work", [3]), state("test", [2, 1])]
  expect act_alike(while_loop(), unrolled) and act_alike(unrolled, while_loop())
}

test "a changed step, outcome or target is noticed" {
  var changed = while_loop()
  match each(0..4) {
    0 => changed[1].step = "rest"
    1 => changed[0].next = [2, 1]
    2 => changed[1].next = [1]
    else => changed[2].next = [0]
  }

  expect not act_alike(while_loop(), changed)
}

// The proof says that a wrong rewrite is refused. This is for the other half.
test "any program acts like itself" (shape: List<(Bool, List<u8>)>) {
  if shape.is_empty() { return }
  program = shape.map(((step, next)) => state("{step}", next.map(at => Size(at % shape.size))))
  expect act_alike(program, program)
}
