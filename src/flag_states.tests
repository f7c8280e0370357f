fn step(text: Str, take next: List<Size>) -> FlagState {
  FlagState { operation: :perform(text), next }
}

fn write(value: Bool, next: Size) -> FlagState {
  FlagState { operation: :write(Write { flag: 7, value }), next: [next] }
}

fn branch(if_true: Size, if_false: Size) -> FlagState {
  FlagState { operation: :test(7), next: [if_true, if_false] }
}

// for { if a { flag = true }; if !flag { b }; flag = false; c }
fn skipping_loop() -> List<FlagState> {
  [step("a", [1, 2]), write(true, 2), branch(4, 3), step("b", [4]), write(false, 5), step("c", [0])]
}

test "each outcome leads straight to the step that the flags choose" {
  plain = without_flags(skipping_loop()) else panic("the flag is false at every step")
  expect [plain[0], plain[3], plain[5]] == [
    State { step: "a", next: [5, 3] },
    State { step: "b", next: [5] },
    State { step: "c", next: [0] },
  ]
}

test "a flag may only stay true if it isn't tested again" {
  var program = skipping_loop()
  program[4] = step("d", [5])
  expect without_flags(program) is none

  program[5].next = []
  expect without_flags(program) is some(plain) and plain[0].next == [4, 3]
}

test "a loop that only uses flags is refused" {
  expect without_flags([step("a", [1]), write(true, 2), branch(1, 0)]) is none
}

test "a program that has no flags stays as it is" (shape: List<(Bool, List<u8>)>) {
  if shape.is_empty() { return }
  plain = shape.map(((text, next)) => {
    State { step: "{text}", next: next.map(at => Size(at % shape.size)) }
  })

  expect without_flags(plain.map(state => step(state.step, state.next))) == plain
}
