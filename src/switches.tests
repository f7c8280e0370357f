import ./samples { explained, untangled }

test "a computed goto gets its code back" {
  before = `switch i { case 1: goto A; case 2: goto B }; do(); goto E; A: j++; goto E; B: k++; E:`
  expect untangled(before) == `switch i { case 1: j++; case 2: k++; default: do() }`
}

test "a value that's out of range runs on into the first case" {
  before = `switch i { case 1: goto A; case 2: goto B }; A: j++; goto E; B: k++; E: m++`
  expect untangled(before) == `switch i { case 1: fallthrough; default: j++; case 2: k++ }; m++`
}

test "cases with the same code are merged" {
  before = `switch i { case 1: goto A; case 2: goto B; case 3: goto A; default: goto E }; A: j++; goto E; B: k++; E: m++`
  expect untangled(before) == `switch i { case 1, 3: j++; case 2: k++ }; m++`
}

test "code that runs on into the next case's falls through" {
  before = `switch i { case 1: goto A; case 2: goto B; default: goto E }; A: j++; B: k++; E: m++`
  expect untangled(before) == `switch i { case 1: j++; fallthrough; case 2: k++ }; m++`
}

test "cases that aren't constants keep their order" {
  before =
    `switch { case a: goto A; case b: goto E; case c: goto A; default: goto E }; A: j++; E: m++`
  expect untangled(before)
    == `switch { case a: case b: goto E; case c: default: goto E }; j++; E: m++`
}

test "a type switch and a select keep their cases, even idle ones" {
  before = each(
    `switch any(i).(type) { case int: case any: goto E; case string: }; j++; E: m++`,
    `select { case <-make(chan int): case <-make(chan bool): goto E; default: }; j++; E: m++`,
  )

  expect untangled(before) == before and not explained(before).contains("the rewritten one")
}
