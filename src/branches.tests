import ./samples { explained, untangled }

test "a goto over some code becomes an if" {
  expect untangled(`if i >= n { goto L }; j++; L: k++`) == `if i < n { j++ }; k++`
}

test "a comparison of floats is negated, and not reversed" {
  expect untangled(`if x >= y { goto L }; j++; L: k++`) == `if !(x >= y) { j++ }; k++`
}

test "two gotos become an if and an else" {
  expect untangled(`if !a { goto L }; i++; goto M; L: j++; M: k++`)
    == `if a { i++ } else { j++ }; k++`
}

test "a run of choices becomes a chain" {
  expect untangled(`if !a { goto B }; i++; goto E; B: if !b { goto C }; j++; goto E; C: k++; E:`)
    == `if a { i++ } else if b { j++ } else { k++ }`
}

test "a goto out of an inner block skips the rest of it" {
  expect untangled(`if a { i++; if b { goto L }; j++ }; L: k++`)
    == `if a { i++; if !b { j++ } }; k++`
}

test "an if with a goto in each arm" {
  before = `if i < 0 { goto A } else { goto B }; A: j++; goto C; B: k++; C:`
  expect untangled(before) == `if i < 0 { j++ } else { k++ }`
}

test "a composite literal keeps its parentheses" {
  expect untangled(`type p [1]int; if (p{i} == p{j}) { goto L }; k++; L:`)
    == `type p [1]int; if (p{i} != p{j}) { k++ }`
}

test "code isn't moved to where one of its names is hidden" {
  before = `if i := n; i > 0 { goto L }; i++; L: k++`
  expect untangled(before) == before
  expect explained(before).contains("what the name i refers to")
  expect untangled(`if i := n; i > 0 { goto L }; j++; L:`) == `if i := n; i <= 0 { j++ }`
}

test "a constant that's needed later isn't moved into a block" {
  before = `if a { goto L }; const p = 1; i++; L: do(p)`
  expect untangled(before) == before and explained(before).contains("the name p")
}

test "a fallthrough stays at the end of its case" {
  expect untangled(`switch { case a: if b { goto L }; i++; L: fallthrough; default: j++ }`)
    == `switch { case a: if !b { i++ }; fallthrough; default: j++ }`
}

test "the code around a knot is rebuilt, and the knot isn't" {
  knot = `if a { goto B }; A: if c { goto S }; i++; S: j++; B: if b { goto A }`
  expect untangled("if d \{ goto L }; k++; L: m++; {knot}") == "if !d \{ k++ }; m++; {knot}"
}

test "an arm that ends in a loop takes the code that the loop breaks to" {
  before = `if a { i++; goto E } else { L: j++; if b { goto D }; k++; goto L }; D: m++; E: do()`
  expect untangled(before) == `if a { i++ } else { for { j++; if b { break }; k++ }; m++ }; do()`
}

test "nothing is put after a fallthrough" {
  before = `switch { case a: if b { goto L }; fallthrough; default: goto E }; L: i++; E: j++`
  expect not explained(before).contains("the rewritten one")
}

test "a declaration of _ isn't lifted to where a goto would jump over it" {
  rest = `if a { var _ = k } else { goto B }; A: i++; if c { goto B }; j++; B: if b { goto A }`
  before = "S: k++; if d \{ goto S }; if d \{ goto A }; {rest}"
  expect untangled(before) == "for \{ k++; if !d \{ break } }; if d \{ goto A }; {rest}"
}
