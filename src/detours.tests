import ./samples { explained, untangled }

test "the code for each outcome moves to its test" {
  before =
    `if i < 0 { goto A } else if i == 0 { goto B } else { goto C }; A: j++; goto C; B: k++; C:`
  expect untangled(before) == `if i >= 0 { if i == 0 { k++ } } else { j++ }`
}

test "a detour comes back to the code that followed it" {
  before = `for c { if a { i++; if b { goto D } }; j++; break; D: k++ }`
  expect untangled(before) == `for c { if a { i++; if b { k++; continue } }; j++; break }`
}

test "a detour from the end of a function moves into its if" {
  before = `if a { i++; if b { goto D } }; j++; return 0; D: k++; return 1`
  expect untangled(before, "() int") == `if a { i++; if b { k++; return 1 } }; j++; return 0`
}

test "a detour that lies before its goto moves too" {
  before = `goto S; D: k++; return; S: if a { i++; if b { goto D } }; j++`
  expect untangled(before) == `if a { i++; if b { k++; return } }; j++`
}

test "a detour isn't moved to where one of its names is hidden" {
  before = `if a { k := 1; if k > n { goto D } }; j++; return; D: k++; return`
  expect untangled(before) == before and explained(before).contains("the name k")
}
