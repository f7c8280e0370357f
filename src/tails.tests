import ./samples { flagged }

const search = `for range iterator { if a { goto L } }`
const searched = `for range iterator { if a { toL = true; break } }`

test "the code that a tail's gotos skipped is its else, and the next label needs no flag" {
  expect flagged("{search}; i++; goto M; L: j++; M: k++")
    == "var toL bool; {searched}; if toL \{ j++ } else \{ i++ }; k++"
}

test "a tail that returns needs no else, even if it's the longer" {
  expect flagged("{search}; return 0; L: i++; j++; k++; return 1", "() int")
    == "var toL bool; {searched}; if toL \{ i++; j++; k++; return 1 }; return 0"
}

test "a tail clears its flag, and no continue is left to jump over it" {
  expect flagged("for range n \{ {search}; continue; L: do(j) }")
    == "var toL bool; for range n \{ {searched}; if toL \{ toL = false; do(j) } }"
}

test "a tail that ends its function comes before the return that jumped over it" {
  expect flagged("{search}; return; L: j++") == "var toL bool; {searched}; if toL \{ j++ }; return"
}

test "two tails keep their order" {
  before = `for range iterator { if a { goto A }; if b { goto B } }; goto M; A: i++; goto M; B: j++; M: k++`
  expect flagged(before)
    == `var toA bool; var toB bool; for range iterator { if a { toA = true; break }; if b { toB = true; break } }; if toA { i++ }; if toB { j++ }; k++`
}

test "comments stay with their statements" {
  before =
    "for range n \{ for range iterator \{\n// Above.\ngoto L // Beside.\n}\n// Skipped.\ni++\n"
      + "continue\n// Label.\nL:\n// Tail.\ndo(j) }"
  expect flagged(before)
    == `var toL bool; for range n { for range iterator { // Above.; toL = true // Beside.; break }; if toL { toL = false; // Label.; // Tail.; do(j) } else { // Skipped.; i++ } }`
}
