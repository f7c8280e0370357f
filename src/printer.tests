import ./golang { SourceFile }
import ./samples { source_with }

const every_statement: [u8] = embed "../testdata/every_statement.go"

// Prints each function from its tree, and not from its text.
fn reprint(original: SourceFile) -> Text {
  file = golang.read(original, []).file
  var bodies = Map<Size, Version>()
  for index, function in file.functions { bodies[index] = Version { body: function.body } }
  golang.format(source(file, bodies).text)
}

test "a tree is printed as it was written" {
  text = every_statement.utf8_lossy()
  expect reprint(SourceFile { name: "a.go", text }) == text
  expect reprint(SourceFile { name: "a.go", text: text.replace("\n", "\r\n") }) == text
}

test "comments with no place in the tree are moved nearby" {
  before = `
    if /* 1 */ a && // 2
      b { goto /* 3 */ L } /* 4 */ else /* 5 */ if c { do() }
    L /* 6 */ :
    switch { /* 7 */ }
    if d { do() } // 8
    `
  after = `
    /* 1 */
    // 2
    if a &&
      b {
      /* 3 */
      goto L
    } else if c {
      /* 4 */
      /* 5 */
      do()
    }
    L: /* 6 */
    /* 7 */
    switch {}
    // 8
    if d {
      do()
    }
    `
  expect reprint(source_with(before)) == golang.format(source_with(after).text)
}

// Go only takes it for a directive if it's in the first column.
test "a comment that starts with the word line stays what it was" {
  comment =
    each("\t//line search: halve the step", "\t//line 3 of table 2:14", "//line motion.f:90")
  original = source_with("\ti++\n{comment}\n\tj++")
  expect reprint(original) == golang.format(original.text)
}
