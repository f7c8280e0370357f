// Go's own parser, type checker and formatter. golang.go answers the port.
import ./syntax { Arm, Code, Doubt, File, Function, Statement }

pub data SourceFile { name: Text, text: Text }

// Each problem is a line such as "a.go:3:1: missing return".
pub data InvalidGo { problems: List<Text> }

pub data Parsed {
  file: File,
  missing_imports: List<Text>,  // These couldn't be loaded, so their uses weren't checked.
}

// Parses and type-checks a file. `others` has the rest of its package.
pub fn read(source: SourceFile, others: [SourceFile]) -> Parsed {
  claim before Golang.read(given, _) { given == source }

  FlatFile { code, functions: flat_functions, comments, doubts, redeclared, missing_imports } =
    take Golang.read(source, others)
  var functions = List<Function>()
  for flat in take flat_functions { functions.push(assemble(flat)) }
  Parsed { file: File { code, functions, comments, doubts, redeclared }, missing_imports }
}

pub fn format(source: Str) -> Text {
  claim if succeeds {
    any Golang.format(given) returned text { given == source and text == result }
  }

  Golang.format(source)
}

// Two passes are the most that any file has been seen to need.
const max_format_passes = 5

// Formats until nothing changes, which takes more than one pass for some doc comments.
pub fn format_fully(source: Str) -> Text {
  claim before format(text) { text == source or was_formatted(text) }
  claim if succeeds { was_formatted(result) }

  var previous: Text = source, latest = format(source)
  for _ in 1..max_format_passes {
    if latest == previous { break }
    previous = latest
    latest = format(previous)
  }

  latest
}

// These two are for claims, and ask about the calls that have been made.
pub spec fn was_read(text: Str, file: File) -> Bool {
  any read(source, _) returned parsed { source.text == text and parsed.file == file }
}

pub spec fn was_formatted(text: Str) -> Bool {
  any format(_) returned formatted { formatted == text }
}

pub port Golang {
  read(file: SourceFile, others: [SourceFile]) readonly -> FlatFile fails InvalidGo
  format(source: Str) readonly -> Text fails InvalidGo
}

pub data FlatFile {
  code: Code,
  functions: List<FlatFunction>,
  comments: List<Text>,
  doubts: List<Doubt>,
  redeclared: List<Text>,
  missing_imports: List<Text>,
}

// A port refuses a value that's deeply nested, as a long else-if chain is. So the arms come empty,
// and each statement comes just after those that belong in it. The last is the body, as a block.
pub data FlatFunction {
  declaration: Size,
  text: Text,
  statements: List<FlatStatement>,
  identifiers: List<Text>,
}

pub data FlatStatement { statement: Statement, arm_sizes: List<Size> }

fn assemble(take flat: FlatFunction) -> Function {
  var stack = List<Statement>()
  for item in take flat.statements {
    var statement = take item.statement
    for index, size in reverse item.arm_sizes {
      statement.arms[index].statements = stack.split_off(stack.size - size)
    }

    stack.push(statement)
  }

  Function {
    declaration: flat.declaration,
    text: take flat.text,
    body: replace(edit stack[0].arms[0], Arm {}),
    identifiers: take flat.identifiers,
  }
}
