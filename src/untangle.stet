// The whole job, for one file.
import ./golang { Golang, SourceFile }
import ./report

pub data Untangled { source: Text, report: List<Text> }

pub fn untangle(input: SourceFile, others: [SourceFile]) -> Untangled {
  original = Golang.read(input, others)
  source = Golang.format(input.text)
  printed = Golang.read(SourceFile { name: input.name, text: source }, others).file

  before = original.file.goto_count().with_noun("goto", "gotos")
  var lines: List<Text> = ["{input.name}: {before} before, {printed.goto_count()} after"]
  for path in original.missing_imports {
    lines.push("package {path} couldn't be loaded, so its uses weren't type-checked")
  }

  for note in report.notes(printed) { lines.push("output line {note.line}: {note.text}") }
  Untangled { source, report: lines }
}
