// The whole job, for one file.
import ./golang { Golang, SourceFile }

pub data Untangled { source: Text, report: List<Text> }

pub fn untangle(file: SourceFile, others: [SourceFile]) -> Untangled {
  original = Golang.read(file, others)
  report = original.missing_imports.map(path => {
    "{file.name}: package {path} couldn't be loaded, so its uses weren't type-checked"
  })

  Untangled { source: Golang.format(file.text), report }
}
