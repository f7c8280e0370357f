// Go's own parser, type checker and formatter. golang.go answers the port.
import ./syntax { File }

pub data SourceFile { name: Text, text: Text }

// Each problem is a line such as "a.go:3:1: missing return".
pub data InvalidGo { problems: List<Text> }

pub data Parsed {
  file: File,
  missing_imports: List<Text>,  // These couldn't be loaded, so their uses weren't checked.
}

pub port Golang {
  // Parses and type-checks a file. `others` has the rest of its package.
  read(file: SourceFile, others: [SourceFile]) readonly -> Parsed fails InvalidGo

  format(source: Str) readonly -> Text fails InvalidGo
}
