// untangle [--flags] FILE [OTHER...]
//
// Prints a Go file with its gotos rebuilt as loops and branches, and reports on standard error.
import cli
import io
import system
import ./golang { InvalidGo, SourceFile }
import ./untangle { untangle }

// Prints FILE with its gotos rebuilt as loops and branches, and explains those that remain.
data Options {
  file: cli.File,          // a Go source file
  others: List<cli.File>,  // the other files of its package, if it needs their declarations
  flags: Bool,             // add bool variables to remove the gotos that would remain
}

Options is cli.Cli { file as "FILE", others as "OTHER" }

fn read_source(file: cli.File) -> SourceFile {
  SourceFile { name: "{file}", text: io.read_text(file.path()) }
}

spec fn was_loaded(file: cli.File, text: Str) -> Bool {
  any io.read_text(path, _) returned contents { path == file.path() and contents == text }
}

// FILE may be listed again, so that `untangle a.go *.go` works.
fn read_others(options: Options) -> List<SourceFile> {
  var others = List<SourceFile>()
  for other in options.others {
    if not io.is_same_file(other.path(), options.file.path()) { others.push(read_source(other)) }
  }

  others
}

fn print_messages(lines: [Text]) {
  for line in lines { Log.line(system.unquoted_line(line)) }
}

// Only `run` writes to standard output, apart from the answer to --help.
claim never uses Stdout except [run, cli.read, cli.report]

fn run(options: Options) {
  // All that it prints is the approved source, for the text that it read from FILE.
  claim never uses Stdout except [io.write_stdout]
  claim before io.write_stdout(data) {
    any untangle(input, _) returned untangled {
      data == untangled.printed.source.bytes and was_loaded(options.file, input.text)
    }
  }

  claim io.write_stdout.calls.size <= 1
  claim if succeeds { io.write_stdout returned _ }

  untangled = untangle(read_source(options.file), read_others(options), options.flags)
  io.write_stdout(untangled.printed.source)
  print_messages(untangled.report)
}

fn main() -> u8 {
  options = cli.read<Options>("untangle") catch e { return cli.report(e) }
  run(options) catch e {
    return match e {
      io.Error(reason) => io.report(2, "untangle: {reason}")
      InvalidGo(invalid) => {
        print_messages(invalid.problems)
        io.report(1, "untangle: that isn't valid Go. If it needs other files, name them after it.")
      }
    }
  }

  0
}
