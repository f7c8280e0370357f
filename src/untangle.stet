// The whole job, for one file.
import ./check { Approved, Fault }
import ./golang { Parsed, SourceFile }
import ./printer
import ./report { Reasons }
import ./rewrite { rewrite }
import ./syntax { Arm, File }

pub data Untangled { printed: Approved, report: List<Text> }

pub fn untangle(input: SourceFile, others: [SourceFile]) -> Untangled {
  // The two trees that the check compared are those of the formatted input, and of the result.
  claim if succeeds {
    any golang.format_fully(text) returned formatted {
      text == input.text and golang.was_read(formatted, result.printed.original)
    }
  }

  claim if succeeds { golang.was_read(result.printed.source, result.printed.file) }
  claim if succeeds { golang.was_formatted(result.printed.source) }

  // Mistakes are reported at the lines of the input, before formatting moves them.
  as_written = golang.read(input, others)
  warnings = warnings_on(as_written)
  formatted = SourceFile { name: input.name, text: golang.format_fully(input.text) }
  original = if formatted == input { as_written } else { golang.read(formatted, others) }

  var job = Job { name: input.name, original: original.file, others }
  var proposals = List<Proposal>()
  for index, function in original.file.functions {
    rewritten = rewrite(function.body)
    if rewritten.body is some(body) { proposals.push(Proposal { index, body }) }
    for label, obstacle in rewritten.obstacles {
      job.reasons[(index, label)] = report.obstacle_text(obstacle)
    }
  }

  printed = job.finish(proposals)
  Untangled { report: report_on(input.name, printed, warnings, job.reasons_as_printed()), printed }
}

data Proposal { index: Size, body: Arm }

type Job {
  name: Str,
  original: read File,
  others: [SourceFile],
  accepted: Map<Size, Arm> = Map(),
  latest: Approved? = none,
  reasons: Reasons = Map(),
}
  claim if @latest is some(latest) { latest.original == @original }

fn Job.finish(edit self, proposals: [Proposal]) -> Approved {
  if not proposals.is_empty() { @accept(proposals) }
  @latest.take()
    else (@approve() catch fault { panic("the unchanged file failed its check: {fault}") })
}

fn Job.approve(self) -> Approved {
  draft = SourceFile { name: @name, text: printer.source(@original, @accepted).text }
  check.approve(@original, draft, @others)
}

// Tries the proposals together, and halves them after a failure, so one bad one spoils no other.
fn Job.accept(edit self, proposals: [Proposal]) {
  claim @original == old @original
  claim if @latest is some(latest) {
    @latest == old @latest
      or (golang.was_formatted(latest.source) and golang.was_read(latest.source, latest.file))
  }

  for proposal in proposals { @accepted[proposal.index] = proposal.body }
  @latest = @approve() catch fault {
    for proposal in proposals { _ = @accepted.swap_remove(proposal.index) }
    if proposals is [only] { return @refuse(only.index, fault) }
    @accept(proposals[..proposals.size / 2])
    return @accept(proposals[proposals.size / 2..])
  }
}

fn Job.refuse(edit self, index: Size, fault: Fault) {
  @original.functions[index].body.visit(statement => {
    if statement.kind is :label(label) { @reasons[(index, label)] = report.refusal(fault) }
  })
}

// The reasons, by each function's index in the printed file and not in the original.
fn Job.reasons_as_printed(self) -> Reasons {
  var positions = Map<Size, Size>(), reasons = Reasons()
  for position, index in printer.source(@original, @accepted).order { positions[index] = position }
  for (index, label), reason in @reasons { reasons[(positions[index], label)] = reason }
  reasons
}

fn warnings_on(input: Parsed) -> List<Text> {
  var lines = input.missing_imports.map(
    path => "package {path} couldn't be loaded, so its uses weren't type-checked"
  )
  if input.file.doubts is [first, ..] {
    count = input.file.doubts.size.with_noun("complaint", "complaints")
    lines.push("that may explain {count} from go/types, such as {first.place}: {first.message}")
  }

  lines
}

fn report_on(name: Str, printed: Approved, warnings: [Text], reasons: Reasons) -> List<Text> {
  before = printed.original.goto_count().with_noun("goto", "gotos")
  var lines: List<Text> = [
    "{name}: {before} before, {printed.file.goto_count().with_commas()} after",
  ]
  lines.extend(warnings)
  for note in report.notes(printed.file, reasons) {
    lines.push("output line {note.line}: {note.text}")
  }

  lines
}
