// The whole job, for one file.
import ./check { Approved, Fault }
import ./golang { Parsed, SourceFile }
import ./printer { Printed }
import ./report { Reason, Reasons }
import ./rewrite { Rewrites, rewrite }
import ./syntax { File, Flag, Version }
import ./uses { Uses }

pub data Untangled { printed: Approved, report: List<Text> }

pub fn untangle(input: SourceFile, others: [SourceFile], adds_flags: Bool = false) -> Untangled {
  // The two trees that the check compared are those of the formatted input, and of the result.
  claim if succeeds {
    any golang.format_fully(text) returned formatted {
      text == input.text and golang.was_read(formatted, result.printed.original)
    }
  }

  claim if succeeds { golang.was_read(result.printed.source, result.printed.file) }
  claim if succeeds { golang.was_formatted(result.printed.source) }

  // Mistakes are reported at the lines of the input, before formatting moves them.
  as_written = golang.read(input, others)
  warnings = warnings_on(as_written)
  formatted = SourceFile { name: input.name, text: golang.format_fully(input.text) }
  original = if formatted == input { as_written } else { golang.read(formatted, others) }

  var job = Job { name: input.name, original: original.file, others }
  var rounds = List.filled(4, List<Proposal>()), uses = Uses()
  for index, function in original.file.functions {
    Rewrites { first, retry } = rewrite(function, edit uses, adds_flags)
    for round, proposed in [first.plain, first.flagged, retry.plain, retry.flagged] {
      if proposed is some(version) {
        rounds[round].push(Proposal { index, version, is_retry: round >= 2 })
      }
    }

    for rewritten in [first, retry] {
      for label, obstacle in rewritten.obstacles {
        job.reasons[(index, label)] = Reason { text: report.obstacle_text(obstacle) }
      }
    }
  }

  printed = job.finish(rounds)
  order = job.draft().order
  flags = if adds_flags { some(job.flags_in(order)) } else { none }
  Untangled {
    report: report_on(input.name, printed, warnings, job.reasons_in(order), flags),
    printed,
  }
}

data Proposal { index: Size, version: Version, is_retry: Bool = false }

type Job {
  name: Str,
  original: read File,
  others: [SourceFile],
  accepted: Map<Size, Version> = Map(),
  latest: Approved? = none,
  reasons: Reasons = Map(),
}
  claim if @latest is some(latest) { latest.original == @original }

// Flags and retries come in later rounds, so one that fails leaves what there would be without it.
fn Job.finish(edit self, take rounds: List<List<Proposal>>) -> Approved {
  for edit proposals in rounds {
    proposals.retain(proposal => not proposal.is_retry or @is_no_worse(proposal))
    if not proposals.is_empty() { @accept(proposals) }
  }

  @latest.take()
    else (@approve() catch fault { panic("the unchanged file failed its check: {fault}") })
}

// A tie goes to a retry, which has fewer gotos for flags to stand in for.
fn Job.is_no_worse(self, retry: Proposal) -> Bool {
  @accepted.get(retry.index) is some(version)
    and retry.version.body.goto_count() <= version.body.goto_count()
}

fn Job.approve(self) -> Approved {
  Printed { text, order } = @draft()
  flag_counts = @flags_in(order).map(flags => Size(flags.size))
  var dropped = List.filled(@original.functions.size, List<Size>())
  for index, version in @accepted { dropped[index] = version.dropped }
  check.approve(@original, SourceFile { name: @name, text }, @others, flag_counts, dropped)
}

fn Job.draft(self) -> Printed { printer.source(@original, @accepted) }

// Tries the proposals together, and halves them after a failure, so one bad one spoils no other.
fn Job.accept(edit self, proposals: [Proposal]) {
  claim @original == old @original
  claim if @latest is some(latest) {
    @latest == old @latest
      or (golang.was_formatted(latest.source) and golang.was_read(latest.source, latest.file))
  }

  var replaced = List<Version?>()
  for proposal in proposals {
    replaced.push(@accepted.put(proposal.index, proposal.version))
  }

  @latest = @approve() catch fault {
    for position, proposal in proposals {
      _ = @accepted.swap_remove(proposal.index)
      if replaced[position].take() is some(version) { @accepted[proposal.index] = version }
    }

    if proposals is [only] { return @refuse(only, fault) }
    @accept(proposals[..proposals.size / 2])
    return @accept(proposals[proposals.size / 2..])
  }
}

fn Job.refuse(edit self, proposal: Proposal, fault: Fault) {
  if proposal.is_retry { return }
  index = proposal.index
  reason =
    report.refusal(fault, has_flags: @accepted.has(index) or not proposal.version.flags.is_empty())
  for label in (@accepted.get(index)?.body else @original.functions[index].body).all_labels() {
    @reasons[(index, label)] = Reason { text: reason, is_refusal: true }
  }
}

// These two go by each function's index in the printed file, and not in the original.
fn Job.flags_in(self, order: [Size]) -> List<List<Flag>> {
  order.map(index => @accepted.get(index)?.flags else [])
}

fn Job.reasons_in(self, order: [Size]) -> Reasons {
  var positions = Map<Size, Size>(), reasons = Reasons()
  for position, index in order { positions[index] = position }
  for (index, label), reason in @reasons { reasons[(positions[index], label)] = reason }
  reasons
}

fn warnings_on(input: Parsed) -> List<Text> {
  var lines = input.missing_imports.map(
    path => "package {path} couldn't be loaded, so its uses weren't type-checked"
  )
  if input.file.doubts is [first, ..] {
    count = input.file.doubts.size.with_noun("complaint", "complaints")
    lines.push("that may explain {count} from go/types, such as {first.place}: {first.message}")
  }

  lines
}

// `flags` has those of each function, or is none if flags weren't asked for.
fn report_on(
  name: Str,
  printed: Approved,
  warnings: [Text],
  reasons: Reasons,
  flags: List<List<Flag>>?,
) -> List<Text> {
  before = printed.original.goto_count().with_noun("goto", "gotos")
  var lines: List<Text> = [
    "{name}: {before} before, {printed.file.goto_count().with_commas()} after",
  ]
  if flags is some(added) {
    lines[0].add(", {added.sum(own => own.size).with_noun("flag", "flags")} added")
  }

  lines.extend(warnings)
  for note in report.notes(printed.file, reasons, flags) {
    lines.push("output line {note.line}: {note.text}")
  }

  lines
}
