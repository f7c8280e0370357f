// The whole job, for one file.
import ./check { Approved, Fault }
import ./golang { Parsed, SourceFile }
import ./printer { Printed }
import ./report
import ./rewrite { Rewrites, rewrite }
import ./survey { History }
import ./syntax { File, Version }
import ./uses { Uses }

pub data Untangled { printed: Approved, report: List<Text> }

pub fn untangle(input: SourceFile, others: [SourceFile], adds_flags: Bool = false) -> Untangled {
  // The two trees that the check compared are those of the formatted input, and of the result.
  claim if succeeds {
    any golang.format_fully(text) returned formatted {
      text == input.text and golang.was_read(formatted, result.printed.original)
    }
  }

  claim if succeeds { golang.was_read(result.printed.source, result.printed.file) }
  claim if succeeds { golang.was_formatted(result.printed.source) }

  // Mistakes are reported at the lines of the input, before formatting moves them.
  as_written = golang.read(input, others)
  warnings = report.warnings_on(as_written)
  formatted = SourceFile { name: input.name, text: golang.format_fully(input.text) }
  original = if formatted == input { as_written } else { golang.read(formatted, others) }

  var job = Job(input.name, original.file, others)
  var rounds = List.filled(4, List<Proposal>()), uses = Uses()
  for index, function in original.file.functions {
    Rewrites { first, retry } = rewrite(function, edit uses, adds_flags)
    for round, proposed in [first.plain, first.flagged, retry.plain, retry.flagged] {
      if proposed is some(version) {
        rounds[round].push(Proposal { index, version, is_retry: round >= 2 })
      }
    }

    job.histories[index].held_up = Set.of(first.held_up + retry.held_up)
  }

  printed = job.finish(rounds)
  Untangled {
    report: report.lines(input.name, printed, warnings, job.printed_histories(), adds_flags),
    printed,
  }
}

data Proposal { index: Size, version: Version, is_retry: Bool = false }

type Job {
  name: Str,
  original: read File,
  others: [SourceFile],
  histories: List<History>,  // For each function of the original.
  accepted: Map<Size, Version> = Map(),
  latest: Approved? = none,
}
  claim if @latest is some(latest) { latest.original == @original }

fn Job.new(name: Str, original: File, others: [SourceFile]) -> Job {
  Job { name, original, others, histories: List.filled(original.functions.size, History {}) }
}

// Flags and retries come in later rounds, so one that fails leaves what there would be without it.
fn Job.finish(edit self, take rounds: List<List<Proposal>>) -> Approved {
  for edit proposals in rounds {
    proposals.retain(proposal => not proposal.is_retry or @is_no_worse(proposal))
    if not proposals.is_empty() { @accept(proposals) }
  }

  @latest.take()
    else (@approve() catch fault { panic("the unchanged file failed its check: {fault}") })
}

// A tie goes to a retry, which has fewer gotos for flags to stand in for.
fn Job.is_no_worse(self, retry: Proposal) -> Bool {
  @accepted.get(retry.index) is some(version)
    and retry.version.body.goto_count() <= version.body.goto_count()
}

fn Job.approve(self) -> Approved {
  Printed { text, order } = @draft()
  flag_counts = order.map(index => Size(@accepted.get(index)?.flags.size else 0))
  var dropped = List.filled(@original.functions.size, List<Size>())
  for index, version in @accepted { dropped[index] = version.dropped }
  check.approve(@original, SourceFile { name: @name, text }, @others, flag_counts, dropped)
}

fn Job.draft(self) -> Printed { printer.source(@original, @accepted) }

// Tries the proposals together, and halves them after a failure, so one bad one spoils no other.
fn Job.accept(edit self, proposals: [Proposal]) {
  claim @original == old @original
  claim if @latest is some(latest) {
    @latest == old @latest
      or (golang.was_formatted(latest.source) and golang.was_read(latest.source, latest.file))
  }

  var replaced = List<Version?>()
  for proposal in proposals {
    replaced.push(@accepted.put(proposal.index, proposal.version))
  }

  @latest = @approve() catch fault {
    for position, proposal in proposals {
      _ = @accepted.swap_remove(proposal.index)
      if replaced[position].take() is some(version) { @accepted[proposal.index] = version }
    }

    if proposals is [only] { return @refuse(only, fault) }
    @accept(proposals[..proposals.size / 2])
    return @accept(proposals[proposals.size / 2..])
  }
}

fn Job.refuse(edit self, proposal: Proposal, fault: Fault) {
  if proposal.is_retry { return }
  index = proposal.index
  had_flags = @accepted.has(index) or not proposal.version.flags.is_empty()
  for label in (@accepted.get(index)?.body else @original.functions[index].body).all_labels() {
    @histories[index].refusals[label] = :refused(fault, had_flags)
  }
}

// These go by each function's index in the printed file, and not in the original.
fn Job.printed_histories(self) -> List<History> {
  @draft().order.map(index => {
    History { ..@histories[index], flags: @accepted.get(index)?.flags else [] }
  })
}
