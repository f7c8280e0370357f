// The whole job, for one file.
import ./check { Approved, Fault }
import ./golang { Parsed, SourceFile }
import ./printer { Printed }
import ./reason { Reason }
import ./report
import ./rewrite { Proposal, Round, rewrite }
import ./survey { History }
import ./syntax { File, Version }
import ./uses { Uses }

pub data Untangled { printed: Approved, report: List<Text> }

pub fn untangle(input: SourceFile, others: [SourceFile], adds_flags: Bool = false) -> Untangled {
  // The two trees that the check compared are those of the formatted input, and of the result.
  claim if succeeds {
    any golang.format_fully(text) returned formatted {
      text == input.text and golang.was_read(formatted, result.printed.original)
    }
  }

  claim if succeeds { golang.was_read(result.printed.source, result.printed.file) }
  claim if succeeds { golang.was_formatted(result.printed.source) }

  // Mistakes are reported at the lines of the input, before formatting moves them.
  as_written = golang.read(input, others)
  warnings = report.warnings_on(as_written)
  formatted = SourceFile { name: input.name, text: golang.format_fully(input.text) }
  original = if formatted == input { as_written } else { golang.read(formatted, others) }

  var uses = Uses()
  proposals = original.file.functions.map(function => rewrite(function, edit uses, adds_flags))
  var job = Job { name: input.name, original: original.file, others, proposals }
  printed = job.finish()
  Untangled {
    report: report.lines(input.name, printed, warnings, job.histories(), adds_flags),
    printed,
  }
}

// Puts the proposals through the check. A function is known by its index in the original.
type Job {
  name: Str,
  original: read File,
  others: [SourceFile],
  proposals: List<Proposal>,
  accepted: Map<Size, Version> = Map(),
  refusals: Map<Size, Map<Text, Reason>> = Map(),
  latest: Approved? = none,
}
  claim if @latest is some(latest) { latest.original == @original }

fn Job.finish(edit self) -> Approved {
  for round in Round.all {
    var indexes = List<Size>()
    for index in 0..@proposals.size {
      if @is_worth_trying(round, index) { indexes.push(index) }
    }

    if not indexes.is_empty() { @accept(round, indexes) }
  }

  @latest.take()
    else (@approve() catch fault { panic("the unchanged file failed its check: {fault}") })
}

// A tie goes to a retry, which has fewer gotos for flags to stand in for.
fn Job.is_worth_trying(self, round: Round, index: Size) -> Bool {
  version = @proposals[index].version_for(round) else return false
  not round.is_retry
    or (@accepted.get(index) is some(rival)
      and version.body.goto_count() <= rival.body.goto_count())
}

fn Job.approve(self) -> Approved {
  Printed { text, order } = @print()
  flag_counts = order.map(index => Size(@accepted.get(index)?.flags.size else 0))
  var dropped = List.filled(@original.functions.size, List<Size>())
  for index, version in @accepted { dropped[index] = version.dropped }
  check.approve(@original, SourceFile { name: @name, text }, @others, flag_counts, dropped)
}

fn Job.print(self) -> Printed { printer.source(@original, @accepted) }

// Tries these functions together, and halves them after a failure, so one bad one spoils no other.
fn Job.accept(edit self, round: Round, indexes: [Size]) {
  claim @original == old @original
  claim if @latest is some(latest) {
    @latest == old @latest
      or (golang.was_formatted(latest.source) and golang.was_read(latest.source, latest.file))
  }

  var replaced = List<Version?>()
  for index in indexes {
    version = @proposals[index].version_for(round) else panic("it has one for this round")
    replaced.push(@accepted.put(index, version))
  }

  @latest = @approve() catch fault {
    for position, index in indexes {
      _ = @accepted.swap_remove(index)
      if replaced[position].take() is some(version) { @accepted[index] = version }
    }

    if indexes is [only] { return @refuse(round, only, fault) }
    @accept(round, indexes[..indexes.size / 2])
    return @accept(round, indexes[indexes.size / 2..])
  }
}

// A retry that fails leaves an earlier version, whose gotos have reasons of their own.
fn Job.refuse(edit self, round: Round, index: Size, fault: Fault) {
  if round.is_retry { return }
  has_any_flag = @proposals[index].version_for(round)?.flags.is_empty() == false
  reason = Reason.refused(fault, had_flags: @accepted.has(index) or has_any_flag)
  for label in (@accepted.get(index)?.body else @original.functions[index].body).all_labels() {
    @refusals.get_or_insert(index, Map())[label] = reason
  }
}

// These come in the order that the functions are printed, since a literal may have moved.
fn Job.histories(self) -> List<History> {
  @print().order.map(index => History {
    flags: @accepted.get(index)?.flags else [],
    held_up: @proposals[index].held_up,
    refusals: @refusals.get(index) else Map(),
  })
}
