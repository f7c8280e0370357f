// Chooses one function's versions. This only proposes: the check module decides what's printed.
import ./draft { Draft }
import ./syntax { Arm, Function, Version }
import ./uses { Uses }

// All the versions of a function that are worth checking.
pub data Proposal {
  plain: Version? = none,    // This is none unless it has fewer gotos than the original.
  flagged: Version? = none,  // And this is none unless it has fewer still.

  // The same two, if the rules could remove more gotos once the empty ifs had gone.
  plain_retry: Version? = none,
  flagged_retry: Version? = none,

  held_up: Set<Text> = Set(),  // The labels for which a rule gave up, for the report.
}

// Versions are checked in this order, so one that fails leaves what there would be without it.
pub table Round | is_retry: Bool {
  plain         | false
  flagged       | false
  plain_retry   | true
  flagged_retry | true
}

pub fn Proposal.version_for(self, round: Round) -> read Version? {
  match round {
    :plain => @plain
    :flagged => @flagged
    :plain_retry => @plain_retry
    :flagged_retry => @flagged_retry
  }
}

spec fn removes_gotos(plain: Version?, flagged: Version?, original: Arm, adds_flags: Bool) -> Bool {
  (if plain is some(version) { version.body.goto_count() < original.goto_count() })
    and if flagged is some(version) {
      adds_flags and version.body.goto_count() < (plain?.body else original).goto_count()
    }
}

// `uses` is shared by all the functions of a file.
pub fn rewrite(original: Function, edit uses: Uses, adds_flags: Bool = false) -> Proposal {
  claim removes_gotos(result.plain, result.flagged, original.body, adds_flags)
  claim removes_gotos(result.plain_retry, result.flagged_retry, original.body, adds_flags)

  if original.body.goto_count() == 0 { return Proposal {} }
  draft = Draft.of(original.body)
  (plain, flagged) = versions_of(draft, original, edit uses, adds_flags)
  var proposal = Proposal { plain, flagged, held_up: Set.of(draft.work.obstacles.keys()) }
  if proposal.plain?.body.goto_count() is some(gotos)
      and try_again(draft, gotos, :rules, original, edit uses) is some(retry) {
    (proposal.plain_retry, proposal.flagged_retry) =
      versions_of(retry, original, edit uses, adds_flags)
    proposal.held_up.extend(retry.work.obstacles.keys())
  }

  proposal
}

// The plain one and the flagged one.
fn versions_of(
  draft: Draft,
  original: Function,
  edit uses: Uses,
  adds_flags: Bool,
) -> (Version?, Version?) {
  claim removes_gotos(result.0, result.1, original.body, adds_flags)

  plain = version_with_fewer(original.body.goto_count(), draft, original, edit uses)
  var gotos = (plain?.body else original.body).goto_count()
  if not adds_flags or gotos == 0 { return (plain, none) }

  flagged = version_with_fewer(gotos, draft.with_flags(original), original, edit uses)
  gotos = flagged?.body.goto_count() else gotos
  retry = try_again(draft, gotos, :flags, original, edit uses) else return (plain, flagged)
  (plain, version_with_fewer(gotos, retry, original, edit uses) else flagged)
}

// Empty ifs go last, so that they make no difference to which functions are rewritten, or how.
fn version_with_fewer(
  gotos: Int,
  take draft: Draft,
  original: Function,
  edit uses: Uses,
) -> Version? {
  claim if result is some(version) { version.body.goto_count() < gotos }

  if draft.body.goto_count() >= gotos { return none }
  version = draft.without_empty_ifs(original, edit uses).finished()
  if version.body.goto_count() < gotos { version } else { none }
}

// What a second try removes gotos with.
type Means = rules | flags

// An empty if may have been all that kept a goto from becoming a break, or that stood in a flag's
// way as code that can never run. So if gotos are left, a draft that has such ifs gets another try
// without them.
fn try_again(
  draft: Draft,
  gotos_left: Int,
  means: Means,
  original: Function,
  edit uses: Uses,
) -> Draft? {
  if gotos_left == 0 { return none }
  closed_up = draft.without_empty_ifs(original, edit uses)
  if closed_up.work.dropped.size == draft.work.dropped.size { return none }
  match means {
    :rules => with_fewer_gotos(closed_up, original, edit uses)
    :flags => closed_up.with_flags(original)
  }
}

// Each turn of the rules may empty more ifs, so this goes on for as long as they remove gotos.
fn with_fewer_gotos(take closed_up: Draft, original: Function, edit uses: Uses) -> Draft? {
  gotos = closed_up.body.goto_count()
  draft = closed_up.after_rules()
  if draft.body.goto_count() >= gotos { return none }
  with_fewer_gotos(draft.without_empty_ifs(original, edit uses), original, edit uses) else draft
}
