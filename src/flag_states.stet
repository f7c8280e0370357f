// Takes the flags out of a program, by working out which way each test of one goes. What's left can
// be compared with a program that never had them.
import ./lockstep { State, performed }

// A flag is known by its number.
pub data Write { flag: Size, value: Bool }

// A test has two outcomes, with true first, and a write has one.
pub type Operation = perform(Text) | write(Write) | test(Size)

pub data FlagState { operation: Operation, next: List<Size> }

// The steps that a program performs, if they have these outcomes in turn. Each flag starts out
// false, and decides its own tests.
pub spec fn performed_with_flags(program: [FlagState], outcomes: [Int]) -> [Text] {
  performed_from(program, 0, [], program.size, outcomes)
}

// Nothing more is performed once `fuel` states in a row have only used flags.
spec fn performed_from(
  program: [FlagState],
  at: Int,
  history: [Write],
  fuel: Int,
  outcomes: [Int],
) -> [Text] {
  decreases (outcomes.size, fuel)

  state = program.get(at) else return []
  if fuel <= 0 { return [] }
  match state.operation {
    :perform(step) => {
      outcome = outcomes.first() else return [step]
      next = state.next.get(outcome) else return [step]
      [step] + performed_from(program, next, history, program.size, outcomes[1..])
    }
    :write(write) => {
      next = state.next.first() else return []
      performed_from(program, next, history + [write], fuel - 1, outcomes)
    }
    :test(flag) => {
      next = state.next.get(if latest(history, flag) == true { 0 } else { 1 }) else return []
      performed_from(program, next, history, fuel - 1, outcomes)
    }
  }
}

// The value that a flag was last given.
spec fn latest(writes: [Write], flag: Size) -> Bool? {
  write = writes.last() else return none
  if write.flag == flag { write.value } else { latest(writes[..writes.size - 1], flag) }
}

// The same program with no flags. It's none if a flag may be true during a step, and be tested
// afterward. That rule is what saves trying every combination of flags.
pub fn without_flags(program: [FlagState]) -> List<State>? {
  claim every outcomes: List<Int> {
    if result is some(plain) {
      performed(plain, 0, outcomes) == performed_with_flags(program, outcomes)
    }
  }

  if program.first()?.operation is not some(:perform(_)) { return none }
  (plain, needed) = try follow_all(program)
  if not are_faithful(program, plain, needed) { return none }
  prove every outcomes: List<Int> {
    performed(plain, 0, outcomes) == performed_with_flags(program, outcomes)
  } by {
    steps_agree(program, plain, needed, 0, 0, 0, [], [], program.size, outcomes)
  }

  plain
}

// The states that are steps, as a breadth-first search would meet them if there were no flags.
pub fn steps_in_order(program: [FlagState]) -> List<Size> {
  var order = List<Size>(), is_met = List.filled(program.size, false)
  var waiting = Deque<Size>()
  waiting.push_back(0)
  while waiting.pop_front() is some(start) {
    at = follow(program, start)?.landing else continue
    if replace(edit is_met[at], true) { continue }
    order.push(at)
    for next in program[at].next { waiting.push_back(next) }
  }

  order
}

// For each step, the flags that have to be false as it's performed.
type Needed = List<Set<Size>>

// Follows each outcome of each step to the next step. The proof doesn't rely on this.
fn follow_all(program: [FlagState]) -> (List<State>, Needed)? {
  var plain = List<State>(), waiting = List<(Size, Size)>()
  var arrivals = List.filled(program.size, List<(Size, List<Write>)>())
  for from, state in program {
    plain.push(State { step: "", next: [] })
    :perform(step) = state.operation else continue
    plain[from].step = step
    for start in state.next {
      passage = try follow(program, start)
      plain[from].next.push(passage.landing)
      for flag in passage.supposed { waiting.push((from, flag)) }
      arrivals[passage.landing].push((from, passage.writes))
    }
  }

  var needed = List.filled(program.size, Set<Size>())
  while waiting.pop() is some((at, flag)) {
    if not needed[at].add(flag) { continue }
    for (from, writes) in arrivals[at] {
      if written(writes, flag) is none { waiting.push((from, flag)) }
    }
  }

  (plain, needed)
}

// The way from one step to the next, if the `supposed` flags are false at its start.
data Passage { landing: Size, writes: List<Write> = [], supposed: List<Size> = [] }

fn follow(program: [FlagState], start: Size) -> Passage? {
  var passage = Passage { landing: start }
  for _ in 0..program.size {
    state = try program.get(passage.landing)
    var outcome = 0
    match state.operation {
      :perform(_) => return passage
      :write(write) => passage.writes.push(write)
      :test(flag) => {
        value = written(passage.writes, flag)
        if value is none { passage.supposed.push(flag) }
        if value != true { outcome = 1 }
      }
    }

    passage.landing = try state.next.get(outcome)
  }

  none
}

fn written(writes: [Write], flag: Size) -> Bool? {
  claim result == latest(writes, flag)

  write = writes.last() else return none
  if write.flag == flag { write.value } else { written(writes[..writes.size - 1], flag) }
}

// Control has come from the step `from` to the state `at`, and made these writes on its way. It's
// sure to go on to the step `to`, and to have all the flags false that are needed there.
spec fn arrives(
  program: [FlagState],
  needed: [Set<Size>],
  from: Size,
  at: Size,
  to: Size,
  writes: [Write],
  fuel: Int,
) -> Bool {
  decreases fuel

  state = program.get(at) else return false
  if fuel <= 0 or from >= needed.size or to >= needed.size { return false }
  match state.operation {
    :perform(_) => at == to
      and every flag in needed[to] { known(needed[from], writes, flag) == false }
    :write(write) => state.next.first() is some(next)
      and arrives(program, needed, from, next, to, writes + [write], fuel - 1)
    :test(flag) => known(needed[from], writes, flag) is some(value)
      and state.next.get(if value { 0 } else { 1 }) is some(next)
      and arrives(program, needed, from, next, to, writes, fuel - 1)
  }
}

// A flag's value after some writes, if it's known from those or from which flags were false.
spec fn known(were_false: Set<Size>, writes: [Write], flag: Size) -> Bool? {
  if latest(writes, flag) is none and were_false.has(flag) { false } else { latest(writes, flag) }
}

fn value_of(were_false: Set<Size>, writes: [Write], flag: Size) -> Bool? {
  claim result == known(were_false, writes, flag)

  if written(writes, flag) is some(value) { return value }
  if were_false.has(flag) { false } else { none }
}

fn is_sure_to_arrive(
  program: [FlagState],
  needed: [Set<Size>],
  from: Size,
  start: Size,
  to: Size,
) -> Bool {
  claim if result { arrives(program, needed, from, start, to, [], program.size) }

  if from >= needed.size or to >= needed.size { return false }
  var at = start, writes = List<Write>()
  for used in 0..program.size {
    invariant if arrives(program, needed, from, at, to, writes, program.size - used) {
      arrives(program, needed, from, start, to, [], program.size)
    }

    state = program.get(at) else return false
    match state.operation {
      :perform(_) =>
        return at == to and needed[to].all(flag => value_of(needed[from], writes, flag) == false)
      :write(write) => {
        writes.push(write)
        at = state.next.first() else return false
      }
      :test(flag) => {
        value = value_of(needed[from], writes, flag) else return false
        at = state.next.get(if value { 0 } else { 1 }) else return false
      }
    }
  }

  false
}

// If this state is a step, the plain program has it too, and each outcome leads to the same step.
spec fn is_faithful(program: [FlagState], plain: [State], needed: [Set<Size>], at: Size) -> Bool {
  state = program.get(at) else return true
  :perform(step) = state.operation else return true
  at < plain.size
    and plain[at].step == step
    and plain[at].next.size == state.next.size
    and every outcome, start in state.next {
      arrives(program, needed, at, start, plain[at].next[outcome], [], program.size)
    }
}

fn are_faithful(program: [FlagState], plain: [State], needed: [Set<Size>]) -> Bool {
  claim if result {
    needed.size == program.size
      and every at in 0..program.size { is_faithful(program, plain, needed, at) }
  }

  if plain.size != program.size or needed.size != program.size { return false }
  for at, state in program {
    :perform(step) = state.operation else continue
    if plain[at].step != step or plain[at].next.size != state.next.size { return false }
    for outcome, start in state.next {
      if not is_sure_to_arrive(program, needed, at, start, plain[at].next[outcome]) { return false }
    }
  }

  true
}

proof fn steps_agree(
  program: [FlagState],
  plain: [State],
  needed: [Set<Size>],
  from: Size,
  at: Size,
  to: Size,
  writes: [Write],
  history: [Write],
  fuel: Int,
  outcomes: [Int],
) {
  require every state in 0..program.size { is_faithful(program, plain, needed, state) }
  require from < needed.size and arrives(program, needed, from, at, to, writes, fuel)
  require every flag: Size {
    if known(needed[from], writes, flag) is some(value) { value == (latest(history, flag) == true) }
  }

  claim performed(plain, to, outcomes) == performed_from(program, at, history, fuel, outcomes)
  decreases (outcomes.size, fuel)

  next = program[at].next
  match program[at].operation {
    :perform(_) => if outcomes.first() is some(outcome) and next.get(outcome) is some(start) {
      landing = plain[at].next[outcome]
      steps_agree(
        program,
        plain,
        needed,
        at,
        start,
        landing,
        [],
        history,
        program.size,
        outcomes[1..],
      )
    }
    :write(write) => {
      (more, longer) = (writes + [write], history + [write])
      steps_agree(program, plain, needed, from, next[0], to, more, longer, fuel - 1, outcomes)
    }
    :test(flag) => {
      taken = next[if latest(history, flag) == true { 0 } else { 1 }]
      steps_agree(program, plain, needed, from, taken, to, writes, history, fuel - 1, outcomes)
    }
  }
}
