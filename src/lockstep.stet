// Decides whether two programs do the same things, whichever way their tests go.

// A program is a list of states, and starts at the first. `next` has a state for each outcome.
pub data State { step: Text, next: List<Size> }

// The steps that a program performs from a state on, if they have these outcomes in turn.
pub spec fn performed(program: [State], at: Int, outcomes: [Int]) -> [Text] {
  decreases outcomes.size

  state = program.get(at) else return []
  outcome = outcomes.first() else return [state.step]
  next = state.next.get(outcome) else return [state.step]
  [state.step] + performed(program, next, outcomes[1..])
}

pub fn act_alike(first: [State], second: [State]) -> Bool {
  claim every outcomes: List<Int> {
    if result {
      performed(first, 0, outcomes) == performed(second, 0, outcomes)
    }
  }

  pairs = pairs_reached(first, second)
  start = Pair { left: 0, right: 0 }
  if not pairs.has(start) or not are_in_step(first, second, pairs) { return false }
  prove every outcomes: List<Int> {
    performed(first, 0, outcomes) == performed(second, 0, outcomes)
  } by {
    stay_in_step(first, second, pairs, start, outcomes)
  }

  true
}

// A state of the first program, and one of the second.
data Pair { left: Size, right: Size }

// Runs both programs side by side down every path. The proof doesn't rely on this.
fn pairs_reached(first: [State], second: [State]) -> Set<Pair> {
  var reached = Set<Pair>(), waiting: List<Pair> = [Pair { left: 0, right: 0 }]
  while waiting.pop() is some(pair) {
    if reached.has(pair) { continue }
    reached.add(pair)
    if not is_same_step(first, second, pair) { break }
    for outcome, left in first[pair.left].next {
      waiting.push(Pair { left, right: second[pair.right].next[outcome] })
    }
  }

  reached
}

fn is_same_step(first: [State], second: [State], pair: Pair) -> Bool {
  pair.left < first.size
    and pair.right < second.size
    and first[pair.left].step == second[pair.right].step
    and first[pair.left].next.size == second[pair.right].next.size
}

// The two states perform the same step, and each outcome leads to another of the pairs.
spec fn is_in_step(first: [State], second: [State], pairs: Set<Pair>, pair: Pair) -> Bool {
  pair.left < first.size
    and pair.right < second.size
    and first[pair.left].step == second[pair.right].step
    and first[pair.left].next.size == second[pair.right].next.size
    and every outcome, left in first[pair.left].next {
      pairs.has(Pair { left, right: second[pair.right].next[outcome] })
    }
}

fn are_in_step(first: [State], second: [State], pairs: Set<Pair>) -> Bool {
  claim if result {
    every pair in pairs { is_in_step(first, second, pairs, pair) }
  }

  for pair in pairs {
    if not is_same_step(first, second, pair) { return false }
    for outcome, left in first[pair.left].next {
      if not pairs.has(Pair { left, right: second[pair.right].next[outcome] }) { return false }
    }
  }

  true
}

proof fn stay_in_step(
  first: [State],
  second: [State],
  pairs: Set<Pair>,
  start: Pair,
  outcomes: [Int],
) {
  require pairs.has(start) and every pair in pairs { is_in_step(first, second, pairs, pair) }
  claim performed(first, start.left, outcomes) == performed(second, start.right, outcomes)
  decreases outcomes.size

  if outcomes.first() is some(outcome) and first[start.left].next.get(outcome) is some(left) {
    next = Pair { left, right: second[start.right].next[outcome] }
    stay_in_step(first, second, pairs, next, outcomes[1..])
  }
}
