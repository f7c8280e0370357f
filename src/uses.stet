// Keeps a use for each local variable and import of a file, as tests are dropped from it. Each
// function also keeps a mention of the package's variables, functions and methods that it had.
import ./syntax { Test }

// A test that's dropped from any version of a function counts as gone, whichever is printed.
pub type Uses {
  dropped: Set<Size> = Set(),    // The id of each test.
  lost: Map<Size, Int> = Map(),  // How many uses of each thing were in those.
}

pub fn Uses.new() -> Uses { Uses {} }

// Gives up all of these tests, unless that would leave something unused. Returns whether it did.
pub fn Uses.give_up(edit self, tests: [Test]) -> Bool {
  uses = tests.filter(test => not @dropped.has(test.id)).flat_map(test => test.uses)
  var lost = Map<Size, Int>()
  for use in uses {
    edit count = lost.get_or_insert(use.of, @lost.get(use.of) else 0)
    count += 1
    if count >= use.total { return false }
  }

  for thing, count in lost { @lost[thing] = count }
  for test in tests { @dropped.add(test.id) }
  true
}
