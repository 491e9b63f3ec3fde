import ./manual { Entry, Exit, Step, Variant }

const plain = Effect {}
const warn = Effect { covers_before: true }
const protect = Effect { covers_after: true }
const unprotect = Effect { uncovers: true }
const open = Effect { exposes: true }
const close = Effect { removes: true }
const close_and_expire = Effect { removes: true, expires: true }

// Each entry leads to the next one, and a jump adds a branch.
fn breaches(effects: [Effect], jumps: [(Size, Size)] = []) -> List<List<Size>> {
  step = Frozen.of(Step { id: "step" })
  var entries = List.filled_by(effects.size, at => Entry { step, exits: [Exit { target: at + 1 }] })
  for (from, target) in jumps { entries[from].exits.push(Exit { target }) }
  find_breaches(Flow.of(entries, Variant { id: "basic" }), effects)
}

test "cover has to come first" {
  expect breaches([]).is_empty()
  expect breaches([warn, plain, open]).is_empty()
  expect breaches([open, warn, open]) == [[0]]
}

test "a step's own warning is in time, and its own precaution isn't" {
  expect breaches([Effect { exposes: true, covers_before: true }]).is_empty()
  expect breaches([Effect { exposes: true, covers_after: true }, open]) == [[0]]
}

test "a branch that bypasses the cover is found" {
  expect breaches([plain, warn, open], [(0, 2)]) == [[0, 2]]
}

test "each breach has its shortest path" {
  expect breaches([plain, plain, open, open], [(0, 3)]) == [[0, 1, 2], [0, 3]]
}

test "cover can expire in time for a loop's second round" {
  expect breaches([warn, open, close_and_expire], [(2, 1)]) == [[0, 1, 2, 1]]
  expect breaches([warn, open, close_and_expire], [(2, 0)]).is_empty()
}

test "cover doesn't expire before the hazard has been exposed" {
  expect breaches([warn, close_and_expire, open]).is_empty()
}

test "cover has to last until the hazard is removed" {
  expect breaches([protect, open, close, unprotect]).is_empty()
  expect breaches([protect, open, unprotect, close]) == [[0, 1, 2]]
  expect breaches([protect, open, Effect { removes: true, uncovers: true }]) == [[0, 1, 2]]
  expect breaches([protect, unprotect, open]) == [[0, 1, 2]]
}
