import ./manual { Scope, Step }

const basic = Variant { id: "basic" }
const heavy = Variant { id: "heavy", features: ["hydraulic"] }

fn entry(take exits: List<Exit>, take scope: Scope = :everywhere) -> Entry {
  Entry { step: Frozen.of(Step { id: "step" }), exits, scope }
}

fn to(target: Size) -> Exit { Exit { target } }

test "a variant skips the entries that it leaves out, along with their exits" {
  entries = [entry([to(1)]), entry([to(3)], :only(["hydraulic"])), entry([to(3)])]
  expect Flow.of(entries, heavy).next == [[1], [], []]
  expect Flow.of(entries, basic).next[0] == [2]
}

test "a variant has only its own branches" {
  entries = [entry([to(1), Exit { target: 0, scope: :only(["basic"]) }]), entry([to(2)])]
  expect Flow.of(entries, basic).next == [[1, 0], []]
  expect Flow.of(entries, heavy).next == [[1], []]
}

test "a procedure starts at the variant's first entry, if it has one" {
  entries = [entry([to(1)], :only(["heavy"])), entry([to(2)])]
  expect Flow.of(entries, heavy).start == 0
  expect Flow.of(entries, basic).start == 1
  expect Flow.of(entries[..1], basic).start is none
}
