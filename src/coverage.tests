import ./duty { Need }
import ./manual { Exit, Step, Warning }

const basic = Variant { id: "basic" }
const heavy = Variant { id: "heavy", features: ["high-voltage"] }
const open = Step { id: "open", exposes: ["shock"] }
const plain = Step { id: "plain" }

fn sign(level: Level, english: Str = "Shock!", hazard: Str = "shock") -> Frozen<Warning> {
  text = Map<Text, Text>.of_pairs([("de", "Stromschlag!"), ("en", english)])
  Frozen.of(Warning { id: level.name, hazard, level, text })
}

fn warn(take warning: Frozen<Warning>) -> Step { Step { id: "warn", warnings: [warning] } }

// Each entry leads to the next one, and a jump adds a branch.
fn entries_of(steps: [Step], jumps: [(Size, Size)] = []) -> List<Entry> {
  var entries = List<Entry>()
  for at, step in steps {
    entries.push(Entry { step: Frozen.of(step), exits: [Exit { target: at + 1 }] })
  }

  for (from, target) in jumps { entries[from].exits.push(Exit { target }) }
  entries
}

fn house() -> Manual {
  Manual {
    languages: ["de", "en"],
    variants: [basic, heavy],
    rules: [
      Rule { hazard: "shock", level: :danger, scope: :only(["high-voltage"]) },
      Rule { hazard: "shock", level: :warning },
    ],
    procedures: [],
  }
}

fn findings_of(steps: [Step], jumps: [(Size, Size)] = []) -> List<Finding> {
  check_entries(house(), entries_of(steps, jumps), basic)
}

fn shock(take need: Need, take path: List<Size>, take fault: Fault) -> Finding {
  Finding { duty: Duty { hazard: "shock", need }, path, fault }
}

test "a warning of the required level or above passes" {
  expect findings_of([warn(sign(each(Level.warning, Level.danger))), open]).is_empty()
}

test "a missing warning is reported once, and not for each language" {
  expect findings_of([plain, open]) == [shock(:warning, [0, 1], :missing)]
}

test "a warning of another hazard doesn't count" {
  expect findings_of([warn(sign(:danger, hazard: "heat")), open])
    == [shock(:warning, [0, 1], :missing)]
}

test "a warning on just one branch doesn't count" {
  expect findings_of([plain, warn(sign(:danger)), open], [(0, 2)])
    == [shock(:warning, [0, 2], :missing)]
}

test "each branch may have its own warning" {
  var entries = entries_of([plain, warn(sign(:danger)), warn(sign(:warning)), open], [(0, 2)])
  entries[1].exits = [Exit { target: 3 }]
  expect check_entries(house(), entries, basic).is_empty()
}

test "weaker warnings don't add up to a stronger one" {
  weak = sign(each(Level.notice, Level.caution))
  expect findings_of([warn(weak), warn(weak), open])
    == [shock(:strength(:warning), [0, 1, 2], :understated(weak))]
}

test "a weak warning doesn't cancel a strong one" {
  expect findings_of([warn(sign(:danger)), warn(sign(:notice)), open]).is_empty()
}

test "a translation may be in any script" {
  expect findings_of([warn(sign(:danger, english: each("触电", "Ток", "صعق"))), open]).is_empty()
}

test "a placeholder for a translation doesn't count, and a weaker warning can't stand in for it" {
  strong = sign(:danger, english: each("", " \n", "\u{a0}", "\u{ad}", "\u{3164}", "???", "-"))
  expect findings_of([warn(strong), warn(sign(:caution)), open])
    == [shock(:translation(:warning, "en"), [0, 1, 2], :untranslated(strong))]
}

test "a hazard with no rule still needs a warning, of any level" {
  touch = Step { id: "touch", exposes: ["heat"] }
  expect findings_of([touch]).size == 1
  expect findings_of([warn(sign(:notice, hazard: "heat")), touch]).is_empty()
}

test "each variant that has a procedure is judged by its own rules" {
  entries = entries_of([warn(sign(:warning)), open])
  manual = Manual {
    ..house(),
    procedures: [
      Procedure { id: "all", entries },
      Procedure { id: "small", entries, scope: :only(["basic"]) },
    ],
  }

  expect check(manual).map(it => "{it.procedure.id} {it.variant.id} {it.findings.size}")
    == ["all basic 0", "all heavy 1", "small basic 0"]
}

const lock = Step { id: "lock", takes: ["lockout"] }
const unlock = Step { id: "unlock", undoes: ["lockout"] }
const close = Step { id: "close", removes: ["shock"] }

// The same house, where the heavy variant also has to be locked out.
fn heavy_findings_of(steps: [Step], jumps: [(Size, Size)] = []) -> List<Finding> {
  var manual = house()
  manual.rules[0].precautions = ["lockout"]
  check_entries(manual, entries_of(steps, jumps), heavy)
}

test "a precaution that lasts as long as the hazard passes" {
  expect heavy_findings_of([warn(sign(:danger)), lock, open, close, unlock]).is_empty()
}

test "a precaution outlasts the hazard's removal" {
  danger = warn(sign(:danger))
  expect heavy_findings_of([lock, danger, open, close, danger, open]).is_empty()
}

test "a precaution on just one branch doesn't count" {
  expect heavy_findings_of([warn(sign(:danger)), lock, open], [(0, 2)])
    == [shock(:precaution("lockout"), [0, 2], :missing)]
}

test "a missing warning doesn't hide a missing precaution" {
  expect heavy_findings_of([open])
    == [shock(:warning, [0], :missing), shock(:precaution("lockout"), [0], :missing)]
}

test "a warning that follows the hazard is late" {
  expect findings_of([plain, open, plain, warn(sign(:danger))])
    == [shock(:warning, [0, 1], :late([1, 2, 3]))]
}

test "a precaution that's taken in the hazardous step, or after it, is late" {
  danger = warn(sign(:danger))
  expect heavy_findings_of([danger, open, lock])
    == [shock(:precaution("lockout"), [0, 1], :late([1, 2]))]
  expect heavy_findings_of([danger, Step { ..open, takes: ["lockout"] }])
    == [shock(:precaution("lockout"), [0, 1], :late([1]))]
}

test "a hazard that's exposed again needs a new warning" {
  expect findings_of([warn(sign(:danger)), open, close, plain], [(3, 1)])
    == [shock(:warning, [0, 1, 2, 3, 1], :expired(2))]
}

test "an expired warning doesn't make up for a weak new one" {
  expect findings_of([warn(sign(:danger)), open, close, warn(sign(:notice)), open])
    == [shock(:strength(:warning), [0, 1, 2, 3, 4], :understated(sign(:notice)))]
}

test "removing a hazard beforehand neither excuses a warning nor makes one expire" {
  expect findings_of([close, open]) == [shock(:warning, [0, 1], :missing)]
  expect findings_of([warn(sign(:danger)), close, open]).is_empty()
}

test "a precaution mustn't be undone before the hazard, or while it's exposed" {
  danger = warn(sign(:danger))
  expect heavy_findings_of([danger, lock, unlock, open])
    == [shock(:precaution("lockout"), [0, 1, 2, 3], :undone(2))]
  expect heavy_findings_of([danger, lock, open, unlock, close])
    == [shock(:precaution("lockout"), [0, 1, 2, 3], :undone(3))]
}
