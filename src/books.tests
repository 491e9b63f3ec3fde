// Draws random manuals, as their editors would write them. These types are the tests' own, and
// share nothing with the reader.
import json { Json }
import random

pub const levels: List<Text> = ["notice", "caution", "warning", "danger"]  // from the weakest up
pub const hazards: List<Text> = ["shock", "heat"]
pub const precautions: List<Text> = ["lockout", "gloves"]
pub const languages: List<Text> = ["de", "de-CH", "en"]
pub const translations: List<Text> = ["Achtung", "230 V!", "触电"]

const placeholders: List<Text> = ["", " ", "???", "230"]

// No variant has a crane, so a part that's only for that is for nobody.
const features: List<Text> = ["mains", "heater", "crane"]

const machines: List<Machine> = [
  Machine { id: "small", features: [] },
  Machine { id: "big", features: ["mains"] },
  Machine { id: "bigger", features: ["heater", "mains"] },
]

pub data Book {
  languages: List<Text>,
  features: List<Text>,
  variants: List<Machine>,
  hazards: List<Text>,
  precautions: List<Text>,
  rules: List<HouseRule>,
  warnings: List<Sign>,
  steps: List<Task>,
  procedures: List<Job>,
}

pub data Machine { id: Text, features: List<Text> }
pub data HouseRule { hazard: Text, level: Text, precautions: List<Text>, only: List<Text>? }
pub data Sign { id: Text, hazard: Text, level: Text, text: Map<Text, Text> }
pub data Job { id: Text, only: List<Text>?, steps: List<Line> }
pub data Line { step: Text, label: Text?, only: List<Text>?, branches: List<Branch>, then: Text? }
pub data Branch { condition: Text, goto: Text, only: List<Text>? }

pub data Task {
  id: Text,
  warnings: List<Text>,
  exposes: List<Text>,
  removes: List<Text>,
  takes: List<Text>,
  undoes: List<Text>,
}

Book is Json
Branch is Json { condition as "if" }

pub fn Book.json(self) -> Text { json.encode(self) }

pub fn Machine.has(self, only: List<Text>?) -> Bool {
  names = only else return true
  names.has(@id) or @features.any(feature => names.has(feature))
}

pub fn random_book(seed: u64) -> Book {
  var rng = random.new(seed)
  signs = List.filled_by(4, number => random_sign(edit rng, "sign-{number}"))
  rules = List.filled_by(rng.below(4), _ => HouseRule {
    hazard: one_of(edit rng, hazards),
    level: one_of(edit rng, levels),
    precautions: some_of(edit rng, precautions, 30),
    only: random_scope(edit rng, 8),
  })

  // The first task prepares for the rest, so that some procedures pass.
  tasks = List.filled_by(8, number => Task {
    id: "task-{number}",
    warnings: some_of(edit rng, signs.map(sign => sign.id), if number == 0 { 70 } else { 20 }),
    exposes: some_of(edit rng, hazards, 25),
    removes: some_of(edit rng, hazards, 20),
    takes: some_of(edit rng, precautions, if number == 0 { 70 } else { 20 }),
    undoes: some_of(edit rng, precautions, 10),
  })

  Book {
    languages,
    features,
    variants: machines,
    hazards,
    precautions,
    rules,
    warnings: signs,
    steps: tasks,
    procedures: List.filled_by(1 + rng.below(3), at => random_job(edit rng, "job-{at}", tasks)),
  }
}

fn random_sign(edit rng: random.Rng, id: Str) -> Sign {
  text = Map.of(some_of(edit rng, languages + ["fr"], 93), language => {
    (language, one_of(edit rng, if rng.below(6) == 0 { placeholders } else { translations }))
  })

  Sign { id, hazard: one_of(edit rng, hazards), level: one_of(edit rng, levels), text }
}

// Most procedures are short and tangled. The rest have up to 20 steps, with fewer branches each.
fn random_job(edit rng: random.Rng, id: Str, tasks: [Task]) -> Job {
  is_long = rng.below(4) == 0
  size = if is_long { 7 + rng.below(14) } else { 1 + rng.below(6) }

  // Procedures use the same labels for different places.
  var labels: List<Text?> = List.filled_by(size, number => {
    if rng.below(8) == 0 { none } else { "label-{number}" }
  })

  rng.shuffle(edit labels)
  targets = labels.filter_map(label => label) + ["end"]
  lines = List.filled_by(size, at => Line {
    step: tasks[if at == 0 and rng.below(5) > 0 { 0 } else { rng.below(tasks.size) }].id,
    label: labels[at],
    only: random_scope(edit rng, 7),
    branches: some_of(edit rng, targets + targets, if is_long { 1 } else { 7 }).map(goto => {
      Branch { condition: "case {rng.below(1000)}", goto, only: random_scope(edit rng, 12) }
    }),
    then: if rng.below(if is_long { 30 } else { 8 }) == 0 {
      one_of(edit rng, targets)
    } else {
      none
    },
  })

  Job { id, only: random_scope(edit rng, 8), steps: lines }
}

fn random_scope(edit rng: random.Rng, percent: Int) -> List<Text>? {
  names = some_of(edit rng, machines.map(machine => machine.id) + features, percent)
  if names.is_empty() { none } else { names }
}

fn one_of(edit rng: random.Rng, names: [Text]) -> Text { names[rng.below(names.size)] }

fn some_of(edit rng: random.Rng, names: [Text], percent: Int) -> List<Text> {
  names.filter(_ => rng.below(100) < percent)
}
