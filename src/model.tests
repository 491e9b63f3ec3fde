// Compares the reader and the checker with a slow model, on random small manuals. The model works
// on the manual as it's written, walks every path up to a length, and judges each by looking back.
import json { Json }
import random
import ./coverage { Finding }
import ./source

const max_path_size = 8
const levels: List<Text> = ["notice", "caution", "warning", "danger"]
const hazards: List<Text> = ["shock", "heat"]
const precautions: List<Text> = ["lockout", "gloves"]
const languages: List<Text> = ["de", "en"]

data Book is Json {
  languages: List<Text>,
  features: List<Text>,
  variants: List<Machine>,
  hazards: List<Text>,
  precautions: List<Text>,
  rules: List<HouseRule>,
  warnings: List<Sign>,
  steps: List<Task>,
  procedures: List<Job>,
}

data Machine { id: Text, features: List<Text> }
data HouseRule { hazard: Text, level: Text, precautions: List<Text>, only: List<Text>? }
data Sign { id: Text, hazard: Text, level: Text, text: Map<Text, Text> }
data Job { id: Text, steps: List<Line> }
data Line { step: Text, label: Text, only: List<Text>?, branches: List<Branch>, then: Text? }
data Branch { condition: Text, goto: Text, only: List<Text>? }

Branch is Json { condition as "if" }

data Task {
  id: Text,
  warnings: List<Text>,
  exposes: List<Text>,
  removes: List<Text>,
  takes: List<Text>,
  undoes: List<Text>,
}

fn one_of(edit rng: random.Rng, names: [Text]) -> Text { names[rng.below(names.size)] }

fn some_of(edit rng: random.Rng, names: [Text], percent: Int) -> List<Text> {
  names.filter(_ => rng.below(100) < percent)
}

fn random_scope(edit rng: random.Rng) -> List<Text>? {
  names = some_of(edit rng, ["small", "big", "mains"], 12)
  if names.is_empty() { none } else { names }
}

fn random_book(seed: u64) -> Book {
  var rng = random.new(seed)
  labels = List.filled_by(2 + rng.below(5), at => "{at}")
  targets = labels + ["end"]
  sign_ids: List<Text> = ["a", "b", "c", "d"]
  signs = sign_ids.map(id => Sign {
    id,
    hazard: one_of(edit rng, hazards),
    level: one_of(edit rng, levels),
    text: Map.of(some_of(edit rng, languages, 90), language => {
      (language, one_of(edit rng, ["Achtung", "Achtung", "Achtung", " "]))
    }),
  })

  rules = List.filled_by(rng.below(4), _ => HouseRule {
    hazard: one_of(edit rng, hazards),
    level: one_of(edit rng, levels),
    precautions: some_of(edit rng, precautions, 30),
    only: random_scope(edit rng),
  })

  steps = labels.map(id => Task {
    id,
    warnings: some_of(edit rng, sign_ids, if id == "0" { 70 } else { 20 }),
    exposes: some_of(edit rng, hazards, 25),
    removes: some_of(edit rng, hazards, 20),
    takes: some_of(edit rng, precautions, if id == "0" { 70 } else { 20 }),
    undoes: some_of(edit rng, precautions, 10),
  })

  lines = labels.map(label => Line {
    step: if rng.below(5) == 0 { one_of(edit rng, labels) } else { label },
    label,
    only: random_scope(edit rng),
    branches: some_of(edit rng, targets, 12).map(goto => {
      Branch { condition: "so", goto, only: random_scope(edit rng) }
    }),
    then: if rng.below(8) == 0 { one_of(edit rng, targets) } else { none },
  })

  Book {
    languages,
    features: ["mains"],
    variants: [Machine { id: "small", features: [] }, Machine { id: "big", features: ["mains"] }],
    hazards,
    precautions,
    rules,
    warnings: signs,
    steps,
    procedures: [Job { id: "job", steps: lines }],
  }
}

type Model { book: Book, machine: Machine }

fn Model.has(self, only: List<Text>?) -> Bool {
  names = only else return true
  names.has(@machine.id) or @machine.features.any(feature => names.has(feature))
}

// The lines that the reader may do next. A line's label is its index.
fn Model.choices(self, path: [Size]) -> List<Size> {
  lines = @book.procedures[0].steps
  var labels: List<Text> = ["0"]
  if path.last() is some(at) {
    labels = lines[at].branches.filter(it => @has(it.only)).map(it => it.goto)
    labels.push(lines[at].then else "{at + 1}")
  }

  var choices = List<Size>()
  for label in labels {
    var at = label.to_int() else continue
    while at < lines.size and not @has(lines[at].only) { at += 1 }
    if at < lines.size { choices.push_unique(at) }
  }

  choices
}

fn Model.is_path(self, path: [Size]) -> Bool {
  for size in 0..path.size {
    if not @choices(path[..size]).has(path[size]) { return false }
  }

  true
}

fn Model.task(self, at: Size) -> read Task {
  @book.steps.first_where(it => it.id == @book.procedures[0].steps[at].step) else panic("no step")
}

// Whether the hazard is there during the path's last step.
fn Model.is_exposed(self, path: [Size], hazard: Text) -> Bool {
  for position, at in reverse path {
    if position < path.size - 1 and @task(at).removes.has(hazard) { return false }
    if @task(at).exposes.has(hazard) { return true }
  }

  false
}

// The warnings of the hazard that still hold at the path's last step.
fn Model.signs(self, path: [Size], hazard: Text) -> List<Sign> {
  var signs = List<Sign>()
  for position, at in reverse path {
    is_over = @task(at).removes.has(hazard) and @is_exposed(path[..=position], hazard)
    if position < path.size - 1 and is_over { break }
    signs.append(@book.warnings.filter(it => it.hazard == hazard and @task(at).warnings.has(it.id)))
  }

  signs
}

fn Model.is_protected(self, path: [Size], precaution: Text) -> Bool {
  for position, at in reverse path {
    if @task(at).undoes.has(precaution) { return false }
    if position < path.size - 1 and @task(at).takes.has(precaution) { return true }
  }

  false
}

fn rank(level: Text) -> Int { levels.find(level) else panic("no such level") }

// What's wrong at the path's last step: "unwarned", "weak", or a language or precaution that lacks.
fn Model.complaints(self, path: [Size], hazard: Text) -> List<Text> {
  task = @task(path[path.size - 1])
  rules = @book.rules.filter(rule => rule.hazard == hazard and @has(rule.only))
  var complaints = precautions.filter(name => {
    rules.any(rule => rule.precautions.has(name))
      and not @is_protected(path, name)
      and (task.exposes.has(hazard) or (task.undoes.has(name) and @is_exposed(path, hazard)))
  })

  if not task.exposes.has(hazard) { return complaints }

  signs = @signs(path, hazard)
  strong = signs.filter(sign => rules.all(rule => rank(sign.level) >= rank(rule.level)))
  if signs.is_empty() { return complaints + ["unwarned"] }
  if strong.is_empty() { return complaints + ["weak"] }
  complaints + languages.filter(name => not strong.any(sign => sign.text.get(name) == "Achtung"))
}

fn complaint_of(finding: Finding) -> Text {
  match finding.duty.need {
    :warning => "unwarned"
    :strength(_) => "weak"
    :translation(_, name) | :precaution(name) => name
  }
}

// Every complaint about this path, or a longer one, is reported with a path that's no longer. A
// graver complaint about the warning at the same step may stand in for it.
fn Model.expect_reported(self, findings: [Finding], path: [Size]) {
  for at in @choices(path) {
    longer = path + [at]
    for hazard in hazards {
      here = findings.filter(it => it.duty.hazard == hazard and it.path.last() == at)
      for complaint in @complaints(longer, hazard) {
        is_language = languages.has(complaint)
        expect here.any(it => {
          found = complaint_of(it)
          (found == complaint and it.path.size <= longer.size)
            or (found == "unwarned" and (complaint == "weak" or is_language))
            or (found == "weak" and is_language)
        })
      }
    }

    if longer.size < max_path_size { @expect_reported(findings, longer) }
  }
}

fn Model.gives(self, at: Size, finding: Finding) -> Bool {
  if finding.duty.need is :precaution(name) { return @task(at).takes.has(name) }
  not @signs([at], finding.duty.hazard).is_empty()
}

// The finding is real, and so is its explanation. Returns the name of its fault.
fn Model.expect_real(self, finding: Finding) -> Text {
  path = finding.path
  hazard = finding.duty.hazard
  expect @is_path(path) and @complaints(path, hazard).has(complaint_of(finding))

  was_given = path[..path.size - 1].any(at => @gives(at, finding))
  match finding.fault {
    :missing => {
      expect not was_given
      expect not @choices(path).any(at => @gives(at, finding))
      "missing"
    }
    :late(route) => {
      expect not was_given and route.first() == path.last()
      expect @is_path(path + route[1..]) and @gives(route[route.size - 1], finding)
      "late"
    }
    :expired(at) => {
      expect was_given and path.has(at) and @task(at).removes.has(hazard)
      "expired"
    }
    :undone(at) => {
      expect path.has(at) and @task(at).undoes.has(complaint_of(finding))
      "undone"
    }
    :understated(warning) => {
      expect @signs(path, hazard).any(sign => sign.id == warning.id)
      "understated"
    }
    :untranslated(warning) => {
      expect @signs(path, hazard).any(sign => {
        sign.id == warning.id and sign.text.get(complaint_of(finding)) != "Achtung"
      })

      "untranslated"
    }
  }
}

// Returns the faults that were found, and "pass" for a variant with none.
fn compare(seed: u64) -> List<Text> {
  book = random_book(seed)
  manual = source.read_manual(json.encode(book))
  verdicts = coverage.check(manual)
  expect verdicts.map(verdict => verdict.variant.id) == ["small", "big"]

  var outcomes = List<Text>()
  for index, verdict in verdicts {
    model = Model { book, machine: book.variants[index] }
    model.expect_reported(verdict.findings, [])
    for finding in verdict.findings { outcomes.push(model.expect_real(finding)) }
    if verdict.findings.is_empty() { outcomes.push("pass") }
  }

  outcomes
}

test "the checker agrees with the model" (seed: u64) { _ = compare(seed) }

test "it agrees on a fixed set of manuals, which has every outcome many times" {
  set_time_limit(120s)
  var counts = Map<Text, Int>()
  for seed in 0..1000 {
    for outcome in compare(u64(seed)) { counts.increment(outcome) }
  }

  expect counts.size == 7 and counts.all((_, count) => count >= 20)
}
