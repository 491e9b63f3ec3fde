// Compares the reader and the checker with a slow model, on random manuals. The model works on the
// manual as it's written, walks its paths, and judges each by looking back.
import ./books {
  Book, Job, Machine, Sign, Task, hazards, languages, levels, precautions, random_book,
  translations,
}
import ./coverage { Finding }
import ./source

// Every path of up to `always_walked` steps is walked. So are longer ones, of up to twice the
// procedure's size, until there are more than `path_budget` in all.
const always_walked = 8
const path_budget = 100

// One procedure, as the reader of one variant sees it.
type Model { book: read Book, job: read Job, machine: read Machine }

// The line at which a reader who's sent to `target` arrives.
fn Model.landing(self, target: Size) -> Size? {
  for at in target..@job.steps.size {
    if @machine.has(@job.steps[at].only) { return at }
  }

  none
}

fn Model.landing_for(self, label: Text) -> Size? {
  if label == "end" { return none }
  @landing(@job.steps.find_where(line => line.label == label) else panic("no such label"))
}

// Where the reader goes from a line if they take no branch.
fn Model.ahead(self, at: Size) -> Size? {
  if @job.steps[at].then is some(label) { @landing_for(label) } else { @landing(at + 1) }
}

// The lines that the reader may do next.
fn Model.choices(self, path: [Size]) -> List<Size> {
  last = path.last() else return [@landing(0)].filter_map(at => at)
  var choices = [@ahead(last)].filter_map(at => at)
  for branch in @job.steps[last].branches {
    if not @machine.has(branch.only) { continue }
    if @landing_for(branch.goto) is some(at) { choices.push_unique(at) }
  }

  choices
}

fn Model.is_path(self, path: [Size]) -> Bool {
  for size in 0..path.size {
    if not @choices(path[..size]).has(path[size]) { return false }
  }

  true
}

fn Model.paths(self) -> List<List<Size>> {
  var paths = List<List<Size>>(), longest: List<List<Size>> = [[]]
  for size in 1..=max(always_walked, 2 * @job.steps.size) {
    if size > always_walked and paths.size > path_budget { break }
    longest = longest.flat_map(path => @choices(path).map(at => path + [at]))
    paths.extend(longest)
  }

  paths
}

fn Model.task(self, at: Size) -> read Task {
  @book.steps.first_where(it => it.id == @job.steps[at].step) else panic("no such step")
}

// Whether the hazard is there during the path's last step.
fn Model.is_exposed(self, path: [Size], hazard: Text) -> Bool {
  for position, at in reverse path {
    if position < path.size - 1 and @task(at).removes.has(hazard) { return false }
    if @task(at).exposes.has(hazard) { return true }
  }

  false
}

// The warnings of the hazard that still hold at the path's last step.
fn Model.signs(self, path: [Size], hazard: Text) -> List<Sign> {
  var signs = List<Sign>()
  for position, at in reverse path {
    is_over = @task(at).removes.has(hazard) and @is_exposed(path[..=position], hazard)
    if position < path.size - 1 and is_over { break }
    signs.append(@book.warnings.filter(it => it.hazard == hazard and @task(at).warnings.has(it.id)))
  }

  signs
}

fn Model.is_protected(self, path: [Size], precaution: Text) -> Bool {
  for position, at in reverse path {
    if @task(at).undoes.has(precaution) { return false }
    if position < path.size - 1 and @task(at).takes.has(precaution) { return true }
  }

  false
}

fn rank(level: Text) -> Int { levels.find(level) else panic("no such level") }

fn is_in(sign: Sign, language: Text) -> Bool {
  sign.text.get(language) is some(text) and translations.has(text)
}

// What's wrong at the path's last step: "unwarned", "weak", or a language or precaution that lacks.
fn Model.complaints(self, path: [Size], hazard: Text) -> List<Text> {
  task = @task(path[path.size - 1])
  rules = @book.rules.filter(rule => rule.hazard == hazard and @machine.has(rule.only))
  var complaints = precautions.filter(name => {
    rules.any(rule => rule.precautions.has(name))
      and not @is_protected(path, name)
      and (task.exposes.has(hazard) or (task.undoes.has(name) and @is_exposed(path, hazard)))
  })

  if not task.exposes.has(hazard) { return complaints }

  signs = @signs(path, hazard)
  strong = signs.filter(sign => rules.all(rule => rank(sign.level) >= rank(rule.level)))
  if signs.is_empty() { return complaints + ["unwarned"] }
  if strong.is_empty() { return complaints + ["weak"] }
  complaints + languages.filter(name => not strong.any(sign => is_in(sign, name)))
}

fn complaint_of(finding: Finding) -> Text {
  match finding.duty.need {
    :warning => "unwarned"
    :strength(_) => "weak"
    :translation(_, name) | :precaution(name) => name
  }
}

// Every complaint about a path is reported, with a path that's no longer. A graver complaint about
// the warning at the same step may stand in for it.
fn Model.expect_reported(self, findings: [Finding]) {
  for path in @paths() {
    for hazard in hazards {
      for complaint in @complaints(path, hazard) {
        is_language = languages.has(complaint)
        expect findings.any(it => {
          if it.duty.hazard != hazard or it.path.last() != path.last() { return false }
          found = complaint_of(it)
          (found == complaint and it.path.size <= path.size)
            or (found == "unwarned" and (complaint == "weak" or is_language))
            or (found == "weak" and is_language)
        })
      }
    }
  }
}

fn Model.gives(self, at: Size, finding: Finding) -> Bool {
  if finding.duty.need is :precaution(name) { return @task(at).takes.has(name) }
  not @signs([at], finding.duty.hazard).is_empty()
}

// The finding is real, and so is its explanation. Returns the name of its fault.
fn Model.expect_real(self, finding: Finding) -> Text {
  path = finding.path
  hazard = finding.duty.hazard
  expect @is_path(path) and @complaints(path, hazard).has(complaint_of(finding))

  was_given = path[..path.size - 1].any(at => @gives(at, finding))
  match finding.fault {
    :missing => {
      expect not was_given
      expect not @choices(path).any(at => @gives(at, finding))
      "missing"
    }
    :late(route) => {
      expect not was_given and route.first() == path.last()
      expect @is_path(path + route[1..]) and @gives(route[route.size - 1], finding)
      "late"
    }
    :expired(at) => {
      expect was_given and path.has(at) and @task(at).removes.has(hazard)
      "expired"
    }
    :undone(at) => {
      expect path.has(at) and @task(at).undoes.has(complaint_of(finding))
      "undone"
    }
    :understated(warning) => {
      expect @signs(path, hazard).any(sign => sign.id == warning.id)
      "understated"
    }
    :untranslated(warning) => {
      expect @signs(path, hazard).any(sign => {
        sign.id == warning.id and not is_in(sign, complaint_of(finding))
      })

      "untranslated"
    }
  }
}

// A model for each procedure and each variant that has it.
fn models_of(book: Book) -> List<Model> {
  var models = List<Model>()
  for job in book.procedures {
    for machine in book.variants {
      if machine.has(job.only) { models.push(Model { book, job, machine }) }
    }
  }

  models
}

// Returns the faults that were found, and "pass" for a variant with none. Those of a procedure of
// more than ten steps are marked as long.
fn compare(seed: u64) -> List<Text> {
  book = random_book(seed)
  manual = source.read_manual(book.json())
  verdicts = coverage.check(manual)
  models = models_of(book)
  expect verdicts.map(verdict => "{verdict.procedure.id} {verdict.variant.id}")
    == models.map(model => "{model.job.id} {model.machine.id}")

  var outcomes = List<Text>()
  for index, model in models {
    findings = verdicts[index].findings
    size = if model.job.steps.size > 10 { "long" } else { "short" }
    model.expect_reported(findings)
    for finding in findings { outcomes.push("{size} {model.expect_real(finding)}") }
    if findings.is_empty() { outcomes.push("{size} pass") }
  }

  outcomes
}

test "the checker agrees with the model" (seed: u64) { _ = compare(seed) }

test "it agrees on a fixed set of manuals, which has every outcome many times" {
  set_time_limit(120s)
  var counts = Map<Text, Int>()
  for seed in 0..1000 {
    for outcome in compare(u64(seed)) { counts.increment(outcome) }
  }

  expect counts.size == 2 * 7 and counts.all((_, count) => count >= 20)
}
