// Compares the reader and the checker with a slow model, on random manuals. The model works on the
// manual as it's written, walks its paths, and judges each by looking back.
import ./books {
  Book, Job, Machine, Sign, Task, hazards, languages, levels, precautions, random_book,
  translations,
}
import ./coverage { Finding }
import ./source

// Every path of up to `always_walked` steps is walked. So are longer ones, of up to twice the
// procedure's size, until there are more than `path_budget` in all.
const always_walked = 8
const path_budget = 100

// One procedure, as the reader of one variant sees it.
pub data Model { book: read Book, job: read Job, machine: read Machine }

// What the checker or the report says is wrong at the end of a path. See `Model.complaints`.
pub data Told { hazard: Text, complaint: Text, path: List<Size> }

// The line at which a reader who's sent to `target` arrives.
fn Model.landing(self, target: Size) -> Size? {
  for at in target..@job.steps.size {
    if @machine.has(@job.steps[at].only) { return at }
  }

  none
}

pub fn Model.landing_for(self, label: Text) -> Size? {
  if label == "end" { return none }
  @landing(@job.steps.find_where(line => line.label == label) else panic("no such label"))
}

// Where the reader goes from a line if they take no branch.
pub fn Model.ahead(self, at: Size) -> Size? {
  if @job.steps[at].then is some(label) { @landing_for(label) } else { @landing(at + 1) }
}

// The lines that the reader may do next.
fn Model.choices(self, path: [Size]) -> List<Size> {
  last = path.last() else return [@landing(0)].filter_map(at => at)
  var choices = [@ahead(last)].filter_map(at => at)
  for branch in @job.steps[last].branches {
    if not @machine.has(branch.only) { continue }
    if @landing_for(branch.goto) is some(at) { choices.push_unique(at) }
  }

  choices
}

pub fn Model.is_path(self, path: [Size]) -> Bool {
  for size in 0..path.size {
    if not @choices(path[..size]).has(path[size]) { return false }
  }

  true
}

fn Model.paths(self) -> List<List<Size>> {
  var paths = List<List<Size>>(), longest: List<List<Size>> = [[]]
  for size in 1..=max(always_walked, 2 * @job.steps.size) {
    if size > always_walked and paths.size > path_budget { break }
    longest = longest.flat_map(path => @choices(path).map(at => path + [at]))
    paths.extend(longest)
  }

  paths
}

fn Model.task(self, at: Size) -> read Task {
  @book.steps.first_where(it => it.id == @job.steps[at].step) else panic("no such step")
}

// Whether the hazard is there during the path's last step.
fn Model.is_exposed(self, path: [Size], hazard: Text) -> Bool {
  for position, at in reverse path {
    if position < path.size - 1 and @task(at).removes.has(hazard) { return false }
    if @task(at).exposes.has(hazard) { return true }
  }

  false
}

// The warnings of the hazard that still hold at the path's last step.
fn Model.signs(self, path: [Size], hazard: Text) -> List<Sign> {
  var signs = List<Sign>()
  for position, at in reverse path {
    is_over = @task(at).removes.has(hazard) and @is_exposed(path[..=position], hazard)
    if position < path.size - 1 and is_over { break }
    signs.append(@book.warnings.filter(it => it.hazard == hazard and @task(at).warnings.has(it.id)))
  }

  signs
}

fn Model.is_protected(self, path: [Size], precaution: Text) -> Bool {
  for position, at in reverse path {
    if @task(at).undoes.has(precaution) { return false }
    if position < path.size - 1 and @task(at).takes.has(precaution) { return true }
  }

  false
}

fn rank(level: Text) -> Int { levels.find(level) else panic("no such level") }

fn is_in(sign: Sign, language: Text) -> Bool {
  sign.text.get(language) is some(text) and translations.has(text)
}

// What's wrong at the path's last step: "unwarned", "weak", or a language or precaution that lacks.
pub fn Model.complaints(self, path: [Size], hazard: Text) -> List<Text> {
  task = @task(path[path.size - 1])
  rules = @book.rules.filter(rule => rule.hazard == hazard and @machine.has(rule.only))
  var complaints = precautions.filter(name => {
    rules.any(rule => rule.precautions.has(name))
      and not @is_protected(path, name)
      and (task.exposes.has(hazard) or (task.undoes.has(name) and @is_exposed(path, hazard)))
  })

  if not task.exposes.has(hazard) { return complaints }

  signs = @signs(path, hazard)
  strong = signs.filter(sign => rules.all(rule => rank(sign.level) >= rank(rule.level)))
  if signs.is_empty() { return complaints + ["unwarned"] }
  if strong.is_empty() { return complaints + ["weak"] }
  complaints + languages.filter(name => not strong.any(sign => is_in(sign, name)))
}

fn complaint_of(finding: Finding) -> Text {
  match finding.duty.need {
    :warning => "unwarned"
    :strength(_) => "weak"
    :translation(_, name) | :precaution(name) => name
  }
}

// Every complaint about a path is reported, with a path that's no longer. A graver complaint about
// the warning at the same step may stand in for it.
pub fn Model.expect_reported(self, told: [Told]) {
  for path in @paths() {
    for hazard in hazards {
      for complaint in @complaints(path, hazard) {
        is_language = languages.has(complaint)
        expect told.any(it => {
          if it.hazard != hazard or it.path.last() != path.last() { return false }
          (it.complaint == complaint and it.path.size <= path.size)
            or (it.complaint == "unwarned" and (complaint == "weak" or is_language))
            or (it.complaint == "weak" and is_language)
        })
      }
    }
  }
}

// Only the gravest problem with a step's warning is reported, and nothing is reported twice.
pub fn expect_no_repeats(told: [Told]) {
  for one in told {
    here = told.filter(it => it.hazard == one.hazard and it.path.last() == one.path.last())
    expect here.count(it => it.complaint == one.complaint) == 1
    if one.complaint == "unwarned" or one.complaint == "weak" {
      expect here.all(it => it.complaint == one.complaint or precautions.has(it.complaint))
    }
  }
}

// The line gives a warning of the hazard, or takes the precaution that the complaint is about.
pub fn Model.gives(self, at: Size, hazard: Text, complaint: Text) -> Bool {
  if precautions.has(complaint) { return @task(at).takes.has(complaint) }
  not @signs([at], hazard).is_empty()
}

// How many steps on from a line the nearest one is that gives the cover. This follows every way on,
// for as many steps as the procedure has.
fn Model.distance_to_cover(self, from: Size, hazard: Text, complaint: Text) -> Size? {
  var reached: List<Size> = [from]
  for distance in 0..@job.steps.size {
    if reached.any(at => @gives(at, hazard, complaint)) { return distance }
    reached = Set.of(reached.flat_map(at => @choices([at]))).keys()
  }

  none
}

// The line that took the cover away, on a path that had it.
fn Model.lapse(self, path: [Size], hazard: Text, complaint: Text) -> Size? {
  last = path[path.size - 1]
  is_precaution = precautions.has(complaint)
  if is_precaution and @task(last).undoes.has(complaint) { return last }

  given = try path[..path.size - 1].find_last_where(at => @gives(at, hazard, complaint))
  for position in given..path.size - 1 {
    task = @task(path[position])
    is_over = task.removes.has(hazard) and @is_exposed(path[..=position], hazard)
    if (if is_precaution { task.undoes.has(complaint) } else { is_over }) { return path[position] }
  }

  panic("the cover still holds")
}

// The sign of the hazard that the reader saw last, among those of at least this level.
fn Model.last_sign(self, path: [Size], hazard: Text, level: Text) -> Sign {
  for id in reverse path.flat_map(at => @task(at).warnings) {
    sign = @book.warnings.first_where(it => it.id == id) else panic("no such warning")
    if sign.hazard == hazard and rank(sign.level) >= rank(level) { return sign }
  }

  panic("the reader saw none")
}

pub fn Model.level_for(self, hazard: Text) -> Text {
  rules = @book.rules.filter(rule => rule.hazard == hazard and @machine.has(rule.only))
  levels[rules.map(rule => rank(rule.level)).max() else 0]
}

pub type Cause =
  | missing
  | late(Size)  // by this many steps
  | expired(Size)
  | undone(Size)
  | understated(Text)
  | untranslated(Text)

pub fn Model.cause(self, path: [Size], hazard: Text, complaint: Text) -> Cause {
  if complaint == "weak" { return :understated(@last_sign(path, hazard, "notice").id) }
  if languages.has(complaint) {
    return :untranslated(@last_sign(path, hazard, @level_for(hazard)).id)
  }

  if @lapse(path, hazard, complaint) is some(at) {
    return if complaint == "unwarned" { :expired(at) } else { :undone(at) }
  }

  :late(@distance_to_cover(path[path.size - 1], hazard, complaint) else return :missing)
}

fn cause_of(finding: Finding) -> Cause {
  match finding.fault {
    :missing => :missing
    :late(route) => :late(route.size - 1)
    :expired(at) => :expired(at)
    :undone(at) => :undone(at)
    :understated(warning) => :understated(warning.id)
    :untranslated(warning) => :untranslated(warning.id)
  }
}

table Cause.kind(self) -> Str {
  :missing         => "missing"
  :late(_)         => "late"
  :expired(_)      => "expired"
  :undone(_)       => "undone"
  :understated(_)  => "understated"
  :untranslated(_) => "untranslated"
}

// The finding is real, and so is its explanation.
fn Model.expect_real(self, finding: Finding) {
  path = finding.path
  hazard = finding.duty.hazard
  complaint = complaint_of(finding)
  expect @is_path(path) and @complaints(path, hazard).has(complaint)
  expect cause_of(finding) == @cause(path, hazard, complaint)
  if finding.fault is :late(route) {
    expect route.first() == path.last() and @is_path(path + route[1..])
    expect @gives(route[route.size - 1], hazard, complaint)
  }

  // The sign that's blamed hasn't expired, so the complaint is about that one too.
  if finding.fault is :understated(warning) | :untranslated(warning) {
    expect @signs(path, hazard).any(sign => sign.id == warning.id)
  }
}

// A model for each procedure and each variant that has it.
pub fn models_of(book: Book) -> List<Model> {
  var models = List<Model>()
  for job in book.procedures {
    for machine in book.variants {
      if machine.has(job.only) { models.push(Model { book, job, machine }) }
    }
  }

  models
}

// Returns the faults that were found, and "pass" for a variant with none. Those of a procedure of
// more than ten steps are marked as long.
fn compare(seed: u64) -> List<Text> {
  book = random_book(seed)
  manual = source.read_manual(book.json())
  verdicts = coverage.check(manual)
  models = models_of(book)
  expect verdicts.map(verdict => "{verdict.procedure.id} {verdict.variant.id}")
    == models.map(model => "{model.job.id} {model.machine.id}")

  var outcomes = List<Text>()
  for index, model in models {
    findings = verdicts[index].findings
    size = if model.job.steps.size > 10 { "long" } else { "short" }
    told = findings.map(it => Told {
      hazard: it.duty.hazard,
      complaint: complaint_of(it),
      path: it.path,
    })

    model.expect_reported(told)
    expect_no_repeats(told)
    for finding in findings {
      model.expect_real(finding)
      outcomes.push("{size} {cause_of(finding).kind()}")
    }

    if findings.is_empty() { outcomes.push("{size} pass") }
  }

  outcomes
}

test "the checker agrees with the model" (seed: u64) { _ = compare(seed) }

test "it agrees on a fixed set of manuals, which has every outcome many times" {
  set_time_limit(120s)
  var counts = Map<Text, Int>()
  for seed in 0..1000 {
    for outcome in compare(u64(seed)) { counts.increment(outcome) }
  }

  expect counts.size == 2 * 7 and counts.all((_, count) => count >= 20)
}
