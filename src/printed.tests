// Reads a report as an editor would, and holds each of its lines against the manual as it's
// written. It sees only the text, and none of the checker's findings.
import ./books { Book, Job, hazards, languages }
import ./model { Model, Told, expect_no_repeats, models_of }

// `lines` has the headline, and then the steps.
data Paragraph { lines: List<Text>, languages: List<Text>, variants: List<Text> }

// Returns the exit code that goes with the report.
pub fn expect_true_report(book: Book, report: Str) -> Int {
  var expected = "", skipped = "", exit_code = 0
  for job in book.procedures {
    models = models_of(book).filter(it => it.job.id == job.id)
    paragraphs = paragraphs_on(job, report)
    for model in models { expect_true_paragraphs(model, paragraphs) }

    // The paragraphs are true and complete by now, so they say who has to fail.
    ids = models.map(it => it.machine.id)
    failing = ids.filter(id => paragraphs.any(it => it.variants.has(id)))
    passing = ids.filter(id => not failing.has(id))
    if ids.is_empty() { skipped.add("SKIP {job.id}: no variant has it\n") }
    if not passing.is_empty() { expected.add("PASS {job.id}: {passing.join(", ")}\n") }
    if failing.is_empty() { continue }

    exit_code = 1
    expected.add("FAIL {job.id}: {failing.join(", ")}\n\n")
    for paragraph in paragraphs {
      expected.add(tidy_text(paragraph, ids))
      expect paragraphs.count(it => {
        it.lines == paragraph.lines and it.languages == paragraph.languages
      }) == 1
    }
  }

  expect report == expected + skipped
  exit_code
}

// The paragraph as it should look, with each language and variant once and in the manual's order.
fn tidy_text(paragraph: Paragraph, variants: [Text]) -> Text {
  var text = "{paragraph.lines.join("\n")}\n"
  if not paragraph.languages.is_empty() {
    text.add("    languages: {languages.filter(it => paragraph.languages.has(it)).join(", ")}\n")
  }

  text + "    variants: {variants.filter(it => paragraph.variants.has(it)).join(", ")}\n\n"
}

fn paragraphs_on(job: Job, report: Str) -> List<Paragraph> {
  var paragraphs = List<Paragraph>(), lines = List<Text>(), listed = List<Text>(), is_inside = false
  for line in report.lines() {
    if line.is_empty() { continue }
    if not line.starts_with(" ") {
      is_inside = line.starts_with("FAIL {job.id}: ")
    } else if not is_inside {
      continue
    } else if line.strip_prefix("    languages: ") is some(names) {
      listed = names_in(names)
    } else if line.strip_prefix("    variants: ") is some(names) {
      paragraphs.push(Paragraph { lines, languages: listed, variants: names_in(names) })
      lines = []
      listed = []
    } else {
      lines.push(line)
    }
  }

  paragraphs
}

fn names_in(list: Str) -> List<Text> { list.split_text(", ").map(name => copy name) }

// The paragraphs that list the variant are all true of it, and leave nothing out.
fn expect_true_paragraphs(model: Model, paragraphs: [Paragraph]) {
  told = paragraphs
    .filter(paragraph => paragraph.variants.has(model.machine.id))
    .flat_map(paragraph => expect_true_paragraph(model, paragraph))
  model.expect_reported(told)
  expect_no_repeats(told)
}

fn expect_true_paragraph(model: Model, paragraph: Paragraph) -> List<Told> {
  step_lines = paragraph.lines[1..]
  shown = step_lines.map(line => Size((line[7..].cut('.').0.to_int() else panic("no number")) - 1))
  arrow = step_lines.find_where(line => line.starts_with("    ->")) else panic("no arrow")
  expect model.is_path(shown)
  expect step_lines == List.filled_by(shown.size, at => step_line(model, shown[..=at], at == arrow))

  path = shown[..=arrow]
  var told = List<Told>()
  for hazard in hazards {
    for complaint in model.complaints(path, hazard) {
      if languages.has(complaint) and not paragraph.languages.has(complaint) { continue }
      if paragraph.lines[0] != "  {headline(model, shown, arrow, hazard, complaint)}" { continue }

      // Only a late paragraph goes on past its arrow, and it stops at the cover.
      if model.cause(path, hazard, complaint) is :late(distance) {
        expect shown.size == path.size + distance
        expect model.gives(shown[shown.size - 1], hazard, complaint)
      } else {
        expect shown.size == path.size
      }

      told.push(Told { hazard, complaint, path })
    }
  }

  expect not told.is_empty()
  expect paragraph.languages == told.map(it => it.complaint).filter(it => languages.has(it))
  told
}

// A step has a condition only if a reader who takes no branch wouldn't get there.
fn step_line(model: Model, path: [Size], has_arrow: Bool) -> Text {
  at = path[path.size - 1]
  line = "    {if has_arrow { "->" } else { "  " }} {at + 1}. {model.job.steps[at].step}"
  if path.size == 1 or model.ahead(path[path.size - 2]) == at { return line }

  taken = model.job.steps[path[path.size - 2]].branches.first_where(branch => {
    model.machine.has(branch.only) and model.landing_for(branch.goto) == at
  }) else panic("no such branch")

  "{line} (if {taken.condition})"
}

fn headline(model: Model, shown: [Size], arrow: Size, hazard: Text, complaint: Text) -> Text {
  step = "step {shown[arrow] + 1}"
  cover = if complaint == "unwarned" { "a warning" } else { "the precaution \"{complaint}\"" }
  match model.cause(shown[..=arrow], hazard, complaint) {
    :missing => "missing: {step} exposes \"{hazard}\" without {cover}"
    :late(_) => {
      given = "step {shown[shown.size - 1] + 1}"
      "late: {step} exposes \"{hazard}\", and {cover} only comes with {given}"
    }
    :expired(at) => {
      "expired: {step} exposes \"{hazard}\" again, "
        + "with no new warning since step {at + 1} removed it"
    }
    :undone(at) if at == shown[arrow] => {
      "undone: {step} undoes {cover} while \"{hazard}\" is exposed"
    }
    :undone(at) => "undone: {step} exposes \"{hazard}\" after step {at + 1} has undone {cover}"
    :understated(id) => {
      sign = model.book.warnings.first_where(it => it.id == id) else panic("no such warning")
      "understated: {step} exposes \"{hazard}\", "
        + "which needs the signal word {model.level_for(hazard).upper_ascii()}, "
        + "but \"{id}\" only has {sign.level.upper_ascii()}"
    }
    :untranslated(id) => {
      "untranslated: {step} exposes \"{hazard}\", and \"{id}\" lacks a translation"
    }
  }
}
