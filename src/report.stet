// Words the verdicts for editors.
import printf
import ./coverage { Finding, Verdict }
import ./flow
import ./manual { Manual }

// The verdicts on one procedure have to be next to each other, as `coverage.check` returns them.
pub fn render(manual: Manual, verdicts: [Verdict]) -> Text {
  var report = ""
  for group in verdicts.chunks_by(verdict => verdict.procedure.id[..]) {
    report.add(render_procedure(group))
  }

  for procedure in manual.procedures {
    if not manual.variants.any(variant => procedure.scope.includes(variant)) {
      report.add(line("SKIP {procedure.id}: no variant has it"))
    }
  }

  report
}

spec fn passed(verdicts: [Verdict]) -> [Text] {
  verdicts.filter(verdict => verdict.findings.size == 0).map(verdict => verdict.variant.id)
}

spec fn failed(verdicts: [Verdict]) -> [Text] {
  verdicts.filter(verdict => verdict.findings.size > 0).map(verdict => verdict.variant.id)
}

// Variants that fail in just the same way share one paragraph.
fn render_procedure(verdicts: [Verdict]) -> Text {
  require verdicts.size > 0

  spec procedure = verdicts[0].procedure.id

  // It begins by naming just the variants with no findings as passing, and the rest as failing.
  claim result.starts_with(
    status_line("PASS", procedure, passed(verdicts))
      + status_line("FAIL", procedure, failed(verdicts))
  )

  var passing = List<Text>(), failing = List<Text>(), variants_of = Map<Text, List<Text>>()
  for done, verdict in verdicts {
    invariant passing == passed(verdicts[..done]) and failing == failed(verdicts[..done])

    id = verdict.variant.id
    if verdict.findings.is_empty() { passing.push(id) } else { failing.push(id) }
    for paragraph in paragraphs(verdict) { variants_of.get_or_insert(paragraph, []).push(id) }
  }

  name = verdicts[0].procedure.id
  var text = status_line("PASS", name, passing) + status_line("FAIL", name, failing)
  for paragraph, variants in variants_of {
    text.add("\n{paragraph}{line("    variants: {variants.join(", ")}")}")
  }

  if not failing.is_empty() { text.add("\n") }
  text
}

fn status_line(status: Str, procedure: Str, variants: [Text]) -> Text {
  if variants.is_empty() { "" } else { line("{status} {procedure}: {variants.join(", ")}") }
}

// Findings that differ only in their language share one paragraph.
fn paragraphs(verdict: Verdict) -> List<Text> {
  var languages_of = Map<Text, List<Text>>()
  for finding in verdict.findings {
    paragraph = line("  {headline(finding)}") + path_lines(verdict, finding)
    edit languages = languages_of.get_or_insert(paragraph, [])
    if finding.duty.need is :translation(_, language) { languages.push(language) }
  }

  languages_of.map((paragraph, languages) => {
    if languages.is_empty() { return paragraph }
    paragraph + line("    languages: {languages.join(", ")}")
  })
}

fn headline(finding: Finding) -> Text {
  hazard = "\"{finding.duty.hazard}\""
  last = finding.path[finding.path.size - 1]
  meets = "step {last + 1} exposes {hazard}"
  cover = match finding.duty.need {
    :warning => "a warning"
    :strength(level) | :translation(level, _) => "the signal word {level.name.upper_ascii()}"
    :precaution(name) => "the precaution \"{name}\""
  }

  match finding.fault {
    :missing => "missing: {meets} without {cover}"
    :late(route) => "late: {meets}, and {cover} only comes with step {route[route.size - 1] + 1}"
    :expired(at) => "expired: {meets} again, with no new warning since step {at + 1} removed it"
    :undone(at) if at == last => "undone: step {at + 1} undoes {cover} while {hazard} is exposed"
    :undone(at) => "undone: {meets} after step {at + 1} has undone {cover}"
    :understated(warning) => {
      level = warning.level.name.upper_ascii()
      "understated: {meets}, which needs {cover}, but \"{warning.id}\" only has {level}"
    }
    :untranslated(warning) => "untranslated: {meets}, and \"{warning.id}\" lacks a translation"
  }
}

// Lists the steps by their numbers in the procedure, with an arrow at the one where the rule is
// broken. After that come the steps up to a warning or a precaution that's late.
fn path_lines(verdict: Verdict, finding: Finding) -> Text {
  entries = verdict.procedure.entries
  path = if finding.fault is :late(route) { finding.path + route[1..] } else { finding.path }
  var text = ""
  for position, at in path {
    arrow = if position == finding.path.size - 1 { "->" } else { "  " }
    var step = "    {arrow} {at + 1}. {entries[at].step.id}"
    if position > 0
        and flow.condition_between(entries, verdict.variant, path[position - 1], at) is some(why) {
      step.add(" (if {why})")
    }

    text.add(line(step))
  }

  text
}

// Names come from the manual, and mustn't be able to forge a line or control the terminal.
fn line(text: Str) -> Text { printf.replace_control_chars(text) + "\n" }
