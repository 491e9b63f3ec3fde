// The library's entry point: checks a manual's procedures against its house rules.
import ./duty { Duty }
import ./fault { Fault }
import ./flow { Flow, is_path }
import ./manual { Entry, Level, Manual, Procedure, Rule, Step, Variant }
import ./safety { ends_safely, steps_on }
import ./search { Effect }

part proofs/coverage

// `path` lists indexes of entries, from the procedure's beginning to where the duty is broken.
pub data Finding { duty: Duty, path: List<Size>, fault: Fault }

// A procedure passes for a variant if it has no findings.
pub data Verdict { procedure: read Procedure, variant: read Variant, findings: List<Finding> }

// The manual asks for the duty. A reader of the variant can follow the path, and its last step
// breaks the duty and isn't safe. The fault says truly why.
internal spec fn Finding.is_real(self, manual: Manual, entries: [Entry], variant: Variant) -> Bool {
  steps = steps_on(entries, @path)
  is_owed(manual, variant, @duty)
    and is_path(entries, variant, @path)
    and @duty.is_broken(steps, steps.size - 1)
    and not ends_safely(manual, variant, steps)
    and @fault.is_right(@duty, entries, variant, @path)
}

// The manual's languages and rules ask for at least this much.
pub spec fn is_owed(manual: Manual, variant: Variant, duty: Duty) -> Bool {
  required = required_level(manual.rules, variant, duty.hazard)
  match duty.need {
    :warning => true
    :strength(level) => level == required
    :translation(level, language) => level == required and manual.languages.has(language)
    :precaution(name) => any rule in manual.rules {
      rule.applies(variant, duty.hazard) and rule.precautions.has(name)
    }
  }
}

// No shorter path breaks the same duty at the same entry.
internal spec fn Finding.is_shortest(self, entries: [Entry], variant: Variant) -> Bool {
  every other: List<Size> {
    if other.last() == @path.last() and @duty.is_broken_on(entries, variant, other) {
      @path.size <= other.size
    }
  }
}

// A finding says that the duty is broken at this entry, or that the warning there is missing or too
// weak, which is graver than anything else about it.
pub spec fn is_told(findings: [Finding], owed: Duty, at: Size?) -> Bool {
  any finding in findings {
    is_graver = finding.duty.hazard == owed.hazard
      and finding.duty.need is :warning | :strength(_)
      and owed.need is not :precaution(_)
    finding.path.last() == at and (finding.duty == owed or is_graver)
  }
}

// No step that breaks a duty is left out, however many others do.
pub spec fn tells_all(
  findings: [Finding],
  manual: Manual,
  entries: [Entry],
  variant: Variant,
) -> Bool {
  every owed: Duty {
    if is_owed(manual, variant, owed) { is_reported(findings, owed, entries, variant) }
  }
}

pub spec fn is_reported(
  findings: [Finding],
  owed: Duty,
  entries: [Entry],
  variant: Variant,
) -> Bool {
  every path: List<Size> {
    if owed.is_broken_on(entries, variant, path) { is_told(findings, owed, path.last()) }
  }
}

// The beginning of a path is a path too, so this covers every step of every path.
pub spec fn is_always_safe(manual: Manual, entries: [Entry], variant: Variant) -> Bool {
  every path: List<Size> {
    if is_path(entries, variant, path) { ends_safely(manual, variant, steps_on(entries, path)) }
  }
}

pub spec fn is_safe_for_all(manual: Manual) -> Bool {
  every procedure in manual.procedures {
    every variant in manual.variants {
      if procedure.scope.includes(variant) { is_always_safe(manual, procedure.entries, variant) }
    }
  }
}

internal spec fn Verdict.is_right(self, manual: Manual) -> Bool {
  (if @findings.is_empty() { is_always_safe(manual, @procedure.entries, @variant) })
    and tells_all(@findings, manual, @procedure.entries, @variant)
    and every finding in @findings {
      finding.is_real(manual, @procedure.entries, @variant)
        and finding.is_shortest(@procedure.entries, @variant)
    }
}

// Returns a verdict on each procedure, for each variant that has it.
pub fn check(manual: Manual) -> List<Verdict> {
  claim never panics
  claim terminates
  claim result.all(verdict => verdict.findings.is_empty()) == is_safe_for_all(manual)
  claim every verdict in result { verdict.is_right(manual) }
  claim every verdict in result {
    (any procedure in manual.procedures { identical(verdict.procedure, procedure) })
      and manual.variants.has(verdict.variant)
      and verdict.procedure.scope.includes(verdict.variant)
  }

  claim every procedure in manual.procedures {
    every variant in manual.variants {
      if procedure.scope.includes(variant) {
        any verdict in result {
          identical(verdict.procedure, procedure) and verdict.variant == variant
        }
      }
    }
  }

  var verdicts = List<Verdict>()
  for procedure in manual.procedures {
    for variant in manual.variants {
      if not procedure.scope.includes(variant) { continue }
      findings = check_entries(manual, procedure.entries, variant)
      verdicts.push(Verdict { procedure, variant, findings })
    }
  }

  verdicts
}

// Checks one procedure's entries for one variant, by the manual's rules and in its languages.
pub fn check_entries(manual: Manual, entries: [Entry], variant: Variant) -> List<Finding> {
  claim if result.is_empty() { is_always_safe(manual, entries, variant) }
  claim tells_all(result, manual, entries, variant)
  claim every finding in result { finding.is_real(manual, entries, variant) }
  claim every finding in result { finding.is_shortest(entries, variant) }

  flow = Flow.of(entries, variant)
  owed = duties(manual, entries, variant)
  var findings = List<Finding>()

  // Where a warning is missing or too weak, that isn't reported again for each language.
  var unwarned = Set<(Text, Size)>()
  for done, duty in owed {
    invariant every finding in findings { finding.is_real(manual, entries, variant) }
    invariant every finding in findings { finding.is_shortest(entries, variant) }
    invariant lists_unwarned(unwarned, findings)
    invariant every i in 0..done { is_reported(findings, owed[i], entries, variant) }

    effects = entries.map(entry => duty.effect_of(entry.step.value))
    breaches = search.find_breaches(flow, effects)
    proof breaches_break(duty, entries, variant, flow, effects)
    for seen, path in breaches {
      invariant every finding in findings { finding.is_real(manual, entries, variant) }
      invariant every finding in findings { finding.is_shortest(entries, variant) }
      invariant lists_unwarned(unwarned, findings)
      invariant every i in 0..done { is_reported(findings, owed[i], entries, variant) }
      invariant every i in 0..seen { is_told(findings, duty, breaches[i].last()) }

      place = (duty.hazard, path[path.size - 1])
      if duty.need is not :precaution(_) and unwarned.has(place) { continue }

      // The lesser duty came earlier, and would have marked this place if it were broken here.
      prove if duty.lesser() is some(lesser) {
        not lesser.is_broken_on(entries, variant, path)
      } by {
        prove if duty.lesser() is some(lesser) { is_reported(findings, lesser, entries, variant) }
        prove not is_told(findings, Duty { ..duty, need: :warning }, path.last())
      }

      if duty.need is :warning | :strength(_) { unwarned.add(place) }
      why = fault.explain(entries, proof_only(variant), flow, duty, effects, path)
      finding = Finding { duty, path, fault: why }
      proof broken_is_unsafe(manual, variant, steps_on(entries, path), duty)
      prove finding.is_shortest(entries, variant)
      findings.push(finding)
    }

    prove is_reported(findings, duty, entries, variant)
  }

  proof listed_duties_suffice(findings, manual, entries, variant, owed)
  prove if findings.is_empty() { is_always_safe(manual, entries, variant) } by {
    prove every each_duty in owed { is_kept(each_duty, entries, variant) } by {
      unreported_is_kept(each_duty, entries, variant)
    }

    kept_duties_suffice(manual, entries, variant, owed)
  }

  findings
}

// Each hazard's duties come in order, from the least demanding up.
fn duties(manual: Manual, entries: [Entry], variant: Variant) -> List<Duty> {
  claim every duty in result { is_owed(manual, variant, duty) }
  claim lesser_ones_come_first(result)
  claim every entry in entries {
    every hazard in entry.step.exposes { has_duties_for(manual, variant, result, hazard) }
  }

  var all = List<Duty>()
  hazards = exposed_hazards(entries)
  for done, hazard in hazards {
    invariant every i in 0..done { has_duties_for(manual, variant, all, hazards[i]) }

    all.append(duties_for(manual, variant, hazard))
  }

  all
}

fn duties_for(manual: Manual, variant: Variant, hazard: Text) -> List<Duty> {
  claim every duty in result { is_owed(manual, variant, duty) }
  claim lesser_ones_come_first(result)
  claim has_duties_for(manual, variant, result, hazard)

  level = required_level(manual.rules, variant, hazard)
  var all: List<Duty> = [Duty { hazard, need: :warning }, Duty { hazard, need: :strength(level) }]
  for language in manual.languages {
    all.push(Duty { hazard, need: :translation(level, language) })
  }

  for name in required_precautions(manual.rules, variant, hazard) {
    all.push(Duty { hazard, need: :precaution(name) })
  }

  all
}

fn exposed_hazards(entries: [Entry]) -> List<Text> {
  claim every entry in entries {
    every hazard in entry.step.exposes { result.has(hazard) }
  }

  var hazards = List<Text>()
  for entry in entries {
    for hazard in entry.step.exposes { hazards.push_unique(hazard) }
  }

  hazards
}

// The strictest rule decides. Where there's none, a warning of any level will do.
fn required_level(rules: [Rule], variant: Variant, hazard: Str) -> Level {
  claim every rule in rules {
    if rule.applies(variant, hazard) { rule.level.strength <= result.strength }
  }

  claim result == :notice
    or any rule in rules { rule.applies(variant, hazard) and rule.level == result }

  var level = Level.notice
  for rule in rules {
    if rule.applies(variant, hazard) and rule.level.strength > level.strength { level = rule.level }
  }

  level
}

fn required_precautions(rules: [Rule], variant: Variant, hazard: Str) -> List<Text> {
  claim every rule in rules {
    if rule.applies(variant, hazard) {
      every name in rule.precautions { result.has(name) }
    }
  }

  claim every name in result {
    any rule in rules { rule.applies(variant, hazard) and rule.precautions.has(name) }
  }

  var names = List<Text>()
  for rule in rules {
    if not rule.applies(variant, hazard) { continue }
    for name in rule.precautions { names.push_unique(name) }
  }

  names
}
