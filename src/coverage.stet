// The library's entry point: checks a manual's procedures against its house rules.
import ./duty { Duty }
import ./fault { Fault }
import ./flow { Flow, is_path }
import ./manual { Entry, Level, Manual, Procedure, Rule, Step, Variant }
import ./safety { ends_safely, steps_on }
import ./search { Effect }

part proofs/coverage

// `path` lists indexes of entries, from the procedure's beginning to where the duty is broken.
pub data Finding { duty: Duty, path: List<Size>, fault: Fault }

// A procedure passes for a variant if it has no findings.
pub data Verdict { procedure: read Procedure, variant: read Variant, findings: List<Finding> }

// A reader of the variant can follow the path, and its last step breaks the duty and isn't safe.
pub spec fn Finding.is_real(self, manual: Manual, entries: [Entry], variant: Variant) -> Bool {
  steps = steps_on(entries, @path)
  is_path(entries, variant, @path)
    and @duty.is_broken(steps, steps.size - 1)
    and not ends_safely(manual, variant, steps)
    and if @fault is :late(route) {
      route.size > 0 and is_path(entries, variant, @path + route[1..])
    }
}

// The beginning of a path is a path too, so this covers every step of every path.
pub spec fn is_always_safe(manual: Manual, entries: [Entry], variant: Variant) -> Bool {
  every path: List<Size> {
    if is_path(entries, variant, path) { ends_safely(manual, variant, steps_on(entries, path)) }
  }
}

pub spec fn Verdict.is_right(self, manual: Manual) -> Bool {
  (if @findings.is_empty() { is_always_safe(manual, @procedure.entries, @variant) })
    and every finding in @findings { finding.is_real(manual, @procedure.entries, @variant) }
}

// Returns a verdict on each procedure, for each variant that has it.
pub fn check(manual: Manual) -> List<Verdict> {
  claim every verdict in result { verdict.is_right(manual) }
  claim every verdict in result {
    (any procedure in manual.procedures { identical(verdict.procedure, procedure) })
      and manual.variants.has(verdict.variant)
      and verdict.procedure.scope.includes(verdict.variant)
  }

  claim every procedure in manual.procedures {
    every variant in manual.variants {
      if procedure.scope.includes(variant) {
        any verdict in result {
          identical(verdict.procedure, procedure) and verdict.variant == variant
        }
      }
    }
  }

  var verdicts = List<Verdict>()
  for procedure in manual.procedures {
    for variant in manual.variants {
      if not procedure.scope.includes(variant) { continue }
      findings = check_entries(manual, procedure.entries, variant)
      verdicts.push(Verdict { procedure, variant, findings })
    }
  }

  verdicts
}

// Checks one procedure's entries for one variant, by the manual's rules and in its languages.
pub fn check_entries(manual: Manual, entries: [Entry], variant: Variant) -> List<Finding> {
  claim if result.is_empty() { is_always_safe(manual, entries, variant) }
  claim every finding in result { finding.is_real(manual, entries, variant) }

  flow = Flow.of(entries, variant)
  owed = duties(manual, entries, variant)
  var findings = List<Finding>()

  // Where a warning is missing or too weak, that isn't reported again for each language.
  var unwarned = Set<(Text, Size)>()
  for done, duty in owed {
    invariant every finding in findings { finding.is_real(manual, entries, variant) }
    invariant if findings.is_empty() {
      unwarned.size == 0 and every i in 0..done { is_kept(owed[i], entries, variant) }
    }

    effects = entries.map(entry => duty.effect_of(entry.step.value))
    breaches = search.find_breaches(flow, effects)
    prove if breaches.is_empty() { is_kept(duty, entries, variant) } by {
      no_breach_keeps(duty, entries, variant, flow, effects)
    }

    for seen, path in breaches {
      invariant if findings.is_empty() {
        seen == 0
          and unwarned.size == 0
          and every i in 0..done { is_kept(owed[i], entries, variant) }
      }

      place = (duty.hazard, path[path.size - 1])
      if duty.need is not :precaution(_) and unwarned.has(place) { continue }
      if duty.need is :warning | :strength(_) { unwarned.add(place) }
      finding = Finding { duty, path, fault: fault.explain(entries, flow, duty, effects, path) }
      proof breach_is_real(manual, entries, variant, flow, effects, finding)
      findings.push(finding)
    }
  }

  prove if findings.is_empty() { is_always_safe(manual, entries, variant) } by {
    kept_duties_suffice(manual, entries, variant, owed)
  }

  findings
}

// Each hazard's duties come in order, from the least demanding up.
fn duties(manual: Manual, entries: [Entry], variant: Variant) -> List<Duty> {
  claim every duty in result { is_owed(manual, variant, duty) }
  claim every entry in entries {
    every hazard in entry.step.exposes { has_duties_for(manual, variant, result, hazard) }
  }

  var all = List<Duty>()
  hazards = exposed_hazards(entries)
  for done, hazard in hazards {
    invariant every i in 0..done { has_duties_for(manual, variant, all, hazards[i]) }

    all.append(duties_for(manual, variant, hazard))
  }

  all
}

fn duties_for(manual: Manual, variant: Variant, hazard: Text) -> List<Duty> {
  claim every duty in result { is_owed(manual, variant, duty) }
  claim has_duties_for(manual, variant, result, hazard)

  level = required_level(manual.rules, variant, hazard)
  var all: List<Duty> = [Duty { hazard, need: :warning }, Duty { hazard, need: :strength(level) }]
  for language in manual.languages {
    all.push(Duty { hazard, need: :translation(level, language) })
  }

  for name in required_precautions(manual.rules, variant, hazard) {
    all.push(Duty { hazard, need: :precaution(name) })
  }

  all
}

fn exposed_hazards(entries: [Entry]) -> List<Text> {
  claim every entry in entries {
    every hazard in entry.step.exposes { result.has(hazard) }
  }

  var hazards = List<Text>()
  for entry in entries {
    for hazard in entry.step.exposes { hazards.push_unique(hazard) }
  }

  hazards
}

// The strictest rule decides. Where there's none, a warning of any level will do.
fn required_level(rules: [Rule], variant: Variant, hazard: Str) -> Level {
  claim every rule in rules {
    if rule.applies(variant, hazard) { rule.level.strength <= result.strength }
  }

  claim result == :notice
    or any rule in rules { rule.applies(variant, hazard) and rule.level == result }

  var level = Level.notice
  for rule in rules {
    if rule.applies(variant, hazard) and rule.level.strength > level.strength { level = rule.level }
  }

  level
}

fn required_precautions(rules: [Rule], variant: Variant, hazard: Str) -> List<Text> {
  claim every rule in rules {
    if rule.applies(variant, hazard) {
      every name in rule.precautions { result.has(name) }
    }
  }

  claim every name in result {
    any rule in rules { rule.applies(variant, hazard) and rule.precautions.has(name) }
  }

  var names = List<Text>()
  for rule in rules {
    if not rule.applies(variant, hazard) { continue }
    for name in rule.precautions { names.push_unique(name) }
  }

  names
}
