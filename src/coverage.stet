// The library's entry point: checks a manual's procedures against its house rules.
import ./duty { Duty }
import ./fault { Fault }
import ./flow { Flow }
import ./manual { Entry, Level, Manual, Procedure, Rule, Variant }
import ./search

// `path` lists indexes of entries, from the procedure's beginning to where the duty is broken.
pub data Finding { duty: Duty, path: List<Size>, fault: Fault }

// A procedure passes for a variant if it has no findings.
pub data Verdict { procedure: read Procedure, variant: read Variant, findings: List<Finding> }

// Returns a verdict on each procedure, for each variant that has it.
pub fn check(manual: Manual) -> List<Verdict> {
  var verdicts = List<Verdict>()
  for procedure in manual.procedures {
    for variant in manual.variants {
      if not procedure.scope.includes(variant) { continue }
      findings = check_entries(manual, procedure.entries, variant)
      verdicts.push(Verdict { procedure, variant, findings })
    }
  }

  verdicts
}

// Checks one procedure's entries for one variant, by the manual's rules and in its languages.
pub fn check_entries(manual: Manual, entries: [Entry], variant: Variant) -> List<Finding> {
  flow = Flow.of(entries, variant)
  var findings = List<Finding>()

  // Where a warning is missing or too weak, that isn't reported again for each language.
  var unwarned = Set<(Text, Size)>()
  for duty in duties(manual, entries, variant) {
    effects = entries.map(entry => duty.effect_of(entry.step.value))
    for path in search.find_breaches(flow, effects) {
      place = (duty.hazard, path[path.size - 1])
      if duty.need is not :precaution(_) and unwarned.has(place) { continue }
      if duty.need is :warning | :strength(_) { unwarned.add(place) }
      findings.push(Finding {
        duty,
        path,
        fault: fault.explain(entries, flow, duty, effects, path),
      })
    }
  }

  findings
}

// Each hazard's duties come in order, from the least demanding up.
fn duties(manual: Manual, entries: [Entry], variant: Variant) -> List<Duty> {
  var all = List<Duty>()
  for hazard in exposed_hazards(entries) {
    level = required_level(manual.rules, variant, hazard)
    all.push(Duty { hazard, need: :warning })
    all.push(Duty { hazard, need: :strength(level) })
    for language in manual.languages {
      all.push(Duty { hazard, need: :translation(level, language) })
    }

    for name in required_precautions(manual.rules, variant, hazard) {
      all.push(Duty { hazard, need: :precaution(name) })
    }
  }

  all
}

fn exposed_hazards(entries: [Entry]) -> List<Text> {
  var hazards = List<Text>()
  for entry in entries {
    for hazard in entry.step.exposes { hazards.push_unique(hazard) }
  }

  hazards
}

// The strictest rule decides. Where there's none, a warning of any level will do.
fn required_level(rules: [Rule], variant: Variant, hazard: Str) -> Level {
  var level = Level.notice
  for rule in rules {
    if rule.applies(variant, hazard) and rule.level.strength > level.strength { level = rule.level }
  }

  level
}

fn required_precautions(rules: [Rule], variant: Variant, hazard: Str) -> List<Text> {
  var names = List<Text>()
  for rule in rules {
    if not rule.applies(variant, hazard) { continue }
    for name in rule.precautions { names.push_unique(name) }
  }

  names
}
