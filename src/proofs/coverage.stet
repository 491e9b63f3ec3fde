// Why keeping every duty is the same as being safe.
part of coverage

// The manual's languages and rules ask for at least this much.
spec fn is_owed(manual: Manual, variant: Variant, duty: Duty) -> Bool {
  required = required_level(manual.rules, variant, duty.hazard)
  match duty.need {
    :warning => true
    :strength(level) => level == required
    :translation(level, language) => level == required and manual.languages.has(language)
    :precaution(name) => any rule in manual.rules {
      rule.applies(variant, duty.hazard) and rule.precautions.has(name)
    }
  }
}

spec fn has_duties_for(manual: Manual, variant: Variant, owed: [Duty], hazard: Text) -> Bool {
  level = required_level(manual.rules, variant, hazard)
  (every language in manual.languages {
    owed.has(Duty { hazard, need: :translation(level, language) })
  })
    and every rule in manual.rules {
      if rule.applies(variant, hazard) {
        every name in rule.precautions { owed.has(Duty { hazard, need: :precaution(name) }) }
      }
    }
}

spec fn is_kept(duty: Duty, entries: [Entry], variant: Variant) -> Bool {
  every path: List<Size> {
    if is_path(entries, variant, path) {
      every at in 0..path.size { not duty.is_broken(steps_on(entries, path), at) }
    }
  }
}

proof fn no_breach_keeps(
  owed: Duty,
  entries: [Entry],
  variant: Variant,
  ways: Flow,
  effects: [Effect],
) {
  require ways.describes(entries, variant), owed.has_effects(entries, effects)
  require every path: List<Size> {
    not (ways.has_path(path) and search.ends_in_breach(effects, path))
  }

  claim is_kept(owed, entries, variant)

  prove every path: List<Size> {
    if is_path(entries, variant, path) {
      every at in 0..path.size { not owed.is_broken(steps_on(entries, path), at) }
    }
  } by {
    prove every at in 0..path.size { not owed.is_broken(steps_on(entries, path), at) } by {
      duty.breach_breaks(owed, entries, effects, path, at)
    }
  }
}

proof fn broken_is_unsafe(manual: Manual, variant: Variant, steps: [Step], owed: Duty) {
  require is_owed(manual, variant, owed), owed.is_broken(steps, steps.size - 1)
  claim not ends_safely(manual, variant, steps)
}

proof fn breach_is_real(
  manual: Manual,
  entries: [Entry],
  variant: Variant,
  ways: Flow,
  effects: [Effect],
  finding: Finding,
) {
  spec path = finding.path

  require ways.describes(entries, variant), finding.duty.has_effects(entries, effects)
  require is_owed(manual, variant, finding.duty)
  require ways.has_path(path), search.ends_in_breach(effects, path)
  require if finding.fault is :late(route) {
    ways.has_route(route) and route[0] == path[path.size - 1]
  }

  claim finding.is_real(manual, entries, variant)

  // The search only sees the flow, whose paths are those of the procedure as it's written.
  flow.has_the_same_paths(ways, entries, variant, path)
  duty.breach_breaks(finding.duty, entries, effects, path, path.size - 1)
  broken_is_unsafe(manual, variant, steps_on(entries, path), finding.duty)
}

proof fn unbroken_is_safe(manual: Manual, variant: Variant, steps: [Step], owed: [Duty]) {
  spec last = steps.size - 1

  require last >= 0
  require every step in steps {
    every hazard in step.exposes { has_duties_for(manual, variant, owed, hazard) }
  }

  require every each_duty in owed {
    every at in 0..=last { not each_duty.is_broken(steps, at) }
  }

  claim ends_safely(manual, variant, steps)
}

proof fn kept_duties_suffice(manual: Manual, entries: [Entry], variant: Variant, owed: [Duty]) {
  require every entry in entries {
    every hazard in entry.step.exposes { has_duties_for(manual, variant, owed, hazard) }
  }

  require every each_duty in owed { is_kept(each_duty, entries, variant) }
  claim is_always_safe(manual, entries, variant)

  prove every path: List<Size> {
    if is_path(entries, variant, path) { ends_safely(manual, variant, steps_on(entries, path)) }
  } by {
    unbroken_is_safe(manual, variant, steps_on(entries, path), owed)
  }
}
