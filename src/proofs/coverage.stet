// Why keeping every duty is the same as being safe.
part of coverage

spec fn has_duties_for(manual: Manual, variant: Variant, owed: [Duty], hazard: Text) -> Bool {
  level = required_level(manual.rules, variant, hazard)
  owed.has(Duty { hazard, need: :warning })
    and owed.has(Duty { hazard, need: :strength(level) })
    and (every language in manual.languages {
      owed.has(Duty { hazard, need: :translation(level, language) })
    })
    and every rule in manual.rules {
      if rule.applies(variant, hazard) {
        every name in rule.precautions { owed.has(Duty { hazard, need: :precaution(name) }) }
      }
    }
}

spec fn lesser_ones_come_first(owed: [Duty]) -> Bool {
  every j in 0..owed.size {
    if owed[j].lesser() is some(lesser) {
      any i in 0..j { owed[i] == lesser }
    }
  }
}

spec fn is_kept(duty: Duty, entries: [Entry], variant: Variant) -> Bool {
  every path: List<Size> {
    if is_path(entries, variant, path) {
      every at in 0..path.size { not duty.is_broken(steps_on(entries, path), at) }
    }
  }
}

// The set has just the places that a finding says have no warning, or too weak a one.
spec fn lists_unwarned(unwarned: Set<(Text, Size)>, findings: [Finding]) -> Bool {
  every hazard: Text {
    every at: Size {
      unwarned.has((hazard, at)) == is_told(findings, Duty { hazard, need: :warning }, at)
    }
  }
}

proof fn breaches_break(
  owed: Duty,
  entries: [Entry],
  variant: Variant,
  ways: Flow,
  effects: [Effect],
) {
  require ways.describes(entries, variant), owed.has_effects(entries, effects)
  claim every path: List<Size> {
    owed.is_broken_on(entries, variant, path)
      == (ways.has_path(path) and search.ends_in_breach(effects, path))
  } by {
    // The search only sees the flow, whose paths are those of the procedure as it's written.
    flow.has_the_same_paths(ways, entries, variant, path)
    if ways.has_path(path) {
      duty.breach_breaks(owed, entries, effects, path, path.size - 1)
    }
  }
}

proof fn later_steps_dont_matter(owed: Duty, first: [Step], steps: [Step]) {
  spec last = first.size - 1

  require 0 < first.size <= steps.size, every i in 0..first.size { identical(first[i], steps[i]) }

  claim owed.is_broken(first, last) == owed.is_broken(steps, last)
}

proof fn unreported_is_kept(owed: Duty, entries: [Entry], variant: Variant) {
  require is_reported([], owed, entries, variant)
  claim is_kept(owed, entries, variant)

  prove every path: List<Size> {
    if is_path(entries, variant, path) {
      every at in 0..path.size { not owed.is_broken(steps_on(entries, path), at) }
    }
  } by {
    prove every at in 0..path.size { not owed.is_broken(steps_on(entries, path), at) } by {
      later_steps_dont_matter(owed, steps_on(entries, path[..at + 1]), steps_on(entries, path))
    }
  }
}

// A duty about a hazard that no entry exposes can't be broken.
proof fn listed_duties_suffice(
  findings: [Finding],
  manual: Manual,
  entries: [Entry],
  variant: Variant,
  owed: [Duty],
) {
  require every entry in entries {
    every hazard in entry.step.exposes { has_duties_for(manual, variant, owed, hazard) }
  }

  require every each_duty in owed { is_reported(findings, each_duty, entries, variant) }
  claim tells_all(findings, manual, entries, variant)

  prove every other: Duty {
    if is_owed(manual, variant, other) { is_reported(findings, other, entries, variant) }
  } by {
    if any entry in entries { entry.step.exposes.has(other.hazard) } {
      prove has_duties_for(manual, variant, owed, other.hazard)
      prove owed.has(other) by { cases other.need }
    } else {
      prove every path: List<Size> { not other.is_broken_on(entries, variant, path) }
    }
  }
}

proof fn broken_is_unsafe(manual: Manual, variant: Variant, steps: [Step], owed: Duty) {
  require is_owed(manual, variant, owed), owed.is_broken(steps, steps.size - 1)
  claim not ends_safely(manual, variant, steps)
}

proof fn unbroken_is_safe(manual: Manual, variant: Variant, steps: [Step], owed: [Duty]) {
  spec last = steps.size - 1

  require last >= 0
  require every step in steps {
    every hazard in step.exposes { has_duties_for(manual, variant, owed, hazard) }
  }

  require every each_duty in owed {
    every at in 0..=last { not each_duty.is_broken(steps, at) }
  }

  claim ends_safely(manual, variant, steps)
}

proof fn kept_duties_suffice(manual: Manual, entries: [Entry], variant: Variant, owed: [Duty]) {
  require every entry in entries {
    every hazard in entry.step.exposes { has_duties_for(manual, variant, owed, hazard) }
  }

  require every each_duty in owed { is_kept(each_duty, entries, variant) }
  claim is_always_safe(manual, entries, variant)

  prove every path: List<Size> {
    if is_path(entries, variant, path) { ends_safely(manual, variant, steps_on(entries, path)) }
  } by {
    unbroken_is_safe(manual, variant, steps_on(entries, path), owed)
  }
}
