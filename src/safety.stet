// What it means for a reader to be safe, in terms of the steps that they've done. The checker is
// proved against these definitions, which look back along a path and know nothing of its search.
import ./manual { Entry, Level, Manual, Rule, Step, Variant, Warning }

pub spec fn steps_on(entries: [Entry], path: [Size]) -> [Step] {
  path.map(at => if at < entries.size { entries[at].step.value } else { Step { id: "" } })
}

// One of the first `count` steps exposed the hazard, and none has removed it since.
pub spec fn is_left_exposed(steps: [Step], hazard: Text, count: Int) -> Bool {
  count <= steps.size and any first in 0..count {
    steps[first].exposes.has(hazard)
      and every i in first..count { not steps[i].removes.has(hazard) }
  }
}

pub spec fn is_exposed_in(steps: [Step], hazard: Text, at: Int) -> Bool {
  0 <= at < steps.size and (steps[at].exposes.has(hazard) or is_left_exposed(steps, hazard, at))
}

// A warning that's read at step `given` hasn't expired by step `at`.
pub spec fn still_holds(steps: [Step], hazard: Text, given: Int, at: Int) -> Bool {
  every i in given..at {
    not (is_exposed_in(steps, hazard, i) and steps[i].removes.has(hazard))
  }
}

// One of the first `count` steps took the precaution, and none has undone it since.
pub spec fn has_taken(steps: [Step], precaution: Text, count: Int) -> Bool {
  count <= steps.size and any first in 0..count {
    steps[first].takes.has(precaution)
      and every i in first..count { not steps[i].undoes.has(precaution) }
  }
}

pub spec fn is_protected_in(steps: [Step], precaution: Text, at: Int) -> Bool {
  0 <= at < steps.size and has_taken(steps, precaution, at) and not steps[at].undoes.has(precaution)
}

// The signal words that will do for each one that a rule may ask for. They're spelled out, so that
// the proofs don't rest on the strengths that the checker compares.
pub spec fn will_do(given: Level, required: Level) -> Bool {
  match required {
    :danger => given is :danger
    :warning => given is :danger | :warning
    :caution => given is :danger | :warning | :caution
    :notice => true
  }
}

pub spec fn satisfies_every_rule(rules: [Rule], variant: Variant, warning: Warning) -> Bool {
  every rule in rules {
    if rule.hazard == warning.hazard and rule.scope.includes(variant) {
      will_do(warning.level, rule.level)
    }
  }
}

// By the last step, the reader has had a warning that's strong enough and in their language.
pub spec fn is_warned(
  rules: [Rule],
  variant: Variant,
  steps: [Step],
  hazard: Text,
  language: Text,
) -> Bool {
  any given in 0..steps.size {
    still_holds(steps, hazard, given, steps.size - 1) and any warning in steps[given].warnings {
      warning.hazard == hazard
        and warning.value.is_written_in(language)
        and satisfies_every_rule(rules, variant, warning.value)
    }
  }
}

// The last step is safe to do after the others.
pub spec fn ends_safely(manual: Manual, variant: Variant, steps: [Step]) -> Bool {
  last = steps.size - 1
  last >= 0
    and (every hazard in steps[last].exposes {
      every language in manual.languages {
        is_warned(manual.rules, variant, steps, hazard, language)
      }
    })
    and every rule in manual.rules {
      if rule.scope.includes(variant) and is_exposed_in(steps, rule.hazard, last) {
        every precaution in rule.precautions { is_protected_in(steps, precaution, last) }
      }
    }
}

// Whatever the house rules say, and even if there are none, a step isn't safe for a reader who has
// seen nothing about its hazard in their language.
pub proof fn nobody_is_surprised(
  manual: Manual,
  variant: Variant,
  steps: [Step],
  hazard: Text,
  language: Text,
) {
  require steps.last() is some(last) and last.exposes.has(hazard), manual.languages.has(language)
  require every step in steps {
    every warning in step.warnings { warning.hazard != hazard or not warning.text.has(language) }
  }

  claim not ends_safely(manual, variant, steps)
}

// Adding a rule or a language, in any place in its list, never excuses a step that wasn't safe.
pub proof fn asking_more_excuses_nothing(
  before: Manual,
  after: Manual,
  variant: Variant,
  steps: [Step],
) {
  require every rule in before.rules { after.rules.has(rule) }
  require every language in before.languages { after.languages.has(language) }
  claim if ends_safely(after, variant, steps) { ends_safely(before, variant, steps) }
}
