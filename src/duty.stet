// What a manual owes a reader before they meet a hazard, and what each step does toward that.
import ./flow { is_path }
import ./manual { Entry, Level, Step, Variant, Warning }
import ./safety {
  has_taken, is_exposed_in, is_left_exposed, is_protected_in, steps_on, still_holds, will_do,
}
import ./search { Effect, ends_in_breach, state_after }

part proofs/duty

pub data Duty { hazard: Text, need: Need }

pub type Need =
  | warning                   // any warning of the hazard
  | strength(Level)           // one of at least this level
  | translation(Level, Text)  // one of at least this level, that's written in this language
  | precaution(Text)

internal fn Duty.is_met_by(self, warning: Warning) -> Bool {
  // The claims about a finding's kind use this function, so it's tied down in safety's own terms.
  claim result
    == (warning.hazard == @hazard and match @need {
      :warning => true
      :strength(level) => will_do(warning.level, level)
      :translation(level, language) =>
        will_do(warning.level, level) and warning.is_written_in(language)
      :precaution(_) => false
    })

  warning.hazard == @hazard and match @need {
    :warning => true
    :strength(level) => warning.level.strength >= level.strength
    :translation(level, language) => {
      warning.level.strength >= level.strength and warning.is_written_in(language)
    }
    :precaution(_) => false
  }
}

internal fn Duty.effect_of(self, step: Step) -> Effect {
  exposes = step.exposes.has(@hazard)
  removes = step.removes.has(@hazard)
  if @need is :precaution(name) {
    return Effect {
      exposes,
      removes,
      covers_after: step.takes.has(name),
      uncovers: step.undoes.has(name),
    }
  }

  warns = step.warnings.any(warning => @is_met_by(warning.value))
  Effect { exposes, removes, covers_before: warns, expires: removes }
}

internal spec fn Duty.is_met_in(self, step: Step) -> Bool {
  any warning in step.warnings { @is_met_by(warning.value) }
}

// The step takes the precaution, or has a warning that meets the duty.
internal spec fn Duty.is_given_by(self, step: Step) -> Bool {
  if @need is :precaution(name) { step.takes.has(name) } else { @is_met_in(step) }
}

// The next less demanding duty about the same warning.
internal spec fn Duty.lesser(self) -> Duty? {
  match @need {
    :strength(_) => Duty { ..self, need: :warning }
    :translation(level, _) => Duty { ..self, need: :strength(level) }
    :warning | :precaution(_) => none
  }
}

// One of the first `count` steps gave a warning that meets the duty, and still holds at step `at`.
internal spec fn Duty.was_met(self, steps: [Step], count: Int, at: Int) -> Bool {
  count <= steps.size and any given in 0..count {
    @is_met_in(steps[given]) and still_holds(steps, @hazard, given, at)
  }
}

// The duty is broken at step `at`.
internal spec fn Duty.is_broken(self, steps: [Step], at: Int) -> Bool {
  if not 0 <= at < steps.size { return false }
  exposes = steps[at].exposes.has(@hazard)
  :precaution(name) = @need else return exposes and not @was_met(steps, at + 1, at)
  is_exposed_in(steps, @hazard, at)
    and (exposes or steps[at].undoes.has(name))
    and not is_protected_in(steps, name, at)
}

// A reader of the variant can follow the path, and its last step breaks the duty.
internal spec fn Duty.is_broken_on(self, entries: [Entry], variant: Variant, path: [Size]) -> Bool {
  is_path(entries, variant, path) and @is_broken(steps_on(entries, path), path.size - 1)
}
