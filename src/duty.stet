// What a manual owes a reader before they meet a hazard, and what each step does toward that.
import ./manual { Level, Step, Warning }
import ./search { Effect }

pub data Duty { hazard: Text, need: Need }

pub type Need =
  | warning                   // any warning of the hazard
  | strength(Level)           // one of at least this level
  | translation(Level, Text)  // one of at least this level, that's written in this language
  | precaution(Text)

pub fn Duty.is_met_by(self, warning: Warning) -> Bool {
  warning.hazard == @hazard and match @need {
    :warning => true
    :strength(level) => warning.level.strength >= level.strength
    :translation(level, language) => {
      warning.level.strength >= level.strength and warning.is_written_in(language)
    }
    :precaution(_) => false
  }
}

pub fn Duty.effect_of(self, step: Step) -> Effect {
  exposes = step.exposes.has(@hazard)
  removes = step.removes.has(@hazard)
  if @need is :precaution(name) {
    return Effect {
      exposes,
      removes,
      covers_after: step.takes.has(name),
      uncovers: step.undoes.has(name),
    }
  }

  warns = step.warnings.any(warning => @is_met_by(warning.value))
  Effect { exposes, removes, covers_before: warns, expires: removes }
}
