// Says what went wrong on a path that's known to break a duty.
import ./duty { Duty }
import ./manual { Entry, Warning }

pub type Fault = missing | understated(Frozen<Warning>) | untranslated(Frozen<Warning>)

// A warning's duties are tried from the least demanding up, and only the first that's broken at an
// entry is explained. So the path has a warning that meets the duty before this one.
pub fn explain(entries: [Entry], duty: Duty, path: [Size]) -> Fault {
  match duty.need {
    :warning | :precaution(_) => :missing
    :strength(_) => :understated(last_warning(entries, Duty { ..duty, need: :warning }, path))
    :translation(level, _) => {
      :untranslated(last_warning(entries, Duty { ..duty, need: :strength(level) }, path))
    }
  }
}

fn last_warning(entries: [Entry], duty: Duty, path: [Size]) -> Frozen<Warning> {
  for at in reverse path {
    for warning in reverse entries[at].step.warnings {
      if duty.is_met_by(warning.value) { return warning }
    }
  }

  panic("the path meets the less demanding duty")
}
