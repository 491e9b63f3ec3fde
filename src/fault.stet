// Says what went wrong on a path that's known to break a duty.
import ./duty { Duty }
import ./flow { Flow, is_path }
import ./manual { Entry, Step, Variant, Warning }
import ./safety { has_taken, is_exposed_in, steps_on, still_holds, will_do }
import ./search { Effect, State, effect_at, state_after }

part proofs/fault

// The numbers are indexes of entries.
pub type Fault =
  | missing
  | late(List<Size>)  // a way on from the path's last entry, inclusive, to where the cover is given
  | expired(Size)     // this entry removed the hazard after the last warning
  | undone(Size)      // this entry undoes the precaution
  | understated(Frozen<Warning>)
  | untranslated(Frozen<Warning>)

// The fault is what happened on a path whose last step breaks the duty.
internal spec fn Fault.is_right(
  self,
  duty: Duty,
  entries: [Entry],
  variant: Variant,
  path: [Size],
) -> Bool {
  steps = steps_on(entries, path)
  match self {
    :missing => {
      was_never_given(duty, steps)
        and every route: List<Size> { not goes_on_to_cover(duty, entries, variant, path, route) }
    }
    :late(route) => {
      was_never_given(duty, steps)
        and goes_on_to_cover(duty, entries, variant, path, route)
        and every other: List<Size> {
          if goes_on_to_cover(duty, entries, variant, path, other) { route.size <= other.size }
        }
    }
    :expired(at) => any i in 0..path.size { path[i] == at and has_expired_at(duty, steps, i) }
    :undone(at) => any i in 0..path.size { path[i] == at and is_undone_at(duty, steps, i) }
    :understated(warning) => {
      duty.need is :strength(level)
        and is_in_force(warning.value, duty.hazard, steps)
        and not will_do(warning.level, level)
    }
    :untranslated(warning) => {
      duty.need is :translation(level, language)
        and is_in_force(warning.value, duty.hazard, steps)
        and will_do(warning.level, level)
        and not warning.value.is_written_in(language)
    }
  }
}

// No step before the last gives the warning or takes the precaution, and the last doesn't undo it.
pub spec fn was_never_given(duty: Duty, steps: [Step]) -> Bool {
  (every i in 0..steps.size - 1 { not duty.is_given_by(steps[i]) }) and match duty.need {
    :warning => true
    :precaution(name) => steps.last() is some(last) and not last.undoes.has(name)
    :strength(_) | :translation(_, _) => false
  }
}

// The reader can follow the route from the path's last entry, and it ends where the cover is given.
pub spec fn goes_on_to_cover(
  duty: Duty,
  entries: [Entry],
  variant: Variant,
  path: [Size],
  route: [Size],
) -> Bool {
  route.size > 0
    and route[0] == path.last()
    and is_path(entries, variant, path + route[1..])
    and entries.get(route[route.size - 1]) is some(entry)
    and duty.is_given_by(entry.step.value)
}

// Step `at` removed the hazard, which the reader had been warned of, and no warning has followed.
pub spec fn has_expired_at(duty: Duty, steps: [Step], at: Int) -> Bool {
  duty.need is :warning
    and 0 <= at < steps.size - 1
    and is_exposed_in(steps, duty.hazard, at)
    and steps[at].removes.has(duty.hazard)
    and duty.was_met(steps, at + 1, at)
    and every i in at + 1..steps.size { not duty.is_given_by(steps[i]) }
}

// Step `at` undoes the precaution. Either it's the last step, or the precaution had been taken and
// isn't taken again in time.
pub spec fn is_undone_at(duty: Duty, steps: [Step], at: Int) -> Bool {
  :precaution(name) = duty.need else return false
  0 <= at < steps.size
    and steps[at].undoes.has(name)
    and (at == steps.size - 1 or has_taken(steps, name, at) or steps[at].takes.has(name))
    and every i in at + 1..steps.size - 1 { not steps[i].takes.has(name) }
}

// The reader has had this warning of the hazard, and it hasn't expired by the last step.
pub spec fn is_in_force(warning: Warning, hazard: Text, steps: [Step]) -> Bool {
  warning.hazard == hazard and any given in 0..steps.size {
    still_holds(steps, hazard, given, steps.size - 1)
      and any shown in steps[given].warnings { identical(shown.value, warning) }
  }
}

// A warning's duties are tried from the least demanding up, and only the first that's broken at an
// entry is explained. So the path has a warning that meets the duty before this one.
pub fn explain(
  entries: [Entry],
  variant: ProofOnly<Variant>,
  flow: Flow,
  duty: Duty,
  effects: [Effect],
  path: [Size],
) -> Fault {
  proved require flow.describes(entries, variant), duty.has_effects(entries, effects)
  proved require duty.is_broken_on(entries, variant, path)
  proved require if duty.lesser() is some(lesser) {
    not lesser.is_broken_on(entries, variant, path)
  }

  claim result.is_right(duty, entries, variant, path)

  match duty.need {
    :strength(_) => :understated(last_warning(entries, Duty { ..duty, need: :warning }, path))
    :translation(level, _) => {
      :untranslated(last_warning(entries, Duty { ..duty, need: :strength(level) }, path))
    }
    :warning | :precaution(_) => {
      if last_lapse(effects, path) is some(at) {
        proof lapse_is_right(duty, entries, variant, effects, path, at)
        return if duty.need is :warning { :expired(at) } else { :undone(at) }
      }

      proof never_lapsed(duty, entries, variant, effects, path)
      proof routes_agree(duty, entries, variant, flow, effects, path)
      route = search.route_to_cover(flow, effects, path[path.size - 1]) else return :missing
      :late(route)
    }
  }
}

// Returns the last entry on the path that took the cover away.
fn last_lapse(effects: [Effect], path: [Size]) -> Size? {
  spec count = path.size - 1

  proved require path.size > 0, every at in path { at < effects.size }
  claim if effects[path[count]].uncovers {
    result == path[count]
  } else {
    is_last_lapse(effects, path, count, result)
  }

  last = path[path.size - 1]
  if effects[last].uncovers { return last }

  var state = State {}, lapse: Size? = none
  for done, at in path[..path.size - 1] {
    invariant state == state_after(effects, path[..done])

    // A lapse only counts until a later step gives the cover again.
    invariant is_last_lapse(effects, path, done, lapse)

    had_cover = state.is_covered or effects[at].covers()
    state = state.after(effects[at])
    if had_cover and not state.is_covered { lapse = at }
  }

  lapse
}

fn last_warning(entries: [Entry], duty: Duty, path: [Size]) -> Frozen<Warning> {
  spec steps = steps_on(entries, path)

  proved require every at in path { at < entries.size }
  proved require duty.was_met(steps, path.size, path.size - 1)
  claim duty.is_met_by(result.value) and is_in_force(result.value, duty.hazard, steps)

  for position, at in reverse path {
    invariant every i in position..path.size { not duty.is_met_in(steps[i]) }

    for warning in reverse entries[at].step.warnings {
      if duty.is_met_by(warning.value) { return warning }
    }
  }

  panic("the path meets the less demanding duty")
}
