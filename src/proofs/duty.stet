// Why the search's four states say the same as looking back along the whole path.
part of duty

pub spec fn Duty.has_effects(self, entries: [Entry], effects: [Effect]) -> Bool {
  effects.size == entries.size
    and every at in 0..entries.size { effects[at] == @effect_of(entries[at].step.value) }
}

proof fn exposure_goes_on(steps: [Step], hazard: Text, at: Int) {
  require 0 <= at < steps.size
  claim is_left_exposed(steps, hazard, at + 1)
    == (is_exposed_in(steps, hazard, at) and not steps[at].removes.has(hazard))
}

proof fn precaution_goes_on(steps: [Step], name: Text, at: Int) {
  require 0 <= at < steps.size
  claim has_taken(steps, name, at + 1)
    == ((has_taken(steps, name, at) or steps[at].takes.has(name))
      and not steps[at].undoes.has(name))
}

proof fn warning_goes_on(duty: Duty, steps: [Step], at: Int) {
  require 0 <= at < steps.size

  spec is_over = is_exposed_in(steps, duty.hazard, at) and steps[at].removes.has(duty.hazard)
  claim duty.was_met(steps, at + 1, at)
    == (duty.was_met(steps, at, at) or duty.is_met_in(steps[at]))
  claim duty.was_met(steps, at + 1, at + 1) == (duty.was_met(steps, at + 1, at) and not is_over)
}

proof fn state_sums_up(duty: Duty, entries: [Entry], effects: [Effect], path: [Size], count: Int) {
  require duty.has_effects(entries, effects), every at in path { at < entries.size }
  require 0 <= count <= path.size

  spec steps = steps_on(entries, path)
  spec state = state_after(effects, path[..count])
  claim state.is_exposed == is_left_exposed(steps, duty.hazard, count)
  claim state.is_covered
    == if duty.need is :precaution(name) {
      has_taken(steps, name, count)
    } else {
      duty.was_met(steps, count, count)
    }

  decreases count

  if count > 0 {
    at = count - 1
    state_sums_up(duty, entries, effects, path, at)
    prove path[..count][..at] == path[..at]
    prove state == state_after(effects, path[..at]).after(duty.effect_of(steps[at]))
    exposure_goes_on(steps, duty.hazard, at)
    warning_goes_on(duty, steps, at)
    if duty.need is :precaution(name) { precaution_goes_on(steps, name, at) }
  }
}

pub proof fn breach_breaks(duty: Duty, entries: [Entry], effects: [Effect], path: [Size], at: Int) {
  require duty.has_effects(entries, effects), every entry in path { entry < entries.size }
  require 0 <= at < path.size
  claim ends_in_breach(effects, path[..at + 1]) == duty.is_broken(steps_on(entries, path), at)

  state_sums_up(duty, entries, effects, path, at)
  warning_goes_on(duty, steps_on(entries, path), at)
  prove path[..at + 1][..at] == path[..at]
}

// A precaution that's checked where a hazard is exposed, and where it's undone, holds in between.
pub proof fn stays_protected(steps: [Step], hazard: Text, name: Text, at: Int) {
  require 0 <= at < steps.size
  require every i in 0..=at {
    not Duty { hazard, need: :precaution(name) }.is_broken(steps, i)
  }

  claim if is_exposed_in(steps, hazard, at) { is_protected_in(steps, name, at) }
  decreases at

  if at > 0 {
    stays_protected(steps, hazard, name, at - 1)
    exposure_goes_on(steps, hazard, at - 1)
    precaution_goes_on(steps, name, at - 1)
  }
}
