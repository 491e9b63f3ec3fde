// Why the search's four states say the same as looking back along the whole path.
part of duty

internal spec fn Duty.has_effects(self, entries: [Entry], effects: [Effect]) -> Bool {
  effects.size == entries.size
    and every at in 0..entries.size { effects[at] == @effect_of(entries[at].step.value) }
}

pub proof fn state_sums_up(
  duty: Duty,
  entries: [Entry],
  effects: [Effect],
  path: [Size],
  count: Int,
) {
  require duty.has_effects(entries, effects), every at in path { at < entries.size }
  require 0 <= count <= path.size

  spec steps = steps_on(entries, path)
  spec state = state_after(effects, path[..count])
  claim state.is_exposed == is_left_exposed(steps, duty.hazard, count)
  claim state.is_covered
    == if duty.need is :precaution(name) {
      has_taken(steps, name, count)
    } else {
      duty.was_met(steps, count, count)
    }

  decreases count

  if count > 0 {
    at = count - 1
    state_sums_up(duty, entries, effects, path, at)
  }
}

pub proof fn breach_breaks(duty: Duty, entries: [Entry], effects: [Effect], path: [Size], at: Int) {
  require duty.has_effects(entries, effects), every entry in path { entry < entries.size }
  require 0 <= at < path.size
  claim ends_in_breach(effects, path[..at + 1]) == duty.is_broken(steps_on(entries, path), at)

  state_sums_up(duty, entries, effects, path, at)
}

// A precaution that's checked where a hazard is exposed, and where it's undone, holds in between.
pub proof fn stays_protected(steps: [Step], hazard: Text, name: Text, at: Int) {
  require 0 <= at < steps.size
  require every i in 0..=at {
    not Duty { hazard, need: :precaution(name) }.is_broken(steps, i)
  }

  claim if is_exposed_in(steps, hazard, at) { is_protected_in(steps, name, at) }
  decreases at

  if at > 0 { stays_protected(steps, hazard, name, at - 1) }
}
