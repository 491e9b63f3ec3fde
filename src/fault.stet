// Says what went wrong on a path that's known to break a duty.
import ./duty { Duty }
import ./flow { Flow }
import ./manual { Entry, Warning }
import ./search { Effect, State }

// The numbers are indexes of entries.
pub type Fault =
  | missing
  | late(List<Size>)  // a way on from the path's last entry, inclusive, to where the cover is given
  | expired(Size)     // this entry removed the hazard after the last warning
  | undone(Size)      // this entry undoes the precaution
  | understated(Frozen<Warning>)
  | untranslated(Frozen<Warning>)

// A warning's duties are tried from the least demanding up, and only the first that's broken at an
// entry is explained. So the path has a warning that meets the duty before this one.
pub fn explain(entries: [Entry], flow: Flow, duty: Duty, effects: [Effect], path: [Size]) -> Fault {
  claim if result is :late(route) { flow.has_route(route) and route[0] == path[path.size - 1] }

  match duty.need {
    :strength(_) => :understated(last_warning(entries, Duty { ..duty, need: :warning }, path))
    :translation(level, _) => {
      :untranslated(last_warning(entries, Duty { ..duty, need: :strength(level) }, path))
    }
    :warning | :precaution(_) => {
      if last_lapse(effects, path) is some(at) {
        return if duty.need is :warning { :expired(at) } else { :undone(at) }
      }

      route = search.route_to_cover(flow, effects, path[path.size - 1]) else return :missing
      :late(route)
    }
  }
}

// Returns the last entry on the path that took the cover away.
fn last_lapse(effects: [Effect], path: [Size]) -> Size? {
  last = path[path.size - 1]
  if effects[last].uncovers { return last }

  var state = State {}, lapse: Size? = none
  for at in path[..path.size - 1] {
    had_cover = state.is_covered or effects[at].covers()
    state = state.after(effects[at])
    if had_cover and not state.is_covered { lapse = at }
  }

  lapse
}

fn last_warning(entries: [Entry], duty: Duty, path: [Size]) -> Frozen<Warning> {
  for at in reverse path {
    for warning in reverse entries[at].step.warnings {
      if duty.is_met_by(warning.value) { return warning }
    }
  }

  panic("the path meets the less demanding duty")
}
