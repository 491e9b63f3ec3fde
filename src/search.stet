// Finds the paths on which a reader meets one hazard without one kind of cover, which is a warning
// or a precaution. Only four states matter, so it searches the pairs of an entry and a state. That
// takes in every path, however often it loops, in time linear in the procedure's size.
import ./flow { Flow }

// What one step does to the hazard and its cover.
pub data Effect {
  exposes: Bool = false,
  removes: Bool = false,
  covers_before: Bool = false,  // as a warning does, which is read before the step is done
  covers_after: Bool = false,   // as a precaution does, once the step is done
  uncovers: Bool = false,
  expires: Bool = false,  // If the hazard is exposed, the cover ends with this step.
}

pub fn Effect.covers(self) -> Bool { @covers_before or @covers_after }

// Where the reader stands between two steps.
pub data State { is_exposed: Bool = false, is_covered: Bool = false }

// The order of the things that a step does isn't known, so the worst one is assumed.
pub fn State.after(self, effect: Effect) -> State {
  is_exposed = @is_exposed or effect.exposes
  is_covered = @is_covered or effect.covers()
  State {
    is_exposed: is_exposed and not effect.removes,
    is_covered: is_covered and not effect.uncovers and not (effect.expires and is_exposed),
  }
}

pub fn State.is_breached_by(self, effect: Effect) -> Bool {
  if effect.uncovers { return @is_exposed or effect.exposes }
  effect.exposes and not @is_covered and not effect.covers_before
}

// The reader arrives at an entry in some state. `parent` is the visit that they came from.
data Visit { at: Size, state: State, parent: Size? }

// Returns a shortest path to each entry at which there can be a breach, in the entries' order.
// `effects` has one item for each entry.
pub fn find_breaches(flow: Flow, effects: [Effect]) -> List<List<Size>> {
  require effects.size == flow.next.size

  start = flow.start else return []
  visits = explore(flow, effects, start)
  var first_breach = List<Size?>.filled(effects.size, none)
  for index, visit in visits {
    if first_breach[visit.at] is none and visit.state.is_breached_by(effects[visit.at]) {
      first_breach[visit.at] = index
    }
  }

  var paths = List<List<Size>>()
  for breach in first_breach {
    if breach is some(index) { paths.push(path_to(visits, index)) }
  }

  paths
}

// Returns a shortest way from an entry to one that gives the cover, including both.
pub fn route_to_cover(flow: Flow, effects: [Effect], from: Size) -> List<Size>? {
  require from < effects.size == flow.next.size

  visits = explore(flow, effects, from)
  path_to(visits, try visits.find_where(visit => effects[visit.at].covers()))
}

// Lists every state in which a reader from `start` can arrive at every entry, breadth first.
fn explore(flow: Flow, effects: [Effect], start: Size) -> List<Visit> {
  require start < effects.size == flow.next.size

  var visits: List<Visit> = [Visit { at: start, state: State {}, parent: none }]
  var is_seen = List.filled(4 * effects.size, false)
  is_seen[slot(start, State {})] = true

  var done = 0
  while done < visits.size {
    from = visits[done]
    state = from.state.after(effects[from.at])
    for at in flow.next[from.at] {
      if is_seen[slot(at, state)] { continue }
      is_seen[slot(at, state)] = true
      visits.push(Visit { at, state, parent: done })
    }

    done += 1
  }

  visits
}

fn slot(at: Size, state: State) -> Int {
  4 * at + (if state.is_exposed { 2 } else { 0 }) + (if state.is_covered { 1 } else { 0 })
}

fn path_to(visits: [Visit], last: Size) -> List<Size> {
  var path: List<Size> = [visits[last].at], index = last
  while visits[index].parent is some(parent) {
    index = parent
    path.push(visits[index].at)
  }

  path.reverse()
  path
}
