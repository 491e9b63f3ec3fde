// Finds the paths on which a reader meets one hazard without one kind of cover, which is a warning
// or a precaution. Only four states matter, so it searches the pairs of an entry and a state. That
// takes in every path, however often it loops, in time linear in the procedure's size.
import ./flow { Flow }

part proofs/search

// What one step does to the hazard and its cover.
pub data Effect {
  exposes: Bool = false,
  removes: Bool = false,
  covers_before: Bool = false,  // as a warning does, which is read before the step is done
  covers_after: Bool = false,   // as a precaution does, once the step is done
  uncovers: Bool = false,
  expires: Bool = false,  // If the hazard is exposed, the cover ends with this step.
}

pub fn Effect.covers(self) -> Bool { @covers_before or @covers_after }

// Where the reader stands between two steps.
pub data State { is_exposed: Bool = false, is_covered: Bool = false }

// The order of the things that a step does isn't known, so the worst one is assumed.
pub fn State.after(self, effect: Effect) -> State {
  is_exposed = @is_exposed or effect.exposes
  is_covered = @is_covered or effect.covers()
  State {
    is_exposed: is_exposed and not effect.removes,
    is_covered: is_covered and not effect.uncovers and not (effect.expires and is_exposed),
  }
}

pub fn State.is_breached_by(self, effect: Effect) -> Bool {
  if effect.uncovers { return @is_exposed or effect.exposes }
  effect.exposes and not @is_covered and not effect.covers_before
}

pub spec fn effect_at(effects: [Effect], at: Int) -> Effect { effects.get(at) else Effect {} }

// The state of a reader who has done all of the path's steps.
pub spec fn state_after(effects: [Effect], path: [Size]) -> State {
  last = path.last() else return State {}
  state_after(effects, path[..path.size - 1]).after(effect_at(effects, last))
}

pub spec fn ends_in_breach(effects: [Effect], path: [Size]) -> Bool {
  path.last() is some(last)
    and state_after(effects, path[..path.size - 1]).is_breached_by(effect_at(effects, last))
}

// One of the paths ends where this one does, and is no longer.
pub spec fn has_as_short(paths: [List<Size>], path: [Size]) -> Bool {
  any found in paths { found.last() == path.last() and found.size <= path.size }
}

pub spec fn leads_to_cover(flow: Flow, effects: [Effect], from: Int, route: [Size]) -> Bool {
  flow.has_route(route) and route[0] == from and effect_at(effects, route[route.size - 1]).covers()
}

// The reader arrives at an entry in some state. `parent` is the visit that they came from.
data Visit { at: Size, state: State, parent: Size? }

// Returns a shortest path to each entry at which there can be a breach, in the entries' order.
// `effects` has one item for each entry.
pub fn find_breaches(flow: Flow, effects: [Effect]) -> List<List<Size>> {
  require effects.size == flow.next.size
  claim every path in result { flow.has_path(path) and ends_in_breach(effects, path) }
  claim every path: List<Size> {
    if flow.has_path(path) and ends_in_breach(effects, path) { has_as_short(result, path) }
  }

  claim every j in 0..result.size {
    every i in 0..j { result[i].last() != result[j].last() }
  }

  start = flow.start else return []
  visits = explore(flow, effects, start)
  var first_breach = List<Size?>.filled(effects.size, none)
  for index, visit in visits {
    invariant every at, breach in first_breach {
      if breach is some(i) {
        i < index and visits[i].at == at and visits[i].is_breach(effects)
      }
    }

    invariant every i in 0..index {
      if visits[i].is_breach(effects) { first_breach[visits[i].at] is some(first) and first <= i }
    }

    if first_breach[visit.at] is none and visit.state.is_breached_by(effects[visit.at]) {
      first_breach[visit.at] = index
    }
  }

  var paths = List<List<Size>>()
  for at, breach in first_breach {
    invariant every path in paths { flow.has_path(path) and ends_in_breach(effects, path) }
    invariant every path in paths { path[path.size - 1] < at }

    invariant every i in 0..at {
      if first_breach[i] is some(first) { has_as_short(paths, trail(visits, first)) }
    }

    index = breach else continue
    proof trail_is_real(flow, effects, start, visits, index)
    paths.push(path_to(visits, index))
  }

  prove every path: List<Size> {
    if flow.has_path(path) and ends_in_breach(effects, path) { has_as_short(paths, path) }
  } by {
    visits_every_path(flow, effects, start, visits, path)
    prove every i in 0..visits.size {
      if stands_for(effects, visits, i, path) { has_as_short(paths, path) }
    } by {
      first = first_breach[visits[i].at] else 0
      earlier_is_nearer(flow, effects, start, visits, first, i)
    }
  }

  paths
}

// Returns a shortest way from an entry to one that gives the cover, including both.
pub fn route_to_cover(flow: Flow, effects: [Effect], from: Size) -> List<Size>? {
  require from < effects.size == flow.next.size
  claim if result is some(route) { leads_to_cover(flow, effects, from, route) }
  claim every other: List<Size> {
    if leads_to_cover(flow, effects, from, other) {
      result is some(route) and route.size <= other.size
    }
  }

  visits = explore(flow, effects, from)
  nearest = visits.find_where(visit => effects[visit.at].covers())
  prove every other: List<Size> {
    if leads_to_cover(flow, effects, from, other) {
      nearest is some(first) and trail(visits, first).size <= other.size
    }
  } by {
    visits_every_path(flow, effects, from, visits, other)
    prove every i in 0..visits.size {
      if stands_for(effects, visits, i, other) {
        nearest is some(first) and trail(visits, first).size <= other.size
      }
    } by {
      earlier_is_nearer(flow, effects, from, visits, nearest else 0, i)
    }
  }

  index = try nearest
  proof trail_is_real(flow, effects, from, visits, index)
  path_to(visits, index)
}

// Lists every state in which a reader from `start` can arrive at every entry, breadth first.
fn explore(flow: Flow, effects: [Effect], start: Size) -> List<Visit> {
  require start < effects.size == flow.next.size
  claim is_tree(flow, effects, start, result) and is_breadth_first(result)
  claim every i in 0..result.size { is_expanded(flow, effects, result, i) }

  var visits: List<Visit> = [Visit { at: start, state: State {}, parent: none }]
  var is_seen = List.filled(4 * effects.size, false)
  is_seen[slot(start, State {})] = true

  var done = 0
  while done < visits.size {
    // Each pass takes one visit off the queue, and a slot only joins the queue once.
    decreases visits.size - done + is_seen.count(it => not it)

    // The visits before `done` have been followed up, and the rest are the queue.
    invariant every i in 0..done { is_expanded(flow, effects, visits, i) }
    invariant every s in 0..is_seen.size {
      if is_seen[s] { has_slot(visits, s, done) }
    }

    invariant is_breadth_first(visits) and every visit in visits { visit.origin() <= done }

    from = visits[done]
    state = from.state.after(effects[from.at])
    spec total = visits.size + is_seen.count(it => not it)
    for exit, at in flow.next[from.at] {
      invariant visits.size + is_seen.count(it => not it) == total
      invariant is_tree(flow, effects, start, visits)
      invariant is_breadth_first(visits) and every visit in visits { visit.origin() <= done }
      invariant every i in 0..exit { has_slot(visits, slot(flow.next[from.at][i], state), done) }

      if is_seen[slot(at, state)] { continue }
      is_seen[slot(at, state)] = true
      visits.push(Visit { at, state, parent: done })
    }

    done += 1
  }

  visits
}

fn slot(at: Size, state: State) -> Int {
  4 * at + (if state.is_exposed { 2 } else { 0 }) + (if state.is_covered { 1 } else { 0 })
}

fn path_to(visits: [Visit], last: Size) -> List<Size> {
  proved require last < visits.size and parents_come_first(visits)
  claim result == trail(visits, last)

  var path: List<Size> = [visits[last].at], index = last
  while visits[index].parent is some(parent) {
    invariant index < visits.size and path.size > 0 and path[path.size - 1] == visits[index].at
    invariant trail(visits, last) == trail(visits, index) + path[..path.size - 1].reversed()

    index = parent
    path.push(visits[index].at)
  }

  path.reverse()
  path
}
