// Why the visits stand for every path, and for no others.
part of search

spec fn Visit.is_breach(self, effects: [Effect]) -> Bool {
  @state.is_breached_by(effect_at(effects, @at))
}

spec fn parents_come_first(visits: [Visit]) -> Bool {
  every i in 0..visits.size {
    if visits[i].parent is some(parent) { parent < i }
  }
}

spec fn Visit.follows(self, flow: Flow, effects: [Effect], parent: Visit) -> Bool {
  parent.at < flow.next.size
    and flow.next[parent.at].has(@at)
    and @state == parent.state.after(effect_at(effects, parent.at))
}

// The first visit is the start, and each other one is a step on from an earlier one.
spec fn is_tree(flow: Flow, effects: [Effect], start: Size, visits: [Visit]) -> Bool {
  visits.size > 0
    and visits[0] == Visit { at: start, state: State {}, parent: none }
    and (every visit in visits { visit.at < flow.next.size })
    and every i in 1..visits.size {
      visits[i].parent is some(parent)
        and parent < i
        and visits[i].follows(flow, effects, visits[parent])
    }
}

// The visit that was being followed up when this one was found.
spec fn Visit.origin(self) -> Int { @parent else 0 }

spec fn is_breadth_first(visits: [Visit]) -> Bool {
  every j in 0..visits.size {
    every i in 0..j { visits[i].origin() <= visits[j].origin() }
  }
}

// The slot had a visit by the time that visit `latest` had been followed up.
spec fn has_slot(visits: [Visit], wanted: Int, latest: Int) -> Bool {
  any visit in visits {
    slot(visit.at, visit.state) == wanted and visit.origin() <= latest
  }
}

// Every step on from this visit has been visited too.
spec fn is_expanded(flow: Flow, effects: [Effect], visits: [Visit], index: Int) -> Bool {
  visit = visits.get(index) else return false
  visit.at < flow.next.size and every at in flow.next[visit.at] {
    has_slot(visits, slot(at, visit.state.after(effect_at(effects, visit.at))), index)
  }
}

// The entries from the start to a visit.
spec fn trail(visits: [Visit], index: Size) -> [Size] {
  decreases index

  visit = visits.get(index) else return []
  if visit.parent is some(parent) and parent < index { return trail(visits, parent) + [visit.at] }
  [visit.at]
}

proof fn trail_is_real(flow: Flow, effects: [Effect], start: Size, visits: [Visit], index: Size) {
  require is_tree(flow, effects, start, visits), index < visits.size

  spec path = trail(visits, index)
  claim flow.has_route(path) and path[0] == start and path[path.size - 1] == visits[index].at
  claim state_after(effects, path[..path.size - 1]) == visits[index].state

  decreases index

  if visits[index].parent is some(parent) { trail_is_real(flow, effects, start, visits, parent) }
}

proof fn earlier_is_nearer(
  flow: Flow,
  effects: [Effect],
  start: Size,
  visits: [Visit],
  earlier: Size,
  later: Size,
) {
  require is_tree(flow, effects, start, visits), is_breadth_first(visits)
  require earlier <= later < visits.size
  claim trail(visits, earlier).size <= trail(visits, later).size
  decreases later

  if visits[earlier].parent is some(first) and visits[later].parent is some(second) {
    earlier_is_nearer(flow, effects, start, visits, first, second)
  }
}

// The visit stands where the path ends, in the path's state, and is no further from the start.
spec fn stands_for(effects: [Effect], visits: [Visit], index: Size, path: [Size]) -> Bool {
  index < visits.size
    and path.size > 0
    and visits[index].at == path[path.size - 1]
    and visits[index].state == state_after(effects, path[..path.size - 1])
    and trail(visits, index).size <= path.size
}

proof fn visits_every_path(
  flow: Flow,
  effects: [Effect],
  start: Size,
  visits: [Visit],
  path: [Size],
) {
  require is_tree(flow, effects, start, visits), is_breadth_first(visits)
  require every i in 0..visits.size { is_expanded(flow, effects, visits, i) }
  require flow.has_route(path), path[0] == start
  claim any index in 0..visits.size { stands_for(effects, visits, index, path) }
  decreases path.size

  if path.size == 1 { return }

  before = path[..path.size - 1]
  visits_every_path(flow, effects, start, visits, before)
  prove every from in 0..visits.size {
    if stands_for(effects, visits, from, before) {
      any index in 0..visits.size { stands_for(effects, visits, index, path) }
    }
  } by {
    wanted = slot(path[path.size - 1], state_after(effects, before))
    prove has_slot(visits, wanted, from)
    index = visits.find_where(it => slot(it.at, it.state) == wanted and it.origin() <= from) else 0
    if visits[index].parent is some(parent) {
      earlier_is_nearer(flow, effects, start, visits, parent, from)
    }
  }
}
