// Why what the search's states say of a fault is what the reader's steps say.
part of fault

// The reader has the cover before or during this step of the path, and not after it.
spec fn lapses_at(effects: [Effect], path: [Size], position: Int) -> Bool {
  0 <= position < path.size
    and (state_after(effects, path[..position]).is_covered
      or effect_at(effects, path[position]).covers())
    and not state_after(effects, path[..position + 1]).is_covered
}

spec fn gives_no_cover(effects: [Effect], path: [Size], from: Int, to: Int) -> Bool {
  0 <= from and to <= path.size and every i in from..to { not effect_at(effects, path[i]).covers() }
}

// If the reader has no cover after `count` steps, they lost it at this entry, or else never had it.
spec fn is_last_lapse(effects: [Effect], path: [Size], count: Int, lapse: Size?) -> Bool {
  if not 0 <= count <= path.size { return false }
  is_covered = state_after(effects, path[..count]).is_covered
  at = lapse else return is_covered or gives_no_cover(effects, path, 0, count)
  is_covered or any i in 0..count {
    path[i] == at and lapses_at(effects, path, i) and gives_no_cover(effects, path, i + 1, count)
  }
}

proof fn lapse_is_right(
  owed: Duty,
  entries: [Entry],
  variant: Variant,
  effects: [Effect],
  path: [Size],
  at: Size,
) {
  spec last = path.size - 1
  spec steps = steps_on(entries, path)

  require owed.need is :warning | :precaution(_)
  require owed.has_effects(entries, effects), owed.is_broken_on(entries, variant, path)
  require if effect_at(effects, path[last]).uncovers {
    at == path[last]
  } else {
    is_last_lapse(effects, path, last, at)
  }

  claim any i in 0..path.size {
    path[i] == at
      and if owed.need is :warning {
        has_expired_at(owed, steps, i)
      } else {
        is_undone_at(owed, steps, i)
      }
  }

  duty.breach_breaks(owed, entries, effects, path, last)
  if effect_at(effects, path[last]).uncovers {
    prove is_undone_at(owed, steps, last)
    return
  }

  prove not state_after(effects, path[..last]).is_covered
  prove every i in 0..last {
    if lapses_at(effects, path, i) and gives_no_cover(effects, path, i + 1, last) {
      if owed.need is :warning {
        has_expired_at(owed, steps, i)
      } else {
        is_undone_at(owed, steps, i)
      }
    }
  } by {
    duty.state_sums_up(owed, entries, effects, path, i)
  }
}

proof fn never_lapsed(
  owed: Duty,
  entries: [Entry],
  variant: Variant,
  effects: [Effect],
  path: [Size],
) {
  spec last = path.size - 1

  require owed.need is :warning | :precaution(_)
  require owed.has_effects(entries, effects), owed.is_broken_on(entries, variant, path)
  require not effect_at(effects, path[last]).uncovers, is_last_lapse(effects, path, last, none)

  claim was_never_given(owed, steps_on(entries, path))

  duty.breach_breaks(owed, entries, effects, path, last)
}

proof fn routes_agree(
  owed: Duty,
  entries: [Entry],
  variant: Variant,
  ways: Flow,
  effects: [Effect],
  path: [Size],
) {
  require ways.describes(entries, variant), owed.has_effects(entries, effects)
  require is_path(entries, variant, path)
  claim every route: List<Size> {
    goes_on_to_cover(owed, entries, variant, path, route)
      == search.leads_to_cover(ways, effects, path[path.size - 1], route)
  }
}
