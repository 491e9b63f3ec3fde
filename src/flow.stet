// The ways through one procedure for the reader of one variant.
import ./manual { Entry, Exit, Variant }

// Entries keep their indexes, and one that the variant leaves out is simply never led to.
// `start` is none if the variant leaves out every entry.
pub type Flow { pub readonly start: Size?, pub readonly next: List<List<Size>> }
  claim if @start is some(first) { first < @next.size }
  claim every targets in @next {
    every target in targets { target < @next.size }
  }

// A reader who is sent to `target` skips what their variant leaves out, and so arrives at `at`.
pub spec fn lands(entries: [Entry], variant: Variant, target: Int, at: Int) -> Bool {
  0 <= target <= at < entries.size
    and entries[at].scope.includes(variant)
    and every skipped in target..at { not entries[skipped].scope.includes(variant) }
}

pub spec fn takes_to(entries: [Entry], variant: Variant, exit: Exit, to: Int) -> Bool {
  exit.scope.includes(variant) and lands(entries, variant, exit.target, to)
}

pub spec fn leads(entries: [Entry], variant: Variant, from: Int, to: Int) -> Bool {
  0 <= from < entries.size
    and any exit in entries[from].exits { takes_to(entries, variant, exit, to) }
}

// A reader of the variant can do these entries in this order, from the procedure's beginning.
pub spec fn is_path(entries: [Entry], variant: Variant, path: [Size]) -> Bool {
  path.size > 0
    and lands(entries, variant, 0, path[0])
    and every i in 1..path.size { leads(entries, variant, path[i - 1], path[i]) }
}

pub spec fn Flow.describes(self, entries: [Entry], variant: Variant) -> Bool {
  @next.size == entries.size
    and (every at in 0..entries.size { (@start == at) == lands(entries, variant, 0, at) })
    and every from in 0..entries.size {
      every to in 0..entries.size { @next[from].has(to) == leads(entries, variant, from, to) }
    }
}

// Each entry leads to the one after it. A route may begin anywhere.
pub spec fn Flow.has_route(self, route: [Size]) -> Bool {
  route.size > 0
    and (every at in route { at < @next.size })
    and every i in 1..route.size { @next[route[i - 1]].has(route[i]) }
}

pub spec fn Flow.has_path(self, path: [Size]) -> Bool { @has_route(path) and @start == path[0] }

pub proof fn has_the_same_paths(flow: Flow, entries: [Entry], variant: Variant, path: [Size]) {
  require flow.describes(entries, variant)
  claim flow.has_path(path) == is_path(entries, variant, path)
}

pub fn Flow.of(entries: [Entry], variant: Variant) -> Flow {
  claim result.describes(entries, variant)

  Flow {
    start: landing(entries, variant, 0),
    next: List.filled_by(entries.size, from => successors(entries, variant, from)),
  }
}

fn successors(entries: [Entry], variant: Variant, from: Size) -> List<Size> {
  require from < entries.size
  claim every to in result { to < entries.size }
  claim every to in 0..entries.size { result.has(to) == leads(entries, variant, from, to) }

  var targets = List<Size>()
  for exit in entries[from].exits {
    if not exit.scope.includes(variant) { continue }
    if landing(entries, variant, exit.target) is some(to) { targets.push(to) }
  }

  targets
}

// Returns none if the procedure ends first.
fn landing(entries: [Entry], variant: Variant, target: Size) -> Size? {
  claim if result is some(at) { at < entries.size }
  claim every at in 0..entries.size { (result == at) == lands(entries, variant, target, at) }

  for at in target..entries.size {
    if entries[at].scope.includes(variant) { return at }
  }

  none
}

// Returns the condition of the branch from one entry to another, unless it's the way straight
// ahead.
pub fn condition_between(entries: [Entry], variant: Variant, from: Size, to: Size) -> Text? {
  require from < entries.size

  // It's the condition of the variant's first exit that arrives there.
  claim if leads(entries, variant, from, to) {
    any i, exit in entries[from].exits {
      result == exit.condition
        and takes_to(entries, variant, exit, to)
        and every j in 0..i { not takes_to(entries, variant, entries[from].exits[j], to) }
    }
  }

  taken = try entries[from].exits.first_where(exit => {
    exit.scope.includes(variant) and landing(entries, variant, exit.target) == to
  })

  taken.condition
}
