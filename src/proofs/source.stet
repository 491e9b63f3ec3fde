// What the resolver knows as it goes.
part of source

spec fn Resolver.declares_only_written(self) -> Bool {
  every kind: Kind {
    every name: Text {
      if @declared.has((kind, name)) { @written.names_of(kind).has(name) }
    }
  }
}

// Each warning and step that's declared so far has been read, and as it's written.
spec fn Resolver.is_sound(self) -> Bool {
  @declares_only_written()
    and (every id, warning in @warnings { @written.has_warning(warning.value, id) })
    and (if @is_clean() {
      every id, step in @steps { @written.has_step(step.value, id) }
    })
    and (every name: Text {
      if @declared.has((:warning, name)) { @warnings.has(name) }
    })
    and every name: Text {
      if @declared.has((:step, name)) { @steps.has(name) }
    }
}

// It's still sound, and has forgotten no name and no problem.
spec fn Resolver.follows(self, before: Resolver) -> Bool {
  @is_sound()
    and identical(@written, before.written)
    and @problems.size >= before.problems.size
    and every key in before.declared { @declared.has(key) }
}

spec fn Resolver.declares_next(self, before: Resolver, kind: Kind, name: Text) -> Bool {
  @follows(before)
    and @declared.has((kind, name))
    and if @is_clean() { not before.declared.has((kind, name)) }
}

// The first `count` names of this kind are declared, and it's a problem if two of them are alike.
spec fn Resolver.has_declared(self, kind: Kind, count: Int) -> Bool {
  names = @written.names_of(kind)
  count <= names.size
    and (every i in 0..count { @declared.has((kind, names[i])) })
    and if @is_clean() {
      every j in 0..count {
        every i in 0..j { names[i] != names[j] }
      }
    }
}

spec fn Source.is_resolved(self, procedure: Procedure, written: ProcedureSource) -> Bool {
  @has_procedure(procedure, written) and @knows_procedure(written) and written.steps.size > 0
}

spec fn Resolver.only_adds_problems(self, before: Resolver) -> Bool {
  identical(self, Resolver { ..before, problems: @problems })
    and @problems.size >= before.problems.size
}

spec fn are_labels(labels: Map<Text, Size>, lines: [EntrySource]) -> Bool {
  every label, target in labels { is_target(target, lines, label) }
}

// These say what `are_exits` and `is_branch` do, by way of the procedure's table of labels.
spec fn are_exits_by(exits: [Exit], labels: Map<Text, Size>, line: EntrySource, at: Int) -> Bool {
  exits.size == 1 + line.branches.size
    and is_ahead_by(exits[0], labels, line, at)
    and every i, branch in line.branches { is_branch_by(exits[i + 1], labels, branch) }
}

spec fn is_ahead_by(exit: Exit, labels: Map<Text, Size>, line: EntrySource, at: Int) -> Bool {
  exit.condition is none
    and exit.scope is :everywhere
    and if line.then is some(label) {
      labels.get(label) == exit.target
    } else {
      exit.target == at + 1
    }
}

spec fn is_branch_by(exit: Exit, labels: Map<Text, Size>, branch: BranchSource) -> Bool {
  labels.get(branch.goto) == exit.target
    and exit.condition == branch.condition
    and is_scope(exit.scope, branch.only)
}
