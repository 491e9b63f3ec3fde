// What it means for a Manual to be the one that the editors wrote, and for their names to be
// right. The reader is proved against these definitions.
part of source

// Nothing is lost, added, changed or moved.
spec fn Source.is_read_as(self, manual: Manual) -> Bool {
  manual.languages == @languages
    and manual.variants.size == @variants.size
    and manual.rules.size == @rules.size
    and manual.procedures.size == @procedures.size
    and (every i, variant in @variants { is_variant(manual.variants[i], variant) })
    and (every i, rule in @rules { is_rule(manual.rules[i], rule) })
    and every i, procedure in @procedures { @has_procedure(manual.procedures[i], procedure) }
}

spec fn is_scope(scope: Scope, only: Names?) -> Bool {
  if only is some(names) { scope is :only(kept) and kept == names } else { scope is :everywhere }
}

spec fn is_variant(variant: Variant, written: VariantSource) -> Bool {
  variant.id == written.id and variant.features == written.features
}

spec fn is_rule(rule: Rule, written: RuleSource) -> Bool {
  rule.hazard == written.hazard
    and rule.level == written.level
    and rule.precautions == written.precautions
    and is_scope(rule.scope, written.only)
}

// The warning is the one that's written under this id.
spec fn Source.has_warning(self, warning: Warning, id: Text) -> Bool {
  warning.id == id and any written in @warnings {
    written.id == id
      and warning.hazard == written.hazard
      and warning.level == written.level
      and identical(warning.text, written.text)
  }
}

// The step is the one that's written under this id.
spec fn Source.has_step(self, step: Step, id: Text) -> Bool {
  step.id == id and any written in @steps {
    written.id == id
      and step.exposes == written.exposes
      and step.removes == written.removes
      and step.takes == written.takes
      and step.undoes == written.undoes
      and step.warnings.size == written.warnings.size
      and every i, name in written.warnings { @has_warning(step.warnings[i].value, name) }
  }
}

spec fn Source.has_procedure(self, procedure: Procedure, written: ProcedureSource) -> Bool {
  procedure.id == written.id
    and is_scope(procedure.scope, written.only)
    and procedure.entries.size == written.steps.size
    and every at in 0..written.steps.size { @has_entry(procedure.entries[at], written.steps, at) }
}

spec fn Source.has_entry(self, entry: Entry, lines: [EntrySource], at: Int) -> Bool {
  line = lines.get(at) else return false
  @has_step(entry.step.value, line.step)
    and is_scope(entry.scope, line.only)
    and are_exits(entry.exits, lines, line, at)
}

// The way straight ahead comes first, and is there for every variant. The branches follow it.
spec fn are_exits(exits: [Exit], lines: [EntrySource], line: EntrySource, at: Int) -> Bool {
  exits.size == 1 + line.branches.size
    and exits[0].condition is none
    and exits[0].scope is :everywhere
    and (if line.then is some(label) {
      is_target(exits[0].target, lines, label)
    } else {
      exits[0].target == at + 1
    })
    and every i, branch in line.branches { is_branch(exits[i + 1], lines, branch) }
}

spec fn is_branch(exit: Exit, lines: [EntrySource], branch: BranchSource) -> Bool {
  is_target(exit.target, lines, branch.goto)
    and exit.condition == branch.condition
    and is_scope(exit.scope, branch.only)
}

// The label can only mean this one place.
spec fn is_target(target: Int, lines: [EntrySource], label: Text) -> Bool {
  (if label == "end" { target == lines.size } else { 0 <= target < lines.size })
    and every at, line in lines { (line.label == label) == (at == target) }
}

// Every name that's used is declared, as the right kind of thing, and has just one meaning.
spec fn Source.has_sound_names(self) -> Bool {
  (every kind: Kind { @names_of(kind).all_distinct(name => name) })
    and (every variant in @variants { @knows_variant(variant) })
    and (every rule in @rules { @knows_rule(rule) })
    and (every warning in @warnings { @hazards.has(warning.hazard) })
    and (every step in @steps { @knows_step(step) })
    and every procedure in @procedures { @knows_procedure(procedure) }
}

spec fn Source.names_of(self, kind: Kind) -> [Text] {
  match kind {
    :language => @languages
    :feature => @features
    :variant => @variants.map(variant => variant.id)
    :hazard => @hazards
    :precaution => @precautions
    :warning => @warnings.map(warning => warning.id)
    :step => @steps.map(step => step.id)
    :procedure => @procedures.map(procedure => procedure.id)
  }
}

spec fn Source.knows(self, kind: Kind, names: [Name]) -> Bool {
  every name in names { @names_of(kind).has(name) }
}

spec fn Source.knows_scope(self, only: Names?) -> Bool {
  names = only else return true
  every name in names { @names_of(:variant).has(name) or @features.has(name) }
}

spec fn Source.knows_variant(self, variant: VariantSource) -> Bool {
  @knows(:feature, variant.features) and not @features.has(variant.id)
}

spec fn Source.knows_rule(self, rule: RuleSource) -> Bool {
  @hazards.has(rule.hazard) and @knows(:precaution, rule.precautions) and @knows_scope(rule.only)
}

spec fn Source.knows_step(self, step: StepSource) -> Bool {
  @knows(:warning, step.warnings)
    and @knows(:hazard, step.exposes)
    and @knows(:hazard, step.removes)
    and @knows(:precaution, step.takes)
    and @knows(:precaution, step.undoes)
}

// The steps and labels that a procedure names are covered by `has_procedure`.
spec fn Source.knows_procedure(self, procedure: ProcedureSource) -> Bool {
  @knows_scope(procedure.only) and every line in procedure.steps { @knows_line(line) }
}

spec fn Source.knows_line(self, line: EntrySource) -> Bool {
  @knows_scope(line.only) and every branch in line.branches { @knows_scope(branch.only) }
}

// A manual with nothing to check would pass.
spec fn Source.has_content(self) -> Bool {
  @variants.size > 0
    and @procedures.size > 0
    and every procedure in @procedures { procedure.steps.size > 0 }
}
