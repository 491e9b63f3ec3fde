// Reads a manual as its editors write it, in JSON, where the parts refer to each other by name.
// Every name has to be declared, since a misspelled one could otherwise switch a check off.
import json { Json }
import scan
import ./manual { Entry, Exit, Level, Manual, Procedure, Rule, Scope, Step, Variant, Warning }

part written, proofs/source

// Each problem is a sentence that says where it is.
pub data Invalid { problems: List<Text> }

type Name = Text where not it.is_blank(), "can't be blank"
type Names = List<Name> where not it.is_empty(), "can't be empty"

data Source is Json {
  languages: Names,
  features: List<Name> = [],
  variants: List<VariantSource>,
  hazards: List<Name>,
  precautions: List<Name> = [],
  rules: List<RuleSource>,
  warnings: List<WarningSource>,
  steps: List<StepSource>,
  procedures: List<ProcedureSource>,
}

data VariantSource { id: Name, features: List<Name> = [] }
data RuleSource { hazard: Name, level: Level, precautions: List<Name> = [], only: Names? }
data WarningSource { id: Name, hazard: Name, level: Level, text: Map<Text, Text> }
data ProcedureSource { id: Name, only: Names?, steps: List<EntrySource> }

data StepSource {
  id: Name,
  warnings: List<Name> = [],
  exposes: List<Name> = [],
  removes: List<Name> = [],
  takes: List<Name> = [],
  undoes: List<Name> = [],
}

// Branches are ways on besides `then`, so listing one never hides the way straight ahead.
data EntrySource {
  step: Name,
  label: Name?,
  only: Names?,
  branches: List<BranchSource> = [],
  then: Name?,
}

data BranchSource { condition: Name, goto: Name, only: Names? }

BranchSource is Json { condition as "if" }

const end_label = "end"

// Fails with every problem that it finds, or with the first if the JSON has the wrong form.
pub fn read_manual(text: Str) -> Manual {
  claim if succeeds {
    any source: Source {
      json.means_strictly(json.unmarked(text), source) and source.is_read_as(result)
    }
  }

  source = json.decode_strict<Source>(text) catch e {
    fail Invalid { problems: [describe(e, text)] }
  }

  var resolver = Resolver { written: proof_only(source) }
  manual = resolver.manual(source)
  if not resolver.problems.is_empty() { fail Invalid { problems: resolver.problems } }
  manual
}

fn describe(error: json.Error, text: Str) -> Text {
  offset = error.offset else return "{error}"
  "line {scan.position(text, offset).line}: {error}"
}

type Kind = language | feature | variant | hazard | precaution | warning | step | procedure

// After a problem it carries on without the part at fault, only so as to find the other problems.
type Resolver {
  written: ProofOnly<Source>,
  declared: Set<(Kind, Text)> = Set(),
  warnings: Map<Text, Frozen<Warning>> = Map(),
  steps: Map<Text, Frozen<Step>> = Map(),
  problems: List<Text> = [],
}

fn Resolver.is_clean(self) -> Bool { @problems.is_empty() }

fn Resolver.manual(edit self, source: Source) -> Manual {
  proved require identical(@written, source), @is_sound()
  claim if @is_clean() { source.is_read_as(result) }

  for name in source.languages { _ = @declare(:language, name) }
  for name in source.features { _ = @declare(:feature, name) }
  for name in source.hazards { _ = @declare(:hazard, name) }
  for name in source.precautions { _ = @declare(:precaution, name) }

  // With no variant or no procedure, a manual would pass although nothing had been checked.
  if source.variants.is_empty() { @problems.push("the manual has no variants") }
  if source.procedures.is_empty() { @problems.push("the manual has no procedures") }

  var manual = Manual { languages: source.languages, variants: [], procedures: [] }
  for variant in source.variants { manual.variants.push(@variant(variant)) }
  for index, rule in source.rules { manual.rules.push(@rule("rule {index + 1}", rule)) }
  for warning in source.warnings { @add_warning(warning) }
  for step in source.steps { @add_step(step) }
  for done, procedure in source.procedures {
    invariant @is_sound() and manual.procedures.size == done
    invariant if @is_clean() {
      every i in 0..done {
        source.has_procedure(manual.procedures[i], source.procedures[i])
      }
    }

    manual.procedures.push(@procedure(procedure))
  }

  manual
}

fn Resolver.variant(edit self, source: VariantSource) -> Variant {
  claim is_variant(result, source)
  claim if (old self).is_sound() { @is_sound() }

  place = @declare(:variant, source.id)
  if @declared.has((:feature, source.id)) { @problems.push("{place} has the name of a feature") }
  Variant { id: source.id, features: @names(place, :feature, source.features) }
}

fn Resolver.rule(edit self, place: Str, source: RuleSource) -> Rule {
  claim is_rule(result, source) and @only_adds_problems(old self)

  Rule {
    hazard: @name(place, :hazard, source.hazard),
    level: source.level,
    precautions: @names(place, :precaution, source.precautions),
    scope: @scope(place, source.only),
  }
}

fn Resolver.add_warning(edit self, source: WarningSource) {
  proved require @is_sound(), any written in @written.warnings { identical(written, source) }
  claim @is_sound()

  place = @declare(:warning, source.id)
  hazard = @name(place, :hazard, source.hazard)
  warning = Warning { id: source.id, hazard, level: source.level, text: source.text }
  @warnings[source.id] = Frozen.of(warning)
}

fn Resolver.add_step(edit self, source: StepSource) {
  proved require @is_sound(), @written.steps.has(source)
  claim @is_sound()

  place = @declare(:step, source.id)
  warning_ids = @names(place, :warning, source.warnings)
  step = Step {
    id: source.id,
    warnings: warning_ids.filter_map(id => @warnings.get(id)),
    exposes: @names(place, :hazard, source.exposes),
    removes: @names(place, :hazard, source.removes),
    takes: @names(place, :precaution, source.takes),
    undoes: @names(place, :precaution, source.undoes),
  }

  @steps[source.id] = Frozen.of(step)
}

fn Resolver.procedure(edit self, source: ProcedureSource) -> Procedure {
  proved require @is_sound()
  claim @is_sound()
  claim if @is_clean() {
    (old self).is_clean() and @written.has_procedure(result, source)
  }

  place = @declare(:procedure, source.id)
  if source.steps.is_empty() { @problems.push("{place} has no steps") }

  labels = @labels(place, source.steps)
  var entries = List<Entry>()
  spec before = self
  for at, entry in source.steps {
    invariant @only_adds_problems(before)
    invariant if @is_clean() {
      entries.size == at and every i in 0..at { @written.has_entry(entries[i], source.steps, i) }
    }

    entry_place = "{place}, step {at + 1}"
    scope = @scope(entry_place, entry.only)
    exits = @exits(entry_place, labels, entry, at)
    id = @name(entry_place, :step, entry.step)
    if @steps.get(id) is some(step) { entries.push(Entry { step, exits, scope }) }
  }

  Procedure { id: source.id, entries, scope: @scope(place, source.only) }
}

// Returns the index of the entry that each label stands for.
fn Resolver.labels(edit self, place: Str, entries: [EntrySource]) -> Map<Text, Size> {
  claim @only_adds_problems(old self)
  claim if @is_clean() { are_labels(result, entries) }

  var labels = Map<Text, Size>()
  labels[end_label] = entries.size
  for at, entry in entries {
    invariant @only_adds_problems(old self)
    invariant labels.has("end") and every i in 0..at {
      if entries[i].label is some(name) { labels.has(name) }
    }

    invariant if @is_clean() {
      every name, target in labels {
        (if name == "end" { target == entries.size } else { target < at })
          and every i in 0..at { (entries[i].label == name) == (i == target) }
      }
    }

    label = entry.label else continue
    if labels.has(label) {
      @problems.push("{place}, step {at + 1}: the label {json.quote(label)} is already taken")
    }

    labels[label] = at
  }

  labels
}

fn Resolver.exits(
  edit self,
  place: Str,
  labels: Map<Text, Size>,
  entry: EntrySource,
  at: Size,
) -> List<Exit> {
  claim @only_adds_problems(old self)
  claim if @is_clean() { are_exits_by(result, labels, entry, at) }

  var exits = List<Exit>()
  ahead = if entry.then is some(label) { @target(place, labels, label) } else { at + 1 }
  if ahead is some(target) { exits.push(Exit { target }) }
  for done, branch in entry.branches {
    invariant @only_adds_problems(old self)
    invariant if @is_clean() {
      exits.size == 1 + done
        and is_ahead_by(exits[0], labels, entry, at)
        and every i in 0..done { is_branch_by(exits[i + 1], labels, entry.branches[i]) }
    }

    scope = @scope(place, branch.only)
    target = @target(place, labels, branch.goto) else continue
    exits.push(Exit { target, condition: branch.condition, scope })
  }

  exits
}

fn Resolver.target(edit self, place: Str, labels: Map<Text, Size>, label: Str) -> Size? {
  if not labels.has(label) {
    @problems.push("{place}: there's no label {json.quote(label)}")
  }

  labels.get(label)
}

fn Resolver.scope(edit self, place: Str, only: Names?) -> Scope {
  claim is_scope(result, only) and @only_adds_problems(old self)

  names = only else return :everywhere
  for name in names {
    if not @declared.has((:variant, name)) and not @declared.has((:feature, name)) {
      @problems.push("{place}: there's no variant or feature {json.quote(name)}")
    }
  }

  :only(names)
}

// Returns how a problem refers to what was declared.
fn Resolver.declare(edit self, kind: Kind, name: Str) -> Text {
  place = "{kind.name} {json.quote(name)}"
  if @declared.has((kind, name)) { @problems.push("{place} is declared twice") }
  @declared.add((kind, name))
  place
}

fn Resolver.name(edit self, place: Str, kind: Kind, name: Str) -> Text {
  if not @declared.has((kind, name)) {
    @problems.push("{place}: there's no {kind.name} {json.quote(name)}")
  }

  name
}

fn Resolver.names(edit self, place: Str, kind: Kind, names: [Name]) -> List<Text> {
  claim result == names and @only_adds_problems(old self)
  claim if @is_clean() {
    every name in names { @declared.has((kind, name)) }
  }

  names.map(name => @name(place, kind, name))
}
