// Reads a manual as its editors write it, in JSON, where the parts refer to each other by name.
// Every name has to be declared, since a misspelled one could otherwise switch a check off.
import json { Json }
import scan
import ./manual { Entry, Exit, Level, Manual, Procedure, Rule, Scope, Step, Variant, Warning }

part written, proofs/source

// Each problem is a sentence that says where it is.
pub data Invalid { problems: List<Text> }

type Name = Text where not it.is_blank(), "can't be blank"
type Names = List<Name> where not it.is_empty(), "can't be empty"

data Source is Json {
  languages: Names,
  features: List<Name> = [],
  variants: List<VariantSource>,
  hazards: List<Name>,
  precautions: List<Name> = [],
  rules: List<RuleSource>,
  warnings: List<WarningSource>,
  steps: List<StepSource>,
  procedures: List<ProcedureSource>,
}

data VariantSource { id: Name, features: List<Name> = [] }
data RuleSource { hazard: Name, level: Level, precautions: List<Name> = [], only: Names? }
data WarningSource { id: Name, hazard: Name, level: Level, text: Map<Text, Text> }
data ProcedureSource { id: Name, only: Names?, steps: List<EntrySource> }

data StepSource {
  id: Name,
  warnings: List<Name> = [],
  exposes: List<Name> = [],
  removes: List<Name> = [],
  takes: List<Name> = [],
  undoes: List<Name> = [],
}

// Branches are ways on besides `then`, so listing one never hides the way straight ahead.
data EntrySource {
  step: Name,
  label: Name?,
  only: Names?,
  branches: List<BranchSource> = [],
  then: Name?,
}

data BranchSource { condition: Name, goto: Name, only: Names? }

BranchSource is Json { condition as "if" }

const end_label = "end"

// Fails with every problem that it finds, or with the first if the JSON has the wrong form.
pub fn read_manual(text: Str) -> Manual {
  claim if succeeds {
    any source: Source {
      json.means_strictly(json.unmarked(text), source)
        and source.is_read_as(result)
        and source.has_sound_names()
        and source.has_content()
    }
  }

  source = json.decode_strict<Source>(text) catch e {
    fail Invalid { problems: [describe(e, text)] }
  }

  var resolver = Resolver { written: proof_only(source) }
  manual = resolver.manual(source)
  if not resolver.problems.is_empty() { fail Invalid { problems: resolver.problems } }
  manual
}

fn describe(error: json.Error, text: Str) -> Text {
  message = error.public_message()
  offset = error.offset else return message
  place = "line {scan.position(text, offset).line}: "

  // The message about an unknown key has the line in its middle.
  place + message.replace(place, "")
}

type Kind = language | feature | variant | hazard | precaution | warning | step | procedure

// After a problem it carries on without the part at fault, only so as to find the other problems.
type Resolver {
  written: ProofOnly<Source>,
  declared: Set<(Kind, Text)> = Set(),
  warnings: Map<Text, Frozen<Warning>> = Map(),
  steps: Map<Text, Frozen<Step>> = Map(),
  problems: List<Text> = [],
}

fn Resolver.is_clean(self) -> Bool { @problems.is_empty() }

fn Resolver.manual(edit self, source: Source) -> Manual {
  proved require identical(@written, source), @is_sound()
  claim if @is_clean() { source.is_read_as(result) }
  claim if @is_clean() { source.has_sound_names() and source.has_content() }

  @declare_all(:language, source.languages)
  @declare_all(:feature, source.features)
  @declare_all(:hazard, source.hazards)
  @declare_all(:precaution, source.precautions)

  // With no variant or no procedure, a manual would pass although nothing had been checked.
  if source.variants.is_empty() { @problems.push("the manual has no variants") }
  if source.procedures.is_empty() { @problems.push("the manual has no procedures") }

  variants = @read_variants(source.variants)
  rules = @read_rules(source.rules)
  @add_warnings(source.warnings)
  @add_steps(source.steps)
  procedures = @read_procedures(source.procedures)
  Manual { languages: source.languages, variants, rules, procedures }
}

fn Resolver.declare_all(edit self, kind: Kind, names: [Name]) {
  proved require @is_sound(), names == @written.names_of(kind), kind is not :warning | :step
  claim @follows(old self) and @has_declared(kind, names.size)

  for done, name in names {
    invariant @follows(old self) and @has_declared(kind, done)

    _ = @declare(kind, name)
  }
}

fn Resolver.read_variants(edit self, sources: [VariantSource]) -> List<Variant> {
  proved require @is_sound(), identical(sources, @written.variants)
  proved require @has_declared(:feature, @written.features.size)
  claim @follows(old self) and @has_declared(:variant, sources.size)
  claim result.size == sources.size and every i, source in sources { is_variant(result[i], source) }
  claim if @is_clean() { sources.all(source => @written.knows_variant(source)) }

  var variants = List<Variant>()
  for done, source in sources {
    invariant variants.size == done and every i in 0..done { is_variant(variants[i], sources[i]) }

    variants.push(@variant(source))
  }

  variants
}

fn Resolver.read_rules(edit self, sources: [RuleSource]) -> List<Rule> {
  proved require @declares_only_written()
  claim @only_adds_problems(old self)
  claim result.size == sources.size and every i, source in sources { is_rule(result[i], source) }
  claim if @is_clean() { sources.all(source => @written.knows_rule(source)) }

  var rules = List<Rule>()
  for index, source in sources {
    invariant rules.size == index and every i in 0..index { is_rule(rules[i], sources[i]) }

    rules.push(@rule("rule {index + 1}", source))
  }

  rules
}

fn Resolver.add_warnings(edit self, sources: [WarningSource]) {
  proved require @is_sound(), identical(sources, @written.warnings)
  claim @follows(old self) and @has_declared(:warning, sources.size)
  claim if @is_clean() { sources.all(source => @written.hazards.has(source.hazard)) }

  for source in sources { @add_warning(source) }
}

fn Resolver.add_steps(edit self, sources: [StepSource]) {
  proved require @is_sound(), identical(sources, @written.steps)
  claim @follows(old self) and @has_declared(:step, sources.size)
  claim if @is_clean() { sources.all(source => @written.knows_step(source)) }

  for source in sources { @add_step(source) }
}

fn Resolver.read_procedures(edit self, sources: [ProcedureSource]) -> List<Procedure> {
  proved require @is_sound(), identical(sources, @written.procedures)
  claim @follows(old self) and @has_declared(:procedure, sources.size)
  claim result.size == sources.size
  claim if @is_clean() {
    every i, source in sources { @written.is_resolved(result[i], source) }
  }

  var procedures = List<Procedure>()
  for done, source in sources {
    invariant @follows(old self) and @has_declared(:procedure, done) and procedures.size == done

    procedures.push(@procedure(source))
  }

  procedures
}

fn Resolver.variant(edit self, source: VariantSource) -> Variant {
  proved require @is_sound(), @written.variants.has(source)
  proved require @has_declared(:feature, @written.features.size)
  claim @declares_next(old self, :variant, source.id) and is_variant(result, source)
  claim if @is_clean() { @written.knows_variant(source) }

  place = @declare(:variant, source.id)
  if @declared.has((:feature, source.id)) { @problems.push("{place} has the name of a feature") }
  Variant { id: source.id, features: @names(place, :feature, source.features) }
}

fn Resolver.rule(edit self, place: Str, source: RuleSource) -> Rule {
  proved require @declares_only_written()
  claim is_rule(result, source) and @only_adds_problems(old self)
  claim if @is_clean() { @written.knows_rule(source) }

  Rule {
    hazard: @name(place, :hazard, source.hazard),
    level: source.level,
    precautions: @names(place, :precaution, source.precautions),
    scope: @scope(place, source.only),
  }
}

fn Resolver.add_warning(edit self, source: WarningSource) {
  proved require @is_sound(), any written in @written.warnings { identical(written, source) }
  claim @declares_next(old self, :warning, source.id)
  claim if @is_clean() { @written.hazards.has(source.hazard) }

  place = @declare(:warning, source.id)
  hazard = @name(place, :hazard, source.hazard)
  warning = Warning { id: source.id, hazard, level: source.level, text: source.text }
  @warnings[source.id] = Frozen.of(warning)
}

fn Resolver.add_step(edit self, source: StepSource) {
  proved require @is_sound(), @written.steps.has(source)
  claim @declares_next(old self, :step, source.id)
  claim if @is_clean() { @written.knows_step(source) }

  place = @declare(:step, source.id)
  warning_ids = @names(place, :warning, source.warnings)
  step = Step {
    id: source.id,
    warnings: warning_ids.filter_map(id => @warnings.get(id)),
    exposes: @names(place, :hazard, source.exposes),
    removes: @names(place, :hazard, source.removes),
    takes: @names(place, :precaution, source.takes),
    undoes: @names(place, :precaution, source.undoes),
  }

  @steps[source.id] = Frozen.of(step)
}

fn Resolver.procedure(edit self, source: ProcedureSource) -> Procedure {
  proved require @is_sound(), @written.procedures.has(source)
  claim @declares_next(old self, :procedure, source.id)
  claim if @is_clean() { @written.is_resolved(result, source) }

  place = @declare(:procedure, source.id)
  if source.steps.is_empty() { @problems.push("{place} has no steps") }

  labels = @labels(place, source.steps)
  var entries = List<Entry>()
  spec before = self
  for at, entry in source.steps {
    invariant @only_adds_problems(before)
    invariant if @is_clean() {
      entries.size == at and every i in 0..at {
        @written.has_entry(entries[i], source.steps, i) and @written.knows_line(source.steps[i])
      }
    }

    entry_place = "{place}, step {at + 1}"
    scope = @scope(entry_place, entry.only)
    exits = @exits(entry_place, labels, entry, at)
    id = @name(entry_place, :step, entry.step)
    if @steps.get(id) is some(step) { entries.push(Entry { step, exits, scope }) }
  }

  Procedure { id: source.id, entries, scope: @scope(place, source.only) }
}

// Returns the index of the entry that each label stands for.
fn Resolver.labels(edit self, place: Str, entries: [EntrySource]) -> Map<Text, Size> {
  claim @only_adds_problems(old self)
  claim if @is_clean() { are_labels(result, entries) }

  var labels = Map<Text, Size>()
  labels[end_label] = entries.size
  for at, entry in entries {
    invariant labels.has("end") and every i in 0..at {
      if entries[i].label is some(name) { labels.has(name) }
    }

    invariant if @is_clean() {
      every name, target in labels {
        (if name == "end" { target == entries.size } else { target < at })
          and every i in 0..at { (entries[i].label == name) == (i == target) }
      }
    }

    label = entry.label else continue
    if labels.has(label) {
      @problems.push("{place}, step {at + 1}: the label {json.quote(label)} is already taken")
    }

    labels[label] = at
  }

  labels
}

fn Resolver.exits(
  edit self,
  place: Str,
  labels: Map<Text, Size>,
  entry: EntrySource,
  at: Size,
) -> List<Exit> {
  proved require @declares_only_written()
  claim @only_adds_problems(old self)
  claim if @is_clean() { are_exits_by(result, labels, entry, at) }
  claim if @is_clean() {
    every branch in entry.branches { @written.knows_scope(branch.only) }
  }

  var exits = List<Exit>()
  ahead = if entry.then is some(label) { @target(place, labels, label) } else { at + 1 }
  if ahead is some(target) { exits.push(Exit { target }) }
  for branch in entry.branches {
    scope = @scope(place, branch.only)
    target = @target(place, labels, branch.goto) else continue
    exits.push(Exit { target, condition: branch.condition, scope })
  }

  exits
}

fn Resolver.target(edit self, place: Str, labels: Map<Text, Size>, label: Str) -> Size? {
  if not labels.has(label) {
    @problems.push("{place}: there's no label {json.quote(label)}")
  }

  labels.get(label)
}

fn Resolver.scope(edit self, place: Str, only: Names?) -> Scope {
  proved require @declares_only_written()
  claim is_scope(result, only) and @only_adds_problems(old self)
  claim if @is_clean() { @written.knows_scope(only) }

  names = only else return :everywhere
  for name in names {
    if not @declared.has((:variant, name)) and not @declared.has((:feature, name)) {
      @problems.push("{place}: there's no variant or feature {json.quote(name)}")
    }
  }

  :only(names)
}

// Returns how a problem refers to what was declared.
fn Resolver.declare(edit self, kind: Kind, name: Str) -> Text {
  place = "{kind.name} {json.quote(name)}"
  if @declared.has((kind, name)) { @problems.push("{place} is declared twice") }
  @declared.add((kind, name))
  place
}

fn Resolver.name(edit self, place: Str, kind: Kind, name: Str) -> Text {
  if not @declared.has((kind, name)) {
    @problems.push("{place}: there's no {kind.name} {json.quote(name)}")
  }

  name
}

fn Resolver.names(edit self, place: Str, kind: Kind, names: [Name]) -> List<Text> {
  claim result == names and @only_adds_problems(old self)
  claim if @is_clean() {
    every name in names { @declared.has((kind, name)) }
  }

  names.map(name => @name(place, kind, name))
}
