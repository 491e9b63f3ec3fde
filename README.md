# Manual Warning Coverage

A library, with the command `warncheck`, that checks that every path through a maintenance procedure
warns of each hazard before the reader meets it, for every machine variant and language. It passes
the procedure, or shows a shortest path to each step that breaks a rule.

    stet release -o out/warncheck
    out/warncheck examples/press.json

That prints [examples/press.txt](examples/press.txt), which includes:

    FAIL change-filter: P200, P400

      missing: step 3 exposes "oil-jet" without a warning
           1. read-gauge
        -> 3. unscrew-filter (if the gauge shows 0 bar)
        variants: P200, P400

Steps are numbered by their place in the procedure's list. The command exits with 0 if everything
passes, 1 if something fails, 2 if the manual can't be read or has a mistake such as an unknown name,
and 3 if the report couldn't be written.

| Failure | On the path that's shown |
|-|-|
| missing | There's no warning of the hazard, or a required precaution isn't taken. |
| late | The same, but it can come afterward. The path goes on to show where. |
| understated | There's a warning, but its level is too low. |
| untranslated | There's a strong enough warning, but not in the languages that are listed. |
| expired | The hazard was removed, and is exposed again with no new warning. |
| undone | A precaution is undone before the hazard, or while it's exposed. |

## Writing a manual
A manual is one JSON file, like [examples/press.json](examples/press.json). A `?` marks what may be
left out. [NOTES.md](NOTES.md) has the finer rules.

| Key | A list of |
|-|-|
| `languages`, `hazards`, `precautions`?, `features`? | Names, which the rest may then use |
| `variants` | `id`, `features`? |
| `rules` | `hazard`, the lowest `level` of its warning, the `precautions`? that it needs, `only`? |
| `warnings` | `id`, `hazard`, `level`, and a `text` for each language |
| `steps` | `id`, the `warnings`? above it, the hazards that it `exposes`? and `removes`?, and the precautions that it `takes`? and `undoes`? |
| `procedures` | `id`, `only`?, `steps` |
| A procedure's `steps` | `step`, `label`?, `only`?, `branches`?, `then`? |
| A step's `branches` | `if`, which is free text, `goto`, `only`? |

- The levels are `notice`, `caution`, `warning` and `danger`, from the weakest up.
- `only` lists variants and features. The part is for a variant that matches any one of them.
- After a step, the reader takes one of its branches, or else goes on to `then`, which is by default
  the next step. `goto` and `then` name a label, or `end`. Loops are allowed.

## Using the library
The library is all of src/ but main.stet, and does no input or output. Read a `Manual` from JSON, or
build one from the types in src/manual.stet. From a module in src/:

```stet
import ./coverage
import ./source

// Fails with `source.Invalid` if the manual has mistakes.
pub fn failing_procedures(json: Str) -> List<Text> {
  manual = source.read_manual(json)
  failing = coverage.check(manual).filter(verdict => not verdict.findings.is_empty())
  failing.map(verdict => "{verdict.procedure.id} on {verdict.variant.id}")
}
```

Each finding has the `duty` that was broken, the `path` and the `fault`. `report.render` words them.

## What's proved, and what's tested
These are **proved** of `coverage.check`, for every `Manual` and for paths of any length.
src/safety.stet defines "safe".
- Each procedure gets a verdict for each variant that has it.
- If it passes, every step of every path is safe. A hazard that the step exposes has been warned of
  in every language, by a warning that hasn't expired and is as strong as every rule asks. And each
  required precaution is in place for as long as its hazard is exposed.
- Each finding's path is one that a reader of that variant can follow from the beginning, and its
  last step isn't safe. So a safe procedure never fails. The steps that go on to a late warning can
  be followed too.

The proofs take three short definitions in src/manual.stet as given: the order of the levels, which
variants `only` matches, and what counts as a translation.

These are **only tested**: those definitions, reading the JSON and refusing unknown names, what a
finding blames and which kind of failure it's called, that each broken rule is reported and by a
shortest path, the report's text, the exit codes, and that the checker ends without a panic. Besides
examples, a slow model walks the paths of up to eight steps in a thousand small random manuals.

Nothing checks that a translation says the right thing, or that editors have listed all of a step's
hazards.

100 procedures of 60 steps, for 20 variants in 24 languages, take about half a second. Each failure
prints its whole path, so 1,000 steps in a row that all fail make a report of a million lines.
