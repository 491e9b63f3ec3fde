# Manual Warning Coverage

A library, with the command `warncheck`, that checks that every path through a maintenance procedure
warns of each hazard before the reader meets it, for every machine variant and language. It passes
the procedure, or shows a shortest path to each step that breaks a rule.

    stet release
    out/warncheck examples/press.json

That prints [examples/press.txt](examples/press.txt), which includes:

    FAIL change-filter: P200, P400

      missing: step 3 exposes "oil-jet" without a warning
           1. read-gauge
        -> 3. unscrew-filter (if the gauge shows 0 bar)
        variants: P200, P400

Steps are numbered by their place in the procedure's list. The command exits with 0 if everything
passes, 1 if something fails, 2 if the manual can't be read or has a mistake such as an unknown name,
and 3 if the report couldn't be written.

| Failure | On the path that's shown |
|-|-|
| missing | There's no warning of the hazard, or a required precaution isn't taken. |
| late | The same, but it can come afterward. The path goes on to show where. |
| understated | There's a warning, but its level is too low. |
| untranslated | There's a strong enough warning, but not in the languages that are listed. |
| expired | The hazard was removed, and is exposed again with no new warning. |
| undone | A precaution is undone before the hazard, or while it's exposed. |

## Writing a manual
A manual is one JSON file, like [examples/press.json](examples/press.json). A `?` marks what may be
left out. [NOTES.md](NOTES.md) has the finer rules.

| Key | A list of |
|-|-|
| `languages`, `hazards`, `precautions`?, `features`? | Names, which the rest may then use |
| `variants` | `id`, `features`? |
| `rules` | `hazard`, the lowest `level` of its warning, the `precautions`? that it needs, `only`? |
| `warnings` | `id`, `hazard`, `level`, and a `text` for each language |
| `steps` | `id`, the `warnings`? above it, the hazards that it `exposes`? and `removes`?, and the precautions that it `takes`? and `undoes`? |
| `procedures` | `id`, `only`?, `steps` |
| A procedure's `steps` | `step`, `label`?, `only`?, `branches`?, `then`? |
| A step's `branches` | `if`, which is free text, `goto`, `only`? |

- The levels are `notice`, `caution`, `warning` and `danger`, from the weakest up.
- `only` lists variants and features. The part is for a variant that matches any one of them.
- After a step, the reader takes one of its branches, or else goes on to `then`, which is by default
  the next step. `goto` and `then` name a label, or `end`. Loops are allowed.

## Using the library
Add it to a Stet project with `stet add DIR maker/warning_coverage`, where DIR is this folder and
`maker` is a scope of your choice. Its interface is [warning_coverage.stet](warning_coverage.stet),
and it does no input or output.

```stet
import maker/warning_coverage { Manual }

// Fails with `warning_coverage.Invalid` if the manual has mistakes.
pub fn failing_procedures(json: Str) -> List<Text> {
  manual = Manual.read(json)
  failing = manual.check().filter(verdict => not verdict.findings.is_empty())
  failing.map(verdict => "{verdict.procedure.id} on {verdict.variant.id}")
}
```

Each finding has the `duty` that was broken, the `path` and the `fault`. `manual.report()` words them
as the command does.

## What's proved, and what's tested
These are **proved**, for every manual and for paths of any length.

**Reading** (`source.read_manual`, defined in src/written.stet)
- An accepted manual is the one in the JSON. Every language, variant, rule, procedure and branch is
  there, in its place, with its `only` and with the steps and warnings that it names. Nothing is
  added.
- Every hazard, precaution, feature, variant, warning, step and label that it uses is declared, once
  and as that kind of thing. It has a variant and a procedure, and no procedure is empty.

**Checking** (`coverage.check`, with "safe" defined in src/safety.stet, and the kinds of failure in
src/fault.stet)
- It always ends, and doesn't panic. Each procedure gets a verdict for each variant that has it.
- If it passes, every step of every path is safe. A hazard that the step exposes has been warned of
  in every language, by a warning that hasn't expired and is as strong as every rule asks. And each
  required precaution is in place for as long as its hazard is exposed.
- The levels rank as notice, caution, warning, danger. `only` matches by a variant's id or any of
  its features. A translation is a text under that very language, with a visible letter in it.
- No step is safe for a reader who has seen no warning of its hazard in their language, whatever the
  rules say. Adding a rule or a language never makes an unsafe step safe.
- Each finding's path is one that a reader of that variant can follow from the beginning, and its
  last step isn't safe. So a safe procedure never fails. No shorter path has that problem there.
- A finding only asks for a level, a language or a precaution that the manual requires of that
  variant.
- A step has a finding if, on any path, it exposes a hazard without its warning or precaution, or
  undoes a precaution too soon. A missing or weak warning may stand in for other problems with that
  warning.
- Each finding's kind is right. If it's missing, no way on reaches the warning or precaution. If
  it's late, the route can be followed, and ends at the nearest step that gives it. A step that's
  blamed did remove the hazard or undo the precaution. A warning that's blamed is still in force,
  and is too weak or lacks that language.

**The command**
- Once its command line is accepted, it exits with 0 only if the named file's manual is safe for
  every variant, and with 1 only if it isn't. Either way it has printed just what `report.render`
  gives for that manual's verdicts.
- The text for a procedure begins with a PASS line for just the variants that have no findings, and
  a FAIL line for the rest.
- The condition that's looked up for a step is that of the variant's first way there.

The proofs stop short of these, which are **only tested**:
- That a valid manual is accepted, and what's said about one that isn't.
- The JSON's keys and defaults, and that an unknown key is refused.
- That the library's `Manual.read` and `Manual.report` hand on to `source.read_manual` and
  `report.render`, and that `Manual.check` keeps every finding. It's proved to find none just when
  the manual is safe.
- Which characters are visible letters, which comes from Unicode's tables and two exceptions.
- How `report.render` puts its text together: writing out each line, PASS and FAIL included, the
  grouping by procedure, the SKIP lines, and each paragraph's steps, conditions, languages and
  variants.
- That nothing is reported twice, and that only a warning's gravest problem is.
- Exit codes 2 and 3, a wrong command line, and that reading and reporting end without a panic.

A blank name, an empty `only` and an empty list of languages are **checked at run time**, by their
types, as the JSON is read.

Besides examples, the tests draw a thousand manuals, each with up to three procedures of up to 20
steps. A slow model walks every path of up to eight steps, and longer ones while there are few. It
judges each finding, and each line of the printed report. Other drawn manuals go through the command
itself, and in thirty, each name and key is misspelled in turn.

Nothing checks that a translation says the right thing, or that editors have listed all of a step's
hazards. Nor can a slip be caught that happens to spell another declared name of the same kind.

100 procedures of 60 steps, for 20 variants in 24 languages, take about half a second if they pass.
Failures cost more, since each keeps its whole path, for each variant and language. If every one of
those steps lacks 23 translations, it takes about 7 seconds and 1.5 GB. And 1,000 steps in a row that
all fail make a report of a million lines.
