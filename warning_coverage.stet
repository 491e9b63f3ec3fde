// Checks that every path through a maintenance procedure warns of each hazard before the reader
// meets it, for every machine variant and language.
pub module

import ./src/coverage
import ./src/duty
import ./src/fault
import ./src/manual
import ./src/report
import ./src/source

// The only way to get one is to read it, so its names have always been checked.
pub type Manual { parts: manual.Manual }

// Reads the JSON that editors write.
pub fn Manual.read(json: Str) -> Manual fails Invalid { Manual { parts: source.read_manual(json) } }

// Returns a verdict on each procedure, for each variant that has it, in the manual's order.
pub fn Manual.check(self) -> List<Verdict> {
  claim result.all(verdict => verdict.findings.is_empty()) == coverage.is_safe_for_all(@parts)

  coverage.check(@parts)
}

// Checks the manual, and returns what the command would print.
pub fn Manual.report(self) -> Text { report.render(@parts, @check()) }

pub type Invalid = source.Invalid

// A verdict, and what it says.
pub type Verdict = coverage.Verdict
pub type Finding = coverage.Finding
pub type Duty = duty.Duty
pub type Need = duty.Need
pub type Fault = fault.Fault

// The parts of a manual that a verdict refers to.
pub type Procedure = manual.Procedure
pub type Entry = manual.Entry
pub type Exit = manual.Exit
pub type Step = manual.Step
pub type Warning = manual.Warning
pub type Level = manual.Level
pub type Variant = manual.Variant
pub type Scope = manual.Scope
