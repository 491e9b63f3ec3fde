# Notes

## Open questions about the spec
SPEC.md leaves these open. The first four are settled the safer way until the owner says otherwise.
In the last three, a manual passes although its editors have probably made a mistake.

1. **Does removing a hazard excuse a later step from warning of it?** No. A step that exposes a
   hazard always needs its warning. A removal ends an exposure, and the warnings given up to then
   expire with it, so a hazard that's exposed a second time needs a new warning.
2. **Does a warning on the hazardous step itself come early enough?** Yes, since it's printed above
   that step's instruction. A precaution doesn't: an earlier step has to take it.
3. **How long must a precaution last?** For as long as the hazard is exposed. Undoing it sooner is
   a failure, even in the step that removes the hazard.
4. **Can two branches depend on each other,** as with "if it's hot" asked twice? The checker doesn't
   read conditions, and lets the reader go either way each time.
5. **Should a part that no reader gets be a mistake?** Today it isn't. If no variant lists a feature,
   the rules and steps that are `only` for it are dropped silently, and its procedures are listed as
   SKIP. Even if they all are, the exit code is 0. A hazardous step that no path reaches passes too.
   Refusing these would catch a forgotten feature or branch, but also manuals that share their rules
   with other machines.
6. **Is a placeholder with letters in it a translation?** Today "TODO", "n/a", "&nbsp;" and a copy of
   the German text all are. Refusing them takes the house's list of placeholders, and of the languages
   that may share a text, such as de and de-CH.
7. **May two declared names look alike?** Today "shock" and "shock " may both be declared, and a rule
   for one doesn't cover the other. Refusing names that differ only in case, spaces or how an accent is
   typed would catch that, but not P200 written for P400.

## Rules that must always hold
1. A procedure never passes if some reader, of any variant and on any path, meets a hazard without
   having been warned of it.
2. A weaker warning never satisfies a rule that requires a stronger one.
3. A warning counts only for readers whose language it's written in.
4. A procedure never passes if some reader is exposed to a hazard without a precaution that the
   house rules require.
5. Every reported failure shows a sequence of steps that a reader of that variant can really
   follow, and on which the rule is really broken.
6. A misspelled name never switches a check off, unless it spells another declared name of its kind.

## Other rules
- Where several rules cover a hazard, the highest level and all of their precautions apply. A hazard
  that no rule covers still needs a warning, of any level.
- Every variant needs every one of the manual's languages. Texts in other languages are ignored.
- A text with no visible letter in it, such as "" or "???", isn't a translation.
- Removing a hazard that isn't exposed changes nothing. A step that exposes and removes a hazard has
  it only during that step. A procedure may end with a hazard still exposed.
- A step that both takes and undoes a precaution leaves it undone.
- Nothing carries over from one procedure to another.
- A variant that leaves a step out loses that step's `branches` and `then` too. A reader who's sent
  there goes on to the next step in the list that the variant has.
- A step that no path reaches isn't checked. A procedure that no variant has is listed as SKIP, and
  doesn't fail. A variant that has a procedure but none of its steps passes it.
- For each step and hazard, only the gravest problem with the warning is shown: none at all, then
  too weak, then untranslated. So mending one may bring up the next.
- A manual is refused if it has an unknown key, a name that's undeclared, blank or declared twice, a
  variant named like a feature, an empty `only`, an empty procedure, or no language, variant or
  procedure. Names are compared exactly, including their case.
