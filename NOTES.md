# Notes

## Open questions about the spec
SPEC.md leaves these open. Each is settled the safer way until the owner says otherwise.

1. **Does removing a hazard excuse a later step from warning of it?** No. A step that exposes a
   hazard always needs its warning. A removal ends an exposure, and the warnings given up to then
   expire with it, so a hazard that's exposed a second time needs a new warning.
2. **Does a warning on the hazardous step itself come early enough?** Yes, since it's printed above
   that step's instruction. A precaution doesn't: an earlier step has to take it.
3. **How long must a precaution last?** For as long as the hazard is exposed. Undoing it sooner is
   a failure, even in the step that removes the hazard.
4. **Can two branches depend on each other,** as with "if it's hot" asked twice? The checker doesn't
   read conditions, and lets the reader go either way each time.

## Rules that must always hold
1. A procedure never passes if some reader, of any variant and on any path, meets a hazard without
   having been warned of it.
2. A weaker warning never satisfies a rule that requires a stronger one.
3. A warning counts only for readers whose language it's written in.
4. A procedure never passes if some reader is exposed to a hazard without a precaution that the
   house rules require.
5. Every reported failure shows a sequence of steps that a reader of that variant can really
   follow, and on which the rule is really broken.
6. A misspelled name never switches a check off.
