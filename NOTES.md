# Notes

## Rules that must always hold
1. Every change gets an action at least as strong as each of its rules demands.
2. A change that no rule recognizes gets the cautious default.
3. No component gets an action twice, or alongside one that covers it.
4. A component gets all that spreads to it, and its steps come after those of all that it depends on, even through components that have no step.
5. Nothing is done without a cause, and the plan gives every cause.
6. Whether a change is behind a step depends on that step's component and action, and never on the rest of the batch.
7. A field whose value stays exactly as it was never causes a step, and is never deferred.
8. The part of a batch that fits under a limit never needs an action over that limit on a component in service, even one that an action only spreads to.
9. A split loses no change, and holds one back only if something in its group would break the limit. In the same batch, that change would go now under the disruption reported for it, and under no lower limit.
10. Tied changes are always on the same side of a split.
11. Draining a component never defers a change that would otherwise have gone now, and never affects a plan without a limit.
12. A path made from one or more names is read as exactly those names, whatever characters they have.
13. A pattern with no `*` or `?` matches the field whose path is spelled the same, and no other.
14. A list that can't compare a value never makes its change pass as recognized, and never keeps a rule from applying.
15. No accepted policy has a scale that lists a text twice.

## Other rules
- Names, kinds, paths and texts are compared exactly, including their case.
- A rule or a link's member with `kind: ""` is only for components that have no kind. One for every kind leaves `kind` out.
- Ints and floats are compared by exact value. NaN is neither below nor above any number, so a bound or a direction can't tell about it, and it's refused as a bound under `:numbers`. A `:one_of` or a `:none_of` may list NaN, which stands for every NaN.
- If rules share a name, a cause doesn't say which of them applied.
- Components keep their declared order, except that dependencies are brought forward, in the order in which their dependent lists them.
- No change is tied to itself, so a link that selects only one change of a group isn't named for it, even if several members select that change. A link is named even if other links already join all that it ties.
- A link that reaches dependents never ties two changes on one component, or two that only later members select. They can still be in one group, through a change that both are tied to.
- Links are checked after all other declarations, in their order. Of one link's faults, the error is for the first of these: a repeated name, too few members, a negative count, an undeclared component.
- If a scale repeats several texts, the error names the first to come a second time.
- If a batch changes one field twice, and spells its path in two ways, the error has the later spelling.
- In anything that's printed, a control character or a direction mark shows as an escape or as U+FFFD, so a line break in a path can't pass for a step. The data keeps the text as it was given.
