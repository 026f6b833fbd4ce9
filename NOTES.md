# Notes

## Rules that must always hold
1. Every change gets an action at least as strong as each of its rules demands.
2. A change that no rule recognizes gets the cautious default.
3. No component gets an action twice, or alongside one that covers it.
4. When an action spreads, every dependent component gets what it needs, and gets it afterward.
5. Nothing is done without a cause, and the plan gives every cause.
6. The part of a batch that fits under a limit never needs an action over that limit on a component in service, even one that an action only spreads to.
7. A split loses no change, and holds one back only if something in its group would break the limit.
8. A component's steps come after those of all that it depends on, even through components that have no step.
9. A path made from one or more names is read as exactly those names, whatever characters they have.
10. No accepted policy has a scale that lists a text twice.
11. A field whose value stays exactly as it was never causes a step, and is never deferred.
12. Tied changes are always on the same side of a split.
13. In the same batch, a deferred change would go now under the disruption reported for it, and under no lower limit.
14. Draining a component never defers a change that would otherwise have gone now.
15. A plan without a limit is the same whichever components are drained.
16. A list that can't compare a value never makes its change pass as recognized, and never keeps a rule from applying.
17. A pattern with no `*` or `?` matches the field whose path is spelled the same, and no other.
18. Whether a change is behind a step depends on that step's component and action, and never on the rest of the batch.

## Other rules
- The limit is a ceiling on each action, and not a budget. Ten restarts fit wherever one does.
- Every rule that matches a change applies. A narrow rule never weakens a broad one, unless the broad one lists that path under `except`.
- A rule that can't compare its values is assumed to apply. It doesn't count as recognizing the change, so the default is planned too unless another rule does.
- A batch that changes one field twice is refused. If it spells the path in two ways, the error has the later spelling.
- No change is tied to itself, so a link that selects only one change of a group isn't named for it, even if several members select that change. A link is named even if other links already join all that it ties.
- A link that reaches dependents never ties two changes on one component, or two that only later members select. They can still be in one group, through a change that both are tied to.
- Links are checked after all other declarations, in their order. Of one link's faults, the error is for the first of these: a repeated name, too few members, a negative count, an undeclared component.
- Names, kinds, paths and texts are compared exactly, including their case.
- Ints and floats are compared by exact value, so 2 to 2.0 is no change. NaN is neither below nor above any number, so a bound or a direction can't tell about it, and it's refused as a bound under `:numbers`. A `:one_of` or a `:none_of` may list NaN, which stands for every NaN. 0.0 to -0.0 is no change, and nor is NaN to NaN.
- An absent value is neither below nor above anything, so adding or removing a field is neither `:up` nor `:down`.
- If a scale repeats several texts, the error names the first to come a second time.
- A rule's pattern has to match the whole path. `disk` doesn't match `disk.size`, nor `disk.size` a change to `disk`.
- Rules may share a name, and a cause then doesn't say which of them applied.
- A rule may name a kind that no component has, so that one policy can serve several systems.
- A rule or a link's member with `kind: ""` is only for components that have no kind. One for every kind leaves `kind` out.
- Components keep their declared order, except that dependencies are brought forward, in the order in which their dependent lists them. A batch's order never affects the order of the steps.
- If two steps on a component both cover what a change needs, both list it.
- In anything that's printed, a control character or a direction mark shows as an escape or as U+FFFD, so a line break in a path can't pass for a step. The data keeps the text as it was given.
- A program that lists every case of an error in a `match`, or every field of a record in a pattern, may need an edit when the package gains one. Code that builds, reads, compares or prints them needs none.
