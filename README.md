# impact
Works out which actions a batch of changes requires, such as a refresh, a restart or a rebuild. You declare actions, rules and components. It returns an ordered plan with the causes of each step, and leaves out any action that a stronger one covers. It only plans: running the steps is up to you.

Add it to a project with `stet add PATH/TO/THIS/FOLDER local/impact`.

```stet
import local/impact { Action, Change, Component, Planner, Policy, Rule }

fn main() {
  policy = Policy {
    actions: [
      Action { name: "repaint", disruption: 1 },
      Action { name: "restart", disruption: 2, covers: ["repaint"] },
      Action { name: "replace", disruption: 3, covers: ["restart"], spreads: ["restart"] },
    ],
    rules: [
      Rule { name: "looks", path: "theme.**", needs: ["repaint"] },
      Rule { name: "shrinking", path: "disk.size", direction: :down, needs: ["replace"] },
    ],
    default: "replace",
  }

  components = [Component { name: "db" }, Component { name: "web", depends_on: ["db"] }]
  planner = Planner.new(policy, components)

  batch = [
    Change { component: "web", path: "theme.color", before: :text("red"), after: :text("teal") },
    Change { component: "db", path: "disk.size", before: :int(100), after: :int(50) },
  ]

  Console.print("{planner.plan(batch)}")

  split = planner.plan_within(batch, 2)
  for step in split.now.steps { Console.print("Now: {step.action} {step.component}") }
  for deferred in split.deferred { Console.print("Later: {deferred}") }
}
```
```text
1. replace db
   db disk.size: 100 -> 50 needs replace (rule: shrinking)
2. restart web
   web theme.color: "red" -> "teal" needs repaint (rule: looks)
   restart spreads from step 1 (replace db)
Now: repaint web
Later: db disk.size: 100 -> 50 needs replace of db (disruption 3)
```
demo/main.stet is a slightly larger program.

## Calls
| Call | What it does |
|-|-|
| `Planner.new(policy, components)` | Checks the declarations. It fails with a `SetupError` for a repeated name (though rules may share one), an unknown action or component, a cycle of covers or dependencies, an action that's less disruptive than one it covers, a bound that can't be compared, a scale that lists a text twice, or a link with too few members or a negative count of shared names. |
| `planner.plan(batch)` | Returns the `changes` and the `steps`. Each step has a `component`, an `action`, its `disruption` and its `causes`. It fails with a `BatchError` for an unknown component, or a field that's changed twice. |
| `planner.plan_within(batch, limit)` | Returns `now`, the plan for the changes that need no action over the limit on any component that isn't [drained](#draining), and `deferred`, the other changes, each with the worst action that holds it back. [Linked](#links) changes go now together, or are deferred together. It fails as `plan` does. |
| `plan.changes_behind(step_index)` | Returns the indexes in `plan.changes` of those that lead to a step: each needs something that the step does, directly or by what its own action spreads. That depends on the step's component and action, and never on the rest of the batch. |
| `plan.changes_behind_each_step()` | Returns that list for every step, in the plan's order. Use it for a report or an audit log, since asking about each step of a large plan in turn is [slow](#speed). |
| `path_of(names)` | Makes a path from a list of names, escaping every dot and backslash. No names make the empty path. It leaves `*` and `?` alone, so in a pattern they'd still be wildcards. |

A `Plan`, `Change`, `Value`, `Deferred`, `SetupError` or `BatchError` prints, as in `"{plan}"`. A `Split`, `Step`, `Cause`, `Origin`, `Reason`, `Peak` or `Blocker` doesn't, so print its parts. The package defines no JSON, and none can be derived for the types that print, so callers write their own.

## Actions
- `covers` lists the actions that this one makes unnecessary on the same component. It passes down a chain. Being more disruptive doesn't make one action cover another.
- `spreads` lists what each direct dependent needs afterward. Those may spread in turn, so an action that lists itself reaches every dependent. An action also spreads whatever the ones that it covers do.
- Of all that a dependency's step spreads, a dependent's step lists as causes those that it does or covers, except any that another of those covers. They go in declared order.
- A component's steps come after those of its dependencies, and in the order in which you declared the actions.

## Paths
A path is a field's names with dots between them. Read from the left, `\.` is a dot within a name and `\\` is one backslash, so the port of the host `a.com` is `hosts.a\.com.port`. Any other backslash stands for itself.

Make a change's path with `path_of(["hosts", host, "port"])` whenever a name comes from your data.

Two paths with the same names are the same field, as `dirs.C:\tmp` and `dirs.C:\\tmp` are. Plans, deferred changes and errors keep each path as it was given.

**A field is unrelated to those inside it.** A pattern has to match the whole path, so a rule for `disk` doesn't match `disk.size`, and a rule for `disk.size` doesn't match a change that removes all of `disk`. A batch may change both, and a split may part them unless a link ties them. The pattern `disk.**` matches both.

## Rules
A rule matches a change that meets all of its conditions, and **every rule that matches applies.** A narrow rule never weakens a broad one, unless the broad one lists that path under `except`. A change that none matches gets the policy's `default`. A rule with `needs: []` marks a change as harmless.

| Field | Condition |
|-|-|
| `path` | A pattern over names with dots between them. `**` is any number of names, including none. Within a name, `*` is any run of characters and `?` is one. Read from the left, `\` makes a dot, a backslash, `*` or `?` literal. Any other backslash stands for itself. `*` and `?` see the name itself, so an escaped dot or backslash is one character. |
| `except` | Patterns for paths to leave out. |
| `kind` | The component has this `kind`. |
| `before`, `after` | The old or new value is `:one_of(values)`, `:none_of(values)`, `:below(v)`, `:at_most(v)`, `:at_least(v)` or `:above(v)`. |
| `direction` | The value goes `:up` or `:down`, or is `:added` or `:removed`. |
| `order` | How bounds, `:up` and `:down` compare values: `:numbers` (the default), `:scale(["small", "large"])`, or `:custom(f)` for a function of your own, such as one that compares versions. |

A pattern with no `*` or `?` matches just the field whose path is spelled the same, such as `dirs.C:\tmp`. **But `C:\*` means the one name `C:*`.** For all that start with `C:\`, write `C:\\*`.

A value is `:int`, `:float`, `:text`, `:bool` or `:absent`. Give each item of a list or a record its own path, such as `disks.0.size`.

- If a rule depends on values that it can't compare, such as `"1TB"` and `"5GB"` under `:numbers`, its actions are planned anyway, and their cause says so. So is the default, unless another rule matches.
- The same goes for a `:one_of` or `:none_of` that lists values of other types and none of the value's own, whatever the rule's `order`. The types are text, boolean and number, which includes ints, floats and NaN. `:absent` has no type, so any list can tell about it. **A field of mixed types needs a value of each in its list,** as in `[:int(443), :text("443")]`.
- **A misspelled `kind` matches nothing,** in a rule or in a link's member, and `Planner.new` doesn't refuse it, so that one policy can serve several systems.
- Adding or removing a field is neither `:up` nor `:down`. If removing `disk.size` is as bad as shrinking it, write a `:removed` rule too.
- A change whose two values are the same needs nothing. That includes NaN to NaN, whichever NaNs they are. A plan holds and prints its values, so for a secret pass something that differs when it does, such as its version number, and not `"***"`.

## Links
Without links, a split may apply a new certificate and defer its key. A policy's `links` say which fields belong together. They only affect `plan_within`: a link demands no action, and doesn't count as recognizing a change.

```stet
import local/impact { Action, Change, Component, Link, Member, Planner, Policy, Rule }

fn main() {
  policy = Policy {
    actions: [
      Action { name: "reload", disruption: 1 },
      Action { name: "restart", disruption: 2, covers: ["reload"] },
    ],
    rules: [Rule { name: "certificates", path: "**.cert", needs: ["reload"] }],
    default: "restart",
    links: [Link { name: "tls", members: [Member { path: "tls.*" }] }],
  }

  planner = Planner.new(policy, [Component { name: "proxy" }, Component { name: "api" }])
  batch = [
    Change { component: "proxy", path: "tls.cert", before: :int(1), after: :int(2) },
    Change { component: "proxy", path: "tls.key", before: :int(1), after: :int(2) },
    Change { component: "api", path: "tls.cert", before: :int(1), after: :int(2) },
  ]

  split = planner.plan_within(batch, 1)
  for step in split.now.steps { Console.print("Now: {step.action} {step.component}") }
  for deferred in split.deferred { Console.print("Later: {deferred}") }
}
```
```text
Now: reload api
Later: proxy tls.cert: 1 -> 2 waits for proxy tls.key: 1 -> 2, which needs restart of proxy (disruption 2; linked by: tls)
Later: proxy tls.key: 1 -> 2 needs restart of proxy (disruption 2)
```

A member selects changes by `path`, `except` and `kind`, as a rule does, and its `component` confines it to the one of that name. The link's `reach` says which of the selected changes it ties.

| `reach` | Ties |
|-|-|
| `:component` (the default) | Any two on the same component. One member may select both. |
| `:system` | Any two, on whatever components. |
| `:dependents` | One that the first member selects, and one that a later member selects on a component that directly depends on the first's. With the members `port` and `upstream`, an api's port is tied to its proxy's upstream. |

With `shared_names: n`, a link ties two changes only if both paths have at least n names, and their first n are the same. So 2 ties `hosts.*.cert` and `hosts.*.key` host by host.

- Ties go both ways, and chain into groups, even through different links. A whole group is deferred if any change in it needs an action over the limit on a component in service.
- A link's fields needn't all change. A harmless change is tied like any other, but one whose two values are the same is tied to nothing.
- A deferred change that's as disruptive as any in its group has its own worst action as its `peak`, and its `waits_for` is none.
- Every other one waits for the group's most disruptive change, the earliest in the batch among equals, and has that change's `peak`. Its `waits_for` has that `change`, and as `links` the names of all that tie two changes of the group, in declared order.

## Draining
To let a component that's out of service take disruptive changes while the others keep a low limit, declare it with `drained: true`. A component is in service otherwise. Any number may be drained. To drain one or put it back, make a new planner.

```stet
import local/impact { Action, Change, Component, Planner, Policy }

fn main() {
  actions = [Action { name: "replace", disruption: 3 }]
  components = [Component { name: "db" }, Component { name: "standby", drained: true }]
  planner = Planner.new(Policy { actions, rules: [], default: "replace" }, components)

  batch = [
    Change { component: "db", path: "disk", before: :int(1), after: :int(2) },
    Change { component: "standby", path: "disk", before: :int(1), after: :int(2) },
  ]

  split = planner.plan_within(batch, 1)
  for step in split.now.steps { Console.print("Now: {step.action} {step.component}") }
  for deferred in split.deferred { Console.print("Later: {deferred}") }
}
```
```text
Now: replace standby
Later: db disk: 1 -> 2 needs replace of db (disruption 3)
```

- Steps on a drained component don't count against the limit, even if they spread from elsewhere. A change's worst action is chosen only among components in service, both for its `peak` and to compare it with the others of its group.
- So a change to a drained component goes now, however disruptive it is there. **It's still deferred if it spreads an action over the limit to a component in service, or if it's linked to a change that's deferred.**
- Otherwise a drained component is planned like any other. It gets the same steps, with their declared disruptions, and they spread to its dependents. Draining doesn't affect `plan`.

## What's proved
For every batch, and all declarations that `Planner.new` accepts, in the plans from both `plan` and `plan_within`:
- Each action that a change's rules demand has a step on its component that does it or covers it. Every such step lists the change as a cause.
- A change that no rule surely matches gets the default in the same way, unless its values are the same.
- A change is passed over as no change only if its two values are the same. A text's case counts, and so does the smallest difference between two numbers. But 2 is the same as 2.0, 0.0 as -0.0, and any NaN as any other.
- A field whose value stays exactly as it was never causes a step, and is never deferred.
- Whether a rule matches is as the table above says, for its path, exceptions, kind, values and direction, under its own order.
- A list that can't compare a value never makes its change pass as recognized, and never keeps a rule from applying.
- No component gets an action twice, or alongside one that covers it.
- Whatever a step spreads is covered on every direct dependent. Each step there lists as causes just those of them that it does or covers, except any that another of those covers.
- A component's steps come after those of all that it depends on, even through components that have no step. Among themselves, they're in the order in which you declared the actions.
- Every cause is real, and every step's action is exactly what one of its causes needs.
- The rules, the default, the kinds, the dependencies, which components are drained, the disruptions and what each action covers and spreads are those that you declared.
- A batch is refused only for an unknown component or a field that's changed twice, and always for those. A field is known by its names, however its path is spelled.

And for `plan_within`:
- It plans no step over the limit on a component in service, and puts each change in exactly one of its two parts, in the batch's order.
- Two changes that a link ties are always in the same part. What a link ties is as described above, for its members, reach and shared names.
- It defers a change only if that change's group can't be applied without a step over the limit on a component in service. A change that's tied to no other is a group of one.
- In the same batch, a deferred change would go now under the disruption reported for it, and under no lower limit.
- The action reported for a deferred change is on a component in service. That change, or the one that it waits for, really needs it, directly or by spreading.
- A deferred change waits for another exactly when its group has a more disruptive one. It then waits for the most disruptive, and the earliest among equals.
- Draining components never defers a change that would otherwise have gone now.

Whichever components are drained, `plan` gives the same actions to the same components, with the same disruptions. That their order and causes are the same too is only tested.

No accepted policy has a scale that lists a text twice, so going back along a scale is always `:down` and never `:up`.

A path that `path_of` makes from one or more names is read as exactly those names, whatever characters they have.

A pattern with no `*` or `?` matches the field whose path is spelled the same, and no other.

The claims are on `Planner.new`, `plan`, `plan_within` and `path_of` in impact.stet, and declaration_proofs.stet puts them together in terms of what you declared. draining_proofs.stet uses them to compare two planners that drain different components. Those about lists and plain patterns are in core/rules.stet and core/paths.stet.

### Where the proofs stop
- They're about calls that return. It isn't proved that a call never panics or always ends. The proofs also assume that three internal helpers return wherever a claim uses them: `Actions.new`, `Actions.strongest_spreads` and `Actions.disruption`.
- What a pattern's name matches if it has a `*` or a `?`, even an escaped one, is left to Stet's `glob` library, and is only tested here.
- A `:custom` order's answers are taken as they come.

### Checked at run time
`Planner.new` sorts actions and components with Stet's `graph` library. On every call, it checks that the sort lost none, repeated none and put dependencies first, and it returns no planner otherwise.

### Only tested
- That `Planner.new` accepts good declarations and refuses bad ones, and which fault a `SetupError` or a `BatchError` names.
- The order of components that don't depend on each other, and that a batch's order doesn't affect the steps'.
- That a step lists no cause twice, and the order of its causes.
- Which of several equally disruptive actions a deferred change reports.
- Which links a deferred change names, and their order.
- That `path_of` escapes even a backslash that could stand for itself.
- `changes_behind` and `changes_behind_each_step`, including that the rest of the batch never affects whether a change is behind a step.
- The `policy_actions` that a plan carries for those two, and printing.

Besides examples, the tests compare plans and splits with a plain model on 2,000 and 500 random systems, splits on another 1,000 that have links and 1,000 whose components are drained at random, and `Planner.new` with one on 2,000 random sets of declarations.

## Speed
Each change is tried against every rule, and each call visits every component. test/large.stet plans 100,000 changes to 50,000 components under 500 rules, which takes about half a second. Many wildcard rules cost more: 500 like `**.*_port` took 13 s on as many changes.

A split also tries each change against every link, but never against every other change. The same script splits a group of 100,000 changes under each reach, in well under a second each. Many links cost time: 20,000 took 30 s on 40,000 changes. A `:dependents` link between densely connected tiers costs memory: with 1,000 proxies that each depend on 1,000 apis, tying 100,000 changes host by host took 3 GB.

`changes_behind` visits every step behind the one that you ask about. `changes_behind_each_step` goes through the plan once, and in test/audit.stet it answers for 50,000 steps in well under a second. Its answer can itself be large: if each of a chain of n components has a change that spreads to the end, it holds about n²/2 indexes.
