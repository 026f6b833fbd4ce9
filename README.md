# impact
This Stet package works out what has to be done to apply a batch of changes to a system. Changing a color may need only a repaint, while shrinking a disk may mean replacing a database and then restarting whatever depends on it.

You describe your system once. For each batch, the package returns an ordered plan that gives the causes of each step, and leaves out any action that a stronger one makes unnecessary. It can also tell you which changes are mild enough to apply now. It only plans, so running the steps is up to you.

## A first plan
You declare three things:
- **Components** are the parts of your system, such as a database and a web server. One may depend on others.
- **Actions** are what can be done to a component. An action *covers* those that it makes unnecessary, and *spreads* those that the component's dependents then need. Its *disruption* is a number that you choose, which is higher the more the action disturbs.
- **Rules** say which actions a change to a field needs. A change that no rule recognizes gets a *default* action, so choose a cautious one.

When you can't afford every action, as during business hours, give a *limit*, which is the highest disruption that you'll allow. The batch is then *split* into the changes that can go now and those that are *deferred*. The limit is a ceiling on each action, and not a budget, so ten restarts fit wherever one does.

Add the package to your project with `stet add PATH/TO/THIS/FOLDER local/impact`. Save this program there as first.stet, and run it with `stet run first.stet`.

```stet
import local/impact { Action, Change, Component, Planner, Policy, Rule }

fn main() {
  policy = Policy {
    actions: [
      Action { name: "repaint", disruption: 1 },
      Action { name: "restart", disruption: 2, covers: ["repaint"] },
      Action { name: "replace", disruption: 3, covers: ["restart"], spreads: ["restart"] },
    ],
    rules: [
      Rule { name: "looks", path: "theme.**", needs: ["repaint"] },
      Rule { name: "shrinking", path: "disk.size", direction: :down, needs: ["replace"] },
    ],
    default: "replace",
  }

  components = [Component { name: "db" }, Component { name: "web", depends_on: ["db"] }]
  planner = Planner.new(policy, components)

  batch = [
    Change { component: "web", path: "theme.color", before: :text("red"), after: :text("teal") },
    Change { component: "db", path: "disk.size", before: :int(100), after: :int(50) },
  ]

  Console.print("{planner.plan(batch)}")

  split = planner.plan_within(batch, 2)
  for step in split.now.steps { Console.print("Now: {step.action} {step.component}") }
  for deferred in split.deferred { Console.print("Later: {deferred}") }
}
```
It prints the whole plan, and then the split under a limit of 2:
```text
1. replace db
   db disk.size: 100 -> 50 needs replace (rule: shrinking)
2. restart web
   web theme.color: "red" -> "teal" needs repaint (rule: looks)
   restart spreads from step 1 (replace db)
Now: repaint web
Later: db disk.size: 100 -> 50 needs replace of db (disruption 3)
```
Replacing db restarts web, and that restart covers the repaint. Under the limit, the replacement has to wait, so web is only repainted. demo/main.stet is a slightly larger program, which `stet run demo/main.stet` runs from this folder.

## Three promises
These are proved for every batch, and for all declarations that the package accepts:
1. **Every change is covered by a planned action at least as strong as its rules demand.**
2. **No component gets an action twice, or alongside one that covers it.**
3. **A change that no rule recognizes gets the default.**

A field whose two values are the same hasn't changed, and needs nothing. Later sections list [all that's proved](#whats-proved), [where the proofs stop](#where-the-proofs-stop) and [what's only tested](#only-tested).

## Calls
**`Planner.new(policy, components)`** checks your declarations, and returns a planner for any number of batches. It fails with a `SetupError` for any of these faults:
- A name is repeated, though rules may share one.
- An action or a component is unknown.
- Covers or dependencies form a cycle.
- An action is less disruptive than one that it covers.
- A rule has a bound that can't be compared, or a scale that lists a text twice.
- A link has too few members, or a negative count of shared names.

**`planner.plan(batch)`** returns a plan, which has the `changes` and the `steps`. Each step has a `component`, an `action`, its `disruption` and its `causes`. The call fails with a `BatchError` for an unknown component, or a field that's changed twice.

**`planner.plan_within(batch, limit)`** returns a split, and fails as `plan` does. The split's `now` is the plan for the changes that need no action over the limit on any component that isn't [drained](#draining). Its `deferred` lists the other changes, each with its `peak`, which is the worst action that holds it back. [Linked](#links) changes go now together, or are deferred together.

**`plan.changes_behind(step_index)`** returns the indexes in `plan.changes` of the changes that lead to a step. Each of them needs something that the step does, directly or by what its own action spreads. That depends on the step's component and action, and never on the rest of the batch.

**`plan.changes_behind_each_step()`** returns that list for every step, in the plan's order. Use it for a report or an audit log, since asking about each step of a large plan in turn is [slow](#speed). Both calls read the plan's `policy_actions`, where each action lists all that it covers and spreads, even indirectly.

**`path_of(names)`** makes a [path](#paths) from a list of names, escaping every dot and backslash. No names make the empty path. It leaves `*` and `?` alone, so in a pattern they'd still be wildcards.

A `Plan`, `Change`, `Value`, `Deferred`, `SetupError` or `BatchError` prints, as in `"{plan}"`. A `Split`, `Step`, `Cause`, `Origin`, `Reason`, `Peak` or `Blocker` doesn't, so print its parts. The package defines no JSON, and none can be derived for the types that print, so callers write their own.

A program that lists every case of an error in a `match`, or every field of a record in a pattern, may need an edit when the package gains one. Code that builds, reads, compares or prints them needs none.

## Actions
- `covers` lists the actions that this one makes unnecessary on the same component. It passes down a chain. Being more disruptive doesn't make one action cover another.
- `spreads` lists what each direct dependent needs afterward. Those may spread in turn, so an action that lists itself reaches every dependent. An action also spreads whatever the ones that it covers do.
- Of all that a dependency's step spreads, a dependent's step lists as causes those that it does or covers, except any that another of those covers. They go in declared order.
- A component's steps come after those of its dependencies, and in the order in which you declared the actions.

## Paths
A path is a field's names with dots between them. Read from the left, `\.` is a dot within a name and `\\` is one backslash, so the port of the host `a.com` is `hosts.a\.com.port`. Any other backslash stands for itself.

Make a change's path with `path_of(["hosts", host, "port"])` whenever a name comes from your data.

Two paths with the same names are the same field, as `dirs.C:\tmp` and `dirs.C:\\tmp` are. Plans, deferred changes and errors keep each path as it was given.

**A field is unrelated to those inside it.** A pattern has to match the whole path, so a rule for `disk` doesn't match `disk.size`, and a rule for `disk.size` doesn't match a change that removes all of `disk`. A batch may change both, and a split may part them unless a link ties them. The pattern `disk.**` matches both.

## Rules
A rule matches a change that meets all of its conditions, and **every rule that matches applies.** A narrow rule never weakens a broad one, unless the broad one lists that path under `except`. A change that none matches gets the policy's `default`. A rule with `needs: []` marks a change as harmless.

| Field | Condition |
|-|-|
| `path` | The change's path matches this pattern. |
| `except` | The change's path matches none of these patterns. |
| `kind` | The component has this `kind`. |
| `before`, `after` | The old or new value is `:one_of(values)`, `:none_of(values)`, `:below(v)`, `:at_most(v)`, `:at_least(v)` or `:above(v)`. |
| `direction` | The value goes `:up` or `:down`, or is `:added` or `:removed`. |

A rule's `order` says how its bounds, `:up` and `:down` compare values. It's `:numbers` (the default), `:scale(["small", "large"])`, or `:custom(f)` for a function of your own, such as one that compares versions.

A pattern has names with dots between them, as a path does. `**` is any number of names, including none. Within a name, `*` is any run of characters and `?` is one. Read from the left, `\` makes a dot, a backslash, `*` or `?` literal. Any other backslash stands for itself. `*` and `?` see the name itself, so an escaped dot or backslash is one character.

A pattern with no `*` or `?` matches just the field whose path is spelled the same, such as `dirs.C:\tmp`. **But `C:\*` means the one name `C:*`.** For all that start with `C:\`, write `C:\\*`.

A value is `:int`, `:float`, `:text`, `:bool` or `:absent`. Give each item of a list or a record its own path, such as `disks.0.size`.

- If a rule depends on values that it can't compare, such as `"1TB"` and `"5GB"` under `:numbers`, its actions are planned anyway, and their cause says so. So is the default, unless another rule matches.
- The same goes for a `:one_of` or `:none_of` that lists values of other types and none of the value's own, whatever the rule's `order`. The types are text, boolean and number, which includes ints, floats and NaN. `:absent` has no type, so any list can tell about it. **A field of mixed types needs a value of each in its list,** as in `[:int(443), :text("443")]`.
- **A misspelled `kind` matches nothing,** in a rule or in a link's member, and `Planner.new` doesn't refuse it, so that one policy can serve several systems.
- Adding or removing a field is neither `:up` nor `:down`. If removing `disk.size` is as bad as shrinking it, write a `:removed` rule too.
- A change whose two values are the same needs nothing. That includes NaN to NaN, whichever NaNs they are. A plan holds and prints its values, so for a secret pass something that differs when it does, such as its version number, and not `"***"`.

## Links
Without links, a split may apply a new certificate and defer its key. A policy's `links` say which fields belong together. They only affect `plan_within`: a link demands no action, and doesn't count as recognizing a change.

```stet
import local/impact { Action, Change, Component, Link, Member, Planner, Policy, Rule }

fn main() {
  policy = Policy {
    actions: [
      Action { name: "reload", disruption: 1 },
      Action { name: "restart", disruption: 2, covers: ["reload"] },
    ],
    rules: [Rule { name: "certificates", path: "**.cert", needs: ["reload"] }],
    default: "restart",
    links: [Link { name: "tls", members: [Member { path: "tls.*" }] }],
  }

  planner = Planner.new(policy, [Component { name: "proxy" }, Component { name: "api" }])
  batch = [
    Change { component: "proxy", path: "tls.cert", before: :int(1), after: :int(2) },
    Change { component: "proxy", path: "tls.key", before: :int(1), after: :int(2) },
    Change { component: "api", path: "tls.cert", before: :int(1), after: :int(2) },
  ]

  split = planner.plan_within(batch, 1)
  for step in split.now.steps { Console.print("Now: {step.action} {step.component}") }
  for deferred in split.deferred { Console.print("Later: {deferred}") }
}
```
```text
Now: reload api
Later: proxy tls.cert: 1 -> 2 waits for proxy tls.key: 1 -> 2, which needs restart of proxy (disruption 2; linked by: tls)
Later: proxy tls.key: 1 -> 2 needs restart of proxy (disruption 2)
```

A member selects changes by `path`, `except` and `kind`, as a rule does, and its `component` confines it to the one of that name. The link's `reach` says which of the selected changes it ties.

| `reach` | Ties |
|-|-|
| `:component` (the default) | Any two on the same component. |
| `:system` | Any two, on whatever components. |
| `:dependents` | One that the first member selects, and one that a later member selects on a component that directly depends on the first's. |

So a `:dependents` link with the members `port` and `upstream` ties an api's port to its proxy's upstream. Under the other two reaches, one member may select both changes.

With `shared_names: n`, a link ties two changes only if both paths have at least n names, and their first n are the same. So 2 ties `hosts.*.cert` and `hosts.*.key` host by host.

- Ties go both ways, and chain into groups, even through different links. A whole group is deferred if any change in it needs an action over the limit on a component in service.
- A link's fields needn't all change. A harmless change is tied like any other, but one whose two values are the same is tied to nothing.
- A deferred change that's as disruptive as any in its group has its own worst action as its `peak`, and its `waits_for` is none.
- Every other one waits for the group's most disruptive change, the earliest in the batch among equals, and has that change's `peak`. Its `waits_for` has that `change`, and as `links` the names of all that tie two changes of the group, in declared order.

## Draining
To let a component that's out of service take disruptive changes while the others keep a low limit, declare it with `drained: true`. A component is in service otherwise. Any number may be drained. To drain one or put it back, make a new planner.

```stet
import local/impact { Action, Change, Component, Planner, Policy }

fn main() {
  actions = [Action { name: "replace", disruption: 3 }]
  components = [Component { name: "db" }, Component { name: "standby", drained: true }]
  planner = Planner.new(Policy { actions, rules: [], default: "replace" }, components)

  batch = [
    Change { component: "db", path: "disk", before: :int(1), after: :int(2) },
    Change { component: "standby", path: "disk", before: :int(1), after: :int(2) },
  ]

  split = planner.plan_within(batch, 1)
  for step in split.now.steps { Console.print("Now: {step.action} {step.component}") }
  for deferred in split.deferred { Console.print("Later: {deferred}") }
}
```
```text
Now: replace standby
Later: db disk: 1 -> 2 needs replace of db (disruption 3)
```

- Steps on a drained component don't count against the limit, even if they spread from elsewhere. A change's worst action is chosen only among components in service, both for its `peak` and to compare it with the others of its group.
- So a change to a drained component goes now, however disruptive it is there. **It's still deferred if it spreads an action over the limit to a component in service, or if it's linked to a change that's deferred.**
- Otherwise a drained component is planned like any other. It gets the same steps, with their declared disruptions, and they spread to its dependents. Draining doesn't affect `plan`.

## What's proved
All of this holds for every batch, and for all declarations that `Planner.new` accepts. What it says of plans holds for those from both `plan` and `plan_within`.

### Plans
Besides the [three promises](#three-promises):
- **Dependents are kept up.** Whatever a step spreads is covered on every direct dependent.
- **Dependencies go first.** A component's steps come after those of all that it depends on, even through components that have no step. Among themselves, they're in the order in which you declared the actions.
- **Nothing is done without a cause.** Every cause is real, and every step's action is exactly what one of its causes needs. A field whose value stays exactly as it was never causes a step.
- **Every cause is listed.** Each step on a change's component that does or covers what the change needs lists it. Of what a dependency's step spreads, a step lists just the actions that it does or covers, except any that another of those covers.
- **Draining changes no action.** Whichever components are drained, `plan` gives the same actions to the same components, with the same disruptions.

### Splits
- **The limit is kept.** No step on a component in service is over it.
- **No change is lost.** Each is in exactly one of the two parts, in the batch's order.
- **Tied changes are in the same part.** What a link ties is as [Links](#links) says, for its members, reach and shared names.
- **Nothing waits needlessly.** A change is deferred only if its group can't be applied without a step over the limit on a component in service. A change that's tied to no other is a group of one. A field whose value stays exactly as it was is never deferred, and draining never defers a change that would otherwise have gone now.
- **The reported action is real.** It's on a component in service, and the deferred change, or the one that it waits for, needs it directly or by spreading. In the same batch, the change would go now under that action's disruption, and under no lower limit.
- **A change waits for the worst of its group.** A deferred change waits for another exactly when its group has a more disruptive one. It then waits for the most disruptive, and the earliest among equals.

### Declarations and changes
- **A planner keeps what you declared.** That covers the rules, the default, the kinds, the dependencies, which components are drained, the disruptions and what each action covers and spreads.
- **Rules match as [Rules](#rules) says,** for their paths, exceptions, kinds, values and directions, each under its own order. A list that can't compare a value never makes its change pass as recognized, and never keeps a rule from applying.
- **No accepted scale lists a text twice,** so going back along one is always `:down` and never `:up`.
- **A change is passed over only if its two values are the same.** A text's case counts, and so does the smallest difference between two numbers. But 2 is the same as 2.0, 0.0 as -0.0, and any NaN as any other.
- **Names are read as they're written.** A path that `path_of` makes from one or more names is read as exactly those names, whatever characters they have. A pattern with no `*` or `?` matches the field whose path is spelled the same, and no other.
- **A batch is refused exactly when it has an unknown component or changes a field twice.** A field is known by its names, however its path is spelled.

### Where to find the proofs
| File | What it has |
|-|-|
| impact.stet | The claims on `Planner.new`, `plan`, `plan_within` and `path_of` |
| planner_specs.stet, core/guarantees.stet | The definitions that those claims use |
| declaration_proofs.stet | The guarantees again, in terms of what you declared |
| limit_proofs.stet, split_proofs.stet | The lemmas about limits and splits |
| draining_proofs.stet | The lemmas that compare two planners that drain different components |
| core/rules.stet, core/paths.stet | The lemmas about lists and plain patterns |

### Where the proofs stop
- They're about calls that return. It isn't proved that a call never panics or always ends. The proofs also assume that three internal helpers return wherever a claim uses them: `Actions.new`, `Actions.strongest_spreads` and `Actions.disruption`.
- What a pattern's name matches if it has a `*` or a `?`, even an escaped one, is left to Stet's `glob` library, and is only tested here.
- A `:custom` order's answers are taken as they come.

### Checked at run time
`Planner.new` sorts actions and components with Stet's `graph` library. On every call, it checks that the sort lost none, repeated none and put dependencies first, and it returns no planner otherwise.

## Only tested
These are tested, but not proved:
- `Planner.new` accepts good declarations and refuses bad ones, and a `SetupError` or a `BatchError` names the right fault.
- Components that don't depend on each other go in the order that NOTES.md gives, and a batch's order doesn't affect the order of the steps.
- A step lists no cause twice, and lists its causes in a fixed order.
- Draining leaves the order and the causes of `plan`'s steps alone.
- Which of several equally disruptive actions a deferred change reports is only checked by example.
- A deferred change names the right links, in declared order.
- `path_of` escapes even a backslash that could stand for itself.
- `changes_behind` and `changes_behind_each_step` give the right changes, and the rest of the batch never affects whether a change is behind a step.
- A plan carries the right `policy_actions`.
- Plans, changes and errors print as they should.

Besides examples, the tests compare plans and splits with a plain model on 2,000 and 500 random systems, splits on another 1,000 that have links and 1,000 whose components are drained at random, and `Planner.new` with one on 2,000 random sets of declarations.

## Speed
Each change is tried against every rule, and each call visits every component. test/large.stet plans 100,000 changes to 50,000 components under 500 rules, which takes about half a second. Many wildcard rules cost more: 500 like `**.*_port` took 13 s on as many changes.

A split also tries each change against every link, but never against every other change. The same script splits a group of 100,000 changes under each reach, in well under a second each. Many links cost time: 20,000 took 30 s on 40,000 changes. A `:dependents` link between densely connected tiers costs memory: with 1,000 proxies that each depend on 1,000 apis, tying 100,000 changes host by host took 3 GB.

`changes_behind` visits every step behind the one that you ask about. `changes_behind_each_step` goes through the plan once, and in test/audit.stet it answers for 50,000 steps in well under a second. Its answer can itself be large: if each of a chain of n components has a change that spreads to the end, it holds about n²/2 indexes.
