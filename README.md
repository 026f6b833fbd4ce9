# impact
Works out which actions a batch of changes requires, such as a refresh, a restart or a rebuild. You declare actions, rules and components. It returns an ordered plan with the causes of each step, and leaves out any action that a stronger one covers. It only plans: running the steps is up to you.

Add it to a project with `stet add PATH/TO/THIS/FOLDER local/impact`.

```stet
import local/impact { Action, Change, Component, Planner, Policy, Rule }

fn main() {
  policy = Policy {
    actions: [
      Action { name: "repaint", disruption: 1 },
      Action { name: "restart", disruption: 2, covers: ["repaint"] },
      Action { name: "replace", disruption: 3, covers: ["restart"], spreads: ["restart"] },
    ],
    rules: [
      Rule { name: "looks", path: "theme.**", needs: ["repaint"] },
      Rule { name: "shrinking", path: "disk.size", direction: :down, needs: ["replace"] },
    ],
    default: "replace",
  }

  components = [Component { name: "db" }, Component { name: "web", depends_on: ["db"] }]
  planner = Planner.new(policy, components)

  batch = [
    Change { component: "web", path: "theme.color", before: :text("red"), after: :text("teal") },
    Change { component: "db", path: "disk.size", before: :int(100), after: :int(50) },
  ]

  Console.print("{planner.plan(batch)}")

  split = planner.plan_within(batch, 2)
  for step in split.now.steps { Console.print("Now: {step.action} {step.component}") }
  for deferred in split.deferred { Console.print("Later: {deferred}") }
}
```
```text
1. replace db
   db disk.size: 100 -> 50 needs replace (rule: shrinking)
2. restart web
   web theme.color: "red" -> "teal" needs repaint (rule: looks)
   restart spreads from step 1 (replace db)
Now: repaint web
Later: db disk.size: 100 -> 50 needs replace of db (disruption 3)
```
demo/main.stet is a slightly larger program.

## Calls
| Call | What it does |
|-|-|
| `Planner.new(policy, components)` | Checks the declarations. It fails with a `SetupError` for a repeated or unknown name, a cycle of covers or dependencies, an action that's less disruptive than one it covers, or a bound that can't be compared. |
| `planner.plan(batch)` | Returns the `changes` and the `steps`. Each step has a `component`, an `action`, its `disruption` and its `causes`. It fails with a `BatchError` for an unknown component, or a field that's changed twice. |
| `planner.plan_within(batch, limit)` | Returns `now`, the plan for the changes that need no action over the limit on any component, and `deferred`, the other changes, each with the worst action that it needs. It fails as `plan` does. |
| `plan.changes_behind(step_index)` | Returns the indexes of the changes that lead to a step, even through spreading. |

## Actions
- `covers` lists the actions that this one makes unnecessary on the same component. It passes down a chain. Being more disruptive doesn't make one action cover another.
- `spreads` lists what each direct dependent needs afterward. Those may spread in turn, so an action that lists itself reaches every dependent. An action also spreads whatever the ones that it covers do.
- A component's steps come after those of its dependencies, and in the order in which you declared the actions.

## Rules
A rule matches a change that meets all of its conditions, and **every rule that matches applies.** A change that none matches gets the policy's `default`. A rule with `needs: []` marks a change as harmless.

| Field | Condition |
|-|-|
| `path` | A pattern over names with dots between them. `**` is any number of names, including none. Within a name, `*` is any run of characters, `?` is one, and `\` makes the next literal. |
| `except` | Patterns for paths to leave out. |
| `kind` | The component has this `kind`. |
| `before`, `after` | The old or new value is `:one_of(values)`, `:none_of(values)`, `:below(v)`, `:at_most(v)`, `:at_least(v)` or `:above(v)`. |
| `direction` | The value goes `:up` or `:down`, or is `:added` or `:removed`. |
| `order` | How bounds, `:up` and `:down` compare values: `:numbers` (the default), `:scale(["small", "large"])`, or `:custom(f)` for a function of your own, such as one that compares versions. |

A value is `:int`, `:float`, `:text`, `:bool` or `:absent`. Give each item of a list or a record its own path, such as `disks.0.size`.

- If a rule depends on values that it can't compare, such as `"1TB"` and `"5GB"` under `:numbers`, its actions are planned anyway, and their cause says so. So is the default, unless another rule matches.
- A change whose two values are the same needs nothing. A plan holds and prints its values, so for a secret pass something that differs when it does, such as its version number, and not `"***"`.

## What's proved
For every planner and batch, in the plans from both `plan` and `plan_within`:
- Each change has a step on its component that's at least as strong as each of its matching rules demands, and that lists it as a cause.
- A change that no rule matches gets the default in the same way, unless its values are the same.
- No component gets an action twice, or alongside one that covers it.
- Whatever a step spreads is covered on every direct dependent, and a component's steps come after its dependencies'.
- Every cause is real, and every step's action is exactly what one of its causes needs.
- A batch is refused only for an unknown component or a field that's changed twice, and always for those.

Also, `plan_within` plans no step over the limit, and puts each change in exactly one of its two parts, in the batch's order.

These take as given whether a rule matches a change, whether two values are the same, and the tables that `Planner.new` builds from your declarations. Those are only tested. So is the rest: that a change is deferred only if it would break the limit, the worst action that's reported for it, the order of steps within a component, `changes_behind` and printing. The tests compare plans and splits with a plain model on 2,000 and 500 random systems. It isn't proved that a call never panics or always ends.

## Speed
Each change is tried against every rule, and each call visits every component. test/large.stet plans 100,000 changes to 50,000 components under 500 rules, which takes about half a second.
