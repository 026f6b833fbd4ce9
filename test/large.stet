// Plans a large batch on a long chain of components, and prints how long each call takes.
import impact { Action, Change, Component, Order, Planner, Policy, Rule, path_of }

const component_count = 50_000
const rule_count = 500

data WrongAnswer { about: Text }

fn policy() -> Policy {
  var rules = List.filled_by(rule_count, n => {
    Rule { name: "rule {n}", path: "group{n}.*", needs: ["refresh"] }
  })

  rules.push(Rule { name: "shrinking", path: "**.size", direction: :down, needs: ["rebuild"] })
  actions = [
    Action { name: "refresh", disruption: 1, spreads: ["refresh"] },
    Action { name: "restart", disruption: 2, covers: ["refresh"] },
    Action { name: "rebuild", disruption: 3, covers: ["restart"], spreads: ["rebuild"] },
  ]

  Policy { actions, rules, default: "restart" }
}

// Each depends on the next two and on the last, so they're all declared out of order.
fn components() -> List<Component> {
  List.filled_by(component_count, n => {
    later = [n + 1, n + 2, component_count - 1].filter(other => n < other < component_count)
    Component { name: "part{n}", depends_on: later.map(other => "part{other}") }
  })
}

// Two mild changes to each component, and last one that rebuilds them all.
fn batch() -> List<Change> {
  var changes = List.filled_by(2 * component_count, n => {
    path = "group{n % rule_count}.color"
    Change { component: "part{n / 2}", path, before: :int(1), after: :int(2) }
  })

  root = "part{component_count - 1}"
  changes.push(Change { component: root, path: "disk.size", before: :int(2), after: :int(1) })
  changes
}

fn timed<T, E>(name: Str, work: fn() -> T fails E) -> T fails E {
  start = Clock.monotonic()
  answer = work()
  Console.print("{name}: {(Clock.monotonic() - start).ms()} ms")
  answer
}

fn check(is_right: Bool, about: Str) {
  if not is_right { fail WrongAnswer { about } }
}

fn check_long_path_and_scale() {
  scale = Order.scale(List.filled_by(500_000, n => "class {n}"))
  rule = Rule { name: "ports", path: "hosts.*.port", order: scale, needs: ["rebuild"] }
  planner = timed("Planner.new with a long scale", () => {
    Planner.new(Policy { ..policy(), rules: [rule] }, [Component { name: "db" }])
  })

  host = `a.\`.repeat(2_000_000)
  path = timed("path_of a long name", () => path_of(["hosts", host, "port"]))
  change = Change { component: "db", path, before: :int(1), after: :int(2) }
  plan = timed("plan of a long path", () => planner.plan([change]))
  check(plan.steps.map(step => step.action) == ["rebuild"], "the plan of a long path")
}

fn main() {
  declared = components()
  changes = batch()
  planner = timed("Planner.new", () => Planner.new(policy(), declared))

  plan = timed("plan", () => planner.plan(changes))
  check(plan.steps.count(step => step.action == "rebuild") == component_count, "the rebuilds")
  check(plan.steps.size == component_count, "the number of steps")

  behind = timed("changes_behind", () => plan.changes_behind(component_count - 1))
  check(behind.size == changes.size, "the changes behind the last step")

  split = timed("plan_within", () => planner.plan_within(changes, 2))
  check(split.deferred.size == 1, "the deferred changes")
  check(split.now.steps.count(step => step.action == "refresh") == component_count, "the refreshes")

  single = timed("plan of one change", () => planner.plan(changes[..1]))
  check(single.steps.size == 1, "the plan of one change")

  check_long_path_and_scale()
}
