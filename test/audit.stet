// Gets the changes behind every step of large plans, as an audit log would.
import impact { Action, Change, Component, Plan, Planner, Policy }

// Each plan should take a small part of this.
const time_limit = 10s

data TooSlow { about: Text }
data WrongAnswer { about: Text }

fn restarts() -> Policy {
  restart = Action { name: "restart", disruption: 1, spreads: ["restart"] }
  Policy { actions: [restart], rules: [], default: "restart" }
}

// Each tier has this many components, which depend on all those of the tier before.
fn tiers(widths: [Int]) -> List<Component> {
  var components = List<Component>(), depends_on = List<Text>()
  for tier, width in widths {
    names = List.filled_by(width, n => "part{tier}_{n}")
    components.append(names.map(name => Component { name, depends_on: copy depends_on }))
    depends_on = names
  }

  components
}

fn change(component: Component, path: Str = "port") -> Change {
  Change { component: component.name, path, before: :int(1), after: :int(2) }
}

fn audit(about: Str, plan: Plan) -> List<List<Int>> {
  start = Clock.monotonic()
  var behind = List<List<Int>>()
  for at in 0..plan.steps.size {
    behind.push(plan.changes_behind(at))
    if Clock.monotonic() - start > time_limit { fail TooSlow { about } }
  }

  Console.print("{about}: {(Clock.monotonic() - start).ms()} ms")
  behind
}

// One change to the first component restarts them all.
fn check_one_change(about: Str, components: [Component]) {
  plan = Planner.new(restarts(), components).plan([change(components[0])])
  behind = audit(about, plan)
  if behind.size != components.size or behind.any(indexes => indexes != [0]) {
    fail WrongAnswer { about }
  }
}

fn main() {
  check_one_change("shards and clients", tiers([1, 25_000, 1, 25_000]))
  check_one_change("a chain", tiers(List.filled(50_000, 1)))
}
