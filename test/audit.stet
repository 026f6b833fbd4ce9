// Gets the changes behind every step of large plans, as an audit log would.
import impact { Action, Component, Plan, Planner, Policy }
import ./timing { change, check, timed }

// Each plan should take a small part of this.
const time_limit = 10s

// Each action spreads itself, and covers the one before. The last is the default.
fn restarts(count: Int = 1) -> Policy {
  names = List.filled_by(count, n => "restart{n}")
  var actions = names.map(name => Action { name, disruption: 1, spreads: [name] })
  for n in 1..count { actions[n].covers.push(names[n - 1]) }
  Policy { actions, rules: [], default: names[count - 1] }
}

// Each tier has this many components, which depend on all those of the tier before.
fn tiers(widths: [Int]) -> List<Component> {
  var components = List<Component>(), depends_on = List<Text>()
  for tier, width in widths {
    names = List.filled_by(width, n => "part{tier}_{n}")
    components.append(names.map(name => Component { name, depends_on: copy depends_on }))
    depends_on = names
  }

  components
}

fn audit(about: Str, plan: Plan) -> List<List<Int>> {
  timed(about, () => plan.changes_behind_each_step(), limit: time_limit)
}

// One change to the first component restarts them all.
fn check_one_change(about: Str, components: [Component], action_count: Int = 1) {
  planner = Planner.new(restarts(action_count), components)
  behind = audit(about, planner.plan([change(components[0].name, "port")]))
  check(behind.size == components.size and behind.all(indexes => indexes == [0]), about)
}

// Every component has `count` changes. Behind its step are those, and all of the earlier tiers'.
fn check_all_changed(about: Str, width: Int, depth: Int, count: Int) {
  components = tiers(List.filled(depth, width))
  batch = components.flat_map(each => List.filled_by(count, n => change(each.name, "field{n}")))
  expected = List.filled_by(components.size, at => {
    earlier = List.filled_by((at - at % width) * count, n => Int(n))
    earlier + List.filled_by(count, n => at * count + n)
  })

  plan = Planner.new(restarts(), components).plan(batch)
  check(audit(about, plan) == expected, about)
}

fn main() {
  check_one_change("shards and clients", tiers([1, 25_000, 1, 25_000]))

  chain = tiers(List.filled(50_000, 1))
  check_one_change("a chain", chain)
  check_one_change("a chain under many actions", chain, action_count: 100)
  check_one_change("routes that double at each tier", tiers([1] + List.filled(25_000, 2)))

  check_all_changed("a chain with every component changed", width: 1, depth: 2_000, count: 1)
  check_all_changed("dense tiers with many changes", width: 200, depth: 3, count: 50)
  check_all_changed("many separate components", width: 50_000, depth: 1, count: 2)
}
