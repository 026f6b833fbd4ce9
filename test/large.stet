// Runs five kinds of large input, checks the answers and prints how long each call takes. They are
// a large batch on a long chain of components, a long path with a long scale, large linked groups,
// many linked hosts, and the large batch again with components drained.
import impact { Action, Change, Component, Link, Member, Order, Planner, Policy, Rule, path_of }
import ./timing { change, check, timed }

const component_count = 50_000
const rule_count = 500
const group_size = 100_000

fn policy() -> Policy {
  var rules = List.filled_by(rule_count, n => {
    Rule { name: "rule {n}", path: "group{n}.*", needs: ["refresh"] }
  })

  rules.push(Rule { name: "shrinking", path: "**.size", direction: :down, needs: ["rebuild"] })
  actions = [
    Action { name: "refresh", disruption: 1, spreads: ["refresh"] },
    Action { name: "restart", disruption: 2, covers: ["refresh"] },
    Action { name: "rebuild", disruption: 3, covers: ["restart"], spreads: ["rebuild"] },
  ]

  Policy { actions, rules, default: "restart" }
}

// Each depends on the next two and on the last, so they're all declared out of order.
fn components() -> List<Component> {
  List.filled_by(component_count, n => {
    later = [n + 1, n + 2, component_count - 1].filter(other => n < other < component_count)
    Component { name: "part{n}", depends_on: later.map(other => "part{other}") }
  })
}

// Two mild changes to each component, and last one that rebuilds them all.
fn batch() -> List<Change> {
  var changes = List.filled_by(2 * component_count, n => {
    change("part{n / 2}", "group{n % rule_count}.color")
  })

  changes.push(change("part{component_count - 1}", "disk.size", before: 2, after: 1))
  changes
}

fn check_large_batch(changes: [Change]) {
  declared = components()
  planner = timed("Planner.new", () => Planner.new(policy(), declared))

  plan = timed("plan", () => planner.plan(changes))
  check(plan.steps.count(step => step.action == "rebuild") == component_count, "the rebuilds")
  check(plan.steps.size == component_count, "the number of steps")

  behind = timed("changes_behind", () => plan.changes_behind(component_count - 1))
  check(behind.size == changes.size, "the changes behind the last step")

  split = timed("plan_within", () => planner.plan_within(changes, 2))
  check(split.deferred.size == 1, "the deferred changes")
  check(split.now.steps.count(step => step.action == "refresh") == component_count, "the refreshes")

  single = timed("plan of one change", () => planner.plan(changes[..1]))
  check(single.steps.size == 1, "the plan of one change")
}

fn check_long_path_and_scale() {
  scale = Order.scale(List.filled_by(500_000, n => "class {n}"))
  rule = Rule { name: "ports", path: "hosts.*.port", order: scale, needs: ["rebuild"] }
  planner = timed("Planner.new with a long scale", () => {
    Planner.new(Policy { ..policy(), rules: [rule] }, [Component { name: "db" }])
  })

  host = `a.\`.repeat(2_000_000)
  path = timed("path_of a long name", () => path_of(["hosts", host, "port"]))
  long = change("db", path)
  plan = timed("plan of a long path", () => planner.plan([long]))
  check(plan.steps.map(step => step.action) == ["rebuild"], "the plan of a long path")
}

// The link has to make one group of the mild changes and a key, which they all then wait for. The
// key is long, so that a copy for each of them wouldn't fit in memory.
fn check_group(about: Str, link: Link, declared: [Component], take changes: List<Change>) {
  rules = [Rule { name: "mild", path: "**", except: ["**.key"], needs: ["refresh"] }]
  planner = Planner.new(Policy { ..policy(), rules, links: [link] }, declared)
  key = Change { ..changes[0], path: "{changes[0].path}.key", after: :text("k".repeat(1_000_000)) }
  changes.push(key)

  split = timed("plan_within of a group {about}", () => planner.plan_within(changes, 1))
  waiting = split.deferred.count(
    each => each.waits_for is some(blocker) and blocker.change.path == key.path
  )
  check(split.deferred.size == changes.size and waiting == changes.size - 1, "a group {about}")
}

fn check_large_groups() {
  link = Link { name: "all", members: [Member { path: "**" }, Member { path: "**" }] }
  system = Link { ..link, reach: :system }
  dependents = Link { ..link, reach: :dependents }
  chain = components()

  on_one = List.filled_by(group_size, n => change("part0", "field{n}"))
  check_group("on one component", link, chain, on_one)

  on_two = List.filled_by(group_size, n => change("part{n % 2}", "field{n}"))
  check_group("on a component and its dependent", dependents, chain, on_two)

  on_all = List.filled_by(group_size, n => change("part{n % component_count}", "field{n}"))
  check_group("across the system", system, chain, on_all)
  check_group("along a chain", dependents, chain, on_all)
}

// The last component has a host for each of its dependents, and a proxy has one for each of its
// dependencies.
fn check_many_hosts() {
  members = [Member { path: "*.port" }, Member { path: "*.upstream" }]
  links = [Link { name: "hosts", members, reach: :dependents, shared_names: 1 }]
  rules = [Rule { name: "mild", path: "*.upstream", needs: ["refresh"] }]

  var declared = components()
  declared.push(Component { name: "proxy", depends_on: declared.map(each => each.name) })
  planner = Planner.new(Policy { ..policy(), rules, links }, declared)

  var changes = List<Change>()
  for n in 0..component_count - 1 {
    changes.push(change("part{component_count - 1}", "inner{n}.port"))
    changes.push(change("part{n}", "inner{n}.upstream"))
    changes.push(change("part{n}", "outer{n}.port"))
    changes.push(change("proxy", "outer{n}.upstream"))
  }

  split = timed("plan_within of many hosts", () => planner.plan_within(changes, 1))
  check(split.deferred.size == changes.size, "the many hosts")
}

// Every change spreads to the end of the chain, so that one component can hold them all back.
fn check_drained(changes: [Change]) {
  var declared = components().map(each => Component { ..each, drained: true })
  all_drained = Planner.new(policy(), declared)
  whole = timed("plan_within with all drained", () => all_drained.plan_within(changes, -1))
  check(whole.deferred.is_empty() and whole.now.steps.size == component_count, "all drained")

  declared[0].drained = false
  planner = timed("Planner.new with one in service", () => Planner.new(policy(), declared))
  split = timed("plan_within with one in service", () => planner.plan_within(changes, 0))
  held_back = split.deferred.count(each => each.peak.component == "part0")
  check(held_back == changes.size, "one in service")
}

fn main() {
  changes = batch()
  check_large_batch(changes)
  check_long_path_and_scale()
  check_large_groups()
  check_many_hosts()
  check_drained(changes)
}
