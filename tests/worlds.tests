// Makes small random systems, with few enough names that rules and actions often overlap.

import impact {
  Action, Change, Comparison, Component, Direction, Link, Member, Order, Policy, Reach, Rule, Value,
  ValueTest,
}
import random { Rng }

pub data World { policy: Policy, components: List<Component>, batch: List<Change> }

const kinds: List<Text> = ["server", "Server", ""]
const paths: List<Text> = ["a", "a.x", "a.y", "b.x", `a\.x`, `a.y\.x`, `a\\.x`]
const patterns: List<Text> = ["a", "a.x", "a.*", "a.**", "*.x", "**", `a\.x`, `**.*\.x`]

// Most are close to another, or the same as another in some order.
const values: List<Value> = [
  :absent,
  :int(1),
  :int(2),
  :float(2.0),
  :float(2.0000001),
  :int(3),
  :float(0.0 / 0.0),
  :bool(true),
  :text("auto"),
  :text("Auto"),
  :text("s"),
  :text("mid"),
  :text("large"),
]

// Orders texts by their length, and can't tell about anything else.
fn by_length(a: Value, b: Value) -> Comparison? {
  :text(x) = a else return none
  :text(y) = b else return none
  if x.size < y.size { :less } else if x.size > y.size { :greater } else { :equal }
}

fn pick<T: Copy + Owned>(edit rng: Rng, items: [T]) -> T { items[rng.below(items.size)] }

// Takes about one item in `odds`.
fn some_of(edit rng: Rng, items: [Text], odds: Int) -> List<Text> {
  items.filter(_ => rng.below(odds) == 0)
}

fn random_actions(edit rng: Rng, names: [Text]) -> List<Action> {
  var actions = List<Action>(), disruption = 0
  for at, name in names {
    disruption += rng.below(2)
    covers = some_of(edit rng, names[..at], 3)
    actions.push(Action { name, disruption, covers, spreads: some_of(edit rng, names, 6) })
  }

  rng.shuffle(edit actions)
  actions
}

// Returns an order, and a value near the middle of it.
fn random_order(edit rng: Rng) -> (Order, Value) {
  match rng.below(4) {
    0 => (:scale(["s", "mid", "large"]), :text("mid"))
    1 => (:custom(by_length), :text("auto"))
    else => (:numbers, :int(2))
  }
}

fn random_values(edit rng: Rng) -> List<Value> {
  List.filled_by(rng.below(4), _ => pick(edit rng, values))
}

fn random_rule(edit rng: Rng, name: Str, actions: [Text]) -> Rule {
  (order, bound) = random_order(edit rng)
  value_tests: List<ValueTest> = [
    :one_of([:int(2), :absent, :text("Auto")]),
    :none_of([:int(1), :text("auto")]),
    :one_of(random_values(edit rng)),
    :none_of(random_values(edit rng)),
    :below(bound),
    :at_most(bound),
    :at_least(bound),
    :above(bound),
  ]

  Rule {
    name,
    path: pick(edit rng, patterns),
    needs: some_of(edit rng, actions, 4),
    except: some_of(edit rng, patterns, 12),
    kind: if rng.below(4) == 0 { pick(edit rng, kinds) } else { none },
    before: if rng.below(4) == 0 { pick(edit rng, value_tests) } else { :any },
    after: if rng.below(4) == 0 { pick(edit rng, value_tests) } else { :any },
    direction: if rng.below(2) == 0 { pick(edit rng, Direction.all) } else { :any },
    order,
  }
}

pub fn random_world(seed: Int) -> World {
  var rng = random.new(u64(seed))
  actions: List<Text> = ["p", "q", "r", "s", "t", "u"]
  policy = Policy {
    actions: random_actions(edit rng, actions),
    rules: List.filled_by(rng.below(8), at => random_rule(edit rng, "rule {at}", actions)),
    default: pick(edit rng, actions),
  }

  names = List.filled_by(1 + rng.below(6), at => "part {at}")
  var components = List<Component>(), batch = List<Change>()
  for at, name in names {
    depends_on = some_of(edit rng, names[..at], 2)
    components.push(Component { name, kind: pick(edit rng, kinds), depends_on })
    for path in some_of(edit rng, paths, 3) {
      before = pick(edit rng, values)
      after = if rng.below(8) == 0 { before } else { pick(edit rng, values) }
      batch.push(Change { component: name, path, before, after })
    }
  }

  rng.shuffle(edit components)
  rng.shuffle(edit batch)
  World { policy, components, batch }
}

fn random_link(edit rng: Rng, name: Str, components: [Component]) -> Link {
  reach = pick(edit rng, Reach.all)
  fewest = if reach is :dependents { 2 } else { 1 }
  members = List.filled_by(fewest + rng.below(3), _ => Member {
    path: if rng.below(4) == 0 { "**" } else { pick(edit rng, patterns) },
    except: some_of(edit rng, patterns, 12),
    kind: if rng.below(6) == 0 { pick(edit rng, kinds) } else { none },
    component: if rng.below(6) == 0 { pick(edit rng, components).name } else { none },
  })

  Link { name, members, reach, shared_names: pick(edit rng, [0, 0, 0, 1, 1, 2, 3]) }
}

// The same system as `random_world` makes, with some links.
pub fn random_linked_world(seed: Int) -> World {
  var world = random_world(seed), rng = random.new(~u64(seed))
  var links =
    List.filled_by(1 + rng.below(4), at => random_link(edit rng, "link {at}", world.components))
  rng.shuffle(edit links)
  world.policy.links = links
  world
}

// The same system as `random_linked_world` makes, with each component drained or not at random.
// Half of these systems have no links.
pub fn random_drained_world(seed: Int) -> World {
  var world = random_linked_world(seed), rng = random.new(u64(seed) << 32)
  if rng.below(2) == 0 { world.policy.links = [] }
  for edit component in world.components { component.drained = rng.below(5) < 2 }
  world
}
