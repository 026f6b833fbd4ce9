// Makes small random systems, with few enough names that rules and actions often overlap.

import impact { Action, Change, Component, Direction, Policy, Rule, Value, ValueTest }
import random { Rng }

pub data World { policy: Policy, components: List<Component>, batch: List<Change> }

const kinds: List<Text> = ["server", "client"]
const paths: List<Text> = ["a", "a.x", "a.y", "b.x"]
const patterns: List<Text> = ["a", "a.x", "a.*", "a.**", "*.x", "**"]
const values: List<Value> = [:absent, :int(1), :int(2), :float(2.0), :int(3), :text("auto")]

const value_tests: List<ValueTest> = [
  :one_of([:int(2), :absent]),
  :none_of([:int(1), :text("auto")]),
  :below(:int(2)),
  :at_most(:int(2)),
  :at_least(:int(2)),
  :above(:int(2)),
]

fn pick<T: Copy + Owned>(edit rng: Rng, items: [T]) -> T { items[rng.below(items.size)] }

// Takes about one item in `odds`.
fn some_of(edit rng: Rng, items: [Text], odds: Int) -> List<Text> {
  items.filter(_ => rng.below(odds) == 0)
}

fn random_actions(edit rng: Rng, names: [Text]) -> List<Action> {
  var actions = List<Action>(), disruption = 0
  for at, name in names {
    disruption += rng.below(2)
    covers = some_of(edit rng, names[..at], 3)
    actions.push(Action { name, disruption, covers, spreads: some_of(edit rng, names, 6) })
  }

  rng.shuffle(edit actions)
  actions
}

fn random_rule(edit rng: Rng, name: Str, actions: [Text]) -> Rule {
  Rule {
    name,
    path: pick(edit rng, patterns),
    needs: some_of(edit rng, actions, 4),
    except: some_of(edit rng, patterns, 12),
    kind: if rng.below(4) == 0 { pick(edit rng, kinds) } else { none },
    before: if rng.below(4) == 0 { pick(edit rng, value_tests) } else { :any },
    after: if rng.below(4) == 0 { pick(edit rng, value_tests) } else { :any },
    direction: if rng.below(2) == 0 { pick(edit rng, Direction.all) } else { :any },
  }
}

pub fn random_world(seed: Int) -> World {
  var rng = random.new(u64(seed))
  actions: List<Text> = ["p", "q", "r", "s", "t", "u"]
  policy = Policy {
    actions: random_actions(edit rng, actions),
    rules: List.filled_by(rng.below(8), at => random_rule(edit rng, "rule {at}", actions)),
    default: pick(edit rng, actions),
  }

  names = List.filled_by(1 + rng.below(6), at => "part {at}")
  var components = List<Component>(), batch = List<Change>()
  for at, name in names {
    depends_on = some_of(edit rng, names[..at], 2)
    components.push(Component { name, kind: pick(edit rng, kinds), depends_on })
    for path in some_of(edit rng, paths, 3) {
      before = pick(edit rng, values)
      batch.push(Change { component: name, path, before, after: pick(edit rng, values) })
    }
  }

  rng.shuffle(edit components)
  rng.shuffle(edit batch)
  World { policy, components, batch }
}
