// The claims on `Planner.new` only say what it builds. These test which declarations it accepts,
// and how it orders components, against a plain model.

import impact { Action, Component, Order, Planner, Policy, Rule, SetupError }
import random { Rng }
import ./helpers { change, lone_db, refusal, rule_of }

// An action with an edge to each that it covers, or a component with one to each dependency.
data Node { name: Text, edges: List<Text> }

// Now and then a name is repeated, or an edge is unknown, repeated or part of a cycle.
fn random_nodes(edit rng: Rng) -> List<Node> {
  count = 1 + rng.below(6)
  var nodes = List<Node>()
  for at in 0..count {
    var edges = List<Text>()
    for _ in 0..rng.below(min(at + 2, 4)) {
      if rng.below(8) == 0 {
        edges.push("n{rng.below(count + 1)}")
      } else if at > 0 {
        edges.push("n{rng.below(at)}")
      }
    }

    nodes.push(Node { name: "n{if rng.below(30) == 0 { 0 } else { at }}", edges })
  }

  rng.shuffle(edit nodes)
  nodes
}

fn edges_of(nodes: [Node], name: Str) -> List<Text> {
  nodes.filter(node => node.name == name).flat_map(node => node.edges)
}

// Whether `length` edges can be followed from this name.
fn has_walk(nodes: [Node], name: Str, length: Int) -> Bool {
  length == 0 or edges_of(nodes, name).any(next => has_walk(nodes, next, length - 1))
}

fn is_repeated(nodes: [Node], name: Str) -> Bool { nodes.count(node => node.name == name) > 1 }

fn is_unknown(nodes: [Node], name: Str) -> Bool {
  nodes.any(node => node.edges.has(name)) and nodes.all(node => node.name != name)
}

fn is_cycle(nodes: [Node], names: [Text]) -> Bool {
  names.size > 0
    and every at, name in names { edges_of(nodes, name).has(names[(at + 1) % names.size]) }
}

fn is_well_formed(nodes: [Node]) -> Bool {
  nodes.all(node => {
    not is_repeated(nodes, node.name)
      and not node.edges.any(name => is_unknown(nodes, name))
      and not has_walk(nodes, node.name, nodes.size)
  })
}

test "actions are refused exactly when they have a fault, and the refusal names it" {
  var rng = random.new(u64(each(0..1000)))
  nodes = random_nodes(edit rng)
  heavy = "n{rng.below(12)}"
  actions = nodes.map(node => Action {
    name: node.name,
    disruption: if node.name == heavy { 1 } else { 0 },
    covers: node.edges,
  })

  _ = Planner.new(Policy { actions, rules: [], default: "n0" }, []) catch e {
    match e {
      :duplicate_action(name) => expect is_repeated(nodes, name)
      :unknown_action(name) => expect is_unknown(nodes, name)
      :cover_cycle(names) => expect is_cycle(nodes, names)
      :covers_more_disruptive(action, covered) =>
        expect covered == heavy and edges_of(nodes, action).has(heavy)
      else => panic("{e}")
    }

    return
  }

  expect is_well_formed(nodes) and not nodes.any(node => node.edges.has(heavy))
}

// Adds what a component depends on, and then the component.
fn bring_forward(nodes: [Node], name: Str, edit order: List<Text>) {
  for dependency in edges_of(nodes, name) { bring_forward(nodes, dependency, edit order) }
  order.push_unique(name)
}

test "components keep their order unless they have a fault, and then the refusal names it" {
  var rng = random.new(u64(each(0..1000)))
  nodes = random_nodes(edit rng)
  components = nodes.map(node => Component { name: node.name, depends_on: node.edges })
  policy = Policy {
    actions: [Action { name: "restart", disruption: 1 }],
    rules: [],
    default: "restart",
  }

  planner = Planner.new(policy, components) catch e {
    match e {
      :duplicate_component(name) => expect is_repeated(nodes, name)
      :unknown_component(name) => expect is_unknown(nodes, name)
      :dependency_cycle(names) => expect is_cycle(nodes, names)
      else => panic("{e}")
    }

    return
  }

  expect is_well_formed(nodes)

  var order = List<Text>()
  for node in nodes { bring_forward(nodes, node.name, edit order) }
  plan = planner.plan(nodes.map(node => change(node.name, "size")))
  expect plan.steps.map(step => step.component) == order
}

fn scaled(scale: List<Text>) -> Planner {
  shrinking = Rule { ..rule_of("class", "replace"), order: :scale(scale), direction: :down }
  lone_db([rule_of("**", "reload"), shrinking])
}

test "a scale that lists a text twice is refused" {
  expect refusal(() => scaled(["l", "s", "m", "l"]))
    == `the rule class has a scale that lists "l" twice`
  expect refusal(() => scaled(["l", "L"])) is none
}

test "the refusal names the rule and the first text to repeat, even if nothing uses the scale" {
  (scale, repeated) = each(
    (Order.scale(["l", "s", "m", "l"]), "l"),
    (Order.scale(["s", "m", "m", "s"]), "m"),
    (Order.scale(["", ""]), ""),
  )

  rules = [
    Rule { name: "size", path: "size", order: :scale(["s", "m", "l"]), needs: [] },
    Rule { name: "class", path: "class", order: scale, needs: [] },
  ]

  expect lone_db(rules) fails :duplicate_in_scale("class", repeated)
}
