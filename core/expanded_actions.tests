import ./actions { Actions }
import /tests/worlds { random_world }

test "a plan's list and its planner's table agree on what one action spreads to another" {
  known = Actions.new(random_world(each(0..500)).policy.actions)
  all = known.expanded()
  for source in all {
    for receiver in all {
      expect strongest_spreads_to(all, source.name, receiver.name).sorted()
        == known.strongest_spreads_to(source.name, receiver.name).sorted()
    }
  }
}

test "an expanded action comes after all that it covers, and lists what they cover and spread" {
  known = Actions.new([
    Action { name: "replace", disruption: 3, covers: ["restart"] },
    Action { name: "restart", disruption: 2, covers: ["reload"] },
    Action { name: "reload", disruption: 1, spreads: ["reload"] },
  ])

  expect known.expanded() == [
    Action { name: "reload", disruption: 1, spreads: ["reload"] },
    Action { name: "restart", disruption: 2, covers: ["reload"], spreads: ["reload"] },
    Action { name: "replace", disruption: 3, covers: ["restart", "reload"], spreads: ["reload"] },
  ]
}
