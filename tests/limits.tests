import impact { Action, Component, Deferred, Peak, Planner, Policy }
import ./helpers { change, outline }
import ./shop { shop }

test "a change fits if its action is at or under the limit" {
  color = change("web", "theme.color")
  memory = change("web", "memory")
  expect shop().plan_within([memory, color], 3).now == shop().plan([memory, color])

  // The repaint is back, now that no restart covers it.
  split = shop().plan_within([memory, color], 2)
  expect split.now.changes == [color] and outline(split.now) == ["repaint web"]
  peak = Peak { component: "web", action: "restart", disruption: 3 }
  expect split.deferred == [Deferred { change: memory, peak }]
}

test "a mild change is held back by what it spreads to" {
  split = shop().plan_within([change("db", "key"), change("web", "key")], 1)
  expect outline(split.now) == ["rekey web"]
  peak = Peak { component: "api", action: "restart", disruption: 3 }
  expect split.deferred == [Deferred { change: change("db", "key"), peak }]
}

test "what holds a change back may be several components away" {
  actions = [
    Action { name: "publish", disruption: 0, spreads: ["relink"] },
    Action { name: "relink", disruption: 5, spreads: ["redeploy"] },
    Action { name: "redeploy", disruption: 9 },
  ]

  planner = Planner.new(Policy { actions, rules: [], default: "publish" }, [
    Component { name: "base" },
    Component { name: "tool", depends_on: ["base"] },
    Component { name: "library", depends_on: ["base"] },
    Component { name: "app", depends_on: ["library"] },
  ])

  split = planner.plan_within([change("base", "flags")], each(0, 8))
  expect split.deferred[0].peak == Peak { component: "app", action: "redeploy", disruption: 9 }
}

test "a change that no rule recognizes is held back by the default" {
  expect shop().plan_within([change("web", "colour")], 3).deferred[0].peak.action == "replace"
}

test "a change that needs nothing fits under any limit" {
  split = shop().plan_within([change("web", "notes")], Int.min_value())
  expect split.now.changes.size == 1 and split.now.steps == [] and split.deferred == []
}

test "a batch is refused even if the fault is in the part that wouldn't fit" {
  expect shop().plan_within([change("cache", "memory")], 0) fails :unknown_component("cache")
  expect shop().plan_within(
    [change("db", "disk.size", 100, 50), change("db", "disk.size", 50, 60)],
    3,
  ) fails :changed_twice("db", "disk.size")
}
