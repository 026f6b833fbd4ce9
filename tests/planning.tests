import impact { Cause, Change, Component, Planner, Policy, Rule, Step, Value }
import ./helpers { change, ladder, lone_db, outline, rule_of, setting }
import ./shop { shop }

test "a color needs a repaint, and a smaller disk a replacement" {
  expect outline(shop().plan([change("web", "theme.color")])) == ["repaint web"]
  expect outline(shop().plan([change("web", "disk.size", 50, 100)])) == ["restart web"]
  expect outline(shop().plan([change("web", "disk.size", 100, 50)])) == ["replace web"]
}

test "a batch that needs nothing has no steps" {
  expect shop().plan([]).steps == []
  expect shop().plan([change("web", "notes"), change("db", "memory", 8, 8)]).steps == []
}

test "the slightest change is planned" {
  (before, after) = each(
    (Value.text("Prod"), Value.text("prod")),
    (Value.float(0.0000001), Value.float(0.0000005)),
    (Value.float(0.0 / 0.0), Value.float(F64.infinity())),
  )

  slight = Change { component: "web", path: "memory", before, after }
  expect outline(shop().plan([slight])) == ["restart web"]
}

fn falling_ratio() -> Rule {
  Rule { name: "falls", path: "ratio", direction: :down, needs: ["reload"] }
}

test "a field that stays NaN needs nothing, whichever NaNs they are" {
  nans = [0.0 / 0.0, F64.from_bits(0x7ff0_0000_0000_0001), F64.from_bits(0xfff8_0000_0000_0002)]
  same = setting("ratio", :float(each(nans)), :float(each(nans)))
  planner = if each(true, false) { lone_db([falling_ratio()]) } else { lone_db([]) }
  expect planner.plan([same]).steps == []

  split = planner.plan_within([same], 0)
  expect split.now.changes.size == 1 and split.now.steps == [] and split.deferred == []
}

test "a change to or from NaN is a change that can't be compared" {
  nan = Value.float(0.0 / 0.0)
  (before, after) = each((nan, Value.int(1)), (Value.int(1), nan))
  causes = [
    Cause { needs: "reload", origin: :change(0, :possible_rule("falls")) },
    Cause { needs: "restart", origin: :change(0, :default) },
  ]

  plan = lone_db([falling_ratio()]).plan([setting("ratio", before, after)])
  expect plan.steps == [Step { component: "db", action: "restart", disruption: 2, causes }]
}

test "NaN is refused as a bound" {
  nan = Value.float(0.0 / 0.0)
  expect lone_db([Rule { ..falling_ratio(), before: :at_most(nan) }]) fails :unordered_bound(
    "falls"
  )
  expect lone_db([Rule { ..falling_ratio(), after: :above(nan) }]) fails :unordered_bound("falls")
}

test "a stronger action takes over the causes of those that it covers" {
  batch = [change("web", "theme.color"), change("web", "colour"), change("web", "memory")]
  causes = [
    Cause { needs: "repaint", origin: :change(0, :rule("looks")) },
    Cause { needs: "replace", origin: :change(1, :default) },
    Cause { needs: "restart", origin: :change(2, :rule("memory")) },
  ]

  plan = shop().plan(batch)
  expect plan.changes == batch
  expect plan.steps == [Step { component: "web", action: "replace", disruption: 4, causes }]
}

test "an action that many changes need appears once" {
  plan = shop().plan([change("web", "theme.color"), change("web", "theme.font")])
  expect outline(plan) == ["repaint web"] and plan.steps[0].causes.size == 2
}

test "an action covers nothing on another component" {
  plan = shop().plan([change("web", "memory"), change("api", "theme.color")])
  expect outline(plan) == ["repaint api", "restart web"]
}

test "steps go by dependency and then by declared action, whatever the batch's order" {
  batch = [change("web", "theme.color"), change("db", "theme.color"), change("db", "schema")]
  expect outline(shop().plan(batch)) == ["migrate db", "repaint db", "repaint web"]
  expect outline(shop().plan(batch.reversed())) == ["migrate db", "repaint db", "repaint web"]
}

test "a component comes after one that it depends on through a component with no step" {
  batch = [change("web", "theme.color"), change("db", "schema")]
  expect outline(shop().plan(batch)) == ["migrate db", "repaint web"]
  expect outline(shop().plan_within(batch, 2).now) == ["migrate db", "repaint web"]
}

test "dependencies are brought forward in the order in which their dependent lists them" {
  (first, second) = each(("cache", "db"), ("db", "cache"))
  policy = Policy { actions: ladder(), rules: [rule_of("port", "restart")], default: "replace" }
  planner = Planner.new(policy, [
    Component { name: "web", depends_on: [first, second] },
    Component { name: "db" },
    Component { name: "cache" },
  ])

  plan = planner.plan([change("db", "port"), change("cache", "port")])
  expect outline(plan) == ["restart {first}", "restart {second}"]
}

test "rules that share a name all apply, and give one cause for each action" {
  rules = [rule_of("tls.*", "reload"), rule_of("**.key", "restart"), rule_of("tls.key", "reload")]
  planner = lone_db(rules.map(rule => Rule { ..rule, name: "tls" }), "replace")
  expect "{planner.plan([change("db", "tls.key")])}" == """
    1. restart db
       db tls.key: 1 -> 2 needs reload (rule: tls)
       db tls.key: 1 -> 2 needs restart (rule: tls)
    """
}

test "a rule for one kind of component leaves the others to the default" {
  expect outline(shop().plan([change("web", "schema")])) == ["replace web"]
}

test "a batch that can't be planned safely is refused" {
  expect shop().plan([change("cache", "memory")]) fails :unknown_component("cache")
  expect shop().plan([
    change("db", "disk.size", 100, 50),
    change("db", "disk.size", 50, 60),
  ]) fails :changed_twice("db", "disk.size")
}
