import impact { Action, Cause, Component, Planner, Policy }
import ./helpers { behind, change, ladder, outline, rule_of }
import ./shop { shop }

test "an action spreads to direct dependents, and no further unless theirs spreads too" {
  expect outline(shop().plan([change("db", "memory")])) == ["restart db", "reconnect api"]
  expect outline(shop().plan([change("db", "key")])) == ["rekey db", "restart api", "reconnect web"]
}

test "an action that spreads itself reaches every dependent, and no dependency" {
  expect outline(shop().plan([change("db", "prices.tea")]))
    == ["flush db", "flush api", "flush web"]
  expect outline(shop().plan([change("api", "prices.tea")])) == ["flush api", "flush web"]
}

test "an action spreads whatever those that it covers do" {
  expect outline(shop().plan([change("db", "disk.size", 9, 1)])) == ["replace db", "reconnect api"]
}

test "what spreads to a component is merged with what it needs itself" {
  plan = shop().plan([change("web", "memory"), change("api", "memory")])
  expect outline(plan) == ["restart api", "restart web"]
  expect plan.steps[1].causes == [
    Cause { needs: "restart", origin: :change(0, :rule("memory")) },
    Cause { needs: "reconnect", origin: :step(0) },
  ]
}

test "a cause is listed by every step that covers it, and by no other" {
  actions = [
    Action { name: "flush", disruption: 1 },
    Action { name: "restart", disruption: 2, covers: ["flush"] },
    Action { name: "reindex", disruption: 2, covers: ["flush"] },
    Action { name: "repaint", disruption: 1 },
  ]

  rules = actions.map(each => rule_of(each.name, each.name))
  planner = Planner.new(Policy { actions, rules, default: "restart" }, [Component { name: "db" }])
  plan = planner.plan(actions.map(each => change("db", each.name)))
  expect plan.steps.map(step => step.causes.map(cause => cause.needs).join(" "))
    == ["flush restart", "flush reindex", "repaint"]
}

test "a step is traced back to the changes behind it" {
  plan = shop().plan([change("api", "theme.color"), change("db", "schema"), change("db", "key")])
  expect outline(plan) == ["migrate db", "rekey db", "restart api", "reconnect web"]
  expect plan.changes_behind(0) == [1] and plan.changes_behind(2) == [0, 2]

  // The restart takes care of the color, but a color never makes a dependent reconnect.
  expect plan.changes_behind(3) == [2]
}

test "a change that a stronger step takes care of is still behind what it would spread itself" {
  plan = shop().plan([change("db", "memory"), change("db", "disk.size", 9, 1)])
  expect outline(plan) == ["replace db", "reconnect api"]
  expect plan.changes_behind(1) == [0, 1]
}

test "a change is only behind the steps that its own action spreads to" {
  plan = shop().plan([change("db", "memory"), change("db", "key")])
  expect outline(plan) == ["restart db", "rekey db", "restart api", "reconnect web"]

  // The first only makes api reconnect, which goes no further.
  expect plan.changes_behind(2) == [0, 1] and plan.changes_behind(3) == [1]
}

test "a component that's reached by two routes acts once, after both" {
  rebuild = Action { name: "rebuild", disruption: 1, spreads: ["rebuild"] }
  planner = Planner.new(Policy { actions: [rebuild], rules: [], default: "rebuild" }, [
    Component { name: "app", depends_on: ["left", "right"] },
    Component { name: "left", depends_on: ["base"] },
    Component { name: "right", depends_on: ["base"] },
    Component { name: "base" },
  ])

  plan = planner.plan([change("base", "flags")])
  expect outline(plan) == ["rebuild base", "rebuild left", "rebuild right", "rebuild app"]
  expect plan.steps[3].causes.map(cause => cause.origin) == [:step(1), :step(2)]
  expect plan.changes_behind(3) == [0]
}

// Each component depends on the one before. Restart and reindex both cover reload.
fn reindexing_chain(names: [Str]) -> Planner {
  actions = [
    Action { name: "reload", disruption: 1, spreads: ["reload"] },
    Action { name: "restart", disruption: 2, covers: ["reload"], spreads: ["restart"] },
    Action { name: "reindex", disruption: 2, covers: ["reload"] },
  ]

  rules = [rule_of("cert", "reload"), rule_of("port", "restart"), rule_of("schema", "reindex")]
  var components = names.map(name => Component { name })
  for at in 1..names.size { components[at].depends_on.push(names[at - 1]) }
  Planner.new(Policy { actions, rules, default: "restart" }, components)
}

test "a step lists a weaker action that spreads to it, if it doesn't cover the stronger" {
  planner = reindexing_chain(["db", "api"])
  batch = [change("db", "cert"), change("api", "schema"), change("db", "port")]
  plan = if each(true, false) { planner.plan(batch) } else { planner.plan_within(batch, 2).now }
  expect "{plan}" == """
    1. restart db
       db cert: 1 -> 2 needs reload (rule: cert)
       db port: 1 -> 2 needs restart (rule: port)
    2. restart api
       restart spreads from step 1 (restart db)
    3. reindex api
       api schema: 1 -> 2 needs reindex (rule: schema)
       reload spreads from step 1 (restart db)
    """

  expect behind(plan) == [[0, 2], [0, 2], [0, 1, 2]]
}

test "a change stays behind a step when a stronger action takes over on the way there" {
  batch = [change("db", "cert"), change("web", "schema"), change("api", "port")]
  plan = reindexing_chain(["db", "api", "web"]).plan(batch)
  expect outline(plan) == ["reload db", "restart api", "restart web", "reindex web"]
  expect "{plan}".lines().last() == "   reload spreads from step 2 (restart api)"
  expect behind(plan) == [[0], [0, 2], [0, 2], [0, 1, 2]]
}

test "the part that goes now counts only its own changes in tracing them" {
  rules = [rule_of("port", "restart"), rule_of("cert", "reload")]
  policy = Policy { actions: ladder(reload_spreads: ["reload"]), rules, default: "replace" }
  components = [Component { name: "db" }, Component { name: "api", depends_on: ["db"] }]
  planner = Planner.new(policy, components)
  batch = [change("db", "port"), change("api", "cert"), change("db", "cert")]

  plan = planner.plan(batch)
  expect outline(plan) == ["restart db", "reload api"] and behind(plan) == [[0, 2], [0, 1, 2]]

  now = planner.plan_within(batch, 1).now
  expect outline(now) == ["reload db", "reload api"] and behind(now) == [[1], [0, 1]]

  nothing = planner.plan_within(batch, 0).now
  expect nothing.steps == [] and behind(nothing) == []
}
