import impact { Action, Component, Planner, Policy, Rule }
import ./helpers { change, deferred_lines, ladder, link_of, outline, rule_of }

fn policy(reload_spreads: [Text] = [], restart_spreads: [Text] = []) -> Policy {
  Policy {
    actions: ladder(reload_spreads, restart_spreads),
    rules: [rule_of("cert", "reload"), rule_of("port", "restart"), rule_of("disk", "replace")],
    default: "restart",
  }
}

const components: List<Component> = [
  Component { name: "db" },
  Component { name: "standby" },
  Component { name: "api", depends_on: ["db"] },
  Component { name: "proxy", depends_on: ["api"] },
]

const all_names = components.map(each => each.name)
const disks_and_cert = [change("db", "disk"), change("standby", "disk"), change("api", "cert")]

fn draining(names: [Text], declared: Policy) -> Planner {
  Planner.new(declared, components.map(each => Component { ..each, drained: names.has(each.name) }))
}

test "a drained standby's disk is replaced now, while a live one waits" {
  planner = draining(["standby"], policy())
  expect deferred_lines(planner.plan_within(disks_and_cert, 1))
    == ["db disk: 1 -> 2 needs replace of db (disruption 3)"]
  expect "{planner.plan_within(disks_and_cert, 1).now}" == """
    1. replace standby
       standby disk: 1 -> 2 needs replace (rule: disk)
    2. reload api
       api cert: 1 -> 2 needs reload (rule: cert)
    """
}

test "a component is in service unless it's declared drained" {
  expect deferred_lines(Planner.new(policy(), components).plan_within(disks_and_cert, 1)) == [
    "db disk: 1 -> 2 needs replace of db (disruption 3)",
    "standby disk: 1 -> 2 needs replace of standby (disruption 3)",
  ]
}

test "if every component is drained, the whole batch goes now under any limit" {
  split = draining(all_names, policy()).plan_within(disks_and_cert, each(-1, Int.min_value()))
  expect split.now.changes == disks_and_cert and split.deferred == []
  expect outline(split.now) == ["replace db", "replace standby", "reload api"]
}

test "a plan without a limit is the same whether all, one or none are drained" {
  plan = draining([], policy()).plan(disks_and_cert)
  expect outline(plan) == ["replace db", "replace standby", "reload api"]
  expect draining(all_names, policy()).plan(disks_and_cert) == plan
  expect draining([each(all_names)], policy()).plan(disks_and_cert) == plan
}

test "what spreads to a drained component holds nothing back, and keeps its disruption" {
  planner = draining(["proxy"], policy(reload_spreads: ["restart"]))
  split = planner.plan_within([change("api", "cert")], 1)
  expect split.deferred == [] and outline(split.now) == ["reload api", "restart proxy"]
  expect split.now.steps[1].disruption == 2
}

test "a deferred change reports its worst action on a component in service" {
  planner = draining(["proxy"], policy(restart_spreads: ["replace"]))
  batch = [change("api", "port")]
  expect deferred_lines(planner.plan_within(batch, 1))
    == ["api port: 1 -> 2 needs restart of api (disruption 2)"]

  split = planner.plan_within(batch, 2)
  expect split.deferred == [] and outline(split.now) == ["restart api", "replace proxy"]
}

test "an action spreads through a drained component to one in service" {
  planner = draining(["api"], policy(reload_spreads: ["restart"], restart_spreads: ["restart"]))
  expect deferred_lines(planner.plan_within([change("db", "cert")], 1))
    == ["db cert: 1 -> 2 needs restart of proxy (disruption 2)"]
}

test "a change to a drained component waits if it would break the limit on one in service" {
  spreading = policy(restart_spreads: ["restart"])
  batch = [change("api", "disk")]
  expect deferred_lines(draining(["api"], spreading).plan_within(batch, 1))
    == ["api disk: 1 -> 2 needs restart of proxy (disruption 2)"]
  expect deferred_lines(draining(["api"], spreading).plan_within(batch, 2)) == []
  expect deferred_lines(draining(["api", "proxy"], spreading).plan_within(batch, 1)) == []
}

fn all_linked() -> Policy {
  Policy { ..policy(), links: [link_of("all", ["**"], :system)] }
}

test "a change to a drained component waits with its group" {
  batch = [change("standby", "disk"), change("db", "port")]
  expect deferred_lines(draining(["standby"], all_linked()).plan_within(batch, 1)) == [
    "standby disk: 1 -> 2 waits for db port: 1 -> 2, which needs restart of db "
      + "(disruption 2; linked by: all)",
    "db port: 1 -> 2 needs restart of db (disruption 2)",
  ]
}

test "a step on a drained component doesn't hold its group back" {
  batch = [change("standby", "disk"), change("api", "cert")]
  expect draining(["standby"], all_linked()).plan_within(batch, 1).now.changes == batch
}

test "a disruption below zero still counts if it spreads from a drained component" {
  lowest = Int.min_value()
  actions = [Action { name: "ping", disruption: lowest + 1, spreads: ["ping"] }]
  planner = draining(["db"], Policy { actions, rules: [], default: "ping" })
  expect planner.plan_within([change("db", "cert")], lowest).deferred[0].peak.component == "api"
}

test "of equally disruptive actions in service, the first that a change leads to is reported" {
  actions = [
    Action { name: "flush", disruption: 2, spreads: ["flush"] },
    Action { name: "rekey", disruption: 2, spreads: ["rekey"] },
  ]

  rules = [Rule { name: "cert", path: "cert", needs: ["rekey", "flush"] }]
  planner = draining(["db"], Policy { actions, rules, default: "flush" })
  expect deferred_lines(planner.plan_within([change("db", "cert")], 1))
    == ["db cert: 1 -> 2 needs rekey of api (disruption 2)"]
}
