import impact { Action, Component, Link, Member, Planner, Policy, Rule }

fn policy(links: [Link], reload_spreads: [Text] = []) -> Policy {
  Policy {
    actions: [
      Action { name: "reload", disruption: 1, spreads: reload_spreads },
      Action { name: "restart", disruption: 2, covers: ["reload"] },
      Action { name: "replace", disruption: 3, covers: ["restart"] },
    ],
    rules: [
      Rule { name: "certificates", path: "**.cert", needs: ["reload"] },
      Rule { name: "upstream", path: "upstream", needs: ["reload"] },
      Rule { name: "keys", path: "**.key", needs: ["restart"] },
      Rule { name: "port", path: "port", needs: ["restart"] },
      Rule { name: "disk", path: "disk", needs: ["replace"] },
      Rule { name: "note", path: "note", needs: [] },
    ],
    default: "restart",
    links,
  }
}

const components: List<Component> = [
  Component { name: "proxy", depends_on: ["api"] },
  Component { name: "api", depends_on: ["db"] },
  Component { name: "db", kind: "database" },
]

fn linked(links: [Link]) -> Planner { Planner.new(policy(links), components) }

fn link_of(name: Str, paths: [Str]) -> Link {
  Link { name, members: paths.map(path => Member { path }) }
}

const tls = link_of("tls", ["tls.*"])

fn refusal(links: [Link]) -> Text? {
  _ = linked(links) catch e { return "{e}" }
  none
}

test "a faulty link is refused by its name" {
  expect refusal([tls, link_of("all", ["**"]), tls]) == "the link tls is declared twice"
  expect refusal([Link { ..tls, members: [], reach: each(:component, :system, :dependents) }])
    == "the link tls has no members"
  expect refusal([Link { ..tls, reach: :dependents }])
    == "the link tls reaches dependents, so it needs a second member"
  expect refusal([Link { ..tls, shared_names: -1 }])
    == "the link tls has a negative count of shared names"
}

test "a member may name a kind that no component has, but not an undeclared component" {
  expect refusal([Link { ..tls, members: [Member { path: "tls.*", kind: "cdn" }] }]) is none
  members = tls.members + [Member { path: "tls.*", component: "cdn" }]
  expect refusal([Link { ..tls, members }]) == "no component is named cdn"
}

test "a link may have the same name as a rule" {
  expect refusal([link_of("disk", ["disk"])]) is none
}
