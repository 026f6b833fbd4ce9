import impact { Change, Component, Deferred, Link, Member, Peak, Planner, Policy, Rule }
import ./helpers {
  change, deferred_lines, ladder, link_of, lone_db, outline, refusal, rule_of, setting,
}

fn policy(links: [Link], reload_spreads: [Text] = []) -> Policy {
  Policy {
    actions: ladder(reload_spreads),
    rules: [
      Rule { name: "certificates", path: "**.cert", needs: ["reload"] },
      Rule { name: "upstream", path: "upstream", needs: ["reload"] },
      Rule { name: "keys", path: "**.key", needs: ["restart"] },
      Rule { name: "port", path: "port", needs: ["restart"] },
      Rule { name: "disk", path: "disk", needs: ["replace"] },
      Rule { name: "note", path: "note", needs: [] },
    ],
    default: "restart",
    links,
  }
}

const components: List<Component> = [
  Component { name: "proxy", depends_on: ["api"] },
  Component { name: "api", depends_on: ["db"] },
  Component { name: "db", kind: "database" },
]

fn linked(links: [Link]) -> Planner { Planner.new(policy(links), components) }

const tls = link_of("tls", ["tls.*"])
const store = link_of("store", ["tls.key", "disk"], :system)
const all = link_of("all", ["**"])

const tls_batch = [
  change("proxy", "tls.cert"),
  change("proxy", "tls.key"),
  change("api", "tls.cert"),
]

const store_batch = [
  change("proxy", "tls.cert"),
  change("proxy", "tls.key"),
  change("api", "disk"),
  change("db", "disk"),
]

// The indexes of the changes that go now. All the others have to be deferred.
fn going_now(links: [Link], batch: [Change], limit: Int = 1) -> List<Int> {
  split = linked(links).plan_within(batch, limit)
  expect split.deferred.map(deferred => deferred.change)
    == batch.filter(each => not split.now.changes.has(each))
  split.now.changes.map(each => batch.find(each) else panic("it's from the batch"))
}

test "a certificate waits with its key, on that component only" {
  expect going_now([tls], tls_batch) == [2]
  expect outline(linked([tls]).plan_within(tls_batch, 1).now) == ["reload api"]
  expect going_now([tls], tls_batch, limit: 2) == [0, 1, 2]
}

test "a link that reaches dependents ties its first member to later ones, one step away" {
  ports = link_of("ports", ["port", "upstream"], :dependents)
  upstreams = [change("api", "upstream"), change("proxy", "upstream")]
  expect going_now([ports], [change("db", "port")] + upstreams) == [2]
  expect going_now([ports], [change("api", "port")] + upstreams) == [1]
}

test "a link that reaches the system ties any components, unless a member is confined to one" {
  ports = link_of("ports", ["port", "upstream"], :system)
  batch = [change("api", "port"), change("api", "upstream"), change("proxy", "upstream")]
  expect going_now([ports], batch) == []

  members = [Member { path: "port" }, Member { path: "upstream", component: "proxy" }]
  expect going_now([Link { ..ports, members }], batch) == [1]
}

test "shared names tie fields host by host, however they're spelled" {
  hosts = link_of("hosts", ["hosts.*.cert", "hosts.*.key"])
  paths = [
    `hosts.a\.com.cert`,
    `hosts.a\.com.key`,
    `hosts.a\.org.cert`,
    `hosts.x\y.cert`,
    `hosts.x\\y.key`,
  ]
  batch = paths.map(path => change("proxy", path))
  expect going_now([Link { ..hosts, shared_names: 2 }], batch) == [2]
  expect going_now([hosts], batch) == []
  expect going_now([Link { ..hosts, shared_names: 4 }], batch) == [0, 2, 3]
}

test "ties chain through different links" {
  expect going_now([tls, store], store_batch, limit: 3) == [0, 1, 2, 3]
  expect going_now([tls, store], store_batch, limit: each(1, 2)) == []
}

test "no chain passes through a change whose values are the same" {
  var batch = store_batch
  batch[1].after = :float(1.0)
  expect going_now([tls, store], batch) == [0, 1]
  expect outline(linked([tls, store]).plan_within(batch, 1).now) == ["reload proxy"]
}

test "a harmless change is tied like any other, and a link doesn't recognize a change" {
  batch = [change("db", "note"), change("db", "other")]
  expect going_now([all], batch) == []
  expect linked([all]).plan_within(batch, 1).deferred.map(each => each.peak.action)
    == ["restart", "restart"]
}

test "a member leaves out its exceptions, and components of other kinds" {
  member = each(Member { path: "**", except: ["note"] }, Member { path: "**", kind: "cdn" })
  links = [Link { ..all, members: [member] }]
  batch = [change("db", "note"), change("db", "other")]
  expect going_now(links, batch) == [0]
  expect linked(links).plan_within(batch, 1).now.steps == []
}

test "a group that needs nothing fits under any limit" {
  batch = [change("db", "note"), change("api", "note")]
  expect going_now([Link { ..all, reach: :system }], batch, limit: Int.min_value()) == [0, 1]
}

test "links change neither a plan without a limit nor the refusal of a batch" {
  planner = linked([tls, store, all])
  expect planner.plan(store_batch) == linked([]).plan(store_batch)
  expect planner.plan_within([change("cdn", "tls.key")], 1) fails :unknown_component("cdn")
  expect planner.plan_within(tls_batch[..] + tls_batch, 1) fails :changed_twice("proxy", "tls.cert")
}

test "a deferred change says which change it waits for, unless none is worse" {
  split = linked([tls]).plan_within(tls_batch, 1)
  expected = """
    proxy tls.cert: 1 -> 2 waits for proxy tls.key: 1 -> 2, which needs restart of proxy (disruption 2; linked by: tls)
    proxy tls.key: 1 -> 2 needs restart of proxy (disruption 2)
    """

  expect deferred_lines(split).join("\n") == expected

  peak = Peak { component: "proxy", action: "restart", disruption: 2 }
  expect split.deferred[0].peak == peak
  expect split.deferred[0].waits_for is some(blocker)
    and blocker.change == tls_batch[1]
    and blocker.links == ["tls"]
  expect split.deferred[1] == Deferred { change: tls_batch[1], peak }
}

test "a change waits for the earliest of the worst, even if it's over the limit itself" {
  expected = """
    proxy tls.cert: 1 -> 2 waits for api disk: 1 -> 2, which needs replace of api (disruption 3; linked by: tls, store)
    proxy tls.key: 1 -> 2 waits for api disk: 1 -> 2, which needs replace of api (disruption 3; linked by: tls, store)
    api disk: 1 -> 2 needs replace of api (disruption 3)
    db disk: 1 -> 2 needs replace of db (disruption 3)
    """

  expect deferred_lines(linked([tls, store]).plan_within(store_batch, each(1, 2))).join("\n")
    == expected
}

test "a group is held back by what one of its changes spreads" {
  planner = Planner.new(policy([all], reload_spreads: ["restart"]), components)
  split = planner.plan_within([change("api", "note"), change("api", "tls.cert")], 1)
  expected = """
    api note: 1 -> 2 waits for api tls.cert: 1 -> 2, which needs restart of proxy (disruption 2; linked by: all)
    api tls.cert: 1 -> 2 needs restart of proxy (disruption 2)
    """

  expect split.now.changes == [] and deferred_lines(split).join("\n") == expected
}

test "neither a link's name nor the change that's waited for can start a line" {
  odd = link_of("a\nb", ["**"])
  split = linked([odd]).plan_within([change("db", "note"), change("db", "x\u{1b}")], 1)
  expect "{split.deferred[0]}"
    == "db note: 1 -> 2 waits for db x\u{fffd}: 1 -> 2, "
      + "which needs restart of db (disruption 2; linked by: a\u{fffd}b)"
  expect refusal(() => linked([odd, odd])) == "the link a\u{fffd}b is declared twice"
}

test "a faulty link is refused by its name" {
  expect refusal(() => linked([tls, link_of("all", ["**"]), tls]))
    == "the link tls is declared twice"

  empty = Link { ..tls, members: [], reach: each(:component, :system, :dependents) }
  expect refusal(() => linked([empty])) == "the link tls has no members"
  expect refusal(() => linked([Link { ..tls, reach: :dependents }]))
    == "the link tls reaches dependents, so it needs a second member"
  expect refusal(() => linked([Link { ..tls, shared_names: -1 }]))
    == "the link tls has a negative count of shared names"
}

test "of a link's faults the first is reported, and only if all else is sound" {
  members = [Member { path: "tls.*", component: "cdn" }]
  var faulty = Link { name: "tls", members, reach: :dependents, shared_names: -1 }
  db = Component { name: "db" }
  expect refusal(() => Planner.new(policy([faulty]), [db, db]))
    == "the component db is declared twice"
  expect refusal(() => linked([tls, faulty])) == "the link tls is declared twice"
  expect refusal(() => linked([faulty]))
    == "the link tls reaches dependents, so it needs a second member"

  faulty.reach = :component
  expect refusal(() => linked([faulty])) == "the link tls has a negative count of shared names"

  faulty.shared_names = 0
  expect refusal(() => linked([faulty])) == "no component is named cdn"
}

test "a member may name a kind that no component has, but not an undeclared component" {
  expect refusal(() => linked([Link { ..tls, members: [Member { path: "tls.*", kind: "cdn" }] }]))
    is none
  members = tls.members + [Member { path: "tls.*", component: "cdn" }]
  expect refusal(() => linked([Link { ..tls, members }])) == "no component is named cdn"
}

test "a link may have the same name as a rule" {
  expect refusal(() => linked([link_of("disk", ["disk"])])) is none
}

test "a member selects a name that has a backslash in it" {
  planner = lone_db([rule_of("**.cert", "reload")], "replace", [link_of("tls", [`C:\tls.*`])])
  batch = [change("db", `C:\tls.cert`), change("db", `C:\tls.key`)]
  split = planner.plan_within(batch, 1)
  expect split.now.changes == []
  expect split.deferred.map(deferred => deferred.waits_for?.change) == [batch[1], none]
  expect split.deferred.map(deferred => deferred.peak.action) == ["replace", "replace"]
}

const disk_batch = [setting("disk", :bool(true), :absent), change("db", "disk.size")]

fn disk_planner(links: [Link]) -> Planner {
  lone_db([rule_of("**", "reload"), rule_of("disk.size", "replace")], "replace", links)
}

test "a batch may change a field and one inside it, and a split may part them" {
  links: List<Link> = each([], [link_of("k", ["disk.*"])])
  expect outline(disk_planner(links).plan(disk_batch)) == ["replace db"]

  split = disk_planner(links).plan_within(disk_batch, 1)
  expect split.now.changes == [disk_batch[0]] and outline(split.now) == ["reload db"]
  expect split.deferred.map(deferred => deferred.change) == [disk_batch[1]]
}

test "a link keeps a field with one inside it, if its member matches both" {
  split = disk_planner([link_of("k", ["disk.**"])]).plan_within(disk_batch, 1)
  expect split.now.changes == []
  expect deferred_lines(split)[0]
    == "db disk: true -> (absent) waits for db disk.size: 1 -> 2, "
      + "which needs replace of db (disruption 3; linked by: k)"
}
