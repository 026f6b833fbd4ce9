// Plans a batch of changes to a small service, first in full and then without a restart.
import impact { Action, Change, Component, Planner, Policy, Rule }

fn policy() -> Policy {
  Policy {
    actions: [
      Action { name: "repaint", disruption: 1 },
      Action { name: "reconnect", disruption: 2 },
      Action {
        name: "restart",
        disruption: 3,
        covers: ["repaint", "reconnect"],
        spreads: ["reconnect"],
      },
      Action { name: "replace", disruption: 4, covers: ["restart"] },
    ],
    rules: [
      Rule { name: "looks", path: "theme.**", needs: ["repaint"] },
      Rule { name: "disk grows", path: "disks.*.size", direction: :up, needs: ["restart"] },
      Rule { name: "disk shrinks", path: "disks.*.size", direction: :down, needs: ["replace"] },
      Rule {
        name: "TLS turned on",
        path: "tls",
        after: :one_of([:bool(true)]),
        needs: ["restart"],
      },
    ],
    default: "replace",
  }
}

fn main() {
  planner = Planner.new(policy(), [
    Component { name: "db" },
    Component { name: "api", depends_on: ["db"] },
    Component { name: "web", depends_on: ["api"] },
  ])

  batch = [
    Change { component: "web", path: "theme.color", before: :text("red"), after: :text("teal") },
    Change { component: "db", path: "disks.0.size", before: :int(100), after: :int(50) },
    Change { component: "api", path: "tls", before: :bool(false), after: :bool(true) },
    Change { component: "db", path: "region", before: :absent, after: :text("north") },
  ]

  Console.print("The whole batch:\n{planner.plan(batch)}")

  split = planner.plan_within(batch, 2)
  Console.print("\nWith a disruption of at most 2:\n{split.now}")
  for deferred in split.deferred { Console.print("Later: {deferred}") }
}
