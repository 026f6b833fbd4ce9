// A small system that several tests share.

import impact { Action, Component, Planner, Policy, Rule }

pub fn shop() -> Planner {
  policy = Policy {
    actions: [
      Action { name: "migrate", disruption: 2 },
      Action { name: "repaint", disruption: 1 },
      Action { name: "reconnect", disruption: 2 },
      Action {
        name: "restart",
        disruption: 3,
        covers: ["repaint", "reconnect"],
        spreads: ["reconnect"],
      },
      Action { name: "replace", disruption: 4, covers: ["restart"] },
      Action { name: "rekey", disruption: 1, spreads: ["restart"] },
      Action { name: "flush", disruption: 1, spreads: ["flush"] },
    ],
    rules: [
      Rule { name: "looks", path: "theme.**", needs: ["repaint"] },
      Rule { name: "notes", path: "notes", needs: [] },
      Rule { name: "schema", path: "schema", kind: "database", needs: ["migrate"] },
      Rule { name: "keys", path: "key", needs: ["rekey"] },
      Rule { name: "prices", path: "prices.*", needs: ["flush"] },
      Rule { name: "memory", path: "memory", needs: ["restart"] },
      Rule { name: "disk grows", path: "disk.size", direction: :up, needs: ["restart"] },
      Rule { name: "disk shrinks", path: "disk.size", direction: :down, needs: ["replace"] },
    ],
    default: "replace",
  }

  Planner.new(policy, [
    Component { name: "web", depends_on: ["api"] },
    Component { name: "api", depends_on: ["db"] },
    Component { name: "db", kind: "database" },
  ])
}
