// Small systems that several tests share.

import impact { Action, Change, Component, Plan, Planner, Policy, Rule }

pub fn shop() -> Planner {
  policy = Policy {
    actions: [
      Action { name: "migrate", disruption: 2 },
      Action { name: "repaint", disruption: 1 },
      Action { name: "reconnect", disruption: 2 },
      Action {
        name: "restart",
        disruption: 3,
        covers: ["repaint", "reconnect"],
        spreads: ["reconnect"],
      },
      Action { name: "replace", disruption: 4, covers: ["restart"] },
      Action { name: "rekey", disruption: 1, spreads: ["restart"] },
      Action { name: "flush", disruption: 1, spreads: ["flush"] },
    ],
    rules: [
      Rule { name: "looks", path: "theme.**", needs: ["repaint"] },
      Rule { name: "notes", path: "notes", needs: [] },
      Rule { name: "schema", path: "schema", kind: "database", needs: ["migrate"] },
      Rule { name: "keys", path: "key", needs: ["rekey"] },
      Rule { name: "prices", path: "prices.*", needs: ["flush"] },
      Rule { name: "memory", path: "memory", needs: ["restart"] },
      Rule { name: "disk grows", path: "disk.size", direction: :up, needs: ["restart"] },
      Rule { name: "disk shrinks", path: "disk.size", direction: :down, needs: ["replace"] },
    ],
    default: "replace",
  }

  Planner.new(policy, [
    Component { name: "web", depends_on: ["api"] },
    Component { name: "api", depends_on: ["db"] },
    Component { name: "db", kind: "database" },
  ])
}

// One component, db, under these rules.
pub fn lone_db(rules: [Rule], default: Str = "restart") -> Planner {
  actions = [
    Action { name: "reload", disruption: 1 },
    Action { name: "restart", disruption: 2, covers: ["reload"] },
    Action { name: "replace", disruption: 3, covers: ["restart"] },
  ]

  Planner.new(Policy { actions, rules, default }, [Component { name: "db" }])
}

pub fn change(component: Str, path: Str, before: Int = 1, after: Int = 2) -> Change {
  Change { component, path, before: :int(before), after: :int(after) }
}

pub fn outline(plan: Plan) -> List<Text> {
  plan.steps.map(step => "{step.action} {step.component}")
}
