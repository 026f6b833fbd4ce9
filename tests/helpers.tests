// Builds declarations and changes for the other tests, and puts answers in a form that's easy to
// compare.

import impact {
  Action, Change, Component, Link, Member, Plan, Planner, Policy, Reach, Rule, SetupError, Split,
  Value,
}

// Reload, restart and replace, each of which covers the one before.
pub fn ladder(reload_spreads: [Text] = [], restart_spreads: [Text] = []) -> List<Action> {
  [
    Action { name: "reload", disruption: 1, spreads: reload_spreads },
    Action { name: "restart", disruption: 2, covers: ["reload"], spreads: restart_spreads },
    Action { name: "replace", disruption: 3, covers: ["restart"] },
  ]
}

// A rule that's named for its pattern.
pub fn rule_of(path: Str, action: Str) -> Rule { Rule { name: path, path, needs: [action] } }

pub fn link_of(name: Str, paths: [Str], reach: Reach = :component) -> Link {
  Link { name, members: paths.map(path => Member { path }), reach }
}

// One component, db, with the ladder's actions and these rules.
pub fn lone_db(rules: [Rule], default: Str = "restart", links: [Link] = []) -> Planner {
  Planner.new(Policy { actions: ladder(), rules, default, links }, [Component { name: "db" }])
}

pub fn change(component: Str, path: Str, before: Int = 1, after: Int = 2) -> Change {
  Change { component, path, before: :int(before), after: :int(after) }
}

// A change to db, between values of any type.
pub fn setting(path: Str, before: Value, after: Value) -> Change {
  Change { component: "db", path, before, after }
}

// The message with which declarations are refused, or none if they're accepted.
pub fn refusal(set_up: fn() -> Planner fails SetupError) -> Text? {
  _ = set_up() catch e { return "{e}" }
  none
}

pub fn outline(plan: Plan) -> List<Text> {
  plan.steps.map(step => "{step.action} {step.component}")
}

pub fn deferred_lines(split: Split) -> List<Text> { split.deferred.map(deferred => "{deferred}") }

// The changes behind each step, on which the two ways of asking have to agree.
pub fn behind(plan: Plan) -> List<List<Int>> {
  all = plan.changes_behind_each_step()
  expect all == List.filled_by(plan.steps.size, at => plan.changes_behind(at))
  all
}
