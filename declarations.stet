// The guarantees again, in terms of what the caller declared and not of the planner's tables.
// `Planner.new` claims what these lemmas require of a planner, and `plan` and `plan_within` claim
// what they require of a plan.

part of impact

// A change gets what every rule that may match it needs, and the default unless one surely does.
pub proof fn changes_are_covered(
  planner: Planner,
  policy: Policy,
  declared: [Component],
  plan: Plan,
  component: Component,
  at: Size,
) {
  require planner.is_built_from(policy, declared), planner.is_sound(plan)
  require declared.has(component),
    at < plan.changes.size,
    plan.changes[at].component == component.name
  require not are_same(plan.changes[at].before, plan.changes[at].after)

  spec change = plan.changes[at]

  claim every rule in policy.rules {
    every need in rule.needs {
      if rule_matches(rule, change, component.kind, true) {
        does(planner.actions, plan.steps, component.name, need)
      }
    }
  } by {
    spec reason: Reason = if rule_matches(rule, change, component.kind, false) {
      :rule(rule.name)
    } else {
      :possible_rule(rule.name)
    }

    prove planner.calls_for(change, rules.Demand { action: need, reason })
  }

  claim if every rule in policy.rules { not rule_matches(rule, change, component.kind, false) } {
    does(planner.actions, plan.steps, component.name, policy.default)
  } by {
    prove planner.calls_for(change, rules.Demand { action: policy.default, reason: :default })
  }
}

// A component gets all that a step on one of its dependencies spreads, and only after that step.
pub proof fn dependents_are_kept_up(
  planner: Planner,
  policy: Policy,
  declared: [Component],
  plan: Plan,
  component: Component,
  at: Size,
) {
  require planner.is_built_from(policy, declared), planner.is_sound(plan)
  require declared.has(component),
    at < plan.steps.size,
    component.depends_on.has(plan.steps[at].component)

  claim every earlier in plan.steps[..at + 1] { earlier.component != component.name }
  claim every action in policy.actions {
    every need in action.spreads {
      if planner.actions.covers(plan.steps[at].action, action.name) {
        does(planner.actions, plan.steps, component.name, need)
      }
    }
  } by {
    prove planner.actions.passes_on(action.name, need)
    passed_on_is_done(
      planner.actions,
      plan.steps,
      planner.components.ordered[planner.components.position(component.name)],
      at,
      need,
    )
  }
}
