// The guarantees again, in terms of what the caller declared and not of the planner's tables.
// `Planner.new` claims what these lemmas require of a planner, and `plan` and `plan_within` claim
// what they require of a plan.

part of impact

// A change gets what every rule that may match it needs, and the default unless one surely does.
pub proof fn changes_are_covered(
  planner: Planner,
  policy: Policy,
  declared: [Component],
  plan: Plan,
  component: Component,
  at: Size,
) {
  require planner.is_built_from(policy, declared), planner.is_sound(plan)
  require declared.has(component),
    at < plan.changes.size,
    plan.changes[at].component == component.name
  require not are_same(plan.changes[at].before, plan.changes[at].after)

  spec change = plan.changes[at]

  claim every rule in policy.rules {
    every need in rule.needs {
      if rule_matches(rule, change, component.kind, true) {
        does(planner.actions, plan.steps, component.name, need)
      }
    }
  } by {
    spec reason: Reason = if rule_matches(rule, change, component.kind, false) {
      :rule(rule.name)
    } else {
      :possible_rule(rule.name)
    }

    prove planner.calls_for(change, rules.Demand { action: need, reason })
  }

  claim if every rule in policy.rules { not rule_matches(rule, change, component.kind, false) } {
    does(planner.actions, plan.steps, component.name, policy.default)
  } by {
    prove planner.calls_for(change, rules.Demand { action: policy.default, reason: :default })
  }
}

// A component gets all that a step on one of its dependencies spreads, and only after that step.
pub proof fn dependents_are_kept_up(
  planner: Planner,
  policy: Policy,
  declared: [Component],
  plan: Plan,
  component: Component,
  at: Size,
) {
  require planner.is_built_from(policy, declared), planner.is_sound(plan)
  require declared.has(component),
    at < plan.steps.size,
    component.depends_on.has(plan.steps[at].component)

  claim every earlier in plan.steps[..at + 1] { earlier.component != component.name }
  claim every action in policy.actions {
    every need in action.spreads {
      if planner.actions.covers(plan.steps[at].action, action.name) {
        does(planner.actions, plan.steps, component.name, need)
      }
    }
  } by {
    prove planner.actions.spreads(action.name, need)
    spec step = plan.steps[at]
    spread_is_done(
      planner.actions, planner.components, plan.steps, step.component, step.action, component.name,
      need,
    )
  }
}

// So a limit is compared with the numbers that the caller gave.
pub proof fn steps_are_as_declared(
  planner: Planner,
  policy: Policy,
  declared: [Component],
  plan: Plan,
) {
  require planner.is_built_from(policy, declared), planner.is_sound(plan)
  claim every step in plan.steps {
    any action in policy.actions {
      action.name == step.action and action.disruption == step.disruption
    }
  }
}

// A step can go over the limit only on a component that the caller declared drained.
pub proof fn only_drained_steps_are_exempt(
  planner: Planner,
  policy: Policy,
  declared: [Component],
  plan: Plan,
  limit: Int,
) {
  require planner.is_built_from(policy, declared)
  claim planner.is_within(plan, limit) == every step in plan.steps {
    step.disruption <= limit
      or any component in declared { component.name == step.component and component.drained }
  }
}

// A field whose value stays exactly as it was is no step's cause, whatever "the same" means.
pub proof fn unchanged_fields_cause_nothing(planner: Planner, plan: Plan, at: Size) {
  require planner.is_sound(plan)
  require at < plan.changes.size, identical(plan.changes[at].before, plan.changes[at].after)
  claim every step in plan.steps {
    every cause in step.causes { not (cause.origin is :change(index, _) and index == at) }
  }
}

pub proof fn unchanged_fields_never_wait(
  planner: Planner,
  batch: [Change],
  at: Size,
  deferred: Deferred,
  limit: Int,
) {
  require planner.is_held_back(batch, at, deferred, limit), batch.size <= Size.max_items()
  claim not identical(deferred.change.before, deferred.change.after)

  if identical(batch[at].before, batch[at].after) { untied_changes_stand_alone(planner, batch, at) }
}

// No limit parts two changes that a declared link ties.
pub proof fn tied_changes_stay_together(
  planner: Planner,
  policy: Policy,
  declared: [Component],
  batch: [Change],
  a: Size,
  b: Size,
) {
  require planner.is_built_from(policy, declared), a < batch.size, b < batch.size
  require any link in policy.links { are_tied(link, planner.components, batch[a], batch[b]) }
  claim every limit: Int {
    planner.goes_now(batch, a, limit) == planner.goes_now(batch, b, limit)
  }
}

// A change that's tied to no other is judged alone, as every change is if there are no links.
pub proof fn untied_changes_stand_alone(planner: Planner, batch: [Change], at: Size) {
  require batch.size <= Size.max_items()
  require is_untied(planner.links.declared(), planner.components, batch, at)
  claim every other in 0..batch.size { planner.groups_together(batch, at, other) == (other == at) }

  untied_is_alone(planner.links.declared(), planner.components, batch, at)
}
