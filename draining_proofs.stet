// Compares two planners whose declarations differ only in which components are drained.

part of impact

// Draining components never defers a change that would otherwise have gone now.
pub proof fn draining_defers_nothing(
  before: Planner,
  after: Planner,
  policy: Policy,
  declared: [Component],
  redeclared: [Component],
  batch: [Change],
  at: Size,
) {
  require before.is_built_from(policy, declared), after.is_built_from(policy, redeclared)
  require differ_only_in_draining(declared, redeclared)
  require every index, component in declared {
    if component.drained { redeclared[index].drained }
  }

  claim every limit: Int {
    if before.goes_now(batch, at, limit) { after.goes_now(batch, at, limit) }
  }

  planners_are_alike(before, after, policy, declared, redeclared)
  prove drains_no_less(after.components, before.components)
  prove every other in 0..batch.size {
    before.groups_together(batch, at, other) == after.groups_together(batch, at, other)
  } by {
    groups_ignore_draining(policy.links, before.components, after.components, batch, at, other)
  }

  prove every change in batch {
    every limit: Int {
      if before.fits(change, limit) { after.fits(change, limit) }
    }
  } by {
    still_fits(before, after, change, limit)
  }
}

// Whichever components are drained, a batch's plan has the same actions on the same components.
pub proof fn draining_changes_no_step(
  before: Planner,
  after: Planner,
  policy: Policy,
  declared: [Component],
  redeclared: [Component],
  plan: Plan,
  replanned: Plan,
  at: Size,
) {
  require before.is_built_from(policy, declared), after.is_built_from(policy, redeclared)
  require differ_only_in_draining(declared, redeclared)
  require before.is_sound(plan),
    after.is_sound(replanned),
    identical(plan.changes, replanned.changes)
  require at < plan.steps.size

  spec step = plan.steps[at]

  claim any other in replanned.steps {
    other.component == step.component
      and other.action == step.action
      and other.disruption == step.disruption
  }

  // Each plan covers the other's steps, and no two actions cover each other.
  planners_are_alike(before, after, policy, declared, redeclared)
  step_is_covered(before, after, plan, replanned, at)
  if replanned.steps.find_where(
    other => other.component == step.component and before.actions.covers(other.action, step.action)
  ) is some(found) {
    step_is_covered(after, before, replanned, plan, found)
    cover = replanned.steps[found].action
    if plan.steps.find_where(
      other => other.component == step.component and before.actions.covers(other.action, cover)
    ) is some(back) {
      stronger_does_no_less(before.actions, plan.steps[back].action, cover)

      // No step covers another on its component, so this is the one that we began with.
      prove back == at
    }

    covers_one_way(before.actions, policy.actions, step.action, cover)
  }
}

spec fn differ_only_in_draining(declared: [Component], redeclared: [Component]) -> Bool {
  declared.size == redeclared.size and every at, component in declared {
    identical(redeclared[at], Component { ..component, drained: redeclared[at].drained })
  }
}

spec fn Planner.is_like(self, other: Planner) -> Bool {
  identical(@actions, other.actions)
    and @components.is_like(other.components)
    and every change: Change {
      every demand: rules.Demand {
        @calls_for(change, demand) == other.calls_for(change, demand)
      }
    }
}

spec fn drains_no_less(after: Components, before: Components) -> Bool {
  every name: Text {
    if before.is_drained(name) { after.is_drained(name) }
  }
}

proof fn planners_are_alike(
  before: Planner,
  after: Planner,
  policy: Policy,
  declared: [Component],
  redeclared: [Component],
) {
  require before.is_built_from(policy, declared), after.is_built_from(policy, redeclared)
  require differ_only_in_draining(declared, redeclared)
  claim before.is_like(after)
}

// Each peak after draining is on a component that was in service before, so it counted then too.
proof fn still_fits(before: Planner, after: Planner, change: Change, limit: Int) {
  require before.is_like(after), drains_no_less(after.components, before.components)
  require before.fits(change, limit), limit >= Int.min_value()
  claim after.fits(change, limit)

  prove every action: Text {
    every peak: Peak {
      if leads_to(after.actions, after.components, change.component, action, peak) {
        before.peaks.height(before.actions, change.component, action) >= peak.disruption
      }
    }
  } by {
    peak_counted_before(before, after, change.component, action, action, peak)
  }
}

// An action that covers `action` spreads all that it does, so its height follows the same route.
proof fn peak_counted_before(
  before: Planner,
  after: Planner,
  component: Str,
  stronger: Str,
  action: Str,
  peak: Peak,
) {
  require identical(before.actions, after.actions), before.components.is_like(after.components)
  require drains_no_less(after.components, before.components)
  require before.actions.covers(stronger, action)
  require leads_to(after.actions, after.components, component, action, peak)
  decreases after.components.ordered.size - after.components.position(component)
  claim before.peaks.height(before.actions, component, stronger) >= peak.disruption

  stronger_does_no_less(before.actions, stronger, action)
  prove every dependent in after.components.ordered {
    every spread: Text {
      if dependent.depends_on.has(component)
          and after.actions.spreads(action, spread)
          and leads_to(after.actions, after.components, dependent.name, spread, peak) {
        before.peaks.height(before.actions, component, stronger) >= peak.disruption
      }
    }
  } by {
    prove before.actions.spreads(stronger, spread)
    prove after.components.depends_on(dependent.name, component)
    prove before.components.depends_on(dependent.name, component)
    if before.actions.strongest_spreads(stronger)
          .first_where(each => before.actions.covers(each, spread))
        is some(next) {
      peak_counted_before(before, after, dependent.name, next, spread, peak)
    }
  }
}

// A step comes of a change, which both plans have, or of an earlier step, which both cover.
proof fn step_is_covered(one: Planner, other: Planner, plan: Plan, replanned: Plan, at: Int) {
  require one.is_like(other), identical(plan.changes, replanned.changes)
  require one.has_only_real_causes(plan), has_dependencies_first(one.components, plan.steps)
  require other.is_sound(replanned), 0 <= at < plan.steps.size
  decreases at
  claim does(other.actions, replanned.steps, plan.steps[at].component, plan.steps[at].action)

  step = plan.steps[at]
  if step.causes.first_where(cause => cause.needs == step.action) is some(cause) {
    match cause.origin {
      :change(index, reason) => {
        prove one.is_demanded_by(plan.changes, step.component, cause)

        // The other planner makes the same demand of the same change.
        prove other.calls_for(replanned.changes[index], rules.Demand {
          action: cause.needs,
          reason,
        })
      }
      :step(earlier) => {
        prove is_spread_by(one.actions, one.components, plan.steps, step, cause)
        step_is_covered(one, other, plan, replanned, earlier)
        source = plan.steps[earlier]
        spread_is_done(
          other.actions, other.components, replanned.steps, source.component, source.action,
          step.component, step.action,
        )
      }
    }
  }
}
