// Why the changes that go now stay under the limit, and why the deferred ones couldn't.

part of impact

// A step is called for by a change that fits, or by an earlier step whose peak is no lower.
proof fn stays_under(planner: Planner, plan: Plan, limit: Int, at: Int) {
  require planner.is_sound(plan)
  require every change in plan.changes { planner.fits(change, limit) }
  require 0 <= at < plan.steps.size
  decreases at
  claim planner.peaks.height(planner.actions, plan.steps[at].component, plan.steps[at].action)
    <= limit

  step = plan.steps[at]
  if step.causes.first_where(cause => cause.needs == step.action) is some(cause)
      and cause.origin is :step(earlier) {
    prove is_spread_by(planner.actions, planner.components, plan.steps, step, cause)
    stays_under(planner, plan, limit, earlier)
    dependent = planner.components.ordered[planner.components.position(step.component)]
    spread_step_is_strongest(planner.actions, plan.steps, dependent, earlier, at)
  }
}

// No change waits for nothing: any plan that has a deferred change's whole group has a step over
// the limit on a component in service. That step does the job of the peak that was reported.
pub proof fn deferring_was_needed(
  planner: Planner,
  batch: [Change],
  at: Size,
  deferred: Deferred,
  limit: Int,
  plan: Plan,
) {
  require planner.is_held_back(batch, at, deferred, limit), planner.is_sound(plan)
  require every other, change in batch {
    if planner.groups_together(batch, at, other) {
      any planned in plan.changes { identical(planned, change) }
    }
  }

  claim does(planner.actions, plan.steps, deferred.peak.component, deferred.peak.action)
  claim not planner.is_within(plan, limit)

  prove every change in plan.changes {
    every demand: rules.Demand {
      if planner.calls_for(change, demand)
          and leads_to(
            planner.actions, planner.components, change.component, demand.action, deferred.peak,
          ) {
        reaches(planner, plan, deferred.peak)
      }
    }
  } by {
    peak_is_reached(planner, plan, change.component, demand.action, deferred.peak)
  }
}

spec fn reaches(planner: Planner, plan: Plan, peak: Peak) -> Bool {
  any step in plan.steps {
    step.component == peak.component
      and not planner.components.is_drained(step.component)
      and planner.actions.covers(step.action, peak.action)
      and step.disruption >= peak.disruption
  }
}

// A step that covers an action spreads all that the action does, so a plan follows the same route.
proof fn peak_is_reached(planner: Planner, plan: Plan, component: Str, action: Str, peak: Peak) {
  require every step in plan.steps { is_called_for(planner.actions, step) }
  require every each in planner.components.ordered { is_kept_up(planner.actions, plan.steps, each) }
  require does(planner.actions, plan.steps, component, action)
  require leads_to(planner.actions, planner.components, component, action, peak)
  decreases planner.components.ordered.size - planner.components.position(component)
  claim reaches(planner, plan, peak)

  prove every dependent in planner.components.ordered {
    every spread: Text {
      if dependent.depends_on.has(component)
          and planner.actions.spreads(action, spread)
          and leads_to(planner.actions, planner.components, dependent.name, spread, peak) {
        reaches(planner, plan, peak)
      }
    }
  } by {
    spread_is_done(
      planner.actions, planner.components, plan.steps, component, action, dependent.name, spread,
    )
    peak_is_reached(planner, plan, dependent.name, spread, peak)
  }
}
