// The claims on a planner's calls are written in terms of these definitions. No code uses them.

part of impact

// The tables say just what was declared. Naming `Actions.new` also shows that two planners with the
// same policy have identical tables of actions.
spec fn Planner.is_built_from(self, policy: Policy, declared: [Component]) -> Bool {
  @actions.is_built_from(policy.actions)
    and Actions.new(policy.actions) returns known
    and identical(@actions, known)
    and identical(@rules.declared(), policy.rules)
    and @rules.default == policy.default
    and identical(@links.declared(), policy.links)
    and @components.is_built_from(declared)
}

// Every change is to a declared component, and no two are to the same field, in any spelling.
spec fn Planner.is_valid(self, batch: [Change]) -> Bool {
  every at, change in batch {
    @components.get(change.component) is not none and every earlier in batch[..at] {
      earlier.component != change.component or path_names(earlier.path) != path_names(change.path)
    }
  }
}

// The rules make this demand of the change, given the kind of its component.
spec fn Planner.calls_for(self, change: Change, demand: rules.Demand) -> Bool {
  opaque
  @components.get(change.component) is some(component)
    and is_demanded(@rules.declared(), @rules.default, change, component.kind, demand)
}

spec fn cause_of(demand: rules.Demand, index: Size) -> Cause {
  Cause { needs: demand.action, origin: :change(index, demand.reason) }
}

spec fn Planner.has_causes_of(self, causes: Map<Text, List<Cause>>, batch: [Change]) -> Bool {
  every index, change in batch {
    every demand: rules.Demand {
      if @calls_for(change, demand) {
        causes_at(causes, change.component).has(cause_of(demand, index))
      }
    }
  }
}

// The cause names a change to this component, which does demand what the cause needs.
spec fn Planner.is_demanded_by(self, batch: [Change], component: Str, cause: Cause) -> Bool {
  cause.origin is :change(index, reason)
    and index < batch.size
    and batch[index].component == component
    and @calls_for(batch[index], rules.Demand { action: cause.needs, reason })
}

spec fn Planner.has_only_real_causes(self, plan: Plan) -> Bool {
  every step in plan.steps {
    is_called_for(@actions, step) and every cause in step.causes {
      @is_demanded_by(plan.changes, step.component, cause)
        or is_spread_by(@actions, @components, plan.steps, step, cause)
    }
  }
}

spec fn Planner.is_sound(self, plan: Plan) -> Bool {
  has_no_covered_step(@actions, plan.steps)
    and @has_only_real_causes(plan)
    and has_every_spread_cause(@actions, @components, plan.steps)
    and has_dependencies_first(@components, plan.steps)
    and is_in_order(@actions, @components, plan.steps)
    and (every component in @components.ordered { is_kept_up(@actions, plan.steps, component) })
    and every index, change in plan.changes {
      every demand: rules.Demand {
        if @calls_for(change, demand) {
          is_met(@actions, plan.steps, change.component, cause_of(demand, index))
        }
      }
    }
}

spec fn Planner.is_within(self, plan: Plan, limit: Int) -> Bool {
  every step in plan.steps {
    @components.is_drained(step.component) or step.disruption <= limit
  }
}

spec fn Planner.fits(self, change: Change, limit: Int) -> Bool {
  every demand: rules.Demand {
    if @calls_for(change, demand) {
      @peaks.height(@actions, change.component, demand.action) <= limit
    }
  }
}

// Something that the change demands is the peak, or spreads until it gets there.
spec fn Planner.brings_about(self, change: Change, peak: Peak) -> Bool {
  any demand: rules.Demand {
    @calls_for(change, demand)
      and leads_to(@actions, @components, change.component, demand.action, peak)
  }
}

spec fn Planner.groups_together(self, batch: [Change], a: Int, b: Int) -> Bool {
  are_grouped(@links.declared(), @components, batch, a, b)
}

// Every change in this one's group fits.
spec fn Planner.goes_now(self, batch: [Change], at: Int, limit: Int) -> Bool {
  every other, change in batch {
    if @groups_together(batch, at, other) { @fits(change, limit) }
  }
}

spec fn Planner.has_all_that_go_now(self, batch: [Change], limit: Int, now: [Change]) -> Bool {
  indexes = range_list(0, batch.size).filter(at => @goes_now(batch, at, limit))
  now.size == indexes.size and every place, at in indexes { identical(now[place], batch[at]) }
}

spec fn Planner.has_all_that_wait(self, batch: [Change], limit: Int, deferred: [Deferred]) -> Bool {
  indexes = range_list(0, batch.size).filter(at => not @goes_now(batch, at, limit))
  deferred.size == indexes.size
    and every place, at in indexes { @is_held_back(batch, at, deferred[place], limit) }
}

// The peak is over the limit, and comes of the change itself or of the one that it waits for. The
// change would go now under the peak's disruption, and under no lower limit.
spec fn Planner.is_held_back(
  self,
  batch: [Change],
  at: Int,
  deferred: Deferred,
  limit: Int,
) -> Bool {
  0 <= at < batch.size
    and identical(deferred.change, batch[at])
    and deferred.peak.disruption > limit
    and (every higher: Int {
      @goes_now(batch, at, higher) == (higher >= deferred.peak.disruption)
    })
    and if deferred.waits_for is some(blocker) {
      @waits_for(batch, at, blocker.change, deferred.peak)
    } else {
      @brings_about(batch[at], deferred.peak)
    }
}

// The change is milder than the peak, and the blocker is the first in its group that isn't.
spec fn Planner.waits_for(self, batch: [Change], at: Int, blocker: Change, peak: Peak) -> Bool {
  0 <= at < batch.size and @fits(batch[at], peak.disruption - 1) and any worst, change in batch {
    identical(change, blocker)
      and @groups_together(batch, at, worst)
      and @brings_about(change, peak)
      and every earlier in 0..worst {
        if @groups_together(batch, at, earlier) { @fits(batch[earlier], peak.disruption - 1) }
      }
  }
}
