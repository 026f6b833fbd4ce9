// Works out which actions a batch of changes requires, such as a refresh, a restart or a rebuild.
//
// Make a Planner from a policy and your components, and ask it for a `plan`, or for the part of a
// batch that fits under a limit with `plan_within`.

pub module

part declarations, draining_proofs, split_proofs

import ./core/actions { Actions, covers_one_way, stronger_does_no_less }
import ./core/changes
import ./core/components { Components }
import ./core/conditions
import ./core/errors
import ./core/guarantees {
  does, has_dependencies_first, has_every_spread_cause, has_no_covered_step, is_called_for,
  is_in_order, is_kept_up, is_met, is_spread_by, passed_on_is_done, spread_step_is_strongest,
}
import ./core/links {
  Links, are_grouped, are_tied, groups_ignore_draining, is_untied, untied_is_alone,
}
import ./core/paths { join_path, path_names, split_path }
import ./core/peaks { Peaks, leads_to }
import ./core/plans
import ./core/rules { Rules, is_demanded, rule_matches }
import ./core/scheduling { causes_at, schedule }
import ./core/splitting { Parts, divide, explains, group_fits, is_over }
import ./core/values { are_same }

// What you declare.
pub type Action = actions.Action
pub type Component = components.Component
pub type Rule = rules.Rule
pub type ValueTest = conditions.ValueTest
pub type Direction = conditions.Direction
pub type Order = values.Order
pub type Comparison = values.Comparison
pub type Link = links.Link
pub type Member = links.Member
pub type Reach = links.Reach

// What you ask about.
pub type Change = changes.Change
pub type Value = values.Value

// What you get back.
pub type Plan = plans.Plan
pub type Step = plans.Step
pub type Cause = plans.Cause
pub type Origin = plans.Origin
pub type Reason = rules.Reason
pub type Split = plans.Split
pub type Deferred = plans.Deferred
pub type Blocker = plans.Blocker
pub type Peak = peaks.Peak
pub type SetupError = errors.SetupError
pub type BatchError = errors.BatchError

pub data Policy {
  // If a component needs several of these, it gets them in this order.
  actions: List<Action>,
  rules: List<Rule>,
  // The action for a change that no rule recognizes. Choose a cautious one.
  default: Text,
  // The fields that a split has to keep together.
  links: List<Link> = [],
}

// A policy and a set of components that have been checked. It can plan any number of batches.
pub type Planner {
  actions: Actions,
  rules: Rules,
  components: Components,
  links: Links,
  peaks: Peaks,
}
  claim @peaks.is_complete(@actions, @components)
  claim @peaks.are_real(@actions, @components)
  claim @actions.can_list_strongest_spreads()

pub fn Planner.new(policy: Policy, declared: [Component]) -> Planner fails SetupError {
  claim if succeeds { result.is_built_from(policy, declared) }
  claim if succeeds { result.has_actions_of(policy) }
  claim if succeeds {
    every rule in policy.rules { rule.order.lists_nothing_twice() }
  }

  known = Actions.new(policy.actions)
  matchers = Rules.new(policy.rules, policy.default, known)
  system = Components.new(declared)
  Planner {
    actions: known,
    rules: matchers,
    components: system,
    links: Links.new(policy.links, system),
    peaks: Peaks.new(known, system),
  }
}

// Returns the steps that apply all of the batch, with no step that another makes unnecessary.
pub fn Planner.plan(self, batch: [Change]) -> Plan fails BatchError {
  claim succeeds == @is_valid(batch)
  claim if succeeds { identical(result.changes, batch) and @is_sound(result) }

  @check(batch)
  @plan_checked(batch)
}

// Plans the changes that need nothing more disruptive than `limit`, on their own component or on
// any that their actions spread to, and returns the others with what holds each back. Steps on a
// drained component don't count. If one change of a linked group doesn't fit, the whole group is
// deferred.
pub fn Planner.plan_within(self, batch: [Change], limit: Int) -> Split fails BatchError {
  claim succeeds == @is_valid(batch)
  claim if succeeds { @is_sound(result.now) }
  claim if succeeds { @is_within(result.now, limit) }

  // The two parts have all of the batch between them, in its order.
  claim if succeeds { @has_all_that_go_now(batch, limit, result.now.changes) }
  claim if succeeds { @has_all_that_wait(batch, limit, result.deferred) }

  @check(batch)

  Parts { fitting, deferred } = @divide_checked(batch, limit)
  now = @plan_checked(fitting)
  prove every i in 0..now.steps.size {
    @components.is_drained(now.steps[i].component) or now.steps[i].disruption <= limit
  } by {
    stays_under(self, now, limit, i)
  }

  Split { now, deferred }
}

// Makes a change's path from its names, escaping every dot and backslash. No names make the empty
// path. It leaves `*` and `?` alone, so in a rule's pattern they'd still be wildcards.
pub fn path_of(names: [Str]) -> Text {
  claim if names.is_empty() { result == "" } else { path_names(result) == names }

  join_path(names)
}

fn Planner.check(self, batch: [Change]) fails BatchError {
  claim succeeds == @is_valid(batch)

  var fields = Set<(Text, List<Text>)>()
  for at, change in batch {
    invariant @is_valid(batch[..at])

    // The set has the fields of the changes so far, and no others.
    invariant every done in batch[..at] {
      any field in fields {
        field.0 == done.component and field.1 == path_names(done.path)
      }
    }

    invariant every field in fields {
      any done in batch[..at] {
        field.0 == done.component and field.1 == path_names(done.path)
      }
    }

    if @components.get(change.component) is none { fail :unknown_component(change.component) }
    if not fields.put((change.component, split_path(change.path))) {
      fail :changed_twice(change.component, change.path)
    }
  }
}

fn Planner.plan_checked(self, take batch: List<Change>) -> Plan {
  proved require every change in batch { @components.get(change.component) is not none }
  claim identical(result.changes, old batch) and @is_sound(result)

  steps = schedule(@actions, @components, @causes_by_component(batch))
  Plan { changes: batch, steps, policy_actions: @actions.expanded() }
}

fn Planner.divide_checked(self, batch: [Change], limit: Int) -> Parts {
  claim @has_all_that_go_now(batch, limit, result.fitting)
  claim @has_all_that_wait(batch, limit, result.deferred)
  claim every change in result.fitting {
    @fits(change, limit) and any given in batch { identical(given, change) }
  }

  groups = @links.groups(batch, @components)
  own_peaks = batch.map(change => @peak(change))
  parts = divide(batch, own_peaks, groups, limit)
  proof division_is_right(self, batch, own_peaks, groups.labels, limit, parts)
  parts
}

// Returns none if the change needs no action on any component in service.
fn Planner.peak(self, change: Change) -> Peak? {
  claim every limit: Int {
    @fits(change, limit) == not (result is some(peak) and peak.disruption > limit)
  }

  claim if result is some(peak) { @brings_about(change, peak) }

  demands = @demands(change)
  var worst: Peak? = none
  for at, demand in demands {
    // `worst` is the highest peak of the demands so far.
    invariant every done in demands[..at] {
      @peaks.height(@actions, change.component, done.action)
        <= (worst?.disruption else Int.min_value())
    }

    invariant if worst is some(found) {
      @brings_about(change, found) and any done in demands[..at] {
        @peaks.height(@actions, change.component, done.action) == found.disruption
      }
    }

    peak = @peaks.of(@actions, change.component, demand.action) else continue
    if worst is some(highest) and highest.disruption >= peak.disruption { continue }
    worst = peak
  }

  worst
}

fn Planner.demands(self, change: Change) -> List<rules.Demand> {
  claim every demand: rules.Demand { result.has(demand) == @calls_for(change, demand) }

  component = @components.get(change.component) else panic("the batch has been checked")
  @rules.demands(change, component.kind)
}

fn Planner.causes_by_component(self, batch: [Change]) -> Map<Text, List<Cause>> {
  claim @has_causes_of(result, batch)
  claim every name: Text {
    every cause in causes_at(result, name) { @is_demanded_by(batch, name, cause) }
  }

  var needed = Map<Text, List<Cause>>()
  for index, change in batch {
    invariant @has_causes_of(needed, batch[..index])

    demands = @demands(change)
    for at, demand in demands {
      invariant @has_causes_of(needed, batch[..index])
      invariant every done in demands[..at] {
        causes_at(needed, change.component).has(cause_of(done, index))
      }

      cause = Cause { needs: demand.action, origin: :change(index, demand.reason) }
      needed.get_or_insert(change.component, []).push(cause)
    }
  }

  needed
}

// The claims above are written in terms of these definitions.

spec fn Planner.is_built_from(self, policy: Policy, declared: [Component]) -> Bool {
  @actions.is_built_from(policy.actions)
    and identical(@rules.declared(), policy.rules)
    and @rules.default == policy.default
    and identical(@links.declared(), policy.links)
    and @components.is_built_from(declared)
}

// So two planners that have the same policy have identical tables of actions.
spec fn Planner.has_actions_of(self, policy: Policy) -> Bool {
  Actions.new(policy.actions) returns known and identical(@actions, known)
}

// Every change is to a declared component, and no two are to the same field, in any spelling.
spec fn Planner.is_valid(self, batch: [Change]) -> Bool {
  every at, change in batch {
    @components.get(change.component) is not none and every earlier in batch[..at] {
      earlier.component != change.component or path_names(earlier.path) != path_names(change.path)
    }
  }
}

// The rules make this demand of the change, given the kind of its component.
spec fn Planner.calls_for(self, change: Change, demand: rules.Demand) -> Bool {
  opaque
  @components.get(change.component) is some(component)
    and is_demanded(@rules.declared(), @rules.default, change, component.kind, demand)
}

spec fn cause_of(demand: rules.Demand, index: Size) -> Cause {
  Cause { needs: demand.action, origin: :change(index, demand.reason) }
}

spec fn Planner.has_causes_of(self, causes: Map<Text, List<Cause>>, batch: [Change]) -> Bool {
  every index, change in batch {
    every demand: rules.Demand {
      if @calls_for(change, demand) {
        causes_at(causes, change.component).has(cause_of(demand, index))
      }
    }
  }
}

// The cause names a change to this component, which does demand what the cause needs.
spec fn Planner.is_demanded_by(self, batch: [Change], component: Str, cause: Cause) -> Bool {
  cause.origin is :change(index, reason)
    and index < batch.size
    and batch[index].component == component
    and @calls_for(batch[index], rules.Demand { action: cause.needs, reason })
}

spec fn Planner.has_only_real_causes(self, plan: Plan) -> Bool {
  every step in plan.steps {
    is_called_for(@actions, step) and every cause in step.causes {
      @is_demanded_by(plan.changes, step.component, cause)
        or is_spread_by(@actions, @components, plan.steps, step, cause)
    }
  }
}

spec fn Planner.is_sound(self, plan: Plan) -> Bool {
  has_no_covered_step(@actions, plan.steps)
    and @has_only_real_causes(plan)
    and has_every_spread_cause(@actions, @components, plan.steps)
    and has_dependencies_first(@components, plan.steps)
    and is_in_order(@actions, @components, plan.steps)
    and (every component in @components.ordered { is_kept_up(@actions, plan.steps, component) })
    and every index, change in plan.changes {
      every demand: rules.Demand {
        if @calls_for(change, demand) {
          is_met(@actions, plan.steps, change.component, cause_of(demand, index))
        }
      }
    }
}

spec fn Planner.is_within(self, plan: Plan, limit: Int) -> Bool {
  every step in plan.steps {
    @components.is_drained(step.component) or step.disruption <= limit
  }
}

spec fn Planner.fits(self, change: Change, limit: Int) -> Bool {
  every demand: rules.Demand {
    if @calls_for(change, demand) {
      @peaks.height(@actions, change.component, demand.action) <= limit
    }
  }
}

// Something that the change demands is the peak, or spreads until it gets there.
spec fn Planner.brings_about(self, change: Change, peak: Peak) -> Bool {
  any demand: rules.Demand {
    @calls_for(change, demand)
      and leads_to(@actions, @components, change.component, demand.action, peak)
  }
}

spec fn Planner.groups_together(self, batch: [Change], a: Int, b: Int) -> Bool {
  are_grouped(@links.declared(), @components, batch, a, b)
}

// Every change in this one's group fits.
spec fn Planner.goes_now(self, batch: [Change], at: Int, limit: Int) -> Bool {
  every other, change in batch {
    if @groups_together(batch, at, other) { @fits(change, limit) }
  }
}

spec fn Planner.has_all_that_go_now(self, batch: [Change], limit: Int, now: [Change]) -> Bool {
  indexes = range_list(0, batch.size).filter(at => @goes_now(batch, at, limit))
  now.size == indexes.size and every place, at in indexes { identical(now[place], batch[at]) }
}

spec fn Planner.has_all_that_wait(self, batch: [Change], limit: Int, deferred: [Deferred]) -> Bool {
  indexes = range_list(0, batch.size).filter(at => not @goes_now(batch, at, limit))
  deferred.size == indexes.size
    and every place, at in indexes { @is_held_back(batch, at, deferred[place], limit) }
}

// The peak is over the limit, and comes of the change itself or of the one that it waits for. The
// change would go now under the peak's disruption, and under no lower limit.
spec fn Planner.is_held_back(
  self,
  batch: [Change],
  at: Int,
  deferred: Deferred,
  limit: Int,
) -> Bool {
  0 <= at < batch.size
    and identical(deferred.change, batch[at])
    and deferred.peak.disruption > limit
    and (every higher: Int {
      @goes_now(batch, at, higher) == (higher >= deferred.peak.disruption)
    })
    and if deferred.waits_for is some(blocker) {
      @waits_for(batch, at, blocker.change, deferred.peak)
    } else {
      @brings_about(batch[at], deferred.peak)
    }
}

// The change is milder than the peak, and the blocker is the first in its group that isn't.
spec fn Planner.waits_for(self, batch: [Change], at: Int, blocker: Change, peak: Peak) -> Bool {
  0 <= at < batch.size and @fits(batch[at], peak.disruption - 1) and any worst, change in batch {
    identical(change, blocker)
      and @groups_together(batch, at, worst)
      and @brings_about(change, peak)
      and every earlier in 0..worst {
        if @groups_together(batch, at, earlier) { @fits(batch[earlier], peak.disruption - 1) }
      }
  }
}

// A step is called for by a change that fits, or by an earlier step whose peak is no lower.
proof fn stays_under(planner: Planner, plan: Plan, limit: Int, at: Int) {
  require planner.is_sound(plan)
  require every change in plan.changes { planner.fits(change, limit) }
  require 0 <= at < plan.steps.size
  decreases at
  claim planner.peaks.height(planner.actions, plan.steps[at].component, plan.steps[at].action)
    <= limit

  step = plan.steps[at]
  if step.causes.first_where(cause => cause.needs == step.action) is some(cause)
      and cause.origin is :step(earlier) {
    prove is_spread_by(planner.actions, planner.components, plan.steps, step, cause)
    stays_under(planner, plan, limit, earlier)
    dependent = planner.components.ordered[planner.components.position(step.component)]
    spread_step_is_strongest(planner.actions, plan.steps, dependent, earlier, at)
  }
}
