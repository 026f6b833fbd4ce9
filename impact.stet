// Works out which actions a batch of changes requires, such as a refresh, a restart or a rebuild.
//
// Make a Planner from a policy and your components, and ask it for a `plan`, or for the part of a
// batch that fits under a limit with `plan_within`.

pub module

// The helpers of the calls below, and the definitions that their claims use.
part planner_helpers, planner_specs

// Lemmas, which support those claims or follow from them.
part declaration_proofs, draining_proofs, limit_proofs, split_proofs

import ./core/actions { Actions, covers_one_way, stronger_does_no_less }
import ./core/changes
import ./core/components { Components }
import ./core/conditions
import ./core/errors
import ./core/guarantees {
  does, has_dependencies_first, has_every_spread_cause, has_no_covered_step, is_called_for,
  is_in_order, is_kept_up, is_met, is_spread_by, spread_is_done, spread_step_is_strongest,
}
import ./core/links {
  Links, are_grouped, are_tied, groups_ignore_draining, is_untied, untied_is_alone,
}
import ./core/paths { join_path, path_names, split_path }
import ./core/peaks { Peaks, leads_to }
import ./core/plans
import ./core/rules { Rules, is_demanded, rule_matches }
import ./core/scheduling { causes_at, schedule }
import ./core/splitting { Parts, divide, explains, group_fits, is_over }
import ./core/values { are_same }

// What you declare.
pub type Action = actions.Action
pub type Component = components.Component
pub type Rule = rules.Rule
pub type ValueTest = conditions.ValueTest
pub type Direction = conditions.Direction
pub type Order = values.Order
pub type Comparison = values.Comparison
pub type Link = links.Link
pub type Member = links.Member
pub type Reach = links.Reach

// What you ask about.
pub type Change = changes.Change
pub type Value = values.Value

// What you get back.
pub type Plan = plans.Plan
pub type Step = plans.Step
pub type Cause = plans.Cause
pub type Origin = plans.Origin
pub type Reason = rules.Reason
pub type Split = plans.Split
pub type Deferred = plans.Deferred
pub type Blocker = plans.Blocker
pub type Peak = peaks.Peak
pub type SetupError = errors.SetupError
pub type BatchError = errors.BatchError

pub data Policy {
  // If a component needs several of these, it gets them in this order.
  actions: List<Action>,
  rules: List<Rule>,
  // The action for a change that no rule recognizes. Choose a cautious one.
  default: Text,
  // The fields that a split has to keep together.
  links: List<Link> = [],
}

// A policy and a set of components that have been checked. It can plan any number of batches.
pub type Planner {
  actions: Actions,
  rules: Rules,
  components: Components,
  links: Links,
  peaks: Peaks,
}
  claim @peaks.is_complete(@actions, @components)
  claim @peaks.are_real(@actions, @components)
  claim @actions.can_list_strongest_spreads()

pub fn Planner.new(policy: Policy, declared: [Component]) -> Planner fails SetupError {
  claim if succeeds { result.is_built_from(policy, declared) }
  claim if succeeds {
    every rule in policy.rules { rule.order.lists_nothing_twice() }
  }

  known = Actions.new(policy.actions)
  matchers = Rules.new(policy.rules, policy.default, known)
  system = Components.new(declared)
  Planner {
    actions: known,
    rules: matchers,
    components: system,
    links: Links.new(policy.links, system),
    peaks: Peaks.new(known, system),
  }
}

// Returns the steps that apply all of the batch, with no step that another makes unnecessary.
pub fn Planner.plan(self, batch: [Change]) -> Plan fails BatchError {
  claim succeeds == @is_valid(batch)
  claim if succeeds { identical(result.changes, batch) and @is_sound(result) }

  @check(batch)
  @plan_checked(batch)
}

// Plans the changes that need nothing more disruptive than `limit`, on their own component or on
// any that their actions spread to, and returns the others with what holds each back. Steps on a
// drained component don't count. If one change of a linked group doesn't fit, the whole group is
// deferred.
pub fn Planner.plan_within(self, batch: [Change], limit: Int) -> Split fails BatchError {
  claim succeeds == @is_valid(batch)
  claim if succeeds { @is_sound(result.now) }
  claim if succeeds { @is_within(result.now, limit) }

  // The two parts have all of the batch between them, in its order.
  claim if succeeds { @has_all_that_go_now(batch, limit, result.now.changes) }
  claim if succeeds { @has_all_that_wait(batch, limit, result.deferred) }

  @check(batch)

  Parts { fitting, deferred } = @divide_checked(batch, limit)
  now = @plan_checked(fitting)
  prove every i in 0..now.steps.size {
    @components.is_drained(now.steps[i].component) or now.steps[i].disruption <= limit
  } by {
    stays_under(self, now, limit, i)
  }

  Split { now, deferred }
}

// Makes a change's path from its names, escaping every dot and backslash. No names make the empty
// path. It leaves `*` and `?` alone, so in a rule's pattern they'd still be wildcards.
pub fn path_of(names: [Str]) -> Text {
  claim if names.is_empty() { result == "" } else { path_names(result) == names }

  join_path(names)
}
