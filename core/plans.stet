// What a planner returns.

part plans_printing, plans_tracing

import graph
import printf { replace_control_chars }
import ./changes { Change }
import ./expanded_actions {
  ExpandedAction, actions_done_by, actions_that_spread, strongest_spreads_to,
}
import ./peaks { Peak }
import ./rules { Reason }
import ./spread_cache { SpreadCache }

pub data Plan {
  changes: List<Change>,
  // In the order in which to take them.
  steps: List<Step>,
  // For tracing changes. Each lists all that it covers and spreads, even indirectly.
  policy_actions: List<ExpandedAction>,
}

// One action on one component.
pub data Step { component: Text, action: Text, disruption: Int, causes: List<Cause> }

// Something that a step takes care of. `needs` is the step's own action, or one that it covers.
pub data Cause { needs: Text, origin: Origin }

pub type Origin =
  // The change at this index in the plan's `changes`.
  | change(index: Size, reason: Reason)
  // The earlier step at this index in the plan's `steps`, whose action spreads to this component.
  | step(index: Size)

// A batch in two parts, each in the batch's order. `now` is the plan for the changes that fit.
pub data Split { now: Plan, deferred: List<Deferred> }

// A change that doesn't fit. It would under a limit of `peak.disruption`.
pub data Deferred {
  change: Change,
  // The worst action of the change that it waits for, or else its own.
  peak: Peak,
  // None if no change in its group is more disruptive. A group shares one, as it may be large.
  waits_for: Frozen<Blocker>? = none,
}

// The most disruptive change of a group, and the links that tie the group, in declared order.
pub data Blocker { change: Change, links: List<Text> }
