// What a planner returns.

import ./changes { Change }
import ./rules { Reason }

// The steps are in the order in which to take them.
pub data Plan { changes: List<Change>, steps: List<Step> }

// One action on one component.
pub data Step { component: Text, action: Text, disruption: Int, causes: List<Cause> }

// Something that a step takes care of. `needs` is the step's own action, or one that it covers.
pub data Cause { needs: Text, origin: Origin }

pub type Origin =
  // The change at this index in the plan's `changes`.
  | change(index: Size, reason: Reason)
