// The actions as a plan carries them, so that it can be traced without its planner.
//
// Callers can read and build a plan, so it has a plain list and not the planner's `Actions`. These
// functions search the list where it is. Building `Actions` from it again would cost far more than
// tracing a small plan does, if the policy has many actions.

import ./actions { Action }

// Unlike a declared action, this lists all that it covers and spreads, directly or through those
// that it covers. A list of these has each action after all that it covers.
pub type ExpandedAction = Action

fn action_named(all: [ExpandedAction], name: Str) -> read ExpandedAction {
  all.first_where(action => action.name == name) else panic("it was declared")
}

// The action itself, and all that it covers.
pub fn actions_done_by(all: [ExpandedAction], name: Str) -> Set<Text> {
  Set.of(action_named(all, name).covers + [Text(name)])
}

pub fn actions_that_spread(all: [ExpandedAction], wanted: Set<Text>) -> List<Text> {
  all.filter_map(action => {
    if action.spreads.any(spread => wanted.has(spread)) { action.name } else { none }
  })
}

// What `Actions.strongest_spreads_to` returns, in no particular order.
pub fn strongest_spreads_to(all: [ExpandedAction], source: Str, receiver: Str) -> List<Text> {
  var spread =
    Set.of(action_named(all, source).spreads).intersection(actions_done_by(all, receiver))

  // Any order gives the same answer. In reverse, an action is dropped before it's reached, so only
  // the strongest have their covers read.
  for action in reverse all {
    if spread.has(action.name) { spread = spread.difference(Set.of(action.covers)) }
  }

  spread.keys()
}
