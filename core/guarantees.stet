// What makes a list of steps right. Only claims use these definitions.

import ./actions { Actions, stronger_does_no_less }
import ./components { Component, Components }
import ./plans { Cause, Step }

// Some step on the component is strong enough for this cause, and every one that is lists it.
pub spec fn is_met(actions: Actions, steps: [Step], component: Str, cause: Cause) -> Bool {
  does(actions, steps, component, cause.needs) and every step in steps {
    if step.component == component and actions.covers(step.action, cause.needs) {
      step.causes.has(cause)
    }
  }
}

// No step repeats another on its component, or is covered by one.
pub spec fn has_no_covered_step(actions: Actions, steps: [Step]) -> Bool {
  every i in 0..steps.size {
    every j in 0..steps.size {
      if i != j and steps[i].component == steps[j].component {
        not actions.covers(steps[i].action, steps[j].action)
      }
    }
  }
}

// Whatever a step spreads to this component is taken care of.
pub spec fn is_kept_up(actions: Actions, steps: [Step], component: Component) -> Bool {
  every index, step in steps {
    if component.depends_on.has(step.component) {
      every needs in actions.strongest_spreads(step.action) {
        is_met(actions, steps, component.name, Cause { needs, origin: :step(index) })
      }
    }
  }
}

// Each step lists all that it does of what an earlier step on a dependency spreads. An action is
// left out only if the step lists one that covers it, from that same earlier step.
pub spec fn has_every_spread_cause(
  actions: Actions,
  components: Components,
  steps: [Step],
) -> Bool {
  every step in steps {
    every index, earlier in steps {
      if components.depends_on(step.component, earlier.component) {
        lists_what_spreads(actions, step.causes, step.action, index, earlier.action)
      }
    }
  }
}

// The same, for the causes of a step that does `receiver`, and a step at `index` that does
// `source`.
pub spec fn lists_what_spreads(
  actions: Actions,
  causes: [Cause],
  receiver: Str,
  index: Int,
  source: Str,
) -> Bool {
  every need: Text {
    if actions.spreads(source, need) and actions.covers(receiver, need) {
      any cause in causes {
        cause.origin is :step(from)
          and from == index
          and actions.spreads(source, cause.needs)
          and actions.covers(cause.needs, need)
      }
    }
  }
}

// A component's steps come after all those of the components that it depends on, even
// through components that have no step.
pub spec fn has_dependencies_first(components: Components, steps: [Step]) -> Bool {
  every i in 0..steps.size {
    every j in 0..steps.size {
      if components.relies_on(steps[j].component, steps[i].component) { i < j }
    }
  }
}

// The steps go by component, and on each one in the order in which the actions were declared.
pub spec fn is_in_order(actions: Actions, components: Components, steps: [Step]) -> Bool {
  every j in 0..steps.size {
    every i in 0..j {
      if steps[i].component == steps[j].component {
        actions.position(steps[i].action) <= actions.position(steps[j].action)
      } else {
        components.position(steps[i].component) < components.position(steps[j].component)
      }
    }
  }
}

// The step's action is exactly what one of its causes needs, so it's no stronger than it has to be.
// It's strong enough for the others.
pub spec fn is_called_for(actions: Actions, step: Step) -> Bool {
  actions.has(step.action)
    and step.disruption == actions.disruption(step.action)
    and (any cause in step.causes { cause.needs == step.action })
    and every cause in step.causes { actions.covers(step.action, cause.needs) }
}

// The cause names one of these steps, which is on a dependency and does spread what the cause
// needs. It spreads nothing stronger that `step` covers.
pub spec fn is_spread_by(
  actions: Actions,
  components: Components,
  steps: [Step],
  step: Step,
  cause: Cause,
) -> Bool {
  cause.origin is :step(index)
    and index < steps.size
    and components.depends_on(step.component, steps[index].component)
    and actions.is_strongest_spread_to(steps[index].action, step.action, cause.needs)
}

// Some step on the component is at least as strong as `need`.
pub spec fn does(actions: Actions, steps: [Step], component: Str, need: Str) -> Bool {
  any step in steps {
    step.component == component and actions.covers(step.action, need)
  }
}

// `is_kept_up` is only about the strongest of what a step spreads, but those cover the rest.
proof fn step_spread_is_done(
  actions: Actions,
  steps: [Step],
  dependent: Component,
  at: Int,
  need: Str,
) {
  require actions.can_list_strongest_spreads(), is_kept_up(actions, steps, dependent)
  require 0 <= at < steps.size, dependent.depends_on.has(steps[at].component)
  require actions.spreads(steps[at].action, need)
  claim does(actions, steps, dependent.name, need)

  // This is the spread action that covers the need.
  if actions.strongest_spreads(steps[at].action).first_where(each => actions.covers(each, need))
      is some(spread) {
    prove is_met(actions, steps, dependent.name, Cause { needs: spread, origin: :step(at) })
  }
}

// If a component does an action, its dependents do all that the action spreads, since the step that
// covers it spreads no less.
pub proof fn spread_is_done(
  actions: Actions,
  components: Components,
  steps: [Step],
  component: Str,
  action: Str,
  dependent: Str,
  need: Str,
) {
  require actions.can_list_strongest_spreads()
  require every each in components.ordered { is_kept_up(actions, steps, each) }
  require does(actions, steps, component, action)
  require components.depends_on(dependent, component), actions.spreads(action, need)
  claim does(actions, steps, dependent, need)

  if steps.find_where(step => step.component == component and actions.covers(step.action, action))
      is some(at) {
    stronger_does_no_less(actions, steps[at].action, action)
    step_spread_is_done(
      actions,
      steps,
      components.ordered[components.position(dependent)],
      at,
      need,
    )
  }
}

// If a step's action spreads from an earlier one, it's among the strongest that do. A stronger one
// would have a step of its own, which would cover this one.
pub proof fn spread_step_is_strongest(
  actions: Actions,
  steps: [Step],
  dependent: Component,
  earlier: Int,
  at: Int,
) {
  require actions.can_list_strongest_spreads(),
    is_kept_up(actions, steps, dependent),
    has_no_covered_step(actions, steps)
  require 0 <= earlier < steps.size, dependent.depends_on.has(steps[earlier].component)
  require 0 <= at < steps.size, steps[at].component == dependent.name
  require actions.spreads(steps[earlier].action, steps[at].action)
  claim actions.strongest_spreads(steps[earlier].action).has(steps[at].action)

  if actions.strongest_spreads(steps[earlier].action)
        .first_where(each => actions.covers(each, steps[at].action))
      is some(spread) {
    prove is_met(actions, steps, dependent.name, Cause { needs: spread, origin: :step(earlier) })
    prove actions.covers(steps[at].action, spread)
  }
}
